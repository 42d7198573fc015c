// Groups a comment's rows into blocks, which a repair removes or moves whole.

import ./comment { Comment }
import ./entry { Entry, Role }
import ./fragment { Fragment }
import ./headings { Form, Section }
import ./page { Row }
import ./renaming { Spellings }
import ./source { Excerpt }

// A `marker` is any other tag or field, and `text` is whatever stands between the other blocks.
pub type Kind = parameter | separate_type | marker | heading | text

// The name is as the repair spells it, and `offset` is that of the one in the raw comment.
pub data Mention { name: Text, offset: Int }

// Lines are given by their indexes in the original comment.
pub data Block {
  kind: Kind,
  line: Int,
  end: Int,
  rows: List<Row> = [],
  section: Int? = none,  // The line of its heading.
  role: Role? = none,
  form: Form? = none,  // That of a heading.
  owner: Int? = none,  // The line of the parameter's entry that it is, or is the type of.
  mentions: List<Mention> = [],
  whole: Excerpt? = none,
  is_removed: Bool = false,
  leader: Int? = none,  // Its rank in the signature, or that of the entry that it follows.
}

// Whether this is a parameter's entry that stays.
pub fn Block.is_entry(self) -> Bool { @kind is :parameter and not @is_removed }

pub fn Block.is_blank(self) -> Bool { @rows.all(row => row.is_blank()) }

// `sections` is empty unless the entries were read from sections.
pub fn cut(
  comment: Comment,
  entries: [Entry],
  sections: [Section],
  spellings: Spellings,
  take rows: List<Row>,
) -> List<Block> {
  var openers = entry_blocks(comment, entries, spellings, has_markers: sections.is_empty())
  var blocks = List<Block>(), section: Int? = none, section_end = 0, end = 0
  headed = Map.of(sections, it => (it.heading.line, it))
  for index, whole_row in take rows {
    var row = whole_row
    if index == section_end { section = none }
    if headed.get(index) is some(opened) {
      (section, section_end) = (index, opened.end)
      var heading = heading_block(comment, opened)
      if openers.get(index)?.whole is some(item) {
        heading.rows.push(
          cut_heading(edit row, item.span.start.offset - comment.lines[index].start)
        )
      }

      end = heading.end
      blocks.push(heading)
    }

    if openers.swap_remove(index) is some(block) {
      end = block.end
      blocks.push(Block { ..block, section })
    } else if index >= end and not continues_text(blocks, section) {
      blocks.push(Block { kind: :text, line: index, end: index, section })
    }

    edit last = blocks[blocks.size - 1]
    last.rows.push(row)
    last.end = index + 1
  }

  blocks
}

fn continues_text(blocks: [Block], section: Int?) -> Bool {
  blocks.last() is some(last) and last.kind is :text and last.section == section
}

// Takes the heading off a row such as `Args: x: one`. The entry keeps its column.
fn cut_heading(edit row: Row, size: Int) -> Row {
  (title, item) = Fragment { text: row.text, start: 0 }.cut_at(size)
  heading = Row { ..row, text: title.text, trail: "" }
  row = Row { ..row, lead: row.lead + " ".repeat(title.text.size), text: item.text }
  heading
}

// A heading has the blank lines above its first item.
fn heading_block(comment: Comment, section: Section) -> Block {
  heading = section.heading
  last = comment.line_at(heading.content_start)
  body = comment.skip_blanks(last + 1)
  has_body_below = body < section.end and heading.content_start == comment.lines[last].end
  end = if has_body_below { body } else { last + 1 }
  Block {
    kind: :heading,
    line: heading.line,
    end,
    section: heading.line,
    role: heading.role,
    form: heading.form,
  }
}

// The blocks of the entries, by their first lines and without their rows.
fn entry_blocks(
  comment: Comment,
  entries: [Entry],
  spellings: Spellings,
  has_markers: Bool,
) -> Map<Int, Block> {
  var blocks = List<Block>()
  for item in entries {
    is_parameter = item.role is :parameter | :keyword
    if not is_parameter and (item.label.is_empty() or not has_markers) { continue }
    var block = Block { ..marker_block(comment, item.whole), role: item.role }
    if is_parameter {
      block = Block { ..block, kind: :parameter, owner: block.line }
    }

    if is_parameter or item.role is :parameter_type {
      block.mentions = item.names.map(name => {
        Mention { name: spellings.get(name.bare.text) else name.bare.text, offset: name.bare.start }
      })
    }

    if item.separate_type is some(typed) {
      kind: Kind = if is_parameter { :separate_type } else { :marker }
      blocks.push(Block {
        ..marker_block(comment, typed.whole),
        kind,
        role: item.role,
        owner: block.owner,
      })
    }

    blocks.push(block)
  }

  blocks.sort_by_int(block => block.line)
  claim_stray_types(edit blocks)
  Map.of(blocks, block => (block.line, block))
}

fn marker_block(comment: Comment, whole: Fragment) -> Block {
  line = comment.line_at(whole.start)
  Block {
    kind: :marker,
    line,
    end: comment.line_at(whole.end()) + 1,
    whole: comment.excerpt(whole),
  }
}

// A separate type isn't read if its entry has a type already, or several names. It still belongs to
// the entry above it if that has its name, or else to the first that has.
fn claim_stray_types(edit blocks: List<Block>) {
  var first_lines = Map<Text, Int>()
  for block in reverse blocks {
    if block.kind is not :parameter { continue }
    for mention in block.mentions { first_lines[mention.name] = block.line }
  }

  var latest_lines = Map<Text, Int>(), above: Int? = none
  for edit block in blocks {
    if block.kind is :parameter {
      for mention in block.mentions { latest_lines[mention.name] = block.line }
    } else if block.mentions is [mention] and first_lines.get(mention.name) is some(first) {
      block.owner = if latest_lines.get(mention.name) == above { above else first } else { first }
      block.kind = :separate_type
    }

    above = block.owner
  }
}
