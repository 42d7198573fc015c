// Groups a comment's rows into blocks, which a repair removes or moves whole.

import ./comment { Comment }
import ./entry { Entry, Role }
import ./fragment { Fragment }
import ./headings { Form, Section }
import ./page { Row }
import ./reading { Reading }
import ./renaming { Renaming, Spellings, in_rows }
import ./source { Excerpt }

// A `marker` is any other tag or field, and `text` is whatever stands between the other blocks.
pub type Kind = parameter | separate_type | marker | heading | text

// `spelling` is the name after any rename, and `offset` is where it stands in the raw comment.
pub data EntryName { spelling: Text, offset: Int }

// Lines are given by their indexes in the original comment.
pub data Block {
  kind: Kind,
  line: Size,
  end: Size,
  rows: List<Row>,
  section: Size? = none,  // The line of its heading.
  role: Role? = none,
  form: Form? = none,  // That of a heading.
  owner: Int? = none,  // The line of the parameter's entry that it is, or is the type of.
  names: List<EntryName> = [],
  whole: Excerpt? = none,
  is_removed: Bool = false,
  leader: Int? = none,  // Its rank in the signature, or that of the entry that it follows.
} where rows.size > 0

// Whether this is a parameter's entry that stays.
pub fn Block.is_entry(self) -> Bool { @kind is :parameter and not @is_removed }

pub fn Block.is_blank(self) -> Bool { @rows.all(row => row.is_blank()) }

// `rows` are the comment's own, and the blocks have them as they are after the renaming.
pub fn cut(comment: Comment, reading: Reading, renaming: Renaming, rows: [Row]) -> List<Block> {
  require rows.size == comment.lines.size
  proved require reading.fits(comment)

  sections = if reading.convention == :sections {
    headings.find_sections(comment, reading.code_map)
  } else {
    []
  }

  renamed = in_rows(renaming.changes(), comment, rows)
  blocks_of(comment, reading.entries, sections, renaming.spellings, renamed)
}

// `sections` is empty unless the entries were read from sections.
fn blocks_of(
  comment: Comment,
  entries: [Entry],
  sections: [Section],
  spellings: Spellings,
  rows: [Row],
) -> List<Block> {
  require rows.size == comment.lines.size
  proved require every it in sections { it.is_in(comment) }

  var openers = entry_blocks(comment, entries, spellings, rows, has_markers: sections.is_empty())
  var blocks = List<Block>(), section: Size? = none, section_end = 0
  var later = sections
  for index, row in rows {
    if index == section_end { section = none }
    if later.first() is some(opened) and opened.heading.line == index {
      (section, section_end) = (index, opened.end)
      var heading = heading_block(comment, opened, rows)
      if edit openers.get(index) is some(item) and item.whole?.span.start.offset is some(start) {
        heading.rows = [cut_heading(edit item.rows[0], comment.line(index), start)]
      }

      blocks.push(heading)
      later = later[1..]
    }

    if openers.swap_remove(index) is some(block) {
      blocks.push(Block { ..block, section })
    } else if edit blocks.last() is some(last) and last.kind is :text and last.section == section {
      last.rows.push(row)
      last.end = index + 1
    } else if (blocks.last()?.end else 0) <= index {
      blocks.push(Block { kind: :text, line: index, end: index + 1, rows: [row], section })
    }
  }

  blocks
}

// Takes the heading off a row such as `Args: x: one`. The entry keeps its column.
fn cut_heading(edit row: Row, line: Fragment, entry_start: Int) -> Row {
  (title, item) = Fragment { text: row.text, start: 0 }.cut_at(line.cut_at(entry_start).0.text.size)
  heading = Row { ..row, text: title.text, trail: "" }
  row = Row { ..row, lead: row.lead + " ".repeat(title.text.size), text: item.text }
  heading
}

// A heading has the blank lines above its first item.
fn heading_block(comment: Comment, section: Section, rows: [Row]) -> Block {
  require rows.size == comment.lines.size
  proved require section.is_in(comment)

  heading = section.heading
  last = if heading.form is :underlined { heading.line + 1 } else { heading.line }
  body = comment.skip_blanks(last + 1)
  has_body_below = body < section.end and heading.content_start == comment.lines[last].end
  end = if has_body_below { body } else { last + 1 }
  Block {
    kind: :heading,
    line: heading.line,
    end,
    rows: rows[heading.line..end],
    section: heading.line,
    role: heading.role,
    form: heading.form,
  }
}

// The blocks of the entries, by their first lines.
fn entry_blocks(
  comment: Comment,
  entries: [Entry],
  spellings: Spellings,
  rows: [Row],
  has_markers: Bool,
) -> Map<Int, Block> {
  require rows.size == comment.lines.size

  var blocks = List<Block>()
  for item in entries {
    is_parameter = item.role is :parameter | :keyword
    if not is_parameter and (item.label.is_empty() or not has_markers) { continue }
    var block = Block { ..marker_block(comment, item.whole, rows), role: item.role }
    if is_parameter {
      block = Block { ..block, kind: :parameter, owner: block.line }
    }

    if item.role.is_for_parameter() {
      block.names = item.names.map(name => {
        EntryName {
          spelling: spellings.get(name.bare.text) else name.bare.text,
          offset: name.bare.start,
        }
      })
    }

    if item.separate_type is some(typed) {
      kind: Kind = if is_parameter { :separate_type } else { :marker }
      blocks.push(Block {
        ..marker_block(comment, typed.whole, rows),
        kind,
        role: item.role,
        owner: block.owner,
      })
    }

    blocks.push(block)
  }

  blocks.sort_by_int(block => block.line)
  claim_stray_types(edit blocks)
  Map.of(blocks, block => (Int(block.line), block))
}

fn marker_block(comment: Comment, whole: Fragment, rows: [Row]) -> Block {
  require rows.size == comment.lines.size

  line = comment.line_at(whole.start)
  end = comment.line_at(whole.end()) + 1
  Block { kind: :marker, line, end, rows: rows[line..end], whole: comment.excerpt(whole) }
}

// A separate type isn't read if its entry has a type already, or several names. It still belongs to
// the entry above it if that has its name, or else to the first that has.
fn claim_stray_types(edit blocks: List<Block>) {
  var first_lines = Map<Text, Int>()
  for block in reverse blocks {
    if block.kind is not :parameter { continue }
    for name in block.names { first_lines[name.spelling] = block.line }
  }

  var latest_lines = Map<Text, Int>(), above: Int? = none
  for edit block in blocks {
    if block.kind is :parameter {
      for name in block.names { latest_lines[name.spelling] = block.line }
    } else if block.names is [name] and first_lines.get(name.spelling) is some(first) {
      block.owner = if latest_lines.get(name.spelling) == above { above else first } else { first }
      block.kind = :separate_type
    }

    above = block.owner
  }
}
