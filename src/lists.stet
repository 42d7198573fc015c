// Starts a list of parameters, in a comment that has none to add to.

import ./headings { Form }
import ./outline { Block }
import ./page { Page, Row }
import ./styles { Style }

// How a list is written in a comment that's only prose. The last three are sections, under
// `Args:`, an underlined `Parameters` and `# Arguments`.
pub type Dialect = tags | fields | google | numpy | markdown

const item_indentation = "    "

// Puts a list above the first result, error or example, or else at the end.
pub fn start(blocks: [Block], page: Page, names: [Text], dialect: Dialect) -> List<Row> {
  require not names.is_empty()
  claim if succeeds { result.size > 0 }

  outcome = blocks.find_where(block => {
    block.role is some(:returned | :yielded | :returned_type | :yielded_type | :error | :example)
  })

  model = outcome else blocks.find_last_where(block => block.kind is :marker | :heading)
  list = match model {
    some(at) => like(blocks[at], body_of(blocks, at), names)
    none => in_dialect(dialect, page.margin, names)
  }

  last_text = page.rows.find_last_where(row => not row.is_blank()) else return page.filled(list)
  line = outcome.map(at => blocks[at].line) else last_text + 1
  var rows = page.rows.first_items(line).list()
  var below = page.rows[rows.size..]
  is_section = model.map(at => blocks[at].kind is :heading) else (dialect is not :tags | :fields)
  blank = Row.blank(list[0].lead)
  if rows.last()?.is_blank() == false and (is_section or ends_in_prose(blocks, rows)) {
    if page.is_spacer(rows.size) {
      rows.push(below[0])
      below = below[1..]
    } else {
      rows.push(blank)
    }
  }

  rows.extend(list)
  if is_section and outcome is not none { rows.push(blank) }
  rows + below
}

// The paragraph that a tag or a field opens isn't prose, though its later ones may be.
fn ends_in_prose(blocks: [Block], rows: [Row]) -> Bool {
  blank = rows.find_last_where(row => row.is_blank()) else -1
  not blocks.any(block => block.kind is :marker and blank < block.line < rows.size)
}

// The first row of the text under a heading.
fn body_of(blocks: [Block], heading: Int) -> Row? {
  require 0 <= heading < blocks.size

  body = try blocks.get(heading + 1)
  if body.section == blocks[heading].section and not body.is_blank() {
    body.rows.first()
  } else {
    none
  }
}

fn in_dialect(dialect: Dialect, lead: Str, names: [Text]) -> List<Row> {
  claim if succeeds { result.size >= names.size }

  match dialect {
    :tags => Style.tag.rows(lead, names, has_neighbor: false)
    :fields => Style.field.rows(lead, names, has_neighbor: false)
    :google => section(:colon, lead, names)
    :numpy => section(:underlined, lead, names)
    :markdown => section(:hashed(1), lead, names)
  }
}

fn like(model: Block, body: Row?, names: [Text]) -> List<Row> {
  claim if succeeds { result.size >= names.size }

  first = model.rows[0]
  form = model.form
    else return styles.like_marker(first.text).rows(first.lead, names, has_neighbor: false)
  var rows = section(form, first.lead, names)
  if form is :underlined and model.rows.get(1) is some(underline) {
    rows[1].text = underline.text.first_bytes(1).repeat(rows[0].text.size)
  } else if form is :colon and first.text.ends_with(":") and body is some(item) {
    if item.lead.size > first.lead.size and item.lead.starts_with(first.lead) {
      for edit row in rows[1..] { row.lead = item.lead }
    }
  }

  rows
}

fn section(form: Form, lead: Str, names: [Text]) -> List<Row> {
  heading: List<Text> = match form {
    :colon => ["Args:"]
    :underlined => ["Parameters", "----------"]
    :hashed(level) => ["{"#".repeat(level)} Arguments"]
  }

  heading.map(text => Row { lead, text }) + items(form, lead, names)
}

// What goes under a heading that has nothing under it.
fn items(form: Form, lead: Str, names: [Text]) -> List<Row> {
  match form {
    :colon => Style.with_colon.rows(lead + item_indentation, names, has_neighbor: false)
    :underlined => Style.name_alone.rows(lead, names, has_neighbor: false)
    :hashed(_) => [Row.blank(lead)] + Style.bulleted("*").rows(lead, names, has_neighbor: false)
  }
}

// Adds names under a heading for parameters that comes before any entry, and has none of its own.
pub fn fill_heading(take blocks: List<Block>, names: [Text]) -> List<Block>? {
  at = try blocks.find_where(block => block.kind is :heading and block.role == :parameter)
  heading = copy blocks[at]
  form = try heading.form
  if names.is_empty() or (form is :colon and not headings.is_known(heading.rows[0].text)) {
    return none
  }

  if blocks.any(block => block.kind is :parameter and (block.section else 0) <= heading.line) {
    return none
  }

  rows = match body_of(blocks, at) {
    none => items(form, heading.rows[0].lead, names)
    some(item) => {
      plain = if form is :hashed(_) { Style.bulleted("*") } else { styles.under(form) }
      (styles.bullet_of(item.text) else plain).rows(item.lead, names, has_neighbor: true)
    }
  }

  blocks.insert(at + 1, Block {
    kind: :parameter,
    line: heading.end,
    end: heading.end,
    rows,
    section: heading.section,
  })

  blocks
}
