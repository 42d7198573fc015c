// A comment as rows that can be rearranged, and then written back between its delimiters.

import ./comment { Comment, Line }
import ./decoration { Indent }
import ./edits { NewLine }
import ./fragment { Fragment }
import ./frame
import ./rulers { Vacancy }
import ./syntax { blanks }

// A line without the comment's delimiters. `lead` is its gutter and indentation, and `origin` is
// the index of the comment's line that it came from.
pub data Row {
  lead: Text,
  text: Text,
  trail: Text = "",
  origin: Int? = none,
  is_fixed: Bool = false,
}

pub fn Row.is_blank(self) -> Bool { @text.is_empty() }

pub fn Row.blank(lead: Str) -> Row { Row { lead: lead.trim_end(), text: "" } }

pub type Page {
  pub readonly lines: List<Fragment>,  // As they're written, without their line ends.
  pub readonly rows: List<Row>,
  pub readonly line_end: Text,
  pub readonly margin: Text,  // The lead of a line that isn't indented.
  gutter: Text,               // The margin without its white space.
  frame: frame.Kind,
  top_ruler: Size?,   // The line that new text goes below, if the comment has none.
  opening: Text,      // What stands before the first line's text.
  closing: Text,      // The closing delimiter, unless it has a row of its own.
  indentation: Text,  // That of the comment itself.
}
  claim @rows.size == @lines.size > 0

// `indentation` is only used if no line shows it.
pub fn Page.new(raw: Str, comment: Comment, indentation: Str) -> Page {
  from raw
  claim result.rows.size == comment.lines.size

  raw_lines = frame.without_byte_order_mark(raw).lines()
  lines = List.filled_by(comment.lines.size, index => {
    start = comment.lines[index].margin
    written = raw_lines[raw_lines[..raw_lines.size - 1].partition_point(it => it.end() < start)]
    written.strip_suffix("\r") else written
  })

  var rows = List.filled_by(lines.size, index => row_of(lines[index], comment.lines[index], index))
  opening = copy rows[0].lead

  // A raw comment often begins at its delimiter, so a first line at the left edge shows nothing.
  is_shown = lines[0].start > raw_lines[0].start or not leading_blanks(opening).is_empty()
  outer = leading_blanks(if is_shown { opening } else { indentation })
  vacancy = comment.vacancy()
  margin = margin_of(comment, lines, vacancy, outer)
  (_, past_margin) = lines[0].cut_at(comment.lines[0].margin)
  rows[0].lead = margin + past_margin.cut_at(comment.lines[0].start).0.text

  var closing = ""
  edit last = rows[rows.size - 1]
  if not last.trail.trim().is_empty() and (lines.size == 1 or not last.is_blank()) {
    closing = replace(edit last.trail, "")
  }

  Page {
    lines,
    rows,
    line_end: line_end_of(raw),
    gutter: margin.trim(),
    margin,
    frame: comment.frame.kind,
    top_ruler: vacancy?.below,
    opening,
    closing,
    indentation: outer,
  }
}

fn row_of(written: Fragment, line: Line, index: Int) -> Row {
  (lead, rest) = written.cut_at(line.start)
  (text, trail) = rest.cut_at(line.end)
  Row { lead: lead.text, text: text.text, trail: trail.text, origin: index, is_fixed: true }
}

fn line_end_of(raw: Str) -> Text {
  at = raw.bytes.find_where(byte => byte is '\r' | '\n') else return "\n"
  if raw[at] == '\n' { "\n" } else if raw.get(at + 1) == '\n' { "\r\n" } else { "\r" }
}

fn leading_blanks(text: Str) -> Str { text[..text.bytes.skip(0, blanks)] }

fn margin_of(comment: Comment, lines: [Fragment], vacancy: Vacancy?, outer: Str) -> Text {
  require lines.size == comment.lines.size > 0

  // A later line with no text may still have a gutter or the closing delimiter.
  shown = lines[1..].first_where(line => not line.is_blank()).map(line => leading_blanks(line.text))
  if least_indented(comment, lines) is some((lead, indent)) {
    // Under an opening such as `Args:`, no line need be at the margin.
    is_hidden = lead.is_empty() and indent > decoration.indent_of(outer)
    return if is_hidden and not comment.lines[lines.size - 1].is_blank() { outer } else { lead }
  }

  match comment.frame.kind {
    :block => "{shown else "{outer} "}* "
    :docstring => shown else outer
    :open => "{shown else outer}{marker_of(comment, lines, vacancy)}"
  }
}

// The margin and the indentation of the later line that best shows where the margin is.
fn least_indented(comment: Comment, lines: [Fragment]) -> (Str, Indent)? {
  from lines
  require lines.size == comment.lines.size

  var margins = List<(Str, Indent)>()
  for index in 1..lines.size {
    line = comment.lines[index]
    if not line.is_blank() {
      margins.push((lines[index].cut_at(line.margin).0.text, line.indent))
    }
  }

  margins.min_by(((lead, indent)) => (lead.trim().is_empty(), indent))
}

// A line comment's marker with the space after it, or nothing for bare text.
fn marker_of(comment: Comment, lines: [Fragment], vacancy: Vacancy?) -> Text {
  require lines.size == comment.lines.size > 0

  marker = vacancy?.marker else return lines[0].cut_at(comment.lines[0].margin).0.text.trim_start()
  if marker.is_empty() { "" } else { "{marker} " }
}

// Whether a line is blank, and isn't a delimiter or a ruler.
pub fn Page.is_spacer(self, index: Int) -> Bool {
  if index <= 0 or index >= @lines.size - 1 { return false }
  @lines[index].is_blank() or @lines[index].text.trim() == @gutter
}

// The rows of a comment that had no text, once it has some. That goes below any opening ruler.
pub fn Page.filled(self, text: [Row]) -> List<Row> {
  if @top_ruler is some(at) {
    above = @rows.first_items(at + 1)
    return above + text + @rows[above.size..]
  }

  (if @frame is :open { copy text } else { @rows[..1] + text }) + @rows[1..]
}

// Puts the delimiters around some rows.
pub fn Page.write(self, rows: [Row]) -> List<NewLine> {
  var lines = rows.map(row => {
    NewLine { text: row.lead + row.text + row.trail, origin: row.origin, is_fixed: row.is_fixed }
  })

  // The opening delimiter stays on its line, even if the text that followed it is gone.
  if rows.first() is some(first)
      and (@frame is :open or first.origin is none or has_line(rows, 0)) {
    lines[0].text = @first_lead(first) + first.text + first.trail
  } else if @frame is not :open {
    lines.insert(0, NewLine { text: @opening_alone(), origin: 0, is_fixed: false })
  }

  if @closing.is_empty() { return lines }
  if rows.is_empty() and @lines.size == 1 {
    return [NewLine { text: @opening + @closing.trim_start(), origin: 0, is_fixed: false }]
  }

  if rows.last() is some(last) and @ends_beside_closing(rows, last) {
    edit text = lines[lines.size - 1].text
    text.truncate(text.size - last.trail.size)
    text.add(@closing)
  } else {
    text = @closing_lead() + @closing.trim()
    lines.push(NewLine { text, origin: none, is_fixed: false })
  }

  lines
}

fn has_line(rows: [Row], index: Int) -> Bool { rows.any(row => row.origin == index) }

// Without its space, the `<` of Doxygen's `/**< ` would be text.
fn Page.opening_alone(self) -> Str {
  delimiter = @opening.trim_end()
  if delimiter.ends_with("<") { @opening.first_bytes(delimiter.size + 1) } else { delimiter }
}

fn Page.first_lead(self, first: Row) -> Str {
  if @frame is not :open or first.origin == 0 {
    is_alone = first.is_blank() and (@lines.size == 1 or first.origin != 0)
    return if is_alone { @opening_alone() } else { @opening }
  }

  if leading_blanks(@opening).is_empty() { first.lead.trim_start() } else { first.lead }
}

// The closing delimiter stays beside the last line, or beside an entry that has taken its place.
fn Page.ends_beside_closing(self, rows: [Row], last: Row) -> Bool {
  // The last line keeps it, unless a rename has made that end in a quote.
  if last.origin == @lines.size - 1 {
    return not @runs_into_quotes(last) or @runs_into_quotes(@rows[@rows.size - 1])
  }

  last.origin is not none and has_line(rows, @lines.size - 1) and not @runs_into_quotes(last)
}

// Python would take a final quote or backslash together with the closing quotes.
fn Page.runs_into_quotes(self, row: Row) -> Bool {
  @frame is :docstring and (row.text.ends_with(@closing.first_bytes(1)) or row.text.ends_with("\\"))
}

// The star of `*/` lines up with the gutter, or else with that of `/*`.
fn Page.closing_lead(self) -> Text {
  if @frame is :docstring { return @margin }
  if @margin.has('*') { leading_blanks(@margin) } else { "{@indentation} " }
}
