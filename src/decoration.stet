// Finds what's left of each line without the comment's delimiters, gutter and margin.

import ./fragment { Fragment, are_lines }
import ./frame { Frame }
import ./headings
import ./labels
import ./rulers { without_rulers }
import ./syntax { blanks }

const tab_width = 4

// A marker comes before any that it begins with.
const line_markers: List<Text> = [
  "///<", "//!<", "///", "//!", "//", "#'", "#:", "##", "#", "---", "--", ";;;", ";;", "%",
]

// Returns one fragment for each line, from the opening delimiter's line to the closing one's.
pub fn strip(frame: Frame) -> List<Fragment> {
  claim are_lines(result)

  match frame.kind {
    :block => {
      starred = inside_block(frame).lines()
      without_stars(without_rulers(starred, starred.map(after_any_stars)))
    }
    :docstring => without_hanging_margin(frame.inside.lines(), is_docstring: true)
    :open => without_any_markers(frame.inside.lines())
  }
}

// There's room for the longest possible line, even if it's all tabs.
pub type Indent = Int where 0 <= it <= tab_width << 56

// Counts the columns of a line's indentation.
pub fn indent_of(line: Str) -> Indent {
  var columns = 0
  for byte in line.bytes.span(blanks) { columns = column_after(columns, byte) }
  columns
}

fn column_after(column: Indent, blank: u8) -> Int {
  if blank == '\t' { (column + 1).round_up(tab_width) } else { column + 1 }
}

// A block's delimiters may be longer than `/*` and `*/`, as `/**`, `/*!<` and `***/` are.
fn inside_block(frame: Frame) -> Fragment {
  // More stars belong to the closing one, unless they touch a word, as in `**bold***/`.
  var inside = frame.inside
  bare = inside.text.trim_end_chars("*")
  touches_word = bare.bytes.last() is some(last) and not last.is_space()
  if frame.is_closed and not touches_word { inside = inside.before(bare.size) }

  inside = inside.strip_prefix("!") else inside.skip(inside.text.bytes.skip(0, "*"))
  inside.strip_prefix("< ") else inside
}

// It's bare text, unless one marker begins each of its lines.
fn without_any_markers(lines: [Fragment]) -> List<Fragment> {
  proved require are_lines(lines)
  claim are_lines(result)

  for marker in line_markers {
    if lines.all(line => line.is_blank() or line.trim().text.starts_with(marker)) {
      return without_markers(lines, marker)
    }
  }

  without_hanging_margin(lines)
}

fn without_markers(lines: [Fragment], marker: Str) -> List<Fragment> {
  from lines
  require not marker.is_empty() and marker.is_ascii()
  proved require are_lines(lines)
  claim are_lines(result)

  // Repeats of the marker's character are decoration too, as in `##` or a ruler of slashes.
  unmarked = lines.map(line => {
    rest = line.trim().strip_prefix(marker) else return line
    repeats = rest.text.bytes.find_where(byte => byte != marker[0]) else rest.text.size
    without_doc_mark(rest.skip(repeats), marker[0])
  })

  bare = without_rulers(unmarked, unmarked)
  margin = margin_of(bare)
  bare.map(line => dedent(line, margin))
}

fn after_any_stars(line: Fragment) -> Fragment {
  rest = line.trim().strip_prefix("*") else return line
  rest.skip(rest.text.bytes.skip(0, "*"))
}

// The lines of one comment may mix its markers, as in `///` above `//!`.
fn without_doc_mark(rest: Fragment, marker: u8) -> Fragment {
  claim result.start >= rest.start and result.end() == rest.end()

  mark = rest.text.bytes[..rest.text.bytes.find_where(byte => byte.is_space()) else rest.text.size]
  is_doc_mark = match marker {
    '/' => mark is ['!'] | ['<'] | ['!', '<']
    '#' => mark is ['\''] | [':']
    else => false
  }

  if is_doc_mark { rest.skip(mark.size) } else { rest }
}

// Stars are a gutter, and not bullets, if they start at once, stand to the left of the text above,
// or come before a tag.
fn gutter_column(lines: [Fragment]) -> Indent? {
  require not lines.is_empty()

  filled = lines[1..].filter(line => not line.is_blank())
  starred = filled.filter(line => line.trim().text.starts_with("*"))
  first = try starred.first()
  column = indent_of(first.text)
  if first.start == filled[0].start
      or column < indent_of(filled[0].text)
      or starred.any(line => line.text.trim().trim_start_chars("*").trim().starts_with("@")) {
    column
  } else {
    none
  }
}

fn without_stars(lines: [Fragment]) -> List<Fragment> {
  proved require are_lines(lines)
  claim are_lines(result)

  gutter = gutter_column(lines) else return without_hanging_margin(lines)

  // Text on the opening line stands two columns past the gutter, as `/** a` does over ` *  b`. So
  // if all the other lines stand further in, they're indented from the usual margin.
  opening = lines[0].trim()
  var margin = margin_of(lines[1..].filter_map(line => after_star(line, gutter)))
  if not opening.is_empty() and margin > 2 { margin = 1 }

  var bare: List<Fragment> = [opening]
  for at, line in lines[1..] {
    invariant bare.size == at + 1 and are_lines(bare) and bare[at].end() <= lines[at].end()

    bare.push(match after_star(line, gutter) {
      some(rest) => dedent(rest, margin)
      none => dedent(line, gutter + 1 + margin)
    })
  }

  bare
}

// A star that's out of line and touches a word, as in `*next = 0`, belongs to the text. The gutter
// may be several stars wide, if they touch no word.
fn after_star(line: Fragment, gutter: Int) -> Fragment? {
  rest = try line.trim().strip_prefix("*")
  beyond = rest.skip(rest.text.bytes.skip(0, "*"))
  if beyond.is_empty() or beyond.text[0].is_space() { return beyond }
  if indent_of(line.text) == gutter { rest } else { none }
}

// The first line follows the opening delimiter, so only the others show where the margin is.
fn without_hanging_margin(lines: [Fragment], is_docstring: Bool = false) -> List<Fragment> {
  proved require are_lines(lines)
  claim are_lines(result)

  opening = lines[0].trim()
  closing = lines[lines.size - 1]
  var margin = margin_of(lines[1..])

  // Under an opening such as `Args:`, the other lines may all be indented on purpose. Then only a
  // closing delimiter on a line of its own shows where the margin is. Without one, a docstring's
  // `Get URL:` is more likely its summary.
  is_title = if is_docstring and not closing.is_blank() {
    headings.is_known(opening.text)
  } else {
    opening.text.ends_with(":") and opening.text.words().all(word => word[0] is 'A'..='Z')
  }

  is_label =
    is_title or opening.text.ends_with("::") or labels.after_example_label(opening.text) == ""
  if is_label and lines[1..].first_where(line => not line.is_blank()) is some(second) {
    if indent_of(second.text) == margin {
      margin = if closing.is_blank() { min(margin, indent_of(closing.text)) } else { 0 }
    }
  }

  var bare: List<Fragment> = [opening]
  for line in lines[1..] { bare.push(dedent(line, margin)) }
  bare
}

fn margin_of(lines: [Fragment]) -> Indent {
  lines.filter(line => not line.is_blank()).map(line => indent_of(line.text)).min() else 0
}

fn dedent(line: Fragment, margin: Int) -> Fragment {
  claim result.start >= line.start and result.end() == line.end()

  var column = 0, size = 0
  for byte in line.text.bytes.span(blanks) {
    column = column_after(column, byte)
    if column > margin { break }
    size += 1
  }

  line.skip(size)
}
