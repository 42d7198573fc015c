// Divides a comment into headed sections.

import ./bullets { has_bullet }
import ./code { CodeMap }
import ./comment { Comment, find_line }
import ./entry { Role }
import ./fragment { Fragment }
import ./labels { title_marks }
import ./markers { nesting_indent }

// An unknown title that's longer than this, and ends in a colon, is taken for a sentence.
const max_title_words = 3

// Google writes `Args:`, NumPy underlines `Parameters`, and Markdown has `# Arguments`.
pub type Form = colon | underlined | hashed(Int)

// `content_start` is the offset just past the heading.
pub data Heading { line: Int, form: Form, title: Fragment, role: Role?, content_start: Int }

// `end` is the index of the line after the section.
pub data Section { heading: Heading, end: Int }

spec fn Heading.last_line(self) -> Int {
  if @form is :underlined { @line + 1 } else { @line }
}

spec fn Heading.is_in(self, comment: Comment) -> Bool {
  not @title.is_empty()
    and comment.has_text_on(@line)
    and comment.can_cut_line(@last_line(), @content_start)
}

pub spec fn Section.is_in(self, comment: Comment) -> Bool {
  @heading.is_in(comment) and @heading.last_line() < @end <= comment.lines.size
}

pub fn Heading.lists_parameters(self) -> Bool { @role is some(:parameter | :keyword) }

// Titles that have no place in a Doc are listed too, if they're common, to tell them from prose.
fn standard_role(title: Str) -> Role? {
  match title.lower_ascii() {
    "summary" => :summary
    "description" => :prose
    "args" | "arguments" | "parameters" | "parameter" | "params" => :parameter
    "other parameters" | "optional parameters" | "optional arguments" => :parameter
    "keyword args" | "keyword arguments" | "keyword parameters" | "kwargs" => :keyword
    "return" | "returns" | "return value" => :returned
    "yield" | "yields" => :yielded
    "raise" | "raises" | "throws" | "errors" | "exceptions" => :error
    "example" | "examples" => :example
    "see" | "see also" => :reference
    "note" | "notes" | "warning" | "warnings" | "attributes" | "todo" => :unknown
    else => none
  }
}

pub fn find_sections(comment: Comment, code_map: CodeMap) -> List<Section> {
  from comment
  proved require code_map.fits(comment)
  claim every section in result { section.is_in(comment) }

  var sections = List<Section>(), end = 0
  for index in 0..comment.lines.size {
    if index < end { continue }
    heading = heading_at(comment, code_map, index, is_set_off: index == end) else continue
    end = if heading.form is :colon {
      end_of_colon_section(comment, code_map, heading)
    } else {
      end_of_open_section(comment, code_map, heading)
    }

    sections.push(Section { heading, end })
  }

  sections
}

// `is_set_off` says that the line doesn't continue a sentence, though no blank line is above it.
fn heading_at(
  comment: Comment,
  code_map: CodeMap,
  index: Int,
  is_set_off: Bool = false,
) -> Heading? {
  from comment
  proved require code_map.fits(comment) and 0 <= index < comment.lines.size
  claim if result is some(heading) { heading.line == index and heading.is_in(comment) }

  line = comment.lines[index]
  if line.is_blank()
      or code_map.is_code[index]
      or line.indent >= comment.first_indent + nesting_indent {
    return none
  }

  if code_map.is_under_example[index] { return none }
  hashed(comment, index)
    else underlined(comment, index)
    else with_colon(comment, index, is_set_off or comment.starts_paragraph(index))
}

fn hashed(comment: Comment, line: Int) -> Heading? {
  proved require comment.has_text_on(line)
  claim if result is some(heading) { heading.line == line and heading.is_in(comment) }

  (hashes, rest) = comment.line(line).cut_word()
  if rest.is_empty()
      or hashes.text.bytes.any(byte => byte != '#')
      or comment.lines[line].indent > comment.first_indent {
    return none
  }

  titled(line, :hashed(hashes.text.size), rest, rest.end())
}

fn underlined(comment: Comment, line: Int) -> Heading? {
  proved require comment.has_text_on(line)
  claim if result is some(heading) { heading.line == line and heading.is_in(comment) }

  if line + 1 == comment.lines.size { return none }
  title = comment.line(line)
  below = comment.line(line + 1)
  if below.text.size < 3 or title.text.ends_with(".") or title.text[0] is '@' | ':' { return none }
  is_underlined = labels.is_underline(below.text) or code.is_tilde_underline(comment, line + 1)
  if is_underlined { titled(line, :underlined, title, below.end()) } else { none }
}

fn with_colon(comment: Comment, line: Int, is_set_off: Bool) -> Heading? {
  proved require comment.has_text_on(line)
  claim if result is some(heading) { heading.line == line and heading.is_in(comment) }

  text = comment.line(line)
  colon = try text.text.find(':')
  rest = text.skip(colon + 1).strip_prefix("**") else text.skip(colon + 1)
  heading = try titled(line, :colon, text.before(colon), rest.start)
  is_capitalized = heading.is_capitalized()
  is_heading = if heading.role is none {
    rest.is_empty() and is_capitalized and is_set_off and is_custom_heading(comment, heading)
  } else if rest.is_empty() {
    is_capitalized or is_set_off
  } else {
    is_capitalized and rest.text[0].is_space()
  }

  if is_heading { heading } else { none }
}

// Tells `Side effects:` from the likes of `For example:`, which a blank line usually follows.
fn is_custom_heading(comment: Comment, heading: Heading) -> Bool {
  proved require comment.has_text_on(heading.line)

  words = heading.title.text.words().list()
  if words.size > max_title_words or not has_indented_body(comment, heading) { return false }
  not comment.lines[heading.line + 1].is_blank() or words.all(word => word[0] is 'A'..='Z')
}

fn titled(line: Int, form: Form, written: Fragment, content_start: Int) -> Heading? {
  rest = written.skip(written.text.bytes.skip(0, title_marks))
  title = rest.before(rest.text.trim_end_chars(title_marks).size)
  if title.is_empty() { return none }
  Heading { line, form, title, role: standard_role(title.text), content_start }
}

// Whether a line is just a standard title and its colon, as `Args:` and `**See also:**` are.
pub fn is_known(line: Str) -> Bool {
  line.trim_suffix("**").ends_with(":") and is_known_title(line)
}

// The same, with or without the colon.
pub fn is_known_title(line: Str) -> Bool { standard_role(line.trim_chars(title_marks)) is not none }

fn has_indented_body(comment: Comment, heading: Heading) -> Bool {
  proved require comment.has_text_on(heading.line)

  head = comment.lines[heading.line]
  body = comment.lines.get(comment.skip_blanks(heading.line + 1)) else return false
  heading.content_start == head.end and body.indent > head.indent
}

// A body that isn't indented is one paragraph or one list, unless it's an example.
fn end_of_colon_section(comment: Comment, code_map: CodeMap, heading: Heading) -> Int {
  require code_map.is_code.size == comment.lines.size
  proved require code_map.fits(comment) and heading.is_in(comment)
  claim heading.line < result <= comment.lines.size

  head = comment.lines[heading.line]
  is_indented = has_indented_body(comment, heading)
  first = if heading.content_start < head.end {
    heading.line
  } else {
    comment.skip_blanks(heading.line + 1)
  }

  find_line(heading.line + 1, comment.lines.size, index => {
    line = comment.lines[index]
    if line.is_blank() or line.indent > head.indent or code_map.is_code[index] { return false }
    if is_indented or heading_within(comment, code_map, heading, index) is not none { return true }
    if heading.role == :example and first > heading.line { return false }
    index > first
      and comment.starts_paragraph(index)
      and not has_bullet(heading.role, comment.line(index).text)
  })
}

fn end_of_open_section(comment: Comment, code_map: CodeMap, heading: Heading) -> Int {
  proved require code_map.fits(comment) and heading.is_in(comment)
  claim heading.last_line() < result <= comment.lines.size

  find_line(comment.line_at(heading.content_start) + 1, comment.lines.size, index => {
    next = heading_within(comment, code_map, heading, index) else return false
    match (heading.form, next.form) {
      (:underlined, :underlined) => true
      (:hashed(level), :hashed(next_level)) => next_level <= level or next.role is not none

      // Only a known heading of another form ends a section, and none ends an example.
      else => match heading.role {
        _ if next.role is none | some(:unknown) => false
        none | some(:unknown | :prose | :summary) => true
        some(:example) => false
        else => is_apart_from_entries(comment, next)
      }
    }
  })
}

// Tells the heading `Returns:` from an entry such as `args :`.
fn is_apart_from_entries(comment: Comment, next: Heading) -> Bool {
  proved require next.is_in(comment)

  next.is_capitalized()
    and comment.starts_paragraph(next.line)
    and next.content_start >= comment.lines[next.line].end
}

fn Heading.is_capitalized(self) -> Bool {
  require not @title.is_empty()

  @title.text[0] is 'A'..='Z'
}

// In an example, `# add them up` is a remark in the code, and an underlined `x  y` is its output.
fn heading_within(comment: Comment, code_map: CodeMap, outer: Heading, index: Int) -> Heading? {
  from comment
  proved require code_map.fits(comment) and 0 <= index < comment.lines.size

  next = try heading_at(comment, code_map, index)
  if outer.role == :example and next.role is none and not next.is_capitalized() {
    none
  } else {
    next
  }
}
