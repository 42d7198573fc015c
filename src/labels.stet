// Recognizes titles' underlines and examples' labels. Finding a comment's margin and its code needs
// them, before any convention has been chosen.

// What may stand around a title, as in `**Examples:**`.
pub const title_marks = ascii_set("*: \t")

// Whether a line could underline a title.
pub fn is_underline(line: Str) -> Bool {
  line.size >= 3 and line.bytes.all(byte => byte is '-' | '=' | '_')
}

// If a line begins with an example's label in any convention, such as `@example`, `:example:`,
// `**Examples:**` or `\par Example`, returns the rest.
pub fn after_example_label(line: Str) -> Str? {
  command = line.strip_prefix("@") else line.strip_prefix("\\")
  title = command.map(name => name.trim_prefix("par ")) else line
  rest = try after_example_word(title.trim_start_chars(title_marks))
  marks = rest.bytes.span(title_marks)
  is_label = if command is none { marks.has(':') } else { rest.is_empty() or not marks.is_empty() }
  if is_label { rest[marks.size..] } else { none }
}

pub fn after_example_word(text: Str) -> Str? {
  if not text.bytes.starts_with_no_case_ascii("example") { return none }
  rest = text["example".size..]
  rest.strip_prefix("s") else rest.strip_prefix("S") else rest
}
