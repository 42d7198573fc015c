// Finds the marks that may open or close code in HTML or Doxygen, such as `<pre>` and `@endcode`.

import ./fragment { Fragment }
import ./inline_code
import ./syntax { skip_blanks }

const name_bytes = ascii_set_where(c => c is 'a'..='z' | 'A'..='Z' | '0'..='9' | '_')
const angles = ascii_set("<>")
const language_ends = ascii_set("\{}\n")

const quotes: List<(Text, Text)> = [
  ("<code>", "</code>"),
  ("<tt>", "</tt>"),
  (`"`, `"`),
  ("'", "'"),
]

pub type Kind = pre_element | code_element | code_command | verbatim_command

pub data CodeMark { kind: Kind, opens: Bool, mark: Fragment, language: Fragment? = none }

pub fn CodeMark.is_command(self) -> Bool { @kind is :code_command | :verbatim_command }

// This leaves out those that are quoted.
pub fn find_all(text: Fragment) -> List<CodeMark> {
  claim every found in result { not found.mark.is_empty() and found.mark.is_part_of(text) }

  is_inline_code = inline_code.find(text.text)
  var all = List<CodeMark>()
  for at, byte in text.text.bytes {
    if byte is not '<' | '@' | '\\' or is_inline_code[at] { continue }
    found = element(text.skip(at)) else command(text.skip(at)) else continue
    before = text.text[..at]
    after = text.text[at + found.mark.text.size..]
    if quotes.any(((open, close)) => before.ends_with(open) and after.starts_with(close)) {
      continue
    }

    // A closing command may touch the code, as in `f();@endcode`.
    touches_word = before.bytes.last() is some(last) and not last.is_space()
    if not (found.is_command() and found.opens and touches_word) { all.push(found) }
  }

  all
}

fn element(text: Fragment) -> CodeMark? {
  claim if result is some(found) { not found.mark.is_empty() and found.mark.is_part_of(text) }

  closing = text.strip_prefix("</")
  rest = closing else try text.strip_prefix("<")
  size = rest.text.bytes.skip(0, name_bytes)
  kind: Kind = match rest.text[..size].lower_ascii() {
    "pre" => :pre_element
    "code" => :code_element
    else => return none
  }

  end = size + (try rest.text.bytes[size..].find_in(angles))
  if rest.text[end] != '>' or (end > size and not rest.text[size].is_space()) { return none }
  CodeMark { kind, opens: closing is none, mark: text.before(rest.start - text.start + end + 1) }
}

// Either sigil closes what the other opened. `@code{.c}` names a language.
fn command(text: Fragment) -> CodeMark? {
  claim if result is some(found) { not found.mark.is_empty() and found.mark.is_part_of(text) }

  rest = try (text.strip_prefix("@") else text.strip_prefix("\\"))
  size = rest.text.bytes.skip(0, name_bytes)
  name = rest.text[..size]
  kind: Kind = match name {
    "code" | "endcode" => :code_command
    "verbatim" | "endverbatim" => :verbatim_command
    else => return none
  }

  opens = not name.starts_with("end")
  if opens
      and skip_blanks(rest.skip(size)).strip_prefix("\{.") is some(braced)
      and braced.text.find_in(language_ends) is some(close)
      and braced.text[close] == '}' {
    mark = text.before(braced.start - text.start + close + 1)
    return CodeMark { kind, opens, mark, language: braced.before(close) }
  }

  CodeMark { kind, opens, mark: text.before(size + 1) }
}
