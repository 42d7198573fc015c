// Finds the code within a sentence, which is in backticks, `{@code …}` or `{@literal …}`.

const before_opening = ascii_set(" \t\n:([")

// Whether each byte is in such code.
pub fn find(text: [u8]) -> List<Bool> {
  claim result.size == text.size

  var is_code = List.filled(text.size, false)
  for (start, end) in spans(text) {
    for at in start..end { is_code[at] = true }
  }

  is_code
}

// Where each piece of such code starts and ends, in order. Backticks that nothing closes are one
// too.
pub fn spans(text: [u8]) -> List<(Int, Int)> {
  claim every span in result { 0 <= span.0 < text.size and span.1 <= text.size }

  var found = List<(Int, Int)>(), open_braces = List<Int>(), done = 0
  for at, byte in text {
    if at < done { continue }
    if byte == '`' {
      done = end_of_backticks(text, at)
      found.push((at, done))
    } else if byte == '{' {
      open_braces.push(at)
    } else if byte == '}' {
      start = open_braces.pop() else continue
      if text[start..].starts_with("\{@code") or text[start..].starts_with("\{@literal") {
        while found.last() is some((inner, _)) and inner > start { _ = found.pop() }
        found.push((start, at + 1))
      }
    }
  }

  found
}

// The offset past the closing backticks, or past the opening ones if nothing closes them.
fn end_of_backticks(text: [u8], start: Int) -> Int {
  require 0 <= start < text.size

  inside = text.skip(start, "`")

  // Between double backticks, a single one is part of the code.
  close = inside
    + (text[inside..].find_bytes(if inside - start > 1 { "``" } else { "`" }) else return inside)
  end = text.skip(close, "`")
  breaks = text[inside..close].count(byte => byte == '\n')

  // Code in a sentence may be wrapped once. Over more lines, the first backtick is a stray.
  if end - close != inside - start or breaks > 1 { return inside }

  // A backtick that looks like an opening one leaves the first unclosed.
  starts_word = text.get(end) is some(next) and next.is_letter()
  opens = before_opening.has(text[close - 1]) and (starts_word or breaks > 0)
  if opens { inside } else { end }
}
