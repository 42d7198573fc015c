// Finds the code within a sentence, which is in backticks, `{@code …}` or `{@literal …}`.

const code_ends = ascii_set("`\n")

// Whether each byte is in such code.
pub fn find(text: [u8]) -> List<Bool> {
  claim result.size == text.size

  var spans = List<(Int, Int)>(), open_braces = List<Int>(), done = 0
  for at, byte in text {
    if at < done { continue }
    if byte == '`' {
      done = end_of_backticks(text, at)
      spans.push((at, done))
    } else if byte == '{' {
      open_braces.push(at)
    } else if byte == '}' {
      start = open_braces.pop() else continue
      if text[start..].starts_with("\{@code") or text[start..].starts_with("\{@literal") {
        while spans.last() is some((inner, _)) and inner > start { _ = spans.pop() }
        spans.push((start, at + 1))
      }
    }
  }

  var is_code = List.filled(text.size, false)
  for (start, end) in spans {
    for at in start..end { is_code[at] = true }
  }

  is_code
}

// The offset past the closing backticks, or past the opening ones if nothing closes them.
fn end_of_backticks(text: [u8], start: Int) -> Int {
  require 0 <= start < text.size

  inside = text.skip(start, "`")
  close = inside + text[inside..].find_in_or_end(code_ends)
  if text.get(close) == '`' { text.skip(close, "`") } else { inside }
}
