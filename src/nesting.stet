// Two ways to search a text outside its brackets. They differ on quotes, and on what's left open.
//
// Use `find_unbracketed` to part the words of running text, such as a link's target from its label.
// It knows no strings, and a bracket or a backtick that's never closed hides all that follows it.
//
// Use `find_outer` or `outer_offsets` for the punctuation of a declaration, which may hold a
// default's value or a range. They pass over strings too, and take a bracket or a quote that's
// never closed for an ordinary character.

// The first position that matches, leaving out those in brackets or backticks.
pub fn find_unbracketed(text: Str, matches: fn(Int) -> Bool) -> Int? {
  var depth = 0, is_in_code = false
  for at, byte in text.bytes {
    if byte == '`' and text.get(at - 1) != '`' { is_in_code = not is_in_code }
    if is_in_code { continue }
    if depth == 0 and matches(at) { return at }
    if byte is '(' | '[' | '{' | '<' { depth += 1 }
    if byte is ')' | ']' | '}' | '>' and depth > 0 { depth -= 1 }
  }

  none
}

// `found_before` is how many offsets had been found when it opened.
type Bracket { is_angled: Bool, found_before: Int }

// The first of `outer_offsets`.
pub fn find_outer(text: Str, matches: fn(Int) -> Bool) -> Int? {
  outer_offsets(text, 1, matches).first()
}

// The offsets that match, leaving out those in brackets or quotes. An opening bracket is outside
// itself, and a closing one is outside only if it closes nothing. The search may end once it has
// found `enough`.
pub fn outer_offsets(text: Str, enough: Int, matches: fn(Int) -> Bool) -> List<Int> {
  var found = List<Int>(), open = List<Bracket>(), quoted_until = 0
  for at, byte in text.bytes {
    if at < quoted_until { continue }
    if close_bracket(edit open, byte) is some(bracket) {
      found.truncate(bracket.found_before)
      continue
    }

    if matches(at) { found.push(at) }
    if open.is_empty() and found.size >= enough { break }
    if byte is '(' | '[' | '{' or (byte == '<' and not is_comparison(text, at)) {
      open.push(Bracket { is_angled: byte == '<', found_before: found.size })
    } else if byte is '"' | '\'' | '`' and not is_lifetime(text, at, open) {
      quoted_until = quotation_end(text, at) else continue
    }
  }

  found
}

// The two brackets needn't be of one kind, as `[0, 1)` shows, unless they're angled.
fn close_bracket(edit open: List<Bracket>, byte: u8) -> Bracket? {
  if byte == '>' and open.last()?.is_angled == true { return open.pop() }
  if byte is not ')' | ']' | '}' { return none }
  while open.last()?.is_angled == true { _ = open.pop() }
  open.pop()
}

fn is_comparison(text: Str, at: Int) -> Bool {
  require 0 <= at < text.size

  text.get(at + 1) is some(' ' | '=' | '0'..='9')
}

// Rust's `Ref<'a, 'b>` has no string in it.
fn is_lifetime(text: Str, at: Int, open: [Bracket]) -> Bool {
  require 0 <= at < text.size

  open.last()?.is_angled == true and text.bytes[at..] is ['\'', 'a'..='z', ..]
}

const before_string = ascii_set(" \t\n,=:|([\{`")
const after_quotation = ascii_set(" \t\n,.:;|()]}>`")

// If a string or a stretch in backticks opens here, returns the offset just past it. A quote that
// has more text right after it is more likely to open the next one.
fn quotation_end(text: Str, start: Int) -> Int? {
  require 0 <= start < text.size

  end = try (if text[start] == '`' { code_end(text, start) } else { string_end(text, start) })
  if end == text.size or after_quotation.has(text[end]) { end } else { none }
}

fn code_end(text: Str, start: Int) -> Int? {
  require 0 <= start < text.size

  if text.get(start - 1) == '`' { return none }
  inside = text.bytes.skip(start, "`")
  text.bytes.skip(inside + (try text.bytes[inside..].find('`')), "`")
}

fn string_end(text: Str, start: Int) -> Int? {
  require 0 <= start < text.size

  // Python's `r'a'` is a string, while `user's` and `&'a str` only have apostrophes.
  prefix = if text.get(start - 1) is some('b' | 'f' | 'r' | 'u') { start - 1 } else { start }
  if prefix > 0 and not before_string.has(text[prefix - 1]) { return none }

  var is_escaped = false
  for at in start + 1..text.size {
    if text[at] == '\n' { break }
    if text[at] == text[start] and not is_escaped { return at + 1 }
    is_escaped = text[at] == '\\' and not is_escaped
  }

  none
}
