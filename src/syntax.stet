// The pieces of grammar that the conventions share: brackets, separators, names and types.

import ./doc { ParameterKind }
import ./fragment { Fragment }
import ./nesting
import ./notes

pub const blanks = ascii_set(" \t")
pub const member_starts = ascii_set(".[")  // As in `options.limit` and `rows[0]`.
const name_ends = ascii_set(" \t\n,:(")
const primed_name_bytes = ascii_set_where(c => c is ' ' | 'a'..='z' | '\'')
const dashes: List<Text> = ["--", "-", "–", "—"]

// If the text starts with `open`, returns what's inside the brackets and what follows them.
pub fn cut_bracketed(part: Fragment, open: Ascii, close: Ascii) -> (Fragment, Fragment)? {
  require open != close

  text = part.text
  if text.get(0) != open { return none }
  var depth = 0
  for at, byte in text.bytes {
    is_quoted = text.get(at - 1) is some('"' | '\'') and text.get(at - 1) == text.get(at + 1)
    if is_quoted { continue }
    if byte == open { depth += 1 }
    if byte == close { depth -= 1 }
    if depth == 0 { return (part.before(at).skip(1).trim(), part.skip(at + 1)) }
  }

  none
}

// Like `cut_bracketed`, for brackets around a type or a default, which may hold strings and ranges.
// If those seem to leave it open, then only its own kind of bracket is counted. With
// `begins_with_name`, the apostrophe of `[f']` opens no string.
pub fn cut_declaration(
  part: Fragment,
  open: Ascii,
  close: Ascii,
  begins_with_name: Bool = false,
) -> (Fragment, Fragment)? {
  require open != close

  if part.text.get(0) != open { return none }
  inside = part.skip(1)
  name_size = if begins_with_name { inside.text.bytes.skip(0, primed_name_bytes) } else { 0 }
  rest = inside.skip(name_size)
  size = nesting.find_outer(rest.text, at => rest.text[at] == close)
    else return cut_bracketed(part, open, close)
  (inside.before(name_size + size).trim(), rest.skip(size + 1))
}

// Splits off a type in braces. An inline tag, such as `{@code null}`, isn't a type.
pub fn cut_braced_type(content: Fragment) -> (Fragment?, Fragment) {
  (inside, rest) = cut_declaration(content, '{', '}') else return (none, content)
  if inside.text.starts_with("@") { (none, content) } else { (inside, rest) }
}

// Splits off the first word, which may hold spaces in brackets or after commas, as `Map<K, V>` and
// `KeyError, TypeError` do.
pub fn cut_term(part: Fragment) -> (Fragment, Fragment) { cut_joined_term(part, _ => false) }

// The same, but the word also runs on over each space whose offset `is_joined` accepts.
pub inline fn cut_joined_term(part: Fragment, is_joined: fn(Int) -> Bool) -> (Fragment, Fragment) {
  from part

  size = nesting.find_unbracketed(part.text, at => {
    part.text[at].is_space() and part.text.get(at - 1) != ',' and not is_joined(at)
  }) else part.text.size

  word = part.before(size)
  term = word.strip_suffix(":") else word
  (term, part.skip(term.text.size))
}

pub fn skip_blanks(part: Fragment) -> Fragment { part.skip(part.text.bytes.skip(0, blanks)) }

// Returns what follows the colon or dash that sets a description off from a name. A dash on the
// next line is a bullet, and one that touches a word is a minus sign.
pub fn after_separator(part: Fragment) -> Fragment? {
  text = skip_blanks(part)
  if text.strip_prefix(":") is some(rest) and (text.start == part.start or is_at_break(rest)) {
    return rest
  }

  for dash in dashes {
    if text.strip_prefix(dash) is some(rest) and is_at_break(rest) { return rest }
  }

  none
}

pub fn without_separator(part: Fragment) -> Fragment { (after_separator(part) else part).trim() }

fn is_at_break(rest: Fragment) -> Bool { rest.is_empty() or rest.text[0].is_space() }

// A parameter's name, and what the marks around it say.
pub data Name {
  bare: Fragment,
  kind: ParameterKind = :plain,
  is_optional: Bool = false,
  default: Fragment? = none,
}

// Reads a name such as `x`, `**x**`, `*args`, `...rest`, `$rest,...`, `x?` or `x=1`.
pub fn read_name(written: Fragment) -> Name? {
  var name = Name { bare: unquote(written) }
  if name.bare.text.find('=') is some(at) {
    name = Name {
      bare: name.bare.before(at).trim(),
      is_optional: true,
      default: name.bare.skip(at + 1),
    }
  }

  if name.bare.strip_suffix("?") is some(bare) { name = Name { ..name, bare, is_optional: true } }
  if name.bare.text == "..." { return Name { ..name, kind: :variadic } }

  marks = name.bare.text.bytes.span(name_marks)
  stars = marks.count(mark => mark == '*')
  name.bare = name.bare.skip(marks.size)
  if stars > 0 {
    name.kind = if stars == 1 { :variadic } else { :variadic_keywords }
  }

  if without_dots(name.bare) is some(bare) { name = Name { ..name, bare, kind: :variadic } }
  if is_identifier(name.bare.text) { name } else { none }
}

// PHPDoc puts a comma before the dots that follow a variable.
fn without_dots(name: Fragment) -> Fragment? {
  if name.strip_prefix("...") is some(bare) { return bare }
  bare = try name.strip_suffix("...")
  if bare.text.has('$') { bare.strip_suffix(",") else bare } else { bare }
}

// A backslash escapes a star in reStructuredText, and an ampersand marks a reference.
const name_marks = ascii_set("*\\&")

fn unquote(written: Fragment) -> Fragment {
  var name = written
  for quote in ["**", "*", "``", "`"] {
    if name.strip_prefix(quote) is some(rest) { name = rest.strip_suffix(quote) else name }
  }

  name
}

// This allows R's `.data`, Rust's `r#type`, Haskell's `x'`, and a path to a member, such as
// `items[].id`.
fn is_identifier(name: Str) -> Bool {
  if name.bytes is ['.', '_' | '$', ..] | [.., '.'] { return false }
  path = (name.strip_prefix(".") else name.trim_prefix("r#")).bytes
  for at, byte in path {
    is_allowed = if byte == '\'' {
      path.get(at + 1) is none | some('\'' | '.' | '[')
    } else {
      is_initial(byte) or byte.is_digit() or byte is '.' | '-' | '[' | ']'
    }

    if not is_allowed { return false }
  }

  path.first() is some(first) and is_initial(first)
}

fn is_initial(byte: u8) -> Bool { byte.is_letter() or byte is '_' | '$' or byte >= 0x80 }

// Reads one name, or several with commas between them, and returns what follows.
pub fn cut_names(part: Fragment, allows_spaces: Bool) -> (List<Name>, Fragment)? {
  var names = List<Name>(), start = 0
  loop {
    decreases part.text.size - start

    end = start + size_of_name(part.skip(start))
    names.push(try read_name(part.before(end).skip(start)))

    // That colon is inside a word, such as `http://a` or `std::string`.
    if part.text.bytes[end..] is [':', '/', '/', ..] | [':', ':', 'a'..='z' | 'A'..='Z', ..] {
      return none
    }

    if part.text.get(end) != ',' { return (names, part.skip(end)) }
    if not allows_spaces and is_at_break(part.skip(end + 1)) { return (names, part.skip(end + 1)) }
    start = part.text.bytes.skip(end + 1, blanks)
  }
}

// A comma ends a name, unless it's that of the mark in `$rest,...`.
fn size_of_name(text: Fragment) -> Int {
  claim text.text.is_boundary(result)

  size = text.text.bytes.find_in_or_end(name_ends)
  if not text.text[size..].starts_with(",...") or text.text[..size].has('=') { return size }
  marked = size + 1 + text.text.bytes[size + 1..].find_in_or_end(name_ends)
  if read_name(text.before(marked)) is none { size } else { marked }
}

// A parameter's type, and what the notes around it say.
pub data Type {
  bare: Fragment,
  is_optional: Bool = false,
  is_variadic: Bool = false,
  default: Fragment? = none,
}

// Reads a type such as `int, optional`, `int (default 5)`, `number=` or `...number`.
pub fn read_type(written: Fragment) -> Type {
  whole = written.trim()
  (unnoted, default) = notes.cut(whole)
  var read = Type { bare: unnoted, is_optional: unnoted.text.size < whole.text.size, default }
  if read.bare.strip_suffix("=") is some(bare) { read = Type { ..read, bare, is_optional: true } }
  if read.bare.strip_prefix("...") is some(bare) { read = Type { ..read, bare, is_variadic: true } }
  read
}

// Splits `NotFound if it's absent` into its type and its description. `If it's absent` has no type.
pub fn cut_error_type(content: Fragment) -> (Fragment?, Fragment) {
  (term, rest) = cut_term(content)
  initial = term.text.get(0) else return (none, content)
  if initial.is_letter() and term.text.contains("://") { return (none, content) }
  stands_alone = is_at_line_end(rest) and initial is not 'a'..='z' and not term.text.ends_with(".")
  is_type = stands_alone or after_separator(rest) is not none or is_error_type(term.text)
  if is_type { (term, without_separator(rest)) } else { (none, content) }
}

// Tells a name such as `NotFound` or `std::bad_alloc` from an ordinary word or an acronym.
fn is_error_type(word: Str) -> Bool {
  if word is "Error" | "Exception" | "Throwable" { return true }
  word.bytes.any(byte => byte is 'a'..='z')
    and not word.ends_with(".")
    and word.bytes[1..].any(byte => byte is 'A'..='Z' | '.' | ':' | '_')
}

pub fn is_at_line_end(rest: Fragment) -> Bool { skip_blanks(rest).text.get(0) is none | some('\n') }
