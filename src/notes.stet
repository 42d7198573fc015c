// Reads the notes that a parameter's type may end in, as in `int, optional (default=3)`.

import ./fragment { Fragment }
import ./nesting
import ./wraps

// Returns the type without its notes, and the value of its default. It has to be trimmed already.
pub fn cut(written: Fragment) -> (Fragment, Fragment?) {
  (rest, default) = cut_lone_default(wraps.trim_start(written))
    else cut_open_default(written)
    else cut_bracketed_default(without_optional(written))
    else (written, none)

  // With nothing before it, a capitalized `Optional` is the type.
  bare = without_optional(rest)
  word = wraps.trim_start(bare)
  is_note = is_optional_word(word) and not word.text.starts_with("Optional")
  (if is_note { bare.before(0) } else { bare }, default)
}

// Reads a default that has no type before it. `default dict` and `Default::Value` are types.
fn cut_lone_default(written: Fragment) -> (Fragment, Fragment?)? {
  value = without_optional(try default_value(written))
  if value.is_empty() or written.text["default".size..].starts_with("::") { return none }
  is_set_off = written.text[..value.start - written.start].trim().size > "default".size
  if is_set_off or is_literal(value.text) { (written.before(0), value) } else { none }
}

// Reads a default that follows a comma. Only a final `optional` ends its value.
fn cut_open_default(written: Fragment) -> (Fragment, Fragment?)? {
  for start in note_starts(written) {
    note = written.skip(start).strip_prefix(",") else continue
    value = default_value(wraps.trim_start(note)) else continue
    head = wraps.trim_end(written.before(start))
    is_said = without_optional(head).text.size < head.text.size
    return (head, without_optional(value, keeps_arguments: is_said))
  }

  none
}

// Reads a final `(default 3)`, `(default 3, optional)`, `(optional, default 3)` or
// `(optional (default 3))`.
fn cut_bracketed_default(written: Fragment) -> (Fragment, Fragment?)? {
  start = try note_starts(written).last()
  var note = try inside_brackets(written.skip(start))
  if note_starts(note).first() is some(second)
      and is_optional_word(wraps.trim_end(note.before(second))) {
    rest = without_comma(note.skip(second))
    note = inside_brackets(rest) else rest
  }

  value = without_optional(try default_value(note), keeps_arguments: true)
  if value.is_empty() { none } else { (before_note(written, start), value) }
}

// Drops each final `, optional` or `(optional)`. With `keeps_arguments`, `f(optional)` is a call.
fn without_optional(written: Fragment, keeps_arguments: Bool = false) -> Fragment {
  claim result.start == written.start

  var rest = written
  for _, start in reverse note_starts(written) {
    // That comma went with the bracket after it.
    if start >= rest.text.size { continue }
    note = rest.skip(start)
    if not is_optional_word(inside_brackets(note) else without_comma(note)) { break }
    is_call = note.text[0] == '(' and rest.text.get(start - 1) is not some(' ' | '\t' | '\n' | ',')
    if is_call and keeps_arguments { break }
    rest = before_note(rest, start)
  }

  rest
}

// The commas and the round brackets that a note could begin at.
fn note_starts(written: Fragment) -> List<Int> {
  claim every start in result { written.text.get(start) is some(',' | '(') }

  nesting.outer_offsets(written.text, written.text.size, at => written.text[at] is ',' | '(')
}

// A bracket may have a comma before it too, as in `int, (optional)`.
fn before_note(written: Fragment, start: Int) -> Fragment {
  require written.text.is_boundary(start) and start < written.text.size
  claim result.start == written.start and result.is_part_of(written)

  head = wraps.trim_end(written.before(start))
  if written.text[start] == '(' { wraps.trim_end(head.strip_suffix(",") else head) } else { head }
}

fn without_comma(note: Fragment) -> Fragment {
  wraps.trim_start(note.strip_prefix(",") else note).trim_end()
}

// Returns none unless the note is one pair of round brackets, and perhaps a full stop.
fn inside_brackets(note: Fragment) -> Fragment? {
  rest = try note.strip_prefix("(")
  close = try nesting.find_outer(rest.text, at => rest.text[at] == ')')
  if rest.text[close..] is ")" | ")." {
    wraps.trim_start(rest.before(close)).trim_end()
  } else {
    none
  }
}

fn is_optional_word(note: Fragment) -> Bool {
  note.text.trim_suffix(".").equals_no_case_ascii("optional")
}

// If the note begins with `default`, `default is`, `default to` or `defaults to`, returns all from
// its value on.
fn default_value(note: Fragment) -> Fragment? {
  if after_word(note, "defaults") is some(rest) { return after_word(rest, "to").map(after_sign) }
  rest = try after_word(note, "default")
  if rest.is_empty() { return none }
  after_sign(after_word(rest, "is") else after_word(rest, "to") else rest)
}

// Whether the text ends as a default's note does before its value.
pub fn awaits_value(text: Str) -> Bool {
  ["default", " is", " to", ":", "="].any(end => {
    text.last_bytes(end.size).equals_no_case_ascii(end)
  })
}

// The word has to end there, so `default_factory` doesn't begin with `default`.
fn after_word(text: Fragment, word: Str) -> Fragment? {
  from text
  require word.is_ascii()

  start = text.trim_start()
  if not start.text.bytes.starts_with_no_case_ascii(word) { return none }
  rest = start.skip(word.size)
  is_whole = rest.is_empty() or rest.text[0].is_space() or rest.text[0] is '=' | ':'
  if is_whole { rest } else { none }
}

// Skips the colon or the equals sign before a value. In `default :auto`, the colon is the value's.
fn after_sign(text: Fragment) -> Fragment {
  signed = text.trim_start()
  if signed.start > text.start and signed.text.bytes is [':', 'a'..='z', ..] { return signed }
  rest = signed.strip_prefix(":") else signed
  rest.skip(rest.text.bytes.skip(0, "=")).trim_start()
}

// Tells a number, a string, a symbol, a collection or a well-known constant from a word of prose.
pub fn is_literal(value: Str) -> Bool {
  value.get(0) is some('0'..='9' | '-' | '+' | '.' | ':' | '"' | '\'' | '`' | '(' | '[' | '{')
    or value.bytes is ['b' | 'f' | 'r' | 'u', '"' | '\'', ..]
    or value.lower_ascii() is "none" | "null" | "nil" | "true" | "false"
}
