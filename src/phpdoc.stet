// Reads what's PHPDoc's own in a parameter's tag. Its types have no braces, so they're only known
// by the variable that follows them, as in `@param int $count`.

import ./fragment { Fragment }
import ./nesting
import ./notes
import ./syntax { Name }
import ./wraps

// Returns none unless the content begins with a bare type and a variable.
pub fn cut_type(content: Fragment) -> (Fragment?, Fragment)? {
  if not content.text.has('$') { return none }
  (braced, after_braces) = syntax.cut_braced_type(content)
  if braced is not none and starts_with_variable(after_braces.trim()) { return none }
  (term, rest) = cut_noted_term(content) else cut_type_term(content)
  is_type = not syntax.read_type(term).bare.text.has('$')
  if is_type and starts_with_variable(rest.trim()) { (term, rest) } else { none }
}

// `int | null` and `callable(int): void` are each one term.
fn cut_type_term(content: Fragment) -> (Fragment, Fragment) {
  text = content.text.bytes
  syntax.cut_joined_term(content, at => {
    text[..at] is [.., '|'] | [.., ')', ':'] or text.get(at + 1) == '|'
  })
}

fn starts_with_variable(text: Fragment) -> Bool {
  word = text.cut_word().0
  written = word.strip_suffix(",") else word.strip_suffix(":") else word
  name = syntax.read_name(written) else return cut_at_full_stop(text) is not none
  is_variable(name)
}

fn is_variable(name: Name) -> Bool {
  name.bare.text.bytes is ['$', second, ..] and not second.is_digit()
}

// Splits `$count. How many` after its full stop. This is for a word that isn't a name as it stands,
// since the dots of `$rest...` and `$x=1.` are no separators.
pub fn cut_at_full_stop(text: Fragment) -> (List<Name>, Fragment)? {
  word = text.cut_word().0
  (names, rest) = try syntax.cut_names(try word.strip_suffix("."), allows_spaces: false)
  if rest.is_empty() and names.all(is_variable) { (names, text.skip(word.text.size)) } else { none }
}

// Splits `int, default 3 $count` before its name, but not `dir, defaults to the one in $HOME`.
fn cut_noted_term(content: Fragment) -> (Fragment, Fragment)? {
  line = wraps.first_line(content)
  size = try nesting.find_outer(line.text, at => {
    line.text.bytes[at..] is [' ', '$' | '&' | '.', ..] and starts_with_variable(line.skip(at + 1))
  })

  // A wrap counts as a space before a note, but not before the name.
  term = line.before(size).trim()
  if wraps.trim_end(line.before(size)).end() < term.end() { return none }
  (bare, default) = notes.cut(term)
  if bare.end() == term.end() or not is_one_term(bare) { return none }
  if default is some(value) and value.end() == term.end() {
    if not notes.is_literal(value.text) and not is_one_term(value) { return none }
  }

  (term, content.skip(size))
}

fn is_one_term(text: Fragment) -> Bool { not text.is_empty() and cut_type_term(text).1.is_empty() }
