// Finds where some prose mentions a name that's renamed.

import unicode
import ./code_marks
import ./edits { Change }
import ./fragment { Fragment }
import ./inline_code
import ./syntax

// `sizes` has those of the names. Looking up every beginning of a long word would stall the repair.
pub type Names { spellings: Map<Text, Text>, real: Set<Text>, sizes: Set<Int> }

// `spellings` says what each old name becomes, and `real` has the signature's names.
pub fn Names.new(take spellings: Map<Text, Text>, take real: Set<Text>) -> Names {
  sizes = Set.of((spellings.keys() + real.keys()).map(name => Int(name.size)))
  Names { spellings, real, sizes }
}

fn Names.has(self, name: Str) -> Bool { @spellings.has(name) or @real.has(name) }

// A member goes with the longest name that it begins with.
fn Names.respell(self, name: Str) -> Text? {
  for size in reverse 1..name.size + 1 {
    if not @sizes.has(size) or name.get(size) is not none | some('.' | '[') { continue }
    owner = name.first_bytes(size)
    if @real.has(owner) { return none }
    spelling = @spellings.get(owner) else continue
    path = name.trim_prefix(owner)
    return if is_expression(path) { none } else { spelling + path }
  }

  none
}

// Tells `a..b` and `a.size-1` from a member such as `a.max-age`.
fn is_expression(path: Str) -> Bool {
  for at, byte in path.bytes {
    joins_words = path.get(at - 1)?.is_letter() == true and path.get(at + 1)?.is_letter() == true
    if byte == '-' and not joins_words { return true }
  }

  path.contains("..")
}

// The changes are in order, and leave a name's marks as they are.
pub fn changes_in(prose: Fragment, names: Names) -> List<Change> {
  var words = List<Fragment>(), rest = prose
  for quote in quotes_in(prose) {
    if quote.whole.start < rest.start { continue }
    words.append(after_commands(rest.cut_at(quote.whole.start).0, names))
    if quote.inside is some(inside) and not quote.whole.text.has('\n') { words.push(inside.trim()) }
    rest = rest.cut_at(quote.whole.end()).1
  }

  words.append(after_commands(rest, names))
  words.filter_map(word => {
    name = try bare_name(word)
    Change { start: name.start, end: name.end(), replacement: try names.respell(name.text) }
  })
}

// Unlike an entry's name, a mention has no backticks or default of its own. A backslash can only
// escape a star, as `\alpha` is TeX.
fn bare_name(word: Fragment) -> Fragment? {
  if word.text.has('`') or word.text.has('=') { return none }
  if word.text.count("\\") != word.text.count("\\*") { return none }
  (try syntax.read_name(word)).bare
}

// The word after each of Doxygen's `@p` or `\p`.
fn after_commands(part: Fragment, names: Names) -> List<Fragment> {
  from part

  var words = List<Fragment>()
  text = part.text.bytes
  for at in 0..text.size {
    if text[at..] is not ['@' | '\\', 'p', ' ', ..] { continue }
    if text.get(at - 1) is some(last) and (last.is_letter() or last.is_digit()) { continue }
    rest = syntax.skip_blanks(part.cut_at(part.start + at + 2).1)
    size = rest.text.bytes.find_where(byte => byte.is_space()) else rest.text.size
    words.push(without_punctuation(rest.before(size), names))
  }

  words
}

// The end of `x'` or `rows[0]` isn't punctuation if that's a name of its own.
fn without_punctuation(word: Fragment, names: Names) -> Fragment {
  from word

  (kept, _) = unicode.split_suffix_where(word.text, is_punctuation)
  for end in [word.text.bytes.skip(kept.size, "'"), word.text.bytes.skip(kept.size, "]")] {
    longer = word.cut_at(word.start + end).0
    if bare_name(longer) is some(name) and names.has(name.text) { return longer }
  }

  word.cut_at(word.start + kept.size).0
}

fn is_punctuation(char: Char) -> Bool {
  char is not '_' | '$' and unicode.is_punctuation_or_symbol(char)
}

// Code in a sentence. `inside` is none unless it's of a kind that can be a mention.
type Quote { whole: Fragment, inside: Fragment? }

// These are in order, but one may be within another.
fn quotes_in(prose: Fragment) -> List<Quote> {
  var quotes = List<Quote>()
  for (start, end) in inline_code.spans(prose.text) {
    (before, rest) = prose.cut_at(prose.start + start)
    (whole, after) = rest.cut_at(prose.start + end)
    inside = whole.between_marks("``", "``")
      else whole.between_marks("\{@code ", "}")
      else whole.between_marks("\{@code\t", "}")
      else if makes_link(before.text, after.text) { none } else { whole.between_marks("`", "`") }

    quotes.push(Quote { whole, inside })
  }

  marks = code_marks.find_all(prose).filter(found => found.kind is :code_element)
  for at in 1..marks.size {
    if not marks[at - 1].opens or marks[at].opens { continue }
    (open, close) = (marks[at - 1].mark, marks[at].mark)
    whole = prose.cut_at(close.end()).0.cut_at(open.start).1
    quotes.push(Quote { whole, inside: whole.cut_at(close.start).0.cut_at(open.end()).1 })
  }

  quotes.sort_by_int(quote => quote.whole.start)
  quotes
}

// Tells reStructuredText's link `name`_ from Markdown's emphasis, as in _`name`_.
fn makes_link(before: Str, after: Str) -> Bool {
  underscores = after.bytes.skip(0, "_")
  underscores > 0 and not before.ends_with("_") and after.get(underscores)?.is_letter() != true
}
