// What each entry's span covers, and which entry each word is filed under, in any text at all.

import doccomment { Convention, Doc, Excerpt, Span, parse, parse_as }
import random
import ./jumbles { Jumble, jumble }

// `markers` has how the name of such an entry's tag or field may begin.
table Kind  | markers: Str {
  prose     | ""
  parameter | "param keyword"
  output    | "return retval rtype yield"
  error     | "throws raises"
  example   | "example"
  reference | "see"
  unknown   | ""
}

// An item of a Doc, with the excerpts that are filed under it. Those in `typing` may have come from
// a `:type:` or an `:rtype:` somewhere else.
type Item { kind: Kind, span: Span, parts: List<Excerpt?>, typing: List<Excerpt?> = [] }

// This leaves out links and the description's code, which stand inside other items.
fn items_of(doc: Doc) -> List<Item> {
  var items = doc.description.map(it => Item { kind: :prose, span: it.span, parts: [it] })
  if doc.summary is some(it) {
    items.push(Item { kind: :prose, span: it.span, parts: [it] })
  }

  for it in doc.parameters {
    items.push(Item {
      kind: :parameter,
      span: it.span,
      parts: [it.name, it.direction?.value, it.description?.value],
      typing: [it.type_name?.value, it.default?.value],
    })
  }

  for it in doc.results {
    parts: List<Excerpt?> = [it.name, it.description]
    items.push(Item { kind: :output, span: it.span, parts, typing: [it.type_name] })
  }

  for it in doc.errors {
    items.push(Item { kind: :error, span: it.span, parts: [it.type_name, it.description] })
  }

  for it in doc.examples.filter(example => not example.is_in_description) {
    var parts: List<Excerpt?> = [it.body]
    for code in it.code { parts.append([code.source, code.language]) }
    items.push(Item { kind: :example, span: it.span, parts })
  }

  for it in doc.references.filter(reference => not reference.is_inline) {
    items.push(Item { kind: :reference, span: it.span, parts: [it.target, it.description?.value] })
  }

  for it in doc.unknown {
    // One item of a section that can't be read is named by the heading above it.
    is_under_name = doc.convention == :sections and it.name.span.end.offset < it.span.start.offset
    name: Excerpt? = if is_under_name { none } else { it.name }
    items.push(Item { kind: :unknown, span: it.span, parts: [name, it.body] })
  }

  items
}

fn present(parts: [Excerpt?]) -> List<Excerpt> { parts.filter_map(part => part) }

fn covers(outer: Span, inner: Span) -> Bool {
  outer.start.offset <= inner.start.offset <= inner.end.offset <= outer.end.offset
}

fn are_apart(first: Span, second: Span) -> Bool {
  first.end.offset <= second.start.offset or second.end.offset <= first.start.offset
}

fn written_in(input: Jumble, span: Span) -> Text { input.raw[span.start.offset..span.end.offset] }

// Returns the first rule that an item's span breaks.
fn span_fault(input: Jumble, doc: Doc, items: [Item], item: Item) -> Text? {
  written = written_in(input, item.span)
  if not present(item.parts).all(part => covers(item.span, part.span)) {
    return "leaves out one of its parts"
  }

  // Only the names or the targets of one entry share a span.
  others = items.filter(other => not are_apart(item.span, other.span))
  is_shared = item.kind is :parameter | :reference
    and others.all(other => other.kind == item.kind and other.span == item.span)
  if others.size != 1 and not is_shared { return "is empty, or overlaps another" }

  rest_of_line = input.raw[item.span.end.offset..].cut_text(input.newline).0.trim()
  if written.trim_end() != written or not rest_of_line.trim_chars(closing_marks).is_empty() {
    return "doesn't end where a line's text does"
  }

  if item.kind is :prose { return none }
  begins_at_part = others
    .flat_map(other => present(other.parts + other.typing))
    .any(part => part.span.start == item.span.start)
  if written.trim_start() != written and not begins_at_part { return "begins with white space" }
  if doc.convention == :sections { return none }
  has_sigil = if doc.convention == :tags { written[0] is '@' | '\\' } else { written[0] == ':' }
  if not has_sigil or not item.kind.markers.split(' ').any(name => written[1..].starts_with(name)) {
    return "doesn't begin at its marker"
  }

  none
}

const closing_marks = ascii_set(" */'")

fn is_one_link(written: Str) -> Bool {
  (written.starts_with("\{@link") and written.find('}') == written.size - 1)
    or (written.starts_with(":") and written.ends_with("`") and written.count("`") == 2)
    or (written.starts_with("[") and written.contains("](") and written.ends_with(")"))
    or (written.starts_with("[`") and written.ends_with("`]"))
}

fn span_faults(input: Jumble, doc: Doc) -> List<Text> {
  items = items_of(doc)
  var faults = items.filter_map(item => {
    "the {item.kind} at {item.span.start.offset} {try span_fault(input, doc, items, item)}"
  })

  for link in doc.references.filter(reference => reference.is_inline) {
    parts = present([link.target, link.description?.value])
    if not is_one_link(written_in(input, link.span))
        or not parts.all(part => covers(link.span, part.span)) {
      faults.push("the link at {link.span.start.offset} isn't what its span covers")
    }
  }

  for example in doc.examples.filter(it => it.is_in_description) {
    if example.span != example.body.span { faults.push("code has another span than its text") }
  }

  for kind in Kind.all {
    starts = items.filter(item => item.kind == kind).map(item => item.span.start.offset)
    if kind is not :prose and not starts.is_sorted() { faults.push("a {kind} is out of order") }
  }

  faults.map(fault => "{fault} in {input.raw}")
}

test "an entry's span covers all of that entry, and nothing else" (seed: u64) {
  var rng = random.new(seed)
  for _ in 0..100 {
    input = jumble(edit rng)
    for convention in Convention.all {
      expect span_faults(input, parse_as(input.raw, convention)) == []
    }
  }
}

test "an entry's span covers the indentation that its text keeps" {
  heading = each("# Returns", "# Errors", "# Arguments", "# See also")
  text = each("  the sum\nof both", "  `the sum\nof both`", "  \{@link a the} sum\nof both")
  input = Jumble { raw: "{heading}\n{text}", newline: "\n", words: [] }
  expect items_of(parse(input.raw)).map(item => written_in(input, item.span)) == [text]
}

fn has_word(parts: [Excerpt?], word: Str) -> Bool {
  present(parts).any(part => part.text.contains(word))
}

fn is_filed_right(input: Jumble, items: [Item], word: Str) -> Bool {
  at = input.raw.find_bytes(word) else return false
  holders = items.filter(item => has_word(item.parts + item.typing, word))
  if items.first_where(item => item.span.start.offset <= at < item.span.end.offset) is some(owner) {
    return not holders.is_empty() and holders.all(holder => holder.span == owner.span)
  }

  // Only a separate type stands outside every span, and its marker says whose it is.
  [holder] = holders else return false
  gap_start = items.map(item => item.span.end.offset).filter(end => end <= at).max() else 0
  gap = input.raw[gap_start..at]
  has_word(holder.typing, word) and match holder.kind {
    :parameter => gap.contains("type") and holder.parts[0] is some(name) and gap.contains(name.text)
    :output => gap.contains("rtype") or gap.contains("ytype")
    else => false
  }
}

test "a word is filed under the entry that it stands in, and under no other" (seed: u64) {
  var rng = random.new(seed)
  for _ in 0..100 {
    input = jumble(edit rng)
    for convention in Convention.all {
      items = items_of(parse_as(input.raw, convention))
      misfiled = input.words.filter(word => not is_filed_right(input, items, word))
      expect misfiled.map(word => "{word} of {input.raw}") == []
    }
  }
}
