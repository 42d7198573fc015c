// Rules that hold for any text at all, tried on jumbles of every convention's markers.

import doccomment { Convention, Doc, Excerpt, Position, Span, check, parse, parse_as }
import random
import ./jumbles { Jumble, jumble }

fn excerpts(doc: Doc) -> List<Excerpt> {
  var all: List<Excerpt?> = [doc.summary]
  for item in doc.description { all.push(item) }
  for item in doc.parameters {
    all.append([
      item.name,
      item.type_name?.value,
      item.default?.value,
      item.direction?.value,
      item.description?.value,
    ])
  }

  for item in doc.results { all.append([item.name, item.type_name, item.description]) }
  for item in doc.errors { all.append([item.type_name, item.description]) }
  for item in doc.references { all.append([item.target, item.description?.value]) }
  for item in doc.unknown { all.append([item.name, item.body]) }
  for item in doc.examples {
    all.push(item.body)
    for code in item.code { all.append([code.source, code.language]) }
  }

  all.filter_map(excerpt => excerpt)
}

fn entry_spans(doc: Doc) -> List<Span> {
  doc.parameters.map(item => item.span)
    + doc.results.map(item => item.span)
    + doc.errors.map(item => item.span)
    + doc.examples.map(item => item.span)
    + doc.references.map(item => item.span)
    + doc.unknown.map(item => item.span)
}

fn position_at(raw: Str, offset: Int) -> Position {
  before = raw[..offset].replace("\r\n", "\n").replace("\r", "\n")
  lines = before.split('\n').list()
  Position { offset, line: lines.size, column: lines[lines.size - 1].size + 1 }
}

fn expect_faithful(input: Jumble, doc: Doc) {
  raw = input.raw
  found = excerpts(doc)
  for span in entry_spans(doc) + found.map(excerpt => excerpt.span) {
    expect span.start == position_at(raw, span.start.offset)
    expect span.end == position_at(raw, span.end.offset)
  }

  // Bare text whose every line begins with a hash is a line comment.
  is_hashed = raw.lines().all(line => line.trim().is_empty() or line.trim().starts_with("#"))
  for excerpt in found {
    written = raw[excerpt.span.start.offset..excerpt.span.end.offset].replace(input.newline, "\n")
    var lines = written.lines().map(line => line.trim())
    for at in 1..lines.size {
      if is_hashed { lines[at] = lines[at].trim_prefix("#").trim() }
    }

    expect excerpt.text.lines().map(line => line.trim()) == lines
  }

  lost = input.words.filter(word => not found.any(excerpt => excerpt.text.contains(word)))
  expect lost.map(word => "{word} of {raw}") == []
}

test "no word is lost, and every position is right" (seed: u64) {
  var rng = random.new(seed)
  for _ in 0..100 {
    input = jumble(edit rng)
    expect_faithful(input, parse(input.raw))
    for convention in Convention.all { expect_faithful(input, parse_as(input.raw, convention)) }
  }
}

test "a default that has no place isn't lost" {
  raw = each(
    "Returns:\n  x=one (two): a",
    ":param x: one\n:type x=two: int",
    `@param {int, default one} [x=two]`,
  )
  expect_faithful(Jumble { raw, newline: "\n", words: ["one", "two"] }, parse(raw))
}

test "a line of Unicode's white space is text" {
  raw = each("\n\u{feff}\n :\n:p:", "Parameter\n---\no W\n\u{feff}\ns", "a\n\u{a0}\nb")
  expect_faithful(Jumble { raw, newline: "\n", words: [] }, parse(raw))
}
