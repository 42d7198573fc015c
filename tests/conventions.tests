// Writes generated documentation in every convention and decoration, and reads it back.

import doccomment { Excerpt, parse }
import random
import ./dialects { Decoration, Dialect, pick, write_parameter }
import ./helpers { code, errors, parameters, results, unknown }

// Several of these are also the names of headings or tags.
table Name | written: Str {
  short    | "x"
  accented | "größe"
  args     | "args"
  errors   | "errors"
  returns  | "Returns"
  example  | "example"
  type_    | "type"
  out      | "out"
}

table TypeName | written: Str {
  simple       | "int"
  generic      | "Map<str, int>"
  union        | "list of int or None"
  call         | "Callable[(int, int)]"
}

table Words  | written: Str {
  plain      | "How many."
  negative   | "-1 if none"
  colon      | "One of: a, b"
  unbalanced | "Is > 0, or 1) the users'\nown"
  wrapped    | "The first\nand y: the second"
  paragraphs | "Größe.\n\nNote:\n  more"
  fenced     | "Like so:\n```\n@param y\n:param y:\n```"
}

type Documented { name: Name, type_name: TypeName?, words: Words }

const example = "@param fake\n:param fake:\nArgs:\n  fake: no\n\n# Errors\nReturns\n-------"

test "the same documentation reads the same in every convention" (items: List<Documented>) {
  for dialect in Dialect.all {
    heading = if items.is_empty() { "" } else { dialect.heading }
    listed = items
      .map(item => {
        write_parameter(dialect, item.name.written, item.type_name?.written, item.words.written)
      })
      .join("\n")

    text = "Adds.\n\n{heading}{listed}\n\n{dialect.ending}\n```\n{example}\n```"
    for style in Decoration.all {
      doc = parse(style.around(text))
      expect parameters(doc) == items.map(item => {
        "{item.name.written}|{item.type_name?.written else ""}|{item.words.written}"
      })

      expect doc.convention == dialect.convention and doc.summary?.text == "Adds."
      expect results(doc) == ["|int|It."] and errors(doc) == ["Oops|Rarely."]
      expect unknown(doc) == ["History|Old."] and code(doc) == [example]
    }
  }
}

const bare_types: List<Text> = [
  "int",
  "größe",
  "list of int or None",
  "tuple (x, y)",
  "Optional[int]",
  "optional<int>",
  "str or None (default)",
  "int (optionally signed)",
  "dict, defaultdict",
  "Map<K, default V>",
  `{'a', default 'b'}`,
  "user's choice",
  "Ref<'a, 'b>",
  "float < 1",
  "float in [0, 1)",
  "float in (0, 1]",
]

const values: List<Text> = [
  "3",
  "-1.",
  "None",
  "optional",
  "1, 2",
  "(0, 1)",
  "[]",
  `{"a": 1}`,
  "dict(default=3)",
  "3 (or so)",
  `", optional"`,
  "'(optional)'",
  "''",
  "'é'",
  ":auto",
  "n // 2",
  "':)'",
  `"}}"`,
  "'<'",
  "'`'",
  `r"\(a"`,
  `"a\"]: b"`,
]

const optional_words: List<Text> = ["optional", "Optional", "OPTIONAL"]

const default_words: List<Text> = [
  "default ", "default=", "default = ", "default: ", "Default:", "DEFAULT ", "default is ",
  "Default Is ", "defaults to ", "Defaults To ",
]

const commas: List<Text> = [", ", ","]
const brackets: List<Text> = [" (", "(", ", ("]

// What the writer means by a type, and one way to write that.
type Declaration { bare: Text, is_optional: Bool, default: Text?, written: Text }

fn declaration(edit rng: random.Rng) -> Declaration {
  bare = pick(edit rng, bare_types)
  default: Text? = if rng.below(3) > 0 { pick(edit rng, values) } else { none }
  var notes = List<Text>()
  if rng.below(3) > 0 { notes.push(pick(edit rng, optional_words)) }
  if default is some(value) { notes.push(pick(edit rng, default_words) + value) }
  rng.shuffle(edit notes)
  if rng.below(3) == 0 and notes.size == 2 { notes = [notes.join(pick(edit rng, commas))] }

  var written = bare, may_stop = false
  for note in notes {
    is_bracketed = rng.below(2) == 0
    written.add(
      if is_bracketed { "{pick(edit rng, brackets)}{note})" } else { pick(edit rng, commas) + note }
    )
    may_stop = is_bracketed or optional_words.has(note)
  }

  if may_stop and rng.below(3) == 0 { written.push('.') }
  Declaration { bare, is_optional: not notes.is_empty(), default, written }
}

fn expect_declared(raw: Str, name: Str, meant: Declaration, description: Str) {
  doc = parse(raw)
  expect parameters(doc) == ["{name}|{meant.bare}|{description}"]
  item = doc.parameters[0]
  expect item.is_optional == meant.is_optional and item.default?.text == meant.default

  parts: List<Excerpt?> = [item.type_name?.value, item.default?.value]
  for part in parts.filter_map(it => it) {
    expect raw[part.span.start.offset..part.span.end.offset] == part.text
  }
}

test "a type, its optionality and its default come back as they were meant" (seed: u64) {
  var rng = random.new(seed)
  for _ in 0..40 {
    meant = declaration(edit rng)
    words = Words.all[rng.below(Words.all.size)].written
    style = Decoration.all[rng.below(Decoration.all.size)]
    name = pick(edit rng, ["x", "$x"])
    var entries = Dialect.all.map(
      dialect => dialect.heading + write_parameter(dialect, name, meant.written, words)
    )

    // Two forms have nothing around the type. NOTES.md says what they can't tell from prose.
    if meant.default is not some("optional" | "dict(default=3)" | "n // 2") {
      indented = words.replace("\n", "\n    ")
      entries.push(":param {meant.written} {name}: {indented}")
      if name == "$x" and not meant.bare.has(' ') {
        entries.push("@param {meant.written} {name} {indented}")
      }
    }

    for entry in entries {
      expect_declared(style.around("Adds.\n\n{entry}"), name, meant, words)
    }
  }
}

test "an optional parameter reads the same in every convention" {
  doc = parse(
    each(
      `@param {int} [x=5] one`,
      ":param x: one\n:type x: int, default 5",
      "Args:\n  x (int, default=5): one",
      "Other Parameters\n---\nx : int, default: 5\n  one",
    )
  )

  expect parameters(doc) == ["x|int|one"]
  expect doc.parameters[0].is_optional and doc.parameters[0].default?.text == "5"
}

test "a parameter can be optional without a type" {
  doc = parse(each("@param [x] one", "@param x? one", "Args:\n  x (optional): one"))
  expect parameters(doc) == ["x||one"] and doc.parameters[0].is_optional
}

test "a labeled summary, a yield and an error read the same in every convention" {
  doc = parse(
    each(
      "@description More.\n@summary Adds.\n@yields \{int} it\n@throws Error if late",
      ":description: More.\n:summary: Adds.\n:yields int: it\n:raises Error: if late",
      "Description:\n  More.\nSummary: Adds.\nYields:\n  int: it\nRaises:\n  Error: if late",
    )
  )

  expect doc.summary?.text == "Adds." and helpers.description(doc) == ["More."]
  expect results(doc) == ["|int|it"] and doc.results[0].is_yielded
  expect errors(doc) == ["Error|if late"]
}
