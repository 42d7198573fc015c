// Writes generated documentation in every convention and decoration, and reads it back.

import doccomment { Excerpt, parse }
import random
import ./decorations { Decoration }
import ./dialects { SampleDialect, pick, write_parameter }
import ./helpers { code, errors, parameters, results, unknown }

// Several of these are also the names of headings or tags.
table Name | written: Str {
  short    | "x"
  accented | "größe"
  args     | "args"
  errors   | "errors"
  returns  | "Returns"
  example  | "example"
  type_    | "type"
  out      | "out"
}

table TypeName | written: Str {
  simple       | "int"
  generic      | "Map<str, int>"
  union        | "list of int or None"
  call         | "Callable[(int, int)]"
}

table Words  | written: Str {
  plain      | "How many."
  negative   | "-1 if none"
  colon      | "One of: a, b"
  unbalanced | "Is > 0, or 1) the users'\nown"
  wrapped    | "The first\nand y: the second"
  paragraphs | "Größe.\n\nNote:\n  more"
  fenced     | "Like so:\n```\n@param y\n:param y:\n```"
}

type Documented { name: Name, type_name: TypeName?, words: Words }

const example = "@param fake\n:param fake:\nArgs:\n  fake: no\n\n# Errors\nReturns\n-------"

test "the same documentation reads the same in every convention" (items: List<Documented>) {
  for dialect in SampleDialect.all {
    heading = if items.is_empty() { "" } else { dialect.heading }
    listed = items
      .map(item => {
        write_parameter(dialect, item.name.written, item.type_name?.written, item.words.written)
      })
      .join("\n")

    text = "Adds.\n\n{heading}{listed}\n\n{dialect.ending}\n```\n{example}\n```"
    for style in Decoration.all_for(:usual) {
      doc = parse(style.around(text))
      expect parameters(doc) == items.map(item => {
        "{item.name.written}|{item.type_name?.written else ""}|{item.words.written}"
      })

      expect doc.convention == dialect.convention and doc.summary?.text == "Adds."
      expect results(doc) == ["|int|It."] and errors(doc) == ["Oops|Rarely."]
      expect unknown(doc) == ["History|Old."] and code(doc) == [example]
    }
  }
}

const bare_types: List<Text> = [
  "int",
  "größe",
  "list of int or None",
  "tuple (x, y)",
  "Optional[int]",
  "optional<int>",
  "str or None (default)",
  "int (optionally signed)",
  "dict, defaultdict",
  "Map<K, default V>",
  `{'a', default 'b'}`,
  "user's choice",
  "Ref<'a, 'b>",
  "float < 1",
  "float in [0, 1)",
  "float in (0, 1]",
]

const values: List<Text> = [
  "3",
  "-1.",
  "None",
  "optional",
  "1, 2",
  "(0, 1)",
  "[]",
  `{"a": 1}`,
  "dict(default=3)",
  "3 (or so)",
  `", optional"`,
  "'(optional)'",
  "''",
  "'é'",
  ":auto",
  "n // 2",
  "':)'",
  `"}}"`,
  "'<'",
  "'`'",
  `r"\(a"`,
  `"a\"]: b"`,
]

const optional_words: List<Text> = ["optional", "Optional", "OPTIONAL"]

const default_words: List<Text> = [
  "default ", "default=", "default = ", "default: ", "Default:", "DEFAULT ", "default is ",
  "Default Is ", "defaults to ", "Defaults To ", "default to ", "Default To: ",
]

const commas: List<Text> = [", ", ","]
const brackets: List<Text> = [" (", "(", ", ("]

// What the writer means by a type, and one way to write that.
type Declaration { bare: Text, is_optional: Bool, default: Text?, written: Text }

fn declaration(edit rng: random.Rng) -> Declaration {
  bare = pick(edit rng, bare_types)
  default: Text? = if rng.below(3) > 0 { pick(edit rng, values) } else { none }
  var notes = List<Text>()
  if rng.below(3) > 0 { notes.push(pick(edit rng, optional_words)) }
  if default is some(value) { notes.push(pick(edit rng, default_words) + value) }
  rng.shuffle(edit notes)
  if rng.below(3) == 0 and notes.size == 2 { notes = [notes.join(pick(edit rng, commas))] }

  var written = bare, may_stop = false
  for note in notes {
    is_bracketed = rng.below(2) == 0
    written.add(
      if is_bracketed { "{pick(edit rng, brackets)}{note})" } else { pick(edit rng, commas) + note }
    )
    may_stop = is_bracketed or optional_words.has(note)
  }

  if may_stop and rng.below(3) == 0 { written.push('.') }
  Declaration { bare, is_optional: not notes.is_empty(), default, written }
}

const untyped = Declaration { bare: "", is_optional: false, default: none, written: "" }

type Declared { name: Text, meant: Declaration, words: Text }

// Each name begins with the one before it. One that has no type could pick up a neighbor's.
fn draw_parameters(edit rng: random.Rng) -> List<Declared> {
  var items = List<Declared>(), name = pick(edit rng, ["", "$"])
  for _ in 0..1 + rng.below(4) {
    name.push('x')
    meant = if rng.below(4) > 0 { declaration(edit rng) } else { untyped }
    items.push(Declared { name, meant, words: Words.all[rng.below(Words.all.size)].written })
  }

  rng.shuffle(edit items)
  items
}

// A type stands in its dialect's usual place, bare before the name, or in an entry of its own.
type TypePlace = usual | before_name | apart

fn write_parameters(edit rng: random.Rng, dialect: SampleDialect, items: [Declared]) -> Text {
  var entries = List<Text>(), types_apart = List<Text>()
  for item in items {
    Declared { name, meant, words } = item
    indented = words.replace("\n", "\n    ")

    // With nothing around the type, NOTES.md says what can't be told from prose.
    may_be_bare = meant.default is not some("optional" | "dict(default=3)" | "n // 2")
    is_php = name.starts_with("$") and not meant.bare.has(' ')
    entries.push(match (TypePlace.all[rng.below(TypePlace.all.size)], dialect.convention) {
      _ if meant == untyped => write_parameter(dialect, name, none, words)
      (:before_name, :fields) if may_be_bare => ":param {meant.written} {name}: {indented}"
      (:before_name, :tags) if may_be_bare and is_php => "@param {meant.written} {name} {indented}"
      (:apart, :tags | :fields) => {
        sigil = if dialect is :sphinx { ":" } else { "@" }
        types_apart.push("{sigil}type {name}: {meant.written}")
        write_parameter(dialect, name, none, words)
      }
      else => write_parameter(dialect, name, meant.written, words)
    })
  }

  for entry in take types_apart { entries.insert(rng.below(entries.size + 1), entry) }
  dialect.heading + entries.join("\n")
}

fn expect_declared(raw: Str, items: [Declared]) {
  doc = parse(raw)
  expect parameters(doc) == items.map(item => "{item.name}|{item.meant.bare}|{item.words}")
  expect doc.parameters.map(item => item.is_optional) == items.map(item => item.meant.is_optional)
  expect unknown(doc) == []

  for at, item in doc.parameters {
    expect item.default?.text == items[at].meant.default
    parts: List<Excerpt?> = [item.type_name?.value, item.default?.value]
    for part in parts.filter_map(it => it) {
      expect raw[part.span.start.offset..part.span.end.offset] == part.text
    }
  }
}

test "each parameter's type, optionality and default come back as they were meant" (seed: u64) {
  var rng = random.new(seed)
  for _ in 0..40 {
    items = draw_parameters(edit rng)
    style = Decoration.draw(edit rng)
    for dialect in SampleDialect.all {
      listed = write_parameters(edit rng, dialect, items)
      expect_declared(style.around("Adds.\n\n{listed}"), items)
    }
  }
}

test "the names of one entry share its type's notes, and not each other's marks" {
  doc = parse(each(`@param {int} a,b=1,c?,d`, "Parameters\n---\na, b=1, c?, d : int"))
  expect doc.parameters.map(item => item.is_optional) == [false, true, true, false]
  expect doc.parameters.map(item => item.default?.text else "") == ["", "1", "", ""]

  noted = parse("Args:\n  a, b (int, default 1): one\n  c (int): two")
  expect noted.parameters.map(item => item.default?.text else "") == ["1", "1", ""]
}

test "an optional parameter reads the same in every convention" {
  doc = parse(
    each(
      `@param {int} [x=5] one`,
      ":param x: one\n:type x: int, default 5",
      "Args:\n  x (int, default=5): one",
      "Other Parameters\n---\nx : int, default: 5\n  one",
    )
  )

  expect parameters(doc) == ["x|int|one"]
  expect doc.parameters[0].is_optional and doc.parameters[0].default?.text == "5"
}

test "a parameter can be optional without a type" {
  doc = parse(each("@param [x] one", "@param x? one", "Args:\n  x (optional): one"))
  expect parameters(doc) == ["x||one"] and doc.parameters[0].is_optional
}

test "a labeled summary, a yield and an error read the same in every convention" {
  doc = parse(
    each(
      "@description More.\n@summary Adds.\n@yields \{int} it\n@throws Error if late",
      ":description: More.\n:summary: Adds.\n:yields int: it\n:raises Error: if late",
      "Description:\n  More.\nSummary: Adds.\nYields:\n  int: it\nRaises:\n  Error: if late",
    )
  )

  expect doc.summary?.text == "Adds." and helpers.description(doc) == ["More."]
  expect results(doc) == ["|int|it"] and doc.results[0].is_yielded
  expect errors(doc) == ["Error|if late"]
}

test "the rarer names of fields and tags read as the usual ones do" {
  doc = parse(
    each(
      ":synopsis: Adds.\n:kwparam k: one\n:kwtype k: int\n:except IOError: never",
      "@short Adds.\n@kwarg \{int} k one\n@exception IOError never",
    )
  )

  expect doc.summary?.text == "Adds." and errors(doc) == ["IOError|never"]
  expect parameters(doc) == ["k|int|one"] and doc.parameters[0].kind == :keyword
}

test "no opening line, decoration or depth in the source changes the parameters" {
  opening =
    each("Adds.", "Get URL:", "TODO:", "Note:\n  Slow.", "Returns:\nIt.", "Example:\n>>> f()")
  for dialect in SampleDialect.all {
    text = "{opening}\n\n{dialect.heading}{write_parameter(dialect, "x", "int", "one")}"
    for style in Decoration.all_for(:usual) {
      for depth in ["", "    ", "\t\t"] {
        // The last line break shows where the margin is, as a closing delimiter would.
        raw = style.around("{text}\n").replace("\n", "\n{depth}")
        expect (raw, parameters(parse(raw))) == (raw, ["x|int|one"])
      }
    }
  }
}

test "a result has the same type in every convention" {
  type_name = each(
    "int",
    "set()",
    "tuple(int, str)",
    "list(tuple(int, str))",
    "dict(str, int) or None",
    "Dict[str, int]",
    "Map<K, V>",
    "(int, str)",
    "a.B",
  )
  for raw in [
    "@returns \{{type_name}} It.",
    ":returns: It.\n:rtype: {type_name}",
    "Returns:\n  {type_name}: It.",
    "Returns\n---\n{type_name}\n  It.",
    "# Returns\n* {type_name}: It.",
  ] {
    expect results(parse("Adds.\n\n{raw}")) == ["|{type_name}|It."]
  }

  for raw in ["Returns:\n  out ({type_name}): It.", "Returns\n---\nout : {type_name}\n  It."] {
    expect results(parse("Adds.\n\n{raw}")) == ["out|{type_name}|It."]
  }
}

test "a description that's wrapped without indentation stays with its entry" {
  // Only a bullet shows that a lone word, or a word and a colon, isn't the next item.
  (rest, needs_bullet) = each(
    ("more or less", false),
    ("https://example.org/a", false),
    ("file:///a or so", false),
    ("std::string is used", false),
    ("value", true),
    ("red, green", true),
    ("these: a or b", true),
  )

  for dialect in SampleDialect.all {
    if needs_bullet and dialect is :google | :numpy { continue }
    margin = if dialect is :google { "  " } else { "" }
    first = if dialect is :numpy {
      "x : int\nsee this"
    } else {
      write_parameter(dialect, "x", none, "see this")
    }

    doc = parse(
      "Adds.\n\n{dialect.heading}{first}\n{margin}{rest}\n{write_parameter(dialect, "y", none, "two")}"
    )
    expect doc.parameters.map(item => "{item.name.text}|{item.description?.text else ""}")
      == ["x|see this\n{rest}", "y|two"]
  }
}

test "a web address that's wrapped isn't an error's type" {
  words = "if it's down, see\nhttps://example.org/a"
  for raw in [
    "@throws NotFound ",
    ":raises NotFound: ",
    "Raises:\nNotFound: ",
    "# Errors\n* NotFound - ",
  ] {
    expect errors(parse("Adds.\n\n{raw}{words}")) == ["NotFound|{words}"]
  }
}
