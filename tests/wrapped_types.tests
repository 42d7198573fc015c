// A parameter's type that's wrapped with a backslash, as in Python's source.

import doccomment { Position, parse }
import random
import ./decorations { Decoration }
import ./dialects { SampleDialect, pick, write_parameter }
import ./helpers { notes, parameters, results, unknown }

test "a default may follow a backslash" {
  numpy = "Parameters\n----------\nx : int, \\\n        default=3\n    one"
  doc = parse(each(numpy, ":param x: one\n:type x: int, \\\n    default=3"))
  expect parameters(doc) == ["x|int|one"] and notes(doc) == ["optional|3"]
  expect parse(numpy).parameters[0].default?.span.start
    == Position { offset: 49, line: 4, column: 17 }
}

test "a backslash that no note follows stays in the type" {
  doc = parse("Parameters\n----------\nx : int or \\\n        float, optional\n    one")
  expect parameters(doc) == ["x|int or \\\nfloat|one"] and notes(doc) == ["optional|"]
  span = try doc.parameters[0].type_name?.span
  expect span.start == Position { offset: 26, line: 3, column: 5 }
  expect span.end == Position { offset: 48, line: 4, column: 14 }
}

// Each is some notes, and their default. A ~ stands for the space before a note.
const noted: List<(Text, Text)> = [
  (",~optional", ""),
  ("~, optional.", ""),
  ("~(Optional)", ""),
  (",~(~optional)", ""),
  (",~default=3", "3"),
  (",~defaults to (0, 1)", "(0, 1)"),
  ("~(~default 'a')", "'a'"),
  (",~default: 3,~optional", "3"),
  (",~default 3~(optional)", "3"),
  (",~optional,~default is None", "None"),
  (",~optional~(default=3)", "3"),
  ("~(optional,~default 3)", "3"),
  ("~(default 3,~optional)", "3"),
  ("~(default 3~(optional))", "3"),
  ("~(~optional~(~default 3))", "3"),
]

const gaps: List<Text> = [" ", " \\\n      ", "\\\n      ", " \\ \n\t\t", " \\\n      \\\n      "]

test "a wrap before any note is a space, wherever the type is written" (seed: u64) {
  var rng = random.new(seed)
  for (pattern, default) in noted {
    bare = pick(edit rng, ["int", "Map<K, V>", `\App\User`])
    var written = copy bare
    for at, part in pattern.split('~') {
      if at > 0 { written.add(pick(edit rng, gaps)) }
      written.add(part)
    }

    entries = SampleDialect.all.map(
      dialect => dialect.heading + write_parameter(dialect, "$x", written, "one")
    )
      + [
        "@param {written} $x one",
        "@param $x one\n@type $x: {written}",
        ":param {written} $x: one",
      ]
    style = Decoration.draw(edit rng)
    for entry in entries {
      raw = style.around("Adds.\n\n{entry}")
      doc = parse(raw)
      expect (raw, parameters(doc), notes(doc)) == (raw, ["$x|{bare}|one"], ["optional|{default}"])
      if doc.parameters[0].default is some(value) {
        expect raw[value.span.start.offset..value.span.end.offset] == default
      }
    }
  }
}

// Shows each parameter of a NumPy section, and then the notes of each.
fn numpy(items: Str) -> Text {
  doc = parse("Parameters\n---\n{items}")
  (parameters(doc) + notes(doc)).join(" ")
}

test numpy {
  // Notes without a type.
  "x : \\\n  optional\n  one"               => "x||one optional|"
  "x : \\\n  default=3\n  one"              => "x||one optional|3"

  // How far a type runs.
  "x : a or \\\n  b, \\\n  optional\n  one" => "x|a or \\\nb|one optional|"
  "x : a \\\ny : b"                         => "x|a \\| y|b| required| required|"
  "x : a \\\nnot under it"                  => "x|a \\|not under it required|"
  "  x : a \\\n  not under it"              => "x|a \\|not under it required|"
  "x : a \\\n    \n  one"                   => "x|a \\|one required|"
  "x : a\n  one, \\\n  optional"            => "x|a|one, \\\noptional required|"

  // Backslashes that aren't before a note.
  "x : a, default 1 + \\\n  2"              => "x|a| optional|1 + \\\n2"
  "x : a, default=\\\n  2"                  => "x|a| optional|\\\n2"
  "x : a, default \\, optional"             => "x|a| optional|\\"
  "x : a, \\ optional"                      => "x|a, \\ optional| required|"
  "x : a, \\\n  defaultdict"                => "x|a, \\\ndefaultdict| required|"
}

test "a backslash joins nothing but a parameter's type" {
  expect results(parse("Returns\n---\nn : int, \\\n  one")) == ["n|int, \\|one"]
  expect parameters(parse("@param dir, defaults to \\\n  $HOME\n@param y"))
    == ["dir||defaults to \\\n$HOME", "y||"]
  expect parameters(parse(":param x: one, \\\n  optional y: two"))
    == ["x||one, \\\noptional y: two"]
  expect unknown(parse(":param x one \\\n  or so: two")) == ["param|x one \\\nor so: two"]
}
