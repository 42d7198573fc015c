// Which names can be documented, and what they're compared as.

import doccomment { check, parse }
import random
import ./decorations { Decoration }
import ./dialects { SampleDialect, pick, write_parameter }
import ./helpers { parameters, unknown }

test "a name may begin with a dot or r#, or end in an apostrophe" {
  (heading, item) = each(("", "@param % one"), ("", ":param %: one"), ("Args:\n", "    %: one"))
  names: List<Text> = [".data", "r#type", "x'"]
  doc = parse(heading + names.map(name => item.replace("%", name)).join("\n"))
  expect parameters(doc) == [".data||one", "r#type||one", "x'||one"]
  expect check(doc, names).is_clean()

  report = check(doc, ["data", "r#type", "x'"])
  expect report.missing == ["data"] and report.stale.map(name => name.text) == [".data"]
}

test "those marks make no name anywhere else" {
  word = each("y's", "'y'", "y'-z", "..y", ".5", "._y", ".", "r#", "r#1", "q#y", "r#.y", "'")
  doc = parse("@param {word} value")
  expect parameters(doc) == [] and unknown(doc) == ["param|{word} value"]
}

test "empty square brackets after a name are a mark" {
  doc = parse("@param argc n\n@param argv[] words")
  expect parameters(doc) == ["argc||n", "argv||words"]
  expect check(doc, ["argc", each("argv", "argv[]")]).is_clean()
}

test "empty square brackets make a member of a name that's documented too" {
  doc = parse("@param a all\n@param a[] each\n@param a[].name its name")
  expect parameters(doc) == ["a||all", "a[]||each", "a[].name||its name"]
  expect check(doc, ["a"]).is_clean()
}

// In Python, `f'` or `b'` would open a string.
fn draw_name(edit rng: random.Rng) -> Text {
  pick(edit rng, ["", "", ".", "r#"])
    + pick(edit rng, ["x", "f", "b", "größe", "élan", "a_1"])
    + pick(edit rng, ["", "'", "''"])
}

const descriptions: List<Text> = ["one", "the users' own", "like g': see [g']", "'a' or ' '"]

test "any name is read the same in every convention, and documents just itself" (seed: u64) {
  var rng = random.new(seed)
  for _ in 0..20 {
    name = draw_name(edit rng)
    other = draw_name(edit rng)
    written = pick(edit rng, ["", "", "*", "..."]) + name + pick(edit rng, ["", "[]", "[][]"])
    words = pick(edit rng, descriptions)
    style = Decoration.draw(edit rng)
    for dialect in SampleDialect.all {
      listed = write_parameter(dialect, written, "int", words)
      doc = parse(style.around("Adds.\n\n{dialect.heading}{listed}"))
      expect parameters(doc) == ["{name}|int|{words}"]
      expect check(doc, [name]).is_clean() and check(doc, [written]).is_clean()
      if other == name { continue }
      report = check(doc, [other])
      expect report.missing == [other] and report.stale.map(it => it.text) == [name]
    }
  }
}

test "any name keeps its members, whichever is documented first" (seed: u64) {
  var rng = random.new(seed)
  name = draw_name(edit rng)
  var paths = ["", "[]", "[][]", "[0]", ".id", ".ids[]", "[].id"].map(member => "{name}{member}")
  rng.shuffle(edit paths)
  for dialect in SampleDialect.all {
    listed = paths.map(path => write_parameter(dialect, path, "T{path.size}", "one"))
    doc = parse("Adds.\n\n{dialect.heading}{listed.join("\n")}")
    expect parameters(doc) == paths.map(path => "{path}|T{path.size}|one")
    expect check(doc, [name]).is_clean()

    // C's parameters needn't have names.
    expect check(doc, [""]).stale.map(it => it.text) == paths
  }
}

test "an apostrophe that ends a name opens no string" {
  entry = each(
    ":param int %:",
    ":param % :",
    ":param %, y:",
    ":param int, default: 3 %:",
    "@param [%]",
    "@param [% = 1]",
  )
  for name in ["x'", "f'", "b'", "r''"] {
    for words in descriptions {
      doc = parse("{entry.replace("%", name)} {words}")
      first = doc.parameters.first()
      expect first?.name.text == name and first?.description?.text == words
    }
  }
}

test "a string with a prefix is no name" {
  value = each("b': '", "r':'", "f', '")
  doc = parse(
    ":param str, {each("default ", "default: ", "default = ", "Defaults To ", "default is ")}{value} x: one"
  )
  expect parameters(doc) == ["x|str|one"] and doc.parameters[0].default?.text == value
  expect parameters(parse(":param b':' or b';' x: one")) == ["x|b':' or b';'|one"]
}

test "a separate type finds a name that has the mark of an array" {
  doc = parse(each(":param a[]: one\n:type a: list", "@type a: list\n@param a[]: one"))
  expect parameters(doc) == ["a|list|one"] and unknown(doc) == []
}

test "the name with the fewest brackets documents the array" {
  expect parameters(parse("@param a[][] cell\n@param a[] row")) == ["a[][]||cell", "a||row"]
  expect check(parse("@param a[]\n@param a[]"), ["a"]).repeated.map(it => it.text) == ["a"]
}

fn variadics(raw: Str) -> List<Text> {
  parse(raw).parameters.filter(item => item.kind is :variadic).map(item => item.name.text)
}

test "a comma and dots after a variable read as dots before it do, in any entry" {
  entry = each(
    "@param % one",
    "@param int|null %: one",
    "@param int, optional %. one",
    `@param {int} [%] one`,
    "@param $a,%,$b one",
    ":param int %: one",
    ":param %: one\n:type %: int",
    "Args:\n  % (int): one",
    "Parameters\n---\n$a, % : int",
    "# Arguments\n* `%` - one",
  )

  name = each("$x", "$größe", "$x[]")
  (before, after) = (entry.replace("%", "...{name}"), entry.replace("%", "{name},..."))
  expect parameters(parse(after)) == parameters(parse(before)) and unknown(parse(after)) == []
  expect variadics(after) == [name.trim_suffix("[]")]
  expect check(parse(after), ["$a", "{name},...", "$b"]).stale == []
}
