// The notes that a parameter's type may end in: `optional`, and a default.

import doccomment { Doc, Position, parse }
import ./helpers { errors, notes, parameters, results }

// Shows what's declared of the only parameter.
fn declared(doc: Doc) -> Text {
  [item] = doc.parameters else return "{doc.parameters.size} parameters"
  "{item.type_name?.text else ""}|{notes(doc)[0]}"
}

fn numpy(written: Str) -> Text {
  declared(parse("Parameters\n----------\nx : {written}\n    one"))
}

test "both notes are read, in either order and any case" {
  written = each(
    "int, optional (default=3)",
    "int, Optional(Default: 3)",
    "int (optional, default 3)",
    "int (default = 3).",
    "int, default 3, optional",
  )

  expect numpy(written) == "int|optional|3"
}

test "optional follows a comma or stands in brackets" {
  written = each("dict (optional)", "dict(optional)", "dict,optional", "dict, optional.")
  expect numpy(written) == "dict|optional|"
}

test "a default keeps its own commas, quotes, brackets and full stop" {
  expect numpy("tuple (x, y), optional (default=(0, 1))") == "tuple (x, y)|optional|(0, 1)"
  expect numpy(`str, optional (default=", optional")`) == `str|optional|", optional"`
  expect numpy("float, default 1.") == "float|optional|1."
}

test "what isn't a note stays in the type" {
  written = each("Optional[int]", "Optional", "str or None (default)", "tuple (x, y)")
  expect numpy(written) == "{written}|required|"
}

test "notes are read in tags, fields and sections" {
  doc = parse(
    each(
      `@param {int, optional (default=3)} x one`,
      ":param x: one\n:type x: int, optional (default=3)",
      "Args:\n    x (int, optional (default=3)): one",
    )
  )

  expect parameters(doc) == ["x|int|one"] and declared(doc) == "int|optional|3"
}

test "a default has its own position" {
  span = try parse(`@param {int, optional (default=3)} x one`).parameters[0].default?.span
  expect span.start == Position { offset: 31, line: 1, column: 32 } and span.end.offset == 32
}

test "the types of results and errors stay as written" {
  expect results(parse("Returns\n-------\nn : int (optional)")) == ["n|int (optional)|"]
  expect errors(parse(`@throws {Oops, optional} rarely`)) == ["Oops, optional|rarely"]
}

test "a description isn't searched for notes" {
  expect declared(parse("Args:\n  x (int): a size, optional (default=3)")) == "int|required|"
}

test numpy {
  // Notes without a type.
  "optional."                          => "|optional|"
  "(Optional)"                         => "|optional|"
  "default=auto"                       => "|optional|auto"
  "default None, optional"             => "|optional|None"
  "default true"                       => "|optional|true"
  "default False"                      => "|optional|False"
  "optional, default 3"                => "|optional|3"
  "Optional, default 3"                => "Optional|optional|3"
  "default dict"                       => "default dict|required|"
  "Default::Value"                     => "Default::Value|required|"

  // What only looks like a note.
  "int (default=)"                     => "int (default=)|required|"
  "int (optional, by name)"            => "int (optional, by name)|required|"
  "int (optional) or str"              => "int (optional) or str|required|"
  "int, defaults tomorrow"             => "int, defaults tomorrow|required|"
  "`int, optional`"                    => "`int, optional`|required|"

  // Where a value begins and ends.
  "int (optional (default=3))"         => "int|optional|3"
  "int (default=f(optional))"          => "int|optional|f(optional)"
  "int, optional, default f(optional)" => "int|optional|f(optional)"
  "int, optional, default 3, optional" => "int|optional|3"
  "int (default 3), default 4"         => "int (default 3)|optional|4"
  "str, default ,, optional"           => "str|optional|,"
  "str, default: ="                    => "str|optional|="
  "bool, default :True"                => "bool|optional|True"
  "Mode, default :data:`FAST`"         => "Mode|optional|:data:`FAST`"
  "Symbol (Default::auto)"             => "Symbol|optional|:auto"
  "int, default:"                      => "int|optional|"

  // Brackets and quotes that aren't closed.
  "float < 1, default 0"               => "float < 1|optional|0"
  "float in ]0, 1[ (optional)"         => "float in ]0, 1[|optional|"
  "int (or so, optional"               => "int (or so|optional|"
  "Ref<'a, 'b> (default '`')"          => "Ref<'a, 'b>|optional|'`'"
  "`int, optional"                     => "`int|optional|"
}

test "notes may be wrapped" {
  doc = parse("Args:\n  x (int,\n    optional, defaults\n    to 3): one")
  expect declared(doc) == "int|optional|3"
}

test "a default beside the name is the one that counts" {
  expect declared(parse(`@param {int (default=3)} [x=3]`)) == "int|optional|3"
  expect declared(parse(`@param {int (default=3)} [x=4]`)) == "int (default=3)|optional|4"
}

test "a bracket in a string or a range doesn't end a type" {
  expect declared(parse("Args:\n  x (str, default ':)'): one")) == "str|optional|':)'"
  expect declared(parse(`@param {str, default '}}'} x one`)) == "str|optional|'}}'"
  expect declared(parse(`@param {str} [x='a]b'] one`)) == "str|optional|'a]b'"
  expect declared(parse(`@param {str, default "}}"(optional)} x`)) == `str|optional|"}}"`
  expect declared(parse("Args:\n  x (float in ]0, 1[, optional): one"))
    == "float in ]0, 1[|optional|"
  expect declared(parse("Args:\n  x (float in [0, 1), optional): one"))
    == "float in [0, 1)|optional|"
}

test "a type ends with its line, unless it's wrapped in a bracket" {
  heading = "Parameters\n---\nx : "
  expect declared(parse("{heading}float < 1, optional\n  Is > 0.\n  More."))
    == "float < 1|optional|"
  expect declared(parse("{heading}`int, optional\n  See `y`.")) == "`int|optional|"
  expect declared(parse("{heading}str, default '('\n  Or a) b.\n  More.")) == "str|optional|'('"
  expect declared(parse("{heading}'a, optional\n  Not b' c.")) == "'a|optional|"
  expect declared(parse("{heading}\{1,\n  2}, optional")) == "\{1,\n2}|optional|"
}

test "notes are read in a type that stands before the name" {
  doc = parse(
    each(
      "@param int (optional, default 3) $x one",
      "@param int, default 3 $x one",
      `@param {int, default 3} $x one`,
      ":param int, default: 3 x: one",
    )
  )

  expect declared(doc) == "int|optional|3" and doc.parameters[0].description?.text == "one"
  expect declared(parse(":param str, default: r'a' x: one")) == "str|optional|r'a'"
  expect declared(parse(":param str, default ':' x: one")) == "str|optional|':'"
}

test "a description isn't taken for notes before a name" {
  expect parameters(parse("@param dir, $HOME if none")) == ["dir||$HOME if none"]
  expect parameters(parse("@param dir, defaults to $HOME")) == ["dir||defaults to $HOME"]
  expect parameters(parse("@param dir, defaults to the one in $HOME"))
    == ["dir||defaults to the one in $HOME"]
  expect parameters(parse(":param key, default: One of: a"))
    == ["key||One of: a", "default||One of: a"]
}

test "the default that follows `default to` is just its value" {
  doc = parse("Args:\n    x (int, default to None): one")
  expect parameters(doc) == ["x|int|one"]
  expect doc.parameters[0].is_optional and doc.parameters[0].default?.text == "None"
}
