// The notes that a parameter's type may end in: `optional`, and a default.

import doccomment { Doc, Position, parse }
import ./helpers { errors, parameters, results }

// Shows what's declared of the only parameter.
fn declared(doc: Doc) -> Text {
  [item] = doc.parameters else return "{doc.parameters.size} parameters"
  need = if item.is_optional { "optional" } else { "required" }
  "{item.type_name?.text else ""}|{need}|{item.default?.text else ""}"
}

fn numpy(written: Str) -> Text {
  declared(parse("Parameters\n----------\nx : {written}\n    one"))
}

test "both notes are read, in either order and any case" {
  written = each(
    "int, optional (default=3)",
    "int, Optional(Default: 3)",
    "int (optional, default 3)",
    "int (default = 3).",
    "int, default 3, optional",
  )

  expect numpy(written) == "int|optional|3"
}

test "optional follows a comma or stands in brackets" {
  written = each("dict (optional)", "dict(optional)", "dict,optional", "dict, optional.")
  expect numpy(written) == "dict|optional|"
}

test "a default keeps its own commas, quotes, brackets and full stop" {
  expect numpy("tuple (x, y), optional (default=(0, 1))") == "tuple (x, y)|optional|(0, 1)"
  expect numpy(`str, optional (default=", optional")`) == `str|optional|", optional"`
  expect numpy("float, default 1.") == "float|optional|1."
}

test "what isn't a note stays in the type" {
  written = each("Optional[int]", "Optional", "str or None (default)", "tuple (x, y)")
  expect numpy(written) == "{written}|required|"
}

test "notes are read in tags, fields and sections" {
  doc = parse(
    each(
      `@param {int, optional (default=3)} x one`,
      ":param x: one\n:type x: int, optional (default=3)",
      "Args:\n    x (int, optional (default=3)): one",
    )
  )

  expect parameters(doc) == ["x|int|one"] and declared(doc) == "int|optional|3"
}

test "a default has its own position" {
  span = try parse(`@param {int, optional (default=3)} x one`).parameters[0].default?.span
  expect span.start == Position { offset: 31, line: 1, column: 32 } and span.end.offset == 32
}

test "the types of results and errors stay as written" {
  expect results(parse("Returns\n-------\nn : int (optional)")) == ["n|int (optional)|"]
  expect errors(parse(`@throws {Oops, optional} rarely`)) == ["Oops, optional|rarely"]
}

test "a description isn't searched for notes" {
  expect declared(parse("Args:\n  x (int): a size, optional (default=3)")) == "int|required|"
}
