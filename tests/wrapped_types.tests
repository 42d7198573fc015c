// A parameter's type that's wrapped with a backslash, as in Python's source.

import doccomment { Doc, Position, parse }
import ./helpers { parameters }

fn notes(doc: Doc) -> List<Text> {
  doc.parameters.map(item => {
    "{if item.is_optional { "optional" } else { "required" }}|{item.default?.text else ""}"
  })
}

test "a default may follow a backslash" {
  numpy = "Parameters\n----------\nx : int, \\\n        default=3\n    one"
  doc = parse(each(numpy, ":param x: one\n:type x: int, \\\n    default=3"))
  expect parameters(doc) == ["x|int|one"] and notes(doc) == ["optional|3"]
  expect parse(numpy).parameters[0].default?.span.start
    == Position { offset: 49, line: 4, column: 17 }
}

test "a backslash that no note follows stays in the type" {
  doc = parse("Parameters\n----------\nx : int or \\\n        float, optional\n    one")
  expect parameters(doc) == ["x|int or \\\nfloat|one"] and notes(doc) == ["optional|"]
  span = try doc.parameters[0].type_name?.span
  expect span.start == Position { offset: 26, line: 3, column: 5 }
  expect span.end == Position { offset: 48, line: 4, column: 14 }
}
