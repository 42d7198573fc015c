import doccomment { parse, parse_as }
import ./helpers { description, parameters }

test "plain prose follows no convention" {
  expect parse(each("", "/** */", "// Adds.\n//\n// More: much more.")).convention is none
}

test "the convention that documents the parameters wins, and the others' markers stay as text" {
  doc = parse("Adds.\n\nArgs:\n  x: one\n\n:returns: it\n:rtype: int\n@since 2")
  expect doc.convention == :sections and description(doc) == [":returns: it\n:rtype: int\n@since 2"]
  expect parse("Adds.\n\nNote:\n  Slow.\n\nReturns:\n  It.\n\n@param x one").convention == :tags
}

test "a known marker outweighs unknown ones" {
  expect parse("@one\n@two\n\n:returns: it").convention == :fields
}

test "a tie goes to tags, unless the caller chooses" {
  raw = "Gets.\n\nParameters:\n  page: in the query\n\n@param request what came"
  expect parameters(parse(raw)) == ["request||what came"]
  expect parameters(parse_as(raw, :sections)) == ["page||in the query"]
}
