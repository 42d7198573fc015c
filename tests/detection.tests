import doccomment { parse, parse_as }
import ./helpers { description, parameters }

test "plain prose follows no convention" {
  expect parse(each("", "/** */", "// Adds.\n//\n// More: much more.")).convention is none
}

test "the convention that documents the parameters wins, and the others' markers stay as text" {
  doc = parse("Adds.\n\nArgs:\n  x: one\n\n:returns: it\n:rtype: int\n@since 2")
  expect doc.convention == :sections and description(doc) == [":returns: it\n:rtype: int\n@since 2"]
  expect parse("Adds.\n\nNote:\n  Slow.\n\nReturns:\n  It.\n\n@param x one").convention == :tags
}

test "a known marker outweighs unknown ones" {
  expect parse("@one\n@two\n\n:returns: it").convention == :fields
}

test "a tie goes to tags, unless the caller chooses" {
  raw = "Gets.\n\nParameters:\n  page: in the query\n\n@param request what came"
  expect parameters(parse(raw)) == ["request||what came"]
  expect parameters(parse_as(raw, :sections)) == ["page||in the query"]
}

test "in a tie, fields come between tags and sections" {
  expect parse(":param x: one\n\n@param y two").convention == :tags
  expect parse("Args:\n  x: one\n\n:param y: two").convention == :fields
}

test "a marker is text once it's indented four columns past the first line" {
  marker = each("@param x one", ":param x: one", "Args: x: one")
  (indent, is_marker) = each(("   ", true), ("    ", false), ("\t", false), ("  \t", false))
  expect parse("\nAdds.\n\n{indent}{marker}").parameters.size == if is_marker { 1 } else { 0 }
}

test "a marker is text once it's indented four columns past the one before it" {
  sigil = each("@", ":")
  above = "\nAdds.\n  {sigil}param x: one"
  expect parameters(parse("{above}\n     {sigil}param y: two")) == ["x||one", "y||two"]
  expect parameters(parse("{above}\n      {sigil}param y: two")) == ["x||one\n{sigil}param y: two"]
}
