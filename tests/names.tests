// Which names can be documented, and what they're compared as.

import doccomment { check, parse }
import ./helpers { parameters, unknown }

test "a name may begin with a dot or r#, or end in an apostrophe" {
  (heading, item) = each(("", "@param % one"), ("", ":param %: one"), ("Args:\n", "    %: one"))
  names: List<Text> = [".data", "r#type", "x'"]
  doc = parse(heading + names.map(name => item.replace("%", name)).join("\n"))
  expect parameters(doc) == [".data||one", "r#type||one", "x'||one"]
  expect check(doc, names).is_clean()

  report = check(doc, ["data", "r#type", "x'"])
  expect report.missing == ["data"] and report.stale.map(name => name.text) == [".data"]
}

test "those marks make no name anywhere else" {
  word = each("y's", "'y'", "y'-z", "..y", ".5", "._y", ".", "r#", "r#1", "q#y", "r#.y", "'")
  doc = parse("@param {word} value")
  expect parameters(doc) == [] and unknown(doc) == ["param|{word} value"]
}

test "empty square brackets after a name are a mark" {
  doc = parse("@param argc n\n@param argv[] words")
  expect parameters(doc) == ["argc||n", "argv||words"]
  expect check(doc, ["argc", each("argv", "argv[]")]).is_clean()
}

test "empty square brackets make a member of a name that's documented too" {
  doc = parse("@param a all\n@param a[] each\n@param a[].name its name")
  expect parameters(doc) == ["a||all", "a[]||each", "a[].name||its name"]
  expect check(doc, ["a"]).is_clean()
}
