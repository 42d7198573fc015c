fn stripped(raw: Str) -> Text {
  strip(Frame(raw)).map(line => line.text.trim_end()).join("\n").trim_chars("\n")
}

test "block comments lose their delimiters and stars" {
  raw = each(
    "/**\n * One\n *\n * Two\n *   three\n */",
    "\t/*!\r\n\t * One\r\n\t *\r\n\t * Two\r\n\t *   three\r\n\t */\r\n",
    "/** One\r *\r *  Two\r *    three */",
    "/*******\n * One\n\n * Two\n *   three\n *******/",
    "/**\n    One\n\n    Two\n      three\n*/",
    "\u{feff}/**\n * One\n *\n * Two\n *   three",
  )

  expect stripped(raw) == "One\n\nTwo\n  three"
}

test "line comments lose their markers" {
  marker = each("///", "//!", "//", "///<", "#", "##", "#'", "--", "---", ";;", "%")
  expect stripped("{marker} One\n  {marker}\n  {marker}   two\n") == "One\n\n  two"
}

test "docstrings lose their quotes and margin" {
  (open, close) = each((`"""`, `"""`), ("r'''", "'''"), ("", ""), (`"""`, ""))
  expect stripped("{open}One\n\n    Two\n      three\n    {close}") == "One\n\nTwo\n  three"
  expect stripped("{open}Args:\n    x: one\n{close}") == "Args:\n    x: one"
  expect stripped("{open}Keyword Args:\n  x{close}") == "Keyword Args:\n  x"
}

test "an empty comment has no text" {
  expect stripped(each("", " \n", "/**/", "/***/", "/** */", `""""""`, "///")) == ""
}

test "stars and hashes in the text are kept" {
  expect stripped("/**\n * * one\n * * two\n */") == "* one\n* two"
  expect stripped("/**\n  List:\n  * one\n*/") == "List:\n* one"
  expect stripped("/**\n * Code\n     *next = 0\n */") == "Code\n  *next = 0"
  expect stripped("/** **bold***/") == "**bold**"
  expect stripped("# Errors\nNone.") == "# Errors\nNone."
  expect stripped("## One\n# # Errors") == "One\n# Errors"
}

test "a line that lacks its star doesn't turn the gutter into bullets" {
  expect stripped("/** One\n    two\n *  three */") == "One\ntwo\nthree"
  expect stripped("/** One\n two\n *  @param x */") == "One\ntwo\n@param x"
}

test "code under the opening line's text stays indented" {
  expect stripped("/** One\n *\n *     two\n */") == "One\n\n    two"
}

// Each is an opening, the gutters that its lines may have, and a closing.
const families: List<(Text, List<Text>, Text)> = [
  ("/**\n", [" *", " **", " ***"], " */"),
  ("/*\n", ["*", "**"], "*/"),
  ("", ["//", "///", "////", "//!", "///<", "//!<"], ""),
  ("", ["#", "##", "#'", "##'", "#:"], ""),
  ("", ["--", "---"], ""),
  ("", [";;", ";;;"], ""),
  ("", ["%", "%%"], ""),
]

test "any mix of a comment's gutters leaves just its text" {
  text = each("* a\n\n  @b", "**a**\n\n! b", "'a'\n\n: b", "<a>\n\n!b")
  lines = text.lines()
  for (open, gutters, close) in families {
    for first in gutters {
      for last in gutters {
        raw = "{open}{first} {lines[0]}\n{last}\n{last} {lines[2]}\n{close}"
        expect stripped(raw) == text
      }
    }
  }
}
