fn page_of(raw: Str) -> Page { Page(raw, Comment(raw), "  ") }

fn written(page: Page, rows: [Row]) -> Text { page.write(rows).map(line => line.text).join("\n") }

fn margin(raw: Str) -> Text { page_of(raw).margin }

test margin {
  "/**\n\t * a\n\t */"     => "\t * "
  "/** a\n *    b\n */"    => " * "
  "/**\n   a\n*/"          => "   "
  "/** a\n     */"         => "     * "
  "/** a */"               => "   * "
  "\t/** a */"             => "\t * "
  "\n/** a */"             => " * "
  "'''a'''"                => "  "
  "'''a\n\n    '''"        => "    "
  "'''Args:\n      a'''"   => "  "
  "'''Args:\n      a\n'''" => ""
  "//! a"                  => "  //! "
  "//! a\n//!"             => "//! "
  "#\n#  a"                => "#  "
  "///"                    => "  /// "
  "a"                      => "  "
  "a\nb"                   => ""
}

test "rows that haven't changed are written as they were" {
  raw = each("/** a */ ", "/**\n * a \n *\n */", " '''a\n  b'''", "// a\n  //  b\n", "", "  a\n b")
  page = page_of(raw)
  expect written(page, page.rows) == raw
}

fn with_new_row(raw: Str) -> Text {
  page = page_of(raw)
  written(page, page.rows + [Row { lead: page.margin, text: "x" }])
}

test with_new_row {
  "/** a */ "      => "/** a\n   * x\n   */"
  "/**<  */"       => "/**< \n   * x\n   */"
  "/** a */"       => "/** a\n   * x\n   */"
  "/** */"         => "/**\n   * x\n   */"
  "/** a\n   b */" => "/** a\n   b\n   x\n   */"
  "'''a'''"        => "'''a\n  x\n  '''"
  "/// a"          => "/// a\n  /// x"
}

fn without_row(raw: Str, index: Int) -> Text {
  page = page_of(raw)
  written(page, page.rows.filter(row => row.origin != index))
}

test without_row {
  "/** a\n * b */", 0   => "/**\n * b */"
  "/** a\n * b */", 1   => "/** a\n */"
  "/** a */", 0         => "/** */"
  "/// a\n  /// b", 0   => "/// b"
  "  /// a\n  /// b", 0 => "  /// b"
  "/// a", 0            => ""
}

fn reversed(raw: Str) -> Text {
  page = page_of(raw)
  written(page, page.rows.reversed())
}

test reversed {
  "/** a \n * b */" => "/** b\n * a */"
  "'''a\n  b'''"    => "'''b\n  a'''"
  "'''a'\n  b'''"   => "'''b\n  a'\n  '''"
}
