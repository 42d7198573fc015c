import ./repairing { against_a_b, outcome, repaired }

test "an entry moves whole, and what stands between the places stays" {
  raw =
    "/**\n * @param b two\n * <pre>\n * @param z no\n * </pre>\n * @since 2\n * @param a one\n */"
  made = repaired(raw, "a b")
  expect made.text
    == "/**\n * @param a one\n * @since 2\n * @param b two\n * <pre>\n * @param z no\n * </pre>\n */"
  expect made.removed == []
  expect made.edits.map(it => (it.span.start.line, it.span.end.line)) == [(2, 5), (7, 7)]
}

test "one entry that has moved doesn't disturb those that it passed" {
  made = repaired("@param d\n@param a\n@param b\n@param c\n@since 2", "a b c d")
  expect made.edits.map(it => it.replacement) == ["", "@param d\n"]
}

test against_a_b {
  ":type b: B\n:param b:\n:param a:\n\n:type a: A" => ":param a:\n\n:type a: A\n:type b: B\n:param b:"
  ":param b:\n:param z:\n:type b: B\n:param a:"    => ":param a:\n:param b:\n:type b: B"
  ":param b:\n:param a:\n:type b: B\n:type a: A"   => ":param a:\n:param b:\n:type b: B\n:type a: A"
  ":param B b:\n:type b: B\n:param a:"             => ":param a:\n:param B b:\n:type b: B"
  "@param b\n  @param b.x\n@param a\n@since 2"     => "@param a\n@param b\n  @param b.x\n@since 2"
  "@param b.x\n@param b\n@param a.x\n@param a"     => "@param b.x\n@param a\n@param b\n@param a.x"
  "/** @param b two\n * more\n * @param a one */"  => "/** @param a one\n * @param b two\n * more */"
  "Args:\n  b: two\n\n  a: one\n    more\n\nSo."   => "Args:\n  a: one\n    more\n\n  b: two\n\nSo."
  "A.\nArgs:\n   b: two\n  a: one"                 => "A.\nArgs:\n   a: one\n  b: two"
  "Args: b: two\n      a: one"                     => "Args: a: one\n      b: two"
  "Args:\n    b: two\n\nKeyword Args:\n    a: one" => "!changes_section"
  "Parameters\n---\nb, a : int"                    => "!splits_entry"
}

test "an entry with several names moves as one, unless a name belongs between them" {
  expect outcome("@param z\n@param x,y", "x y z") == "@param x,y\n@param z"
  expect outcome("@param x,y\n@param z", "x z y") == "!splits_entry"
}

test "keyword arguments stay in their section" {
  expect outcome("Args:\n  **kw: all\n  a: one\nKeyword Args:\n  k: some", "a **kw")
    == "Args:\n  a: one\n  **kw: all\nKeyword Args:\n  k: some"
}

test "a name that the signature has twice follows the entry above it" {
  expect outcome("@param b\n@param _ one\n@param a\n@param _ two", "a _ b _")
    == "@param a\n@param _ two\n@param b\n@param _ one"
}
