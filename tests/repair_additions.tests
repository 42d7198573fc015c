import doccomment { repair }
import ./repairing { against_a_b, outcome }

test against_a_b {
  "/// \\param a one\n///   more\n/// \\return it" => "/// \\param a one\n///   more\n/// \\param b\n/// \\return it"
  ":type b: B\n:keyword b: two"                    => ":param a:\n:type b: B\n:keyword b: two"
  ":param a:\n:type a: A\n:rtype: R"               => ":param a:\n:type a: A\n:param b:\n:rtype: R"
  "@param a\n  @param a.x\n@since 2"               => "@param a\n  @param a.x\n@param b\n@since 2"
  "@param z\n@since 2"                             => "@param a\n@param b\n@since 2"
  "Args:\n\ta: one"                                => "Args:\n\ta: one\n\tb:"
  "Args:\n  - a: one"                              => "Args:\n  - a: one\n  - `b`"
  "Args:\n  + z: gone"                             => "Args:\n  + `a`\n  + `b`"
  "Args: b: two"                                   => "Args: a:\n      b: two"
  "Parameters\n---\nb : int"                       => "Parameters\n---\na\nb : int"
  "A.\n# Arguments\n\n* `a` - one\n"               => "A.\n# Arguments\n\n* `a` - one\n* `b`\n"
  "A.\n# Arguments\na: one"                        => "A.\n# Arguments\na: one\nb:"
  "Args:\n  z: x\n\nKwargs:\n  b: two"             => "Args:\n  a:\n\nKwargs:\n  b: two"
  "/** @param a one */"                            => "/** @param a one\n * @param b\n */"
  "/** @param b two */"                            => "/** @param a\n * @param b two */"
  "''':param a: one\n  :rtype: R'''"               => "''':param a: one\n  :param b:\n  :rtype: R'''"
}

test "a new entry has its name as the caller wrote it" {
  expect outcome("@param a", "a argv[] &b ...rest")
    == "@param a\n@param argv[]\n@param &b\n@param ...rest"
}

test "a name that the signature has twice is added once, and isn't a place for others" {
  expect outcome("@param a", "a _ b _") == "@param a\n@param _\n@param b"
  expect outcome("@param _\n@param a", "a _ b _") == "@param _\n@param a\n@param b"
}

test "a new entry stays in the section of the name before it" {
  expect outcome("Args:\n  a: one\nKeyword Args:\n  k: some", "a b **kw")
    == "Args:\n  a: one\n  b:\n  **kw:\nKeyword Args:\n  k: some"
}

test "a stray type becomes that of its new entry" {
  expect outcome(":param a:\n:type b: int", "a b") == ":param a:\n:param b:\n:type b: int"
}

test "a name that wouldn't read back is refused" {
  raw = each("/** @param a */", "/** :param a: */", "/** Args: a: one */", "/** Args:\n * * `a` */")
  name = each("", "*", "@class", "b c", "b,c", "b: int", "b\n@param c", "b=\n", "b=*/", `b=" " c`)
  expect repair(raw, ["a", name]) fails :unwritable_name
}

test "a name that begins with an at sign is refused" {
  expect outcome("@param a one", "a @class") == "!unwritable_name"
}

test "None is a name only beside another" {
  expect outcome("Parameters\n---\na", "a None") == "Parameters\n---\na\nNone"
  expect outcome("Parameters\n---\na", "None") == "!unwritable_name"
}
