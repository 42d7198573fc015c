import ./repairing { against_no_names, outcome, repaired }

fn removed(raw: Str, names: Str, renames: Str = "") -> List<Text> {
  repaired(raw, names, renames).removed.map(it => it.text)
}

test "stale and repeated entries go with their separate types, and are handed back" {
  raw =
    ":type z: str\n:param a: one\n:param z: gone\n  too\n:param a: again\n:type a: int\n:rtype: int"
  expect outcome(raw, "a") == ":param a: one\n:rtype: int"
  expect removed(raw, "a")
    == [":type z: str", ":param z: gone\n  too", ":param a: again", ":type a: int"]
}

test "a type that wasn't read goes with its entry too, but not one that has no entry" {
  expect outcome(":param int z:\n:type z: int\n:type y: int", "") == ":type y: int"
  expect outcome(":param y, z:\n:type y: int\n:type z: int\n:since: 2", "") == ":since: 2"
  expect outcome(":param int a:\n:type a: A\n:param int a:\n:type a: B", "a")
    == ":param int a:\n:type a: A"
}

test "what's removed is as the original had it, before any rename" {
  expect removed("@param a one\n@param a two", "b", "a>b") == ["@param a two"]
}

test "while any keyword is taken, a stale name keeps its first entry" {
  expect outcome("@param z one\n@param kw\n@param z two", "**kw") == "@param z one\n@param kw"
  expect repaired("@param z one\n@param kw", "**kw").edits == []
}

test "an entry isn't split" {
  expect outcome("Parameters\n----------\nx, y : int\n    both", "x") == "!splits_entry"
  expect outcome("@param x,x both", "x") == "!splits_entry"
  expect outcome("@param x,y both\n@param a", "a") == "@param a"
}

test against_no_names {
  "A.\n\nArgs:\n  z: x\n\nReturns:\n  it"              => "A.\n\nReturns:\n  it"
  "A.\n\nArgs:\n  z: x\n\n  y: x\n\nKwargs:\n  k: x\n" => "A.\n"
  "A.\n\nArgs:\n  z: x\n\n  So it is."                 => "A.\n\nArgs:\n\n  So it is."
  "A.\n\nB\n\nArgs: z: x\n\nC"                         => "A.\n\nB\n\nC"
  "'''\n  Parameters\n  ---\n  z\n\n  Notes\n  ---\n  '''" => "'''\n  Notes\n  ---\n  '''"
  "/// A.\n///\n/// # Arguments\n///\n/// * `z`"       => "/// A."
  "//////\n// Args:\n//   z: x\n//////"                => "//////\n//////"
  "'''A.\n\n  Args:\n    z: x'''"                      => "'''A.\n  '''"
  "/**\n * A.\n *\n * @param z\n */"                   => "/**\n * A.\n *\n */"
  "/** @param z\n * @since 2 */"                       => "/**\n * @since 2 */"
  "/** @param z */"                                    => "/** */"
  "/// @param z"                                       => ""
}

test "an entry beside its heading goes without it" {
  expect outcome("Args: z: x\n      a: one", "a") == "Args:\n      a: one"
  expect outcome("Args: a: one\n      z: x", "a") == "Args: a: one"
}

test "an entry whose many names share a long direction is removed" {
  raw = "@param[in{" ".repeat(20_000)},out] {"x,".repeat(9_999)}x"
  made = repaired(raw, "")
  expect made.text == "" and made.removed.map(it => it.text) == [raw]
}
