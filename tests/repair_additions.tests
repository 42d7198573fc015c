import doccomment { repair }
import ./repairing { against_a_b, outcome, repaired }

test against_a_b {
  "/// \\param a one\n///   more\n/// \\return it" => "/// \\param a one\n///   more\n/// \\param b\n/// \\return it"
  ":type b: B\n:keyword b: two"                    => ":param a:\n:type b: B\n:keyword b: two"
  ":param a:\n:type a: A\n:rtype: R"               => ":param a:\n:type a: A\n:param b:\n:rtype: R"
  "@param a\n  @param a.x\n@since 2"               => "@param a\n  @param a.x\n@param b\n@since 2"
  "@param z\n@since 2"                             => "@param a\n@param b\n@since 2"
  "Args:\n\ta: one"                                => "Args:\n\ta: one\n\tb:"
  "Args:\n  - a: one"                              => "Args:\n  - a: one\n  - `b`"
  "Args:\n  + z: gone"                             => "Args:\n  + `a`\n  + `b`"
  "Args: b: two"                                   => "Args: a:\n      b: two"
  "Parameters\n---\nb : int"                       => "Parameters\n---\na\nb : int"
  "A.\n# Arguments\n\n* `a` - one\n"               => "A.\n# Arguments\n\n* `a` - one\n* `b`\n"
  "A.\n# Arguments\na: one"                        => "A.\n# Arguments\na: one\nb:"
  "Args:\n  z: x\n\nKwargs:\n  b: two"             => "Args:\n  a:\n\nKwargs:\n  b: two"
  "/** @param a one */"                            => "/** @param a one\n * @param b\n */"
  "/** @param b two */"                            => "/** @param a\n * @param b two */"
  "''':param a: one\n  :rtype: R'''"               => "''':param a: one\n  :param b:\n  :rtype: R'''"
}

test "a new entry has its name as the caller wrote it" {
  expect outcome("@param a", "a argv[] &b ...rest")
    == "@param a\n@param argv[]\n@param &b\n@param ...rest"
}

test "a name that the signature has twice is added once, and isn't a place for others" {
  expect outcome("@param a", "a _ b _") == "@param a\n@param _\n@param b"
  expect outcome("@param _\n@param a", "a _ b _") == "@param _\n@param a\n@param b"
}

test "a new entry stays in the section of the name before it" {
  expect outcome("Args:\n  a: one\nKeyword Args:\n  k: some", "a b **kw")
    == "Args:\n  a: one\n  b:\n  **kw:\nKeyword Args:\n  k: some"
}

test "a stray type becomes that of its new entry" {
  expect outcome(":param a:\n:type b: int", "a b") == ":param a:\n:param b:\n:type b: int"
}

test "a name that wouldn't read back is refused" {
  raw = each("/** @param a */", "/** :param a: */", "/** Args: a: one */", "/** Args:\n * * `a` */")
  name = each("", "*", "@class", "b c", "b,c", "b: int", "b\n@param c", "b=\n", "b=*/", `b=" " c`)
  expect repair(raw, ["a", name]) fails :unwritable_name
}

test "None is a name only beside another" {
  expect outcome("Parameters\n---\na", "a None") == "Parameters\n---\na\nNone"
  expect outcome("Parameters\n---\na", "None") == "!unwritable_name"
}

test "the ticket's Javadoc is repaired, with either line end" {
  newline = each("\n", "\r\n", "\r")
  raw = "/**\n * Scales.\n * @param b two\n *   more\n * @param old gone\n * @param a one\n * @return it\n */"
  wanted =
    "/**\n * Scales.\n * @param a one\n * @param b two\n *   more\n * @param c\n * @return it\n */"
  made = repaired(raw.replace("\n", newline), "a b c")
  expect made.text == wanted.replace("\n", newline)
  expect made.removed.map(it => (it.text, it.span.start.line, it.span.start.column))
    == [("@param old gone", 5, 4)]
  expect made.edits.all(
    it => it.span.start.line >= 3
      and it.span.end.offset <= raw.replace("\n", newline).size - " * @return it{newline} */".size
  )
}

test "the ticket's JSDoc is repaired, with a rename and without" {
  raw = "/**\n * @param \{Object} [opts] all of opts\n * @param \{int} opts.limit most\n * @param n count\n */"
  made = repaired(raw, "n options", each("opts>options", "opts>options n>m"))
  expect made.text
    == "/**\n * @param n count\n * @param \{Object} [options] all of opts\n * @param \{int} options.limit most\n */"
  expect made.removed == []

  unrenamed = repaired(raw, "n options")
  expect unrenamed.text == "/**\n * @param n count\n * @param options\n */"
  expect unrenamed.removed.size == 2
}

fn docstring(inside: Str) -> Text { `"""` + inside + `"""` }

test "the ticket's field list is repaired" {
  raw = docstring(
    "Adds.\n\n    :param b: two\n    :type b: int\n    :param z: gone\n    :type z: str\n    :param a: one\n    :param a: again\n    "
  )
  made = repaired(raw, "a b *rest")
  expect made.text == docstring(
    "Adds.\n\n    :param a: one\n    :param b: two\n    :type b: int\n    :param *rest:\n    "
  )
  expect made.removed.map(it => it.text) == [":param z: gone", ":type z: str", ":param a: again"]
}

test "the ticket's Google docstring is repaired against three signatures" {
  raw = docstring("Gets.\n\n    Args:\n        url: where\n        json: body\n    ")
  made = repaired(raw, "url **kwargs")
  expect made.text == docstring(
    "Gets.\n\n    Args:\n        url: where\n        json: body\n        **kwargs:\n    "
  )
  expect made.removed == []

  (names, wanted) = each(("link", "Gets.\n\n    Args:\n        link:\n    "), ("", "Gets.\n    "))
  expect outcome(raw, names) == docstring(wanted)
  expect repaired(raw, names).removed.map(it => it.text) == ["url: where", "json: body"]
}

test "the ticket's entry with two names gains a neighbor, but isn't split" {
  raw = "Parameters\n----------\nx, y : int\n    both"
  expect outcome(raw, "x y z") == raw + "\nz"
  expect outcome(raw, each("x", "x z y")) == "!splits_entry"
  expect outcome("@param a one", "a @class") == "!unwritable_name"
}
