// Repairs in which several steps, or several refusals, meet.

import ./repairing { outcome, repaired }

test "where several refusals apply, the earliest step's is given" {
  expect outcome("/** @param x,y both */ // So.", "x @class") == "!outside_comment"
  expect outcome("@param x,y,z both", "x @class", "y>@class") == "!unwritable_name"
  expect outcome("@param x,y both", "x @class") == "!splits_entry"
  expect outcome("Args:\n  b: two\nKeyword Args:\n  a: one", "a b @class") == "!changes_section"
}

test "Javadoc's entries are removed, reordered and added, with any line end" {
  newline = each("\n", "\r\n", "\r")
  raw = "/**\n * Scales.\n * @param b two\n *   more\n * @param old gone\n * @param a one\n * @return it\n */"
  wanted =
    "/**\n * Scales.\n * @param a one\n * @param b two\n *   more\n * @param c\n * @return it\n */"
  made = repaired(raw.replace("\n", newline), "a b c")
  expect made.text == wanted.replace("\n", newline)
  expect made.removed.map(it => (it.text, it.span.start.line, it.span.start.column))
    == [("@param old gone", 5, 4)]
  expect made.edits.all(
    it => it.span.start.line >= 3
      and it.span.end.offset <= raw.replace("\n", newline).size - " * @return it{newline} */".size
  )
}

test "JSDoc's member goes with its parameter, whether that's renamed or removed" {
  raw = "/**\n * @param \{Object} [opts] all of opts\n * @param \{int} opts.limit most\n * @param n count\n */"
  made = repaired(raw, "n options", each("opts>options", "opts>options n>m"))
  expect made.text
    == "/**\n * @param n count\n * @param \{Object} [options] all of opts\n * @param \{int} options.limit most\n */"
  expect made.removed == []

  unrenamed = repaired(raw, "n options")
  expect unrenamed.text == "/**\n * @param n count\n * @param options\n */"
  expect unrenamed.removed.size == 2
}

fn docstring(inside: Str) -> Text { `"""` + inside + `"""` }

test "a field list's separate types move or go with their entries" {
  raw = docstring(
    "Adds.\n\n    :param b: two\n    :type b: int\n    :param z: gone\n    :type z: str\n    :param a: one\n    :param a: again\n    "
  )
  made = repaired(raw, "a b *rest")
  expect made.text == docstring(
    "Adds.\n\n    :param a: one\n    :param b: two\n    :type b: int\n    :param *rest:\n    "
  )
  expect made.removed.map(it => it.text) == [":param z: gone", ":type z: str", ":param a: again"]
}

test "a Google section's stale entries stay beside **kwargs, and otherwise go" {
  raw = docstring("Gets.\n\n    Args:\n        url: where\n        json: body\n    ")
  made = repaired(raw, "url **kwargs")
  expect made.text == docstring(
    "Gets.\n\n    Args:\n        url: where\n        json: body\n        **kwargs:\n    "
  )
  expect made.removed == []

  (names, wanted) = each(("link", "Gets.\n\n    Args:\n        link:\n    "), ("", "Gets.\n    "))
  expect outcome(raw, names) == docstring(wanted)
  expect repaired(raw, names).removed.map(it => it.text) == ["url: where", "json: body"]
}

test "NumPy's entry with two names gains a neighbor, but isn't split" {
  raw = "Parameters\n----------\nx, y : int\n    both"
  expect outcome(raw, "x y z") == raw + "\nz"
  expect outcome(raw, each("x", "x z y")) == "!splits_entry"
}

test "all four steps work between rulers, beside a wide space and above details" {
  made = repaired(
    "//--------\n// Scales by `by`.\n// @param b\u{3000}two\n// @param by how much\n// @param z gone\n//\n// Keep `by` low.\n//--------",
    "factor b c",
    "by>factor",
  )

  expect made.text
    == "//--------\n// Scales by `factor`.\n// @param factor how much\n// @param b\u{3000}two\n// @param c\n//\n// Keep `factor` low.\n//--------"
  expect made.removed.map(it => it.text) == ["@param z gone"]
}

test "a docstring keeps its byte order mark, its prefix and its line ends" {
  raw = "\u{feff}u'''Adds.\r\n\r\n  :param b: two\r\n  :param a: one\r\n  '''\r\n"
  expect outcome(raw, "a b c")
    == "\u{feff}u'''Adds.\r\n\r\n  :param a: one\r\n  :param b: two\r\n  :param c:\r\n  '''\r\n"
}
