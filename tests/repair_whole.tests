// Repairs in which several steps, or several refusals, meet.

import ./repairing { outcome, repaired }

test "where several refusals apply, the earliest step's is given" {
  expect outcome("/** @param x,y both */ // So.", "x @class") == "!outside_comment"
  expect outcome("@param x,y,z both", "x @class", "y>@class") == "!unwritable_name"
  expect outcome("@param x,y both", "x @class") == "!splits_entry"
  expect outcome("Args:\n  b: two\nKeyword Args:\n  a: one", "a b @class") == "!changes_section"
}

test "all four steps work between rulers, beside a wide space and above details" {
  made = repaired(
    "//--------\n// Scales by `by`.\n// @param b\u{3000}two\n// @param by how much\n// @param z gone\n//\n// Keep `by` low.\n//--------",
    "factor b c",
    "by>factor",
  )

  expect made.text
    == "//--------\n// Scales by `factor`.\n// @param factor how much\n// @param b\u{3000}two\n// @param c\n//\n// Keep `factor` low.\n//--------"
  expect made.removed.map(it => it.text) == ["@param z gone"]
}

test "a docstring keeps its byte order mark, its prefix and its line ends" {
  raw = "\u{feff}u'''Adds.\r\n\r\n  :param b: two\r\n  :param a: one\r\n  '''\r\n"
  expect outcome(raw, "a b c")
    == "\u{feff}u'''Adds.\r\n\r\n  :param a: one\r\n  :param b: two\r\n  :param c:\r\n  '''\r\n"
}
