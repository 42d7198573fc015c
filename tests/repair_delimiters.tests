// A repair stays between the comment's delimiters.

import doccomment { Repair, repair }
import ./repairing { outcome }

test "a docstring in plain quotes, or a comment with more after it, is refused unless it's clean" {
  raw = each(`"Adds one."`, "r'Adds one.'", `"""Adds."""  # noqa`, "/** Adds. */ // NOLINT")
  expect outcome(raw, "x") == "!outside_comment"
  expect repair(raw, []) == Repair { text: raw }
}

test "white space may follow the closing delimiter" {
  expect outcome("\"\"\"Adds.\"\"\"\n", "x") == "\"\"\"Adds.\n\n@param x\n\"\"\"\n"
}
