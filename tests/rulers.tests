// A ruler of dashes or equals signs above or below a comment's text is decoration.

import doccomment { parse }
import ./helpers { parameters }
import ./repairing { outcome }

test "a ruler is in no text, and stays at its end of the comment" {
  raw = "//--------\n// Adds.\n// @param b two\n// @param a one\n//--------"
  expect parse(raw).summary?.text == "Adds." and parameters(parse(raw)) == ["b||two", "a||one"]
  expect outcome(raw, "a b c")
    == "//--------\n// Adds.\n// @param a one\n// @param b two\n// @param c\n//--------"
  expect parse("// ========\n// Adds.\n// ========").summary?.text == "Adds."
}

test "the underline of a known heading is no ruler" {
  raw = "# Adds.\n#\n# Parameters\n# ----------"
  expect outcome(raw, "a") == raw + "\n# a"
}
