// The details below a parameter's tag are description, and stay where they are.

import doccomment { parse }
import ./helpers { description, parameters }
import ./repairing { outcome, repaired }

const raw = "/**\n * Adds.\n * @param b two\n * @param a one\n *\n * Runs in constant time.\n */"

test "a paragraph below the last parameter is description, unless it's indented under it" {
  expect description(parse(raw)) == ["Runs in constant time."]
  expect parameters(parse(raw)) == ["b||two", "a||one"]
  expect parameters(parse(raw.replace("Runs", "  Runs")))
    == ["b||two", "a||one\n\nRuns in constant time."]
}

test "it stays when that parameter is moved or removed" {
  expect outcome(raw, "a b")
    == "/**\n * Adds.\n * @param a one\n * @param b two\n *\n * Runs in constant time.\n */"

  made = repaired(raw, "b")
  expect made.text == "/**\n * Adds.\n * @param b two\n *\n * Runs in constant time.\n */"
  expect made.removed.map(it => it.text) == ["@param a one"]
}
