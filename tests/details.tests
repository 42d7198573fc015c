// The details below a parameter's tag are description, and stay where they are.

import doccomment { parse }
import random
import ./decorations { Decoration }
import ./dialects { pick }
import ./helpers { description, parameters, results }
import ./repairing { outcome, repaired }

const raw = "/**\n * Adds.\n * @param b two\n * @param a one\n *\n * Runs in constant time.\n */"

test "a paragraph below the last parameter is description, unless it's indented under it" {
  expect description(parse(raw)) == ["Runs in constant time."]
  expect parameters(parse(raw)) == ["b||two", "a||one"]
  expect parameters(parse(raw.replace("Runs", "  Runs")))
    == ["b||two", "a||one\n\nRuns in constant time."]
}

test "it stays when that parameter is moved or removed" {
  expect outcome(raw, "a b")
    == "/**\n * Adds.\n * @param a one\n * @param b two\n *\n * Runs in constant time.\n */"

  made = repaired(raw, "b")
  expect made.text == "/**\n * Adds.\n * @param b two\n *\n * Runs in constant time.\n */"
  expect made.removed.map(it => it.text) == ["@param a one"]
}

test "other tags run on, so a repair that would hand them the details is refused" {
  tag = each("@return it", "@throws Oops", "@since 2", `@type {int}`, "@example f()")
  expect description(parse("Adds.\n{tag}\n\nMore.")) == []
  expect outcome("Adds.\n{tag}\n@param a one\n\nMore.", "") == "!breaks_rule"
  expect outcome("Adds.\n{tag}\n@param a one\n\nMore.", "b") == "Adds.\n{tag}\n@param b\n\nMore."
}

test "marked code after a blank line ends a parameter's tag, but not its field" {
  code = "@code\nf()\n@endcode"
  expect parameters(parse("Adds.\n:param x: one\n\n{code}")) == ["x||one\n\n{code}"]

  tagged = parse("Adds.\n@param x one\n\n{code}")
  expect parameters(tagged) == ["x||one"] and description(tagged) == [code]
}

test "a paragraph ends a result's field, but not its tag" {
  (field, tag) = (parse("Adds.\n:returns: it\n\nMore."), parse("Adds.\n@returns it\n\nMore."))
  expect results(field) == ["||it"] and description(field) == ["More."]
  expect results(tag) == ["||it\n\nMore."] and description(tag) == []
}

// Each # becomes the parameter's name.
const entries: List<Text> = [
  "@param # of #",
  "\\param[in] # of #\nand more",
  "@arg \{int} # - of #\n\n  And more.",
  "@keyword # of #\n\n  ```\n  f(#)\n\n  ```",
  "@param # of #\n```\nf(#)\n\ng(#)\n```",
  "@param # of #\n@code\nf(#)\n\ng(#)\n@endcode",
  "@param #: of #\n@type #: int",
]

// Each # becomes the number of its place.
const details: List<Text> = [
  "Runs in #.",
  "Runs\nin #.\n\n  And more.",
  "- one#\n- two#",
  "@\{ #",
  "Example:\n  f(#)",
  "```\nf(#)\n\n@param z\n```",
  ">>> f(#)\n",  // Only a blank line ends a doctest.
  "<pre>\nf(#)\n</pre>",
  "@code\nf(#)\n@endcode",
  "\\verbatim\nf(#)\n\\endverbatim",
  "\{@code\nf(#)\n}",
]

// Each place has an entry or none, and then the text that's below it.
fn write(listed: [Text], below: [Text]) -> Text {
  places = List.filled_by(below.size, at => listed[at] + below[at])
  "Adds.\n{places.join("")}@since 2"
}

test "whichever parameters are moved or removed, the details between them stay" (seed: u64) {
  var rng = random.new(seed)
  names: List<Text> = ["a", "b", "c", "d"]
  listed = names.map(name => pick(edit rng, entries).replace("#", name) + "\n")
  below = List.filled_by(names.size, at => {
    if rng.below(3) == 0 { "" } else { "\n{pick(edit rng, details).replace("#", "{at}")}\n" }
  })

  var real = names.filter(_ => rng.below(3) > 0)
  rng.shuffle(edit real)
  var moved = real.reversed().map(name => listed[names.find(name) else panic("it's listed")])
  wanted = names.map(name => if real.has(name) { moved.pop() else panic("it stays") } else { "" })

  style = Decoration.draw(edit rng)
  written = style.around(write(listed, below))
  expect description(parse(written)) == below.filter(it => it != "").map(it => copy it.trim())

  // With no parameter left, `Example:` would make it a comment with sections.
  changes_convention = real.is_empty() and written.contains("Example:")
  expect outcome(written, real.join(" "))
    == if changes_convention { "!breaks_rule" } else { style.around(write(wanted, below)) }
}
