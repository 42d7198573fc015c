import doccomment { parse }
import ./helpers { description, unknown }

test "the first paragraph is the summary" {
  doc = parse("/**\n * Adds two\n * numbers.\n *\n * More.\n *\n * And more.\n * @since 2\n */")
  expect doc.summary?.text == "Adds two\nnumbers."
  expect description(doc) == ["More.\n\nAnd more."]
}

test "a brief is the summary wherever it is" {
  doc = parse("/// Intro.\n/// \\brief Adds.\n///\n/// More.\n/// \\details Most.")
  expect doc.summary?.text == "Adds."
  expect description(doc) == ["Intro.", "More.", "Most."]
}

test "code is never the summary" {
  expect parse("```\nf()\n\ng()\n```").summary is none
  expect parse("Adds.\n>>> add(1, 2)\n3").summary?.text == "Adds."
  expect parse("Adds, like so::\n\n  add(1, 2)").summary?.text == "Adds, like so::"
}

test "unknown tags are kept with their text" {
  doc = parse("/**\n * @since 2\n * @x-owner: Ann\n *   and Bo\n * @frozen\n */")
  expect doc.summary is none
  expect unknown(doc) == ["since|2", "x-owner|Ann\nand Bo", "frozen|"]
}

test "not every at sign or backslash begins a tag" {
  line = each(
    "Mail ann@example.org.",
    "@scope/package",
    `@route("/")`,
    `\alpha + 1`,
    "@ 5",
    "    @since 2",
  )
  doc = parse("\nAdds.\n\n{line}")
  expect description(doc) == [line.trim()] and unknown(doc) == []
}
