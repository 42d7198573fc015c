fn outline(raw: Str) -> List<Text> {
  comment = Comment("\n{raw}")
  find_sections(comment, code.find(comment)).map(section => {
    content = comment.between(section.heading.content_start, comment.lines[section.end - 1].end)
    "{section.heading.title.text}|{comment.excerpt(content).text}"
  })
}

test "every form of heading is found" {
  heading = each(
    "Returns:\n  ",
    "Returns: ",
    "Returns:\n",
    "**Returns:** ",
    "Returns\n-------\n",
    "Returns:\n===\n\n",
    "Returns\n~~~~~~~\n",
    "## Returns\n\n",
  )
  expect outline("Adds.\n\n{heading}The sum.") == ["Returns|The sum."]
}

test "an indented section ends with its indentation" {
  expect outline("Args:\n  a\n\n  b\nSide effects:\n  c\nProse.")
    == ["Args|a\n\nb", "Side effects|c"]
}

test "a section that isn't indented is one paragraph or list" {
  expect outline("Args:\n\n- a\n\n- b\nRaises:\nReturns: c\nd\n\nProse.")
    == ["Args|- a\n\n- b", "Raises|", "Returns|c\nd"]
}

test "an underlined section runs to the next heading" {
  expect outline("Parameters\n---\nargs :\n  a\n\nArgs:\n  b\nOdds\n---\nc")
    == ["Parameters|args :\n  a", "Args|b", "Odds|c"]
}

test "a Markdown section holds its unknown subsections" {
  expect outline("# Safety\n## Why\na\n## Errors\nb\n# More")
    == ["Safety|## Why\na", "Errors|b", "More|"]
}

test "an unknown section doesn't swallow a known one of another form" {
  expect outline("Title\n=====\na\n\nArgs:\n  b") == ["Title|a", "Args|b"]
}

test "prose and code have no headings" {
  raw = each(
    "It takes these\narguments:\n  a",
    "For example:\n\n  a",
    "These are all the modes:\n  a",
    "Modes: a and b",
    "A sentence.\n---",
    "a\n#1 is best",
    "```\nArgs:\n  a\n# Errors\n```",
  )

  expect outline(raw) == []
}

test "remarks and output in an example aren't headings" {
  heading = each("Examples\n---", "# Examples", "Examples:")
  body = "# add them up\nshow()\n\nx  y\n----\n1  2"
  expect outline("{heading}\n{body}") == ["Examples|{body}"]
}

test "an unknown title has up to three words" {
  expect outline("Known side effects:\n  a") == ["Known side effects|a"]
  expect outline("Its known side effects:\n  a") == []
}

test "an unknown heading of another form doesn't end a section" {
  expect outline("Usage\n-----\na\n\nNote:\n  b") == ["Usage|a\n\nNote:\n  b"]
}

test "an example on its heading's line ends with its paragraph" {
  expect outline("Example: f()\n\nProse.") == ["Example|f()"]
}

test "a heading that's indented under an example's label is code" {
  expect outline("@example\n  Args:\n    x: one") == []
}
