// Shows each edit as `line:column old>new`. A new line that's written with `!` is fixed.
fn shown(raw: Str, wanted: [Text], line_end: Str = "\n") -> List<Text> {
  old_lines = Fragment { text: raw, start: 0 }.lines().map(line => line.trim_end())
  new_lines = wanted.map(written => {
    text = written.trim_prefix("!")
    origin = old_lines.find_where(line => line.text == text)
    NewLine { text, origin, is_fixed: written.starts_with("!") }
  })

  (text, edits) = apply(raw, Comment(raw), compare_lines(old_lines, new_lines, line_end))
  expect text == new_lines.map(line => line.text).join(line_end)
  edits.map(it => {
    Span { start, end } = it.span
    "{start.line}:{start.column} {raw[start.offset..end.offset]}>{it.replacement}"
  })
}

test "lines are added and deleted without touching their neighbors" {
  expect shown("a\nb", ["a", "b"]) == []
  expect shown("a\nb", ["x", "a", "y", "b", "z"]) == ["1:1 >x\n", "2:1 >y\n", "2:2 >\nz"]
  expect shown("a\nb\nc\nd", ["b", "c"]) == ["1:1 a\n>", "3:2 \nd>"]
  expect shown("a\nb", []) == ["1:1 a\nb>"]
}

test "the fewest lines move, but never a fixed one" {
  expect shown("c\na\nb", ["a", "b", "c"]) == ["1:1 c\n>", "3:2 >\nc"]
  expect shown("b\nc\n-\na", ["a", "!-", "b", "c"]) == ["1:1 b\nc>a", "4:1 a>b\nc"]
}

test "an edit has whole words, and never half of a line end" {
  expect shown("* opts all\nb", ["* options all", "b"]) == ["1:3 opts>options"]
  expect shown("é è\nb", ["é é", "b"]) == ["1:4 è>é"]
  expect shown("a x\r\nb\r\nc", ["a y", "c"], "\r\n") == ["1:3 x\r\nb>y"]
  expect shown("a\r\nb", ["a", "b", "c"], "\r\n") == ["2:2 >\r\nc"]
}

test "any lines can be made from any others" (before: List<u8>, after: List<u8>) {
  raw = before.map(line => "{line % 3} {line % 5}").join("\n")
  _ = shown(raw, after.map(line => "{line % 3} {line % 5}"))
}
