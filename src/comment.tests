test "an excerpt has its place in the raw comment" {
  newline = each("\n", "\r\n", "\r")
  comment = Comment("{newline}  /**{newline}   * Größe{newline}   */")
  excerpt = comment.excerpt(comment.line(1))
  expect excerpt.text == "Größe"
  expect excerpt.span.start == Position { offset: 10 + 2 * newline.size, line: 3, column: 6 }
  expect excerpt.span.end == Position { offset: 17 + 2 * newline.size, line: 3, column: 13 }
}

test "an excerpt loses only the indentation that its lines share" {
  comment = Comment("/// a\n///     b\n///\n///   c\n///   \td")
  expect comment.excerpt(comment.passage(1, 5)).text == "  b\n\nc\n\td"
}

test "an excerpt can start and end inside a line" {
  comment = Comment("# a b\n#     c d")
  expect comment.excerpt(comment.between(3, 13)).text == "b\nc"
  expect comment.optional(comment.between(5, 9)) is none
}
