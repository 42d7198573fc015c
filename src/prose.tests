import ./reading { Reading }

fn prose_in(raw: Str) -> Text {
  comment = Comment(raw)
  reading = Reading(comment)
  find(comment, reading.code_map, reading.entries)
    .map(stretch => copy stretch.text.trim())
    .join("|")
}

test "parameters' names, types, defaults and targets aren't prose" {
  expect prose_in("A.\n@param \{T} [x=1] b\n@return \{T} c\n@throws Error d\n@see f e\n@since g")
    == "A.|b|\{|} c|d|e|@since g"
  expect prose_in(":param x: a\n:type x: T\n:type y: T\n:rtype: T\n\nB.") == "a|B."
  expect prose_in("Parameters\n---\nx : T, default 1\n  a\nReturns\n---\ny : T\n  b\nOdd\n---\nC.")
    == "a|y :|b|Odd\n---\nC."
}

test "code blocks aren't prose, but what's around them is" {
  expect prose_in("A.\n```\nf()\n```\nB <pre>f()</pre> c::\n\n  f()\n\nD.") == "A.|B|c::|D."
  expect prose_in("@example <caption>A</caption>\nf()\n@example B\n>>> f()")
    == "<caption>A</caption>|B"
  expect prose_in("@param x a\n<pre>\n@param y\n</pre>\nb") == "a|b"
}

test "what's indented under an example's label is code, unless some of it is marked" {
  expect prose_in("A.\nExample:\n  f()\nB.\n@param x c") == "A.\nExample:|B.|c"
  expect prose_in("\\param x a\n\\par Example\n  f()") == "a|\\par Example"
  expect prose_in("Example:\n  A.\n  >>> f()\n@param x b") == "Example:\n  A.|b"
  expect prose_in("Example: a\n  b\n@param x c") == "Example: a\n  b|c"
  expect prose_in("Args:\n  examples:\n    a\n    b") == "a\n    b"
}

test "links aren't prose" {
  link = each(`{@link f g}`, ":func:`f`", "[`f`]", "[g](f)", `<A href="f">{@link g} h</a>`)
  expect prose_in("A {link} b.") == "A|b."
  expect prose_in("A [`x`, `y`] `<a >` b </a>.") == "A [`x`, `y`] `<a >` b </a>."
}
