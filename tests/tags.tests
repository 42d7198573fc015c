import doccomment { check, parse }
import ./helpers { description, errors, parameters, results, unknown }

test "the first paragraph is the summary" {
  doc = parse("/**\n * Adds two\n * numbers.\n *\n * More.\n *\n * And more.\n * @since 2\n */")
  expect doc.summary?.text == "Adds two\nnumbers."
  expect description(doc) == ["More.\n\nAnd more."]
}

test "a brief is the summary wherever it is" {
  doc = parse("/// Intro.\n/// \\brief Adds.\n///\n/// More.\n/// \\details Most.")
  expect doc.summary?.text == "Adds."
  expect description(doc) == ["Intro.", "More.", "Most."]
}

test "code is never the summary" {
  expect parse("```\nf()\n\ng()\n```").summary is none
  expect parse("Adds.\n>>> add(1, 2)\n3").summary?.text == "Adds."
  expect parse("Adds, like so::\n\n  add(1, 2)").summary?.text == "Adds, like so::"
}

test "unknown tags are kept with their text" {
  doc = parse("/**\n * @since 2\n * @x-owner: Ann\n *   and Bo\n * @frozen\n */")
  expect doc.summary is none
  expect unknown(doc) == ["since|2", "x-owner|Ann\nand Bo", "frozen|"]
}

test "not every at sign or backslash begins a tag" {
  line = each(
    "Mail ann@example.org.",
    "@scope/package",
    `@route("/")`,
    `\alpha + 1`,
    "@ 5",
    "    @since 2",
  )
  doc = parse("\nAdds.\n\n{line}")
  expect description(doc) == [line.trim()] and unknown(doc) == []
}

test "Javadoc" {
  doc = parse("""
    /**
     * @param <T> the items' type
     * @param items what to search,
     *              in order
     * @param
     *   key what to find
     * @return \{@code -1} if absent
     * @throws IOException if it can't be read
     */
    """)

  expect parameters(doc) == ["items||what to search,\nin order", "key||what to find"]
  expect results(doc) == [`||{@code -1} if absent`]
  expect errors(doc) == ["IOException|if it can't be read"]
  expect unknown(doc) == ["param|<T> the items' type"]
}

test "JSDoc" {
  doc = parse("""
    /**
     * @param \{\{a: string,
     *          b: number}} options - settings
     * @param \{string[]} [options.names = ["a b"]] whom to greet
     * @param \{number=} limit
     * @param \{...number} rest
     * @yields \{string} - a greeting
     * @throws \{RangeError} if negative
     * @throws If it's late.
     */
    """)

  expect parameters(doc) == [
    "options|\{a: string,\nb: number}|settings",
    "options.names|string[]|whom to greet",
    "limit|number|",
    "rest|number|",
  ]

  expect doc.parameters.map(item => item.is_optional) == [false, true, true, false]
  expect doc.parameters[1].default?.text == `["a b"]` and doc.parameters[3].kind == :variadic
  expect results(doc) == ["|string|a greeting"] and doc.results[0].is_yielded
  expect errors(doc) == ["RangeError|if negative", "|If it's late."]
}

test "Doxygen" {
  doc = parse(
    "//! \\param[in] x,y the point\n//! \\param [in,out] n a count\n//! \\retval -1 if full"
  )
  expect parameters(doc) == ["x||the point", "y||the point", "n||a count"]
  expect doc.parameters[1].direction?.text == "in" and doc.parameters[2].direction?.text == "in,out"
  expect results(doc) == ["-1||if full"]
}

test "PHPDoc" {
  doc = parse("@param array<int, string> $rows all\n@param int ...$ids\n@param price $5 or so")
  expect parameters(doc) == ["$rows|array<int, string>|all", "$ids|int|", "price||$5 or so"]
}

test "a parameter tag without a name is kept as unknown" {
  content = each("", `{int}`, `{int x`, "[x", "- no name")
  doc = parse("@param {content}")
  expect parameters(doc) == [] and unknown(doc) == ["param|{content}"]
}

test "a command for a word doesn't end a parameter" {
  sigil = each("@", "\\")
  doc = parse("{sigil}param low no more than\n{sigil}p high")
  expect parameters(doc) == ["low||no more than\n{sigil}p high"]
}

test "one line that's outdented doesn't make the others code" {
  expect parameters(parse("/**\n        Adds.\n        @param x one\n    @since 2\n*/"))
    == ["x||one"]
}

test "a brief that leads into code is still the summary" {
  expect parse("@brief Adds, like so: <pre>\nf()\n</pre>").summary?.text == "Adds, like so:"
}

test "the summary is all the words before the code, and none of the code" {
  words = each(
    "Adds:",
    "<p>Adds:",
    `{@link A} adds:`,
    "`a` adds:",
    ".NET adds:",
    "Adds.\n<b>So:</b> thus:",
  )
  (kept, block) = each(
    (":", "\n\n  f()"),
    ("", " <pre>f()\n</pre>"),
    ("", "\n<pre>f()</pre>"),
    ("", " ```js\nf()\n```"),
    ("", " @code\nf()\n@endcode"),
    ("", "\n.. code::\n\n  f()"),
  )

  doc = parse("\n{each("", "@brief ")}{words}{kept}{block}")
  expect doc.summary?.text == "{words}{kept}" and helpers.code(doc) == ["f()"]
}

test "a gutter of two stars, or of mixed markers, doesn't hide the tags" {
  doc = parse(
    each(
      "/*\n** Adds.\n** @param x one\n*/",
      "/// Adds.\n//! @param x one",
      "##' Adds.\n##' @param x one",
    )
  )
  expect parameters(doc) == ["x||one"] and doc.summary?.text == "Adds."
}

test "neither a PHP type nor a direction is taken for the parameter's name" {
  written =
    each("int $x, one", "int $x: one", "int | string $x one", "[out, in] $x one", "[IN] $x one")
  expect parse("@param {written}").parameters.map(item => item.name.text) == ["$x"]
}

test "a PHP parameter is its variable, whatever type is before it and separator after it" {
  type_name = each(
    "int",
    `?\App\User`,
    "int|null",
    "int | string | null",
    "array<int, string> | false",
    `array{a: int}`,
    "callable(int, string): void",
    "Closure(): int | null",
  )

  for note in ["", ", optional"] {
    for marks in ["", "&", "..."] {
      for separator in [" ", ", ", ". ", ": ", " - ", "\n  "] {
        expect parameters(parse("@param {type_name}{note} {marks}$x{separator}one"))
          == ["$x|{type_name}|one"]
      }
    }
  }
}

test "a direction is read in either order, with any separator and in any case" {
  (first, second) = each(("in", "out"), ("out", "in"), ("IN", "OUT"))
  for direction in [first]
      + ["", " ", ",", ", ", " , ", "/"].map(between => "{first}{between}{second}") {
    doc = parse("\\param[{direction}] x one")
    expect parameters(doc) == ["x||one"] and doc.parameters[0].direction?.text == direction
  }
}

test "a full stop after a PHP variable is a separator" {
  expect parameters(parse("@param int $x. The count")) == ["$x|int|The count"]
  expect parameters(parse("@param int $x.")) == ["$x|int|"]
  expect parameters(parse("@param $x,$y. Both")) == ["$x||Both", "$y||Both"]
}

test "other dots after a name keep their meaning" {
  doc = parse("@param int $x... The count")
  expect parameters(doc) == ["$x|int|The count"] and doc.parameters[0].kind == :variadic
  expect parameters(parse("@param int $o.limit The count")) == ["$o.limit|int|The count"]
  expect parse("@param float $x=1. The count").parameters[0].default?.text == "1."
  expect parameters(parse(each("@param $x.. The count", "@param x. The count"))) == []
  expect parameters(parse("Args:\n  dir: as in\n  $HOME.")) == ["dir||as in\n$HOME."]
}

test "after any variable, a full stop reads just as a comma does" {
  head = each("", "int ", `{int} `, "[in] int ", "int (optional) ", "int, default 3 ")
  variable = each("$x", "&$x", "...$x", "$x...", "$x?", "$x[]", "$o.limit", "`$x`", "$größe")

  // After notes, a variable in backticks is prose, as in "dir (optional) `$HOME` by default".
  if variable.starts_with("`") and head is "int (optional) " | "int, default 3 " {
    expect parse("@param {head}{variable}{each(".", ",")}").parameters.map(it => it.name.text)
      == ["int"]
    return
  }

  for rest in ["", " one", "\tone", "\n  one", " - one", " In $HOME.", "\n@param $y"] {
    doc = parse("@param {head}{variable}.{rest}")
    expect doc.parameters.first()?.name.text.starts_with("$") == true
    expect doc == parse("@param {head}{variable},{rest}")
  }
}

test "a comma and dots after a PHP variable make it variadic" {
  doc = parse("@param int $x,... text")
  expect parameters(doc) == ["$x|int|text"] and doc.parameters[0].kind is :variadic
  expect check(doc, ["...$x"]).is_clean()
  expect parameters(parse("@param x,... text")) == ["x||text", "...||text"]
}
