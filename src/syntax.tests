fn fragment(text: Str) -> Fragment { Fragment { text, start: 0 } }

test "the marks around a name are read" {
  (written, bare, kind) = each(
    ("größe", "größe", ParameterKind.plain),
    ("**`x`**", "x", ParameterKind.plain),
    ("&$x", "$x", ParameterKind.plain),
    ("items[].id", "items[].id", ParameterKind.plain),
    ("*args", "args", ParameterKind.variadic),
    ("...rest", "rest", ParameterKind.variadic),
    ("...", "...", ParameterKind.variadic),
    (`\*\*kwargs`, "kwargs", ParameterKind.variadic_keywords),
  )

  name = try read_name(fragment(written))
  expect name.bare.text == bare and name.kind == kind and not name.is_optional
}

test "other words aren't names" {
  expect read_name(fragment(each("", "*", "**", "<T>", "5", "end.", "--flag", "=1"))) is none
}

test "a type's default is read" {
  read = read_type(
    fragment(
      each(
        "int, default -5",
        "int, default: -5",
        "int, default=-5",
        "int, optional, defaults to -5",
      )
    )
  )
  expect read.bare.text == "int" and read.is_optional and read.default?.text == "-5"
}

test "a type without notes is left whole" {
  written = each("\{fast, default mode}", "dict, defaultdict", "Optional[int]")
  read = read_type(fragment(written))
  expect read.bare.text == written and not read.is_optional
}

test "brackets nest, unless they're quoted" {
  (inside, rest) = try cut_bracketed(fragment(`[a=[1, "]"]] b`), '[', ']')
  expect inside.text == `a=[1, "]"]` and rest.text == " b"
  expect cut_bracketed(fragment("[a"), '[', ']') is none
}

test "a separator isn't confused with the description" {
  expect without_separator(fragment(each(": a", ":a", " : a", " - a", " -- a", " — a", " a"))).text
    == "a"
  description = each(" -1 or less", "\n - a bullet", " :class:`Path`")
  expect without_separator(fragment(description)).text == description.trim()
}
