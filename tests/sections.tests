import doccomment { ParameterKind, check, parse }
import ./decorations { Decoration }
import ./helpers { description, errors, parameters, results, unknown }

test "Google style" {
  doc = parse("""
    '''Fetches rows.

    Args:
        table (Dict[str,
            int]): where to look:
            anywhere
        limit (int, optional): how many
        **options:
            the rest

    Returns:
        list of Row: the rows.

        Never empty.

    Raises:
        IOError, OSError: if it's down
        ValueError if it's negative

    Side Effects:
        Warms the cache.

    Closing words.
    '''
    """)

  expect doc.convention == :sections and description(doc) == ["Closing words."]
  expect parameters(doc)
    == ["table|Dict[str,\nint]|where to look:\nanywhere", "limit|int|how many", "options||the rest"]

  expect doc.parameters[1].is_optional and doc.parameters[2].kind == :variadic_keywords
  expect results(doc) == ["|list of Row|the rows.\n\nNever empty."]
  expect errors(doc) == ["IOError, OSError|if it's down", "ValueError|if it's negative"]
  expect unknown(doc) == ["Side Effects|Warms the cache."]
}

test "NumPy style" {
  doc = parse("""
    Solves it.

    Parameters
    ----------
    x1, x2 : array_like
        The inputs.
    mode : \{'fast',
            'exact'}, default 'fast'
        How.
    out
        Where.

    Returns
    -------
    low, high : float
        The bounds.
    int or None
        A count.

    Raises
    ------
    Singular
        If it can't.
    """)

  expect parameters(doc) == [
    "x1|array_like|The inputs.",
    "x2|array_like|The inputs.",
    "mode|\{'fast',\n'exact'}|How.",
    "out||Where.",
  ]

  expect doc.parameters[2].default?.text == "'fast'"
  expect results(doc) == ["low, high|float|The bounds.", "|int or None|A count."]
  expect errors(doc) == ["Singular|If it can't."]
}

test "Markdown style" {
  doc = parse("""
    /// # Arguments
    ///
    /// * `path` - where it is,
    /// more or less
    /// * `mode` how to open it
    ///
    /// # Errors
    ///
    /// Fails if the file doesn't
    /// exist.
    ///
    /// # Panics
    /// Never.
    """)

  expect parameters(doc) == ["path||where it is,\nmore or less", "mode||how to open it"]
  expect errors(doc) == ["|Fails if the file doesn't\nexist."] and unknown(doc) == ["Panics|Never."]
}

test "entries may begin on the heading's line" {
  doc = parse("\nArgs: x: one\n      y: two\nReturns: the sum of both: x + y")
  expect parameters(doc) == ["x||one", "y||two"] and results(doc) == ["||the sum of both: x + y"]
}

test "prose among the parameters is kept, and isn't one" {
  prose = each("None", "None.", "The same as for\nthe other one.", "x int: a size")
  doc = parse("Adds.\n\nArgs:\n  {prose.replace("\n", "\n  ")}")
  expect parameters(doc) == [] and unknown(doc) == ["Args|{prose}"]
}

test "an item that can't be read isn't filed under the parameter above it" {
  (above, item) = each(("one\n", "Any other."), ("one", "- 2 more"), ("one", "y int: two"))
  doc = parse("Args:\n  x: {above}\n  {item}")
  expect parameters(doc) == ["x||one"] and unknown(doc) == ["Args|{item}"]
  expect unknown(parse("Args:\n  x:\n    one\n  Any other.")) == ["Args|Any other."]
}

test "a wrapped line of an error's prose isn't another error" {
  expect errors(parse("# Errors\nFails if\n`path` is absent.")) == ["|Fails if\n`path` is absent."]
  expect errors(parse("# Errors\n`Absent` - if so\n`Late`")) == ["`Absent`|if so", "`Late`|"]
}

test "only NumPy takes a result's one word for its type" {
  expect results(parse("Returns:\n  nothing")) == ["||nothing"]
  expect results(parse("Returns\n---\nint")) == ["|int|"]
}

test "a result's type may have round brackets" {
  expect results(parse("Returns:\n  tuple(int, str): both")) == ["|tuple(int, str)|both"]
}

test "a wrapped line of a description isn't another parameter" {
  expect parameters(parse("Args:\n  x: see\n  http://a.org/b")) == ["x||see\nhttp://a.org/b"]
  expect parameters(parse("# Arguments\n* `x` - the first\nvalue")) == ["x||the first\nvalue"]
}

test "a bold name with its colon inside isn't a catch-all for keywords" {
  doc = parse("# Arguments\n* **x:** one")
  expect parameters(doc) == ["x||one"] and doc.parameters[0].kind == :plain
}

test "however a name is styled, only its own stars say what kind it is" {
  (name, kind): (Str, ParameterKind) =
    each(("x", :plain), ("*x", :variadic), ("**x", :variadic_keywords))
  (bracket, type_name) = each(("", ""), (" (int)", "int"))
  styled = each("#@:", "`#`@:", "**`#`**@:", "**`#`@:**", "**#@:**", "**#**@ -")
  item = styled.replace("#", name).replace("@", bracket)
  for heading in ["# Arguments\n* ", "Args:\n  ", "Parameters\n---\n- "] {
    doc = parse("Adds.\n\n{heading}{item} one, **not:** two")
    expect parameters(doc) == ["x|{type_name}|one, **not:** two"] and doc.parameters[0].kind == kind
  }
}

test "a remark among NumPy's parameters isn't one" {
  doc = parse(
    "Parameters\n----------\nx : int\n    one\n\nNote: it is slow.\n\nNote : str\n    two"
  )
  expect parameters(doc) == ["x|int|one", "Note|str|two"]
  expect unknown(doc) == ["Parameters|Note: it is slow."] and check(doc, ["x", "Note"]).is_clean()
}

test "a remark is kept whole, and changes no parameter, wherever it stands among them" {
  remark = each("Note:", "Notes:", "NOTE:", "Warning:", "TODO:")
    + each("", "slow", " it is slow.", " it is\nvery slow.", "\n    It is slow.\n\n    Very.")
  for title in ["Parameters", "Other Parameters", "Keyword Arguments"] {
    for place in 0..=2 {
      var items: List<Text> = ["x : int\n    one", "y"]
      items.insert(place, remark)
      for style in Decoration.all_for(:usual) {
        doc = parse(style.around("Adds.\n\n{title}\n---\n\n{items.join("\n\n")}"))
        expect parameters(doc) == ["x|int|one", "y||"] and unknown(doc) == ["{title}|{remark}"]
      }
    }
  }
}

test "what's only like a remark is still a parameter" {
  (raw, name) = each(
    ("Parameters\n---\nNote: str", "Note"),
    ("Parameters\n---\nx\n  one\nNote: str", "Note"),
    ("Parameters\n---\nx\n\nWarning : str", "Warning"),
    ("Parameters\n---\nx\n\nnote: str", "note"),
    ("Parameters\n---\nx\n\nWarnings: str", "Warnings"),
    ("Parameters\n---\n* x\n\n* Note: one", "Note"),
    ("Parameters\n---\nx\n\n  Note: one", "x"),
    ("Parameters\n---\n\nNote: one\ny : int", "y"),
    ("Args:\n  x: one\n\n  Note: two", "Note"),
  )

  expect parse("Adds.\n\n{raw}").parameters.last()?.name.text == name
  expect results(parse("Returns\n---\n\nNote: str")) == ["Note|str|"]
  expect errors(parse("Raises\n---\n\nWarning: if late")) == ["Warning|if late"]
}

test "None with some text isn't an error's type, if it's the only item" {
  doc = parse("Args:\n    x: one\n\nRaises:\n    None: It raises nothing.")
  expect errors(doc) == [] and unknown(doc) == ["Raises|None: It raises nothing."]
}

test "however a section says that there are no errors, it's kept whole and lists none" {
  (heading, title) =
    each(("Raises:", "Raises"), ("Raises\n---", "Raises"), ("# Errors\n", "Errors"))
  item = each("", "* ") + each("None", "NONE") + each("", ": Never.", " - never", "\n  Never.")
  indented = "\n{item}".replace("\n", "\n  ")
  doc = parse("Adds.\n\n{heading}{indented}")
  expect errors(doc) == [] and unknown(doc) == ["{title}|{item}"]

  // Beside another item, it's read as any other word is.
  expect parse("Adds.\n\n{heading}{indented}\n\n  Oops: if late").errors.size == 2
}
