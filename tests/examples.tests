import doccomment { Convention, parse, parse_as }
import random
import ./decorations { Decoration }
import ./dialects { SampleDialect, write_parameter }
import ./helpers { code, description, parameters, unknown }
import ./jumbles { bare_jumble }

const lookalikes =
  "@param fake a\n@param fake b\n:param fake: c\n:param fake: d\nArgs:\n  fake: e\n@odd"

fn indented(text: Str, indent: Str) -> Text { indent + text.replace("\n", "\n{indent}") }

test "markers in marked code stay in it, in every convention" {
  block = each(
    "```\n{lookalikes}\n```",
    "<pre>\{@code\n{lookalikes}\n}</pre>",
    "@code\n{lookalikes}\n@endcode",
    "::\n\n{indented(lookalikes, " ")}",
  )

  real = each("@param x one", ":param x: one", "Args:\n  x: one", "Parameters\n---\nx\n  one")
  doc = parse("Adds.\n\n{block}\n\n{real}")
  expect parameters(doc) == ["x||one"] and unknown(doc) == [] and code(doc) == [lookalikes]
  expect description(doc) == [block] and doc.examples[0].is_in_description
}

test "code that opens after other text, or closes in another spelling, keeps its markers" {
  (open, close) = each(
    ("For example: @code", "@endcode"),
    ("@code", `\endcode`),
    ("@code\n// see @codec", "@endcode"),
    ("<pre>\na\n</pre><pre>", "</pre>"),
    ("<pre>\nf(\"<pre>a</pre>\")", "</pre>"),
    ("@example ```js title=a", "```"),
    ("@example ~~~", "~~~"),
  )

  doc = parse("Adds.\n\n{open}\n@param fake a\n{close}\n@param x one")
  expect parameters(doc) == ["x||one"] and unknown(doc) == []
  expect code(doc).any(source => source.ends_with("@param fake a"))
}

// The code mustn't hold `delimiter`, which would end it or begin it again.
table Marking | open: Str     | close: Str        | indent: Str | delimiter: Str? {
  fence       | "````"        | "\n````"          | ""          | "````"
  tildes      | "~~~~"        | "\n~~~~"          | ""          | "~~~~"
  html        | "<pre>"       | "\n</pre>"        | ""          | "pre>"
  doxygen     | "\\verbatim"  | "\n\\endverbatim" | ""          | "verbatim"
  literal     | "Like so::\n" | ""                | " "         | none
  directive   | ".. code::\n" | ""                | "   "       | none
}

fn with_lines_trimmed(text: Str) -> Text { text.lines().map(line => line.trim_end()).join("\n") }

test "any jumble of markers stays in the code that holds it" (seed: u64) {
  var rng = random.new(seed)
  for _ in 0..20 {
    source = "begin\n{bare_jumble(edit rng).raw}\nend"
    for marking in Marking.all {
      if marking.delimiter is some(delimiter) and source.contains(delimiter) { continue }
      dialect = SampleDialect.all[rng.below(SampleDialect.all.size)]
      style = Decoration.draw(edit rng)
      block = "{marking.open}\n{indented(source, marking.indent)}{marking.close}"
      real = dialect.heading + write_parameter(dialect, "x", "int", "one")
      doc = parse(style.around("Adds.\n\n{block}\n\n{real}"))
      expect code(doc) == [with_lines_trimmed(source)] and parameters(doc) == ["x|int|one"]
      expect doc.results == [] and doc.errors == [] and doc.references == [] and doc.unknown == []
    }
  }
}

// Each is an opening, a closing, and a line of code that resembles them.
const spellings: List<(Text, Text, Text)> = [
  ("````", "````", "```"),
  ("````js title=a", "````", "a ```` b"),
  ("~~~~", "~~~~", "~~~"),
  ("<pre>", "</pre>", "<prefix>"),
  ("<PRE\n  class=\"a\">", "</PRE>", "<pre-a>"),
  (`<pre>{@code`, "}</pre>", "a"),
  ("@code", "@endcode", "@codec @endcodec"),
  (`@code{.c}`, `\endcode`, "a@code"),
  (`\code {.c}`, `\endcode`, "a"),
  (`\verbatim`, "@endverbatim", "@endcode"),
]

const lead_ins: List<Text> = [
  "",
  "Like so: ",
  "- ",
  "@example ",
  "Not <pre>a</pre> but: ",
  "@code\na\n@endcode Or: ",
]

test "code keeps its markers however it's opened and closed" (seed: u64) {
  var rng = random.new(seed)
  for (open, close, resemblance) in spellings {
    for lead_in in lead_ins {
      // Only one that opens a line of its own may hold another of its kind.
      inner = if lead_in == "" and not open.has(' ') { "\nf(' {open} a {close} ')" } else { "" }
      source = "begin\n{resemblance}{inner}\n{lookalikes}\nend"

      // An `@example` runs to the next tag, so it would take in another convention's parameter.
      dialects = SampleDialect.all.filter(it => it.convention is :tags or lead_in != "@example ")
      dialect = dialects[rng.below(dialects.size)]
      style = Decoration.draw(edit rng)
      real = dialect.heading + write_parameter(dialect, "x", "int", "one")
      doc = parse(style.around("Adds.\n\n{lead_in}{open}\n{source}\n{close}\n\n{real}"))
      expect parameters(doc) == ["x|int|one"] and unknown(doc) == [] and code(doc).has(source)
    }
  }
}

test "code may show a comment that has code of its own" {
  (open, close) = each(("@code", "@endcode"), (`\code`, `\endcode`), ("<pre>", "</pre>"))
  for (inner_open, inner_close) in [
    ("@code", "@endcode"),
    (`\code`, `\endcode`),
    ("<pre>", "</pre>"),
  ] {
    source = "/// {inner_open}\n/// f()\n/// {inner_close}\n{lookalikes}"
    doc = parse("Adds.\n\n{open}\n{source}\n{close}\n@param x one")
    expect parameters(doc) == ["x||one"] and code(doc) == [source]
  }
}

test "markers that are indented under an example's label stay in it" {
  (label, real) = each(
    ("@example", "@param x one"),
    (":example:", ":param x: one"),
    ("Examples:", "Args:\n  x: one"),
  )
  example = "Adds.\n\n{label}\n{indented(lookalikes, each(" ", "    ", "\t"))}"
  expect parameters(parse(example)) == [] and code(parse(example)) == [lookalikes]
  doc = parse("{example}\n{real}")
  expect parameters(doc) == ["x||one"] and code(doc) == [lookalikes]
}

test "bare code under a heading doesn't decide the convention" {
  heading = each("Examples\n--------", "# Examples\n")
  expect code(parse("Adds.\n\n{heading}\n{lookalikes}")) == [lookalikes]
  doc = parse("Parameters\n---\nx\n\nExamples\n---\nf()\n\n{lookalikes}")
  expect parameters(doc) == ["x||"] and code(doc) == ["f()\n\n{lookalikes}"]
  expect code(parse("@example\nParameters:\n  Size: 5")) == ["Parameters:\n  Size: 5"]
}

test "an example's heading in the description doesn't hide the tags after it" {
  example = each("# Example\nf()\n", "# Example\n```\nf()\n```", "Example: f()", "Example:\nf()")
  expect parameters(parse("Adds.\n\n{example}\n@param x one")) == ["x||one"]
}

test "decorators stay in an example that isn't indented" {
  source = each(
    "f()\n@Component(\{})\nclass A \{}",
    "f()\n@Override void g()",
    "f()\n@cached\n@property\ndef g(): pass",
    "f()\n@observable count = 0",
    "f()\n@inject service;",
    "@sealed class A",
  )

  doc = parse("@example\n{source}\n@owner Ann\n@deprecated\nSoon.")
  expect code(doc) == [source] and unknown(doc) == ["owner|Ann", "deprecated|Soon."]
}

test "an unknown tag with no code under it ends an example" {
  doc = parse("@example\nf()\n@frozen{each("", "\n\n")}")
  expect code(doc) == ["f()"] and unknown(doc) == ["frozen|"]
  expect unknown(parse("@example\nf()\n@owner Ann\nand Bo")) == ["owner|Ann\nand Bo"]
}

test "a caption's closing tag is code unless a caption opens the example" {
  expect code(parse("@example f('</caption>')")) == ["f('</caption>')"]
}

test "an example's code is picked out from its prose" {
  body = "Like so:\n\n>>> f()\n1\n\nOr:\n\n```py\ng()\n```"
  doc = parse("Adds.\n\n{each("Examples\n---", "Example:", ":Example:\n", "@example")}\n{body}")
  expect doc.examples.size == 1 and doc.examples[0].body.text == body
  expect code(doc) == [">>> f()\n1", "g()"] and doc.examples[0].code[1].language?.text == "py"
  expect code(parse("@example <caption>Basic</caption>\nf()")) == ["f()"]
}

test "Javadoc that quotes a delimiter keeps its parameters" {
  doc = parse("""
    /**
     * Wraps it in \{@code <pre>} tags.
     * @param x one
     * @return text that ends in \{@code </pre>}
     */
    """)

  expect parameters(doc) == ["x||one"] and code(doc) == []
}

test "a delimiter that's quoted in a sentence opens nothing" {
  (open, close) = each(("<pre>", "</pre>"), (`\code`, `\endcode`))
  quoting = each(
    "`#`",
    "``a: # b``",
    `{@code #}`,
    `{@code {a}: # b}`,
    `{@literal #}`,
    "<code>#</code>",
    "<tt>#</tt>",
    `"#"`,
    "'#'",
  )

  summary = "It adds {quoting.replace("#", open)} first."
  words = "up to {quoting.replace("#", close)}"
  for dialect in SampleDialect.all {
    doc = parse("{summary}\n\n{dialect.heading}{write_parameter(dialect, "x", none, words)}")
    expect doc.summary?.text == summary and parameters(doc) == ["x||{words}"] and code(doc) == []
  }
}

test "code may end in a backtick" {
  expect code(parse("<pre>echo `date`</pre>")) == ["echo `date`"]
}

test "a tag stays under Doxygen's label for an example, and under a bold one" {
  doc = parse("Adds.\n\n{each(`\example`, "**Example:**")}\n  @param fake a\n\n@param x one")
  expect parameters(doc) == ["x||one"]
}

// Each # becomes the word for an example.
const labels: List<Text> = [
  "@#",
  "@#:",
  `\#`,
  "@par #",
  `\par #:`,
  ":#:",
  ":# :",
  "#:",
  "# :",
  "**#:**",
  "**#**:",
  "#\n--------",
]

test "markers stay under an example's label, however it's spelled and wherever it stands" {
  label = labels[each(0..labels.size)].replace("#", each("example", "Examples"))
  example = "{label}\n{indented("f()\n\n{lookalikes}", "  ")}"
  for style in Decoration.all_for(:usual) {
    for above in ["", "Adds.\n\n"] {
      for convention in Convention.all {
        expect parameters(parse_as(style.around(above + example), convention)) == []
      }
    }

    for dialect in SampleDialect.all {
      // Only a heading of its own form ends an underlined example.
      if label.ends_with("-") and dialect is :google | :markdown { continue }
      real = dialect.heading + write_parameter(dialect, "x", none, "one")
      doc = parse_as(style.around("Adds.\n\n{example}\n\n{real}"), dialect.convention)
      expect doc.parameters.map(item => item.name.text) == ["x"]
    }
  }
}

test "a stray backtick in code doesn't hide its closing delimiter" {
  doc = parse("<pre>\n@param fake '`'\n</pre>\n@param x **`one`**")
  expect parameters(doc) == ["x||**`one`**"] and code(doc) == ["@param fake '`'"]
}
