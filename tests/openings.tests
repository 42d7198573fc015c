// Where the margin is in a docstring whose closing quotes have no line of their own.

import doccomment { Doc, parse }
import ./dialects { SampleDialect, write_parameter }
import ./helpers { parameters, unknown }

fn docstring(text: Str) -> Doc { parse(`"""` + text + `"""`) }

test "a summary that ends in a colon doesn't hide the parameters" {
  doc = docstring("Get URL:\n\n    {each("Args:\n        x: one", ":param x: one")}")
  expect doc.summary?.text == "Get URL:" and parameters(doc) == ["x||one"]
}

test "a heading, an example's label or a double colon keeps the lines under it" {
  expect parameters(docstring("Args:\n    x: one")) == ["x||one"]
  doc = docstring("{each("Example:", "Like so::\n")}\n    :param x: one")
  expect doc.examples.size == 1 and parameters(doc) == []
}

test "wherever its quotes close, a docstring has the same summary and parameters" {
  opening = each("Adds.", "Get URL:", "Usage:", "Get the URL:", "Return Values Of:", "**Get URL:**")
  (open, close) = each((`"""`, `"""`), ("r'''", "'''"), (`"""`, ""))
  for dialect in SampleDialect.all {
    text = "{opening}\n\n{dialect.heading}{write_parameter(dialect, "x", "int", "one")}"
    for depth in ["", "  ", "    ", "\t\t"] {
      for ending in ["", " ", "\n"] {
        raw = "{open}{text}{ending}{close}".replace("\n", "\n{depth}")
        doc = parse(raw)
        expect (raw, parameters(doc)) == (raw, ["x|int|one"]) and doc.summary?.text == opening
      }
    }
  }
}

test "a known heading keeps all that's under it, however it's written" {
  heading = each("Args:", "args:", "Keyword Args:", "Keyword arguments:", "**Args:**", "**Args**:")
  expect parameters(docstring("{heading}\n    x: one\n\n    y: two")) == ["x||one", "y||two"]
}

test "outside that layout, any title may have lines under it" {
  (open, close) = each(("'''", "\n'''"), ("", ""), ("/* ", " */"))
  expect unknown(parse("{open}Side Effects:\n    Warms it.{close}")) == ["Side Effects|Warms it."]
}
