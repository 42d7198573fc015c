// Where the margin is in a docstring whose closing quotes have no line of their own.

import doccomment { Doc, parse }
import ./helpers { parameters }

fn docstring(text: Str) -> Doc { parse(`"""` + text + `"""`) }

test "a summary that ends in a colon doesn't hide the parameters" {
  doc = docstring("Get URL:\n\n    {each("Args:\n        x: one", ":param x: one")}")
  expect doc.summary?.text == "Get URL:" and parameters(doc) == ["x||one"]
}

test "a heading, an example's label or a double colon keeps the lines under it" {
  expect parameters(docstring("Args:\n    x: one")) == ["x||one"]
  doc = docstring("{each("Example:", "Like so::\n")}\n    :param x: one")
  expect doc.examples.size == 1 and parameters(doc) == []
}
