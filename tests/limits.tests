// README.md's limits, each with what it says to write instead.

import doccomment { parse }

fn names(raw: Str) -> Text { parse(raw).parameters.map(item => item.name.text).join(" ") }

test names {
  "/**\n * Adds.\n *\t@param x\n */"                 => ""
  "/**\n * Adds.\n * @param x\n */"                  => "x"

  "Args:\n  x: the first\n  value"                   => "x value"
  "Args:\n  x: the first\n    value"                 => "x"

  "@param dir $HOME"                                 => "$HOME"
  "@param dir - $HOME"                               => "dir"

  "@param [out] text"                                => "text"
  `@param {T} [out] text`                            => "out"
  "@param out? text"                                 => "out"

  "@param @class text"                               => ""
  "@param class text"                                => "class"

  "Parameters\n~~~\nx : int"                         => ""
  "Parameters\n---\nx : int"                         => "x"

  "'''TODO:\n\n    :param x: one'''"                 => ""
  "'''TODO:\n\n    :param x: one\n    '''"           => "x"

  "Get URL:\n\n    :param x: one"                    => ""
  "\n    Get URL:\n\n    :param x: one"              => "x"
  "/** Get URL:\n    @param x one */"                => ""
  "/**\n    Get URL:\n    @param x one */"           => "x"

  "Parameters\n---\nx : int\n\nCaution: it is slow." => "x Caution"
  "Parameters\n---\nx : int\n\nWarning: it is slow." => "x"
}
