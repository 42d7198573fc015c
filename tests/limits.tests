// README.md's limits, each with what it says to write instead.

import doccomment { parse }
import ./repairing { repaired }

fn names(raw: Str) -> Text { parse(raw).parameters.map(item => item.name.text).join(" ") }

test names {
  "/**\n * Adds.\n *\t@param x\n */"                 => ""
  "/**\n * Adds.\n * @param x\n */"                  => "x"

  "Args:\n  x: the first\n  value"                   => "x value"
  "Args:\n  x: the first\n    value"                 => "x"

  "@param dir $HOME"                                 => "$HOME"
  "@param dir - $HOME"                               => "dir"

  "@param [out] text"                                => "text"
  `@param {T} [out] text`                            => "out"
  "@param out? text"                                 => "out"

  "@param @class text"                               => ""
  "@param class text"                                => "class"

  "Parameters\n~~~\nx : int"                         => ""
  "Parameters\n---\nx : int"                         => "x"

  "'''TODO:\n\n    :param x: one'''"                 => ""
  "'''TODO:\n\n    :param x: one\n    '''"           => "x"

  "Get URL:\n\n    :param x: one"                    => ""
  "\n    Get URL:\n\n    :param x: one"              => "x"
  "/** Get URL:\n    @param x one */"                => ""
  "/**\n    Get URL:\n    @param x one */"           => "x"

  "Parameters\n---\nx : int\n\nCaution: it is slow." => "x Caution"
  "Parameters\n---\nx : int\n\nWarning: it is slow." => "x"

  "A.\nArguments:\nx: one\n\ny: two"                 => "x"
  "A.\nArguments:\n  x: one\n\n  y: two"             => "x y"

  "# Arguments\n* `x`\n## Modes\n* `fast`"           => "x fast"
  "# Arguments\n* `x`\n# Modes\n* `fast`"            => "x"

  "# Arguments\n1. `a`: text\n* `a: u32` - text"     => ""
  "# Arguments\n* `a` (u32) - text"                  => "a"

  "@param x, y text"                                 => "x"
  "@param x,y text"                                  => "x y"
  "# Arguments\n* `x` and `y` - text"                => "x"
  "# Arguments\n* `x`, `y` - text"                   => "x y"
  ":param int x, y: text"                            => "y"
  ":param x, y: text"                                => "x y"

  "@param A & B $x\n@param [String] x"               => "A String"
  "@param A&B $x\n@param \{String} x"                => "$x x"

  "@example\nf()\n@param x"                          => "x"
  "@example\n```\nf()\n@param x\n```"                => ""

  "@param x \{@code '\{'}\n@param y \{@code '}'}"    => "x"
  "@param x `\{`\n@param y `}`"                      => "x y"
  "In <pre> tags.\n@param x ends in </pre>"          => ""
  "In `<pre>` tags.\n@param x ends in `</pre>`"      => "x"

  "Args:\n\u{3000}x: one"                            => ""
  "Args:\n x: one"                                   => "x"
}

fn described(raw: Str) -> Text { parse(raw).parameters.first()?.description?.text else "" }

test described {
  "@param x one\n@\{"         => "one\n@\{"
  "@param x one\n\n@\{"       => "one"

  "@param x one\n\n  More."   => "one"
  "\n@param x one\n\n  More." => "one\n\nMore."
}

test "a rename is ignored if only the old name's members are documented" {
  made = repaired("@param opts.host where", "options", "opts>options")
  expect made.text == "@param options"
  expect made.removed.map(it => it.text) == ["@param opts.host where"]
}

test "C's pointer to a pointer takes any keyword, so a stale entry stays" {
  expect repaired("@param out one\n@param gone two", "**out").edits == []
}
