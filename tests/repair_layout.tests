// Comments whose plainest repair would be misread.

import doccomment { repair }
import ./repairing { against_a_b, against_no_names, outcome }

test against_a_b {
  "Args:\n  a: one\n    more\n  so it is"           => "Args:\n  a: one\n    more\n  b:\n\n  so it is"
  "Args:\n  b: two\n  a: one\n    more\n  so it is" => "Args:\n  a: one\n    more\n  b: two\n\n  so it is"
  "A.\n\nArgs:\n  the first"                        => "A.\n\nArgs:\n  a:\n  b:\n\n  the first"
  "@param a one\n>>> f()\n\n@return it"             => "@param a one\n>>> f()\n\n@param b\n\n@return it"
}

test against_no_names {
  "A.\n\nArgs:\n  z: x\nB."                  => "A.\n\nB."
  "A.\nArgs:\n  z: x\n\nB."                  => "A.\n\nB."
  "A.\nArgs:\n  z: x\nB."                    => "A.\n\nB."
  "A.\nArgs:\n  z: x\nSide Effects:\n  some" => "A.\n\nSide Effects:\n  some"
  "'''A,\n      B.\n  :param z: x\n  '''"    => "'''\n  A,\n      B.\n  '''"
  ":param z: x\n:returns: it\n\n  So."       => "\n:returns: it\n\n  So."
}

// README.md's known ways to get `:breaks_rule`.
test outcome {
  "A.\n\n```\nf(1)", "a"                            => "!breaks_rule"
  "@param b\n@param a\n```\nf(1)", "a b"            => "!breaks_rule"
  "A.\n\nNote: so\n\n@param z", ""                  => "!breaks_rule"
  "\\param z\n\\custom so", ""                      => "!breaks_rule"
  "A.\n\nExample:\nf(1)\n\nArgs:\n  z: x\n\nB.", "" => "!breaks_rule"
}

test "a gutter with no space after it can swallow a new line's first character" {
  expect repair("#A.", ["a"], dialect: :markdown) fails :breaks_rule
}
