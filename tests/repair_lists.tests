import doccomment { Dialect, repair }
import ./repairing { against_a, expect_sound, signature }

fn started(raw: Str, dialect: Dialect, indentation: Str, names: Str = "a") -> Text {
  made = repair(raw, signature(names), dialect: dialect, indentation: indentation)
  expect_sound(raw, signature(names), [], made)
  made.text
}

test "a list is in the comment's own convention, whichever dialect is chosen" {
  dialect = each(Dialect.all)
  expect started("\"\"\"Adds.\n\n    Returns\n    -------\n    int\n    \"\"\"", dialect, "", "a b")
    == "\"\"\"Adds.\n\n    Parameters\n    ----------\n    a\n    b\n\n    Returns\n    -------\n    int\n    \"\"\""
  expect started("/// \\brief Adds.\n/// \\return the sum", dialect, "", "a b")
    == "/// \\brief Adds.\n/// \\param a\n/// \\param b\n/// \\return the sum"
}

test started {
  `"""Adds."""`, :google, "    "      => "\"\"\"Adds.\n\n    Args:\n        a:\n    \"\"\""
  "/** Adds. */", :tags, "  "         => "/** Adds.\n   *\n   * @param a\n   */"
  "/// Adds.", :markdown, ""          => "/// Adds.\n///\n/// # Arguments\n///\n/// * `a`"
  "# Adds.\n", :numpy, "\tdef"        => "# Adds.\n\t#\n\t# Parameters\n\t# ----------\n\t# a\n"
  "'''Adds.\r\n  '''", :fields, "\t"  => "'''Adds.\r\n\r\n  :param a:\r\n  '''"
  "/**\n * Adds.\n *\n */", :tags, "" => "/**\n * Adds.\n *\n * @param a\n */"
  "/*\n  Adds.\n*/", :tags, ""        => "/*\n  Adds.\n\n  @param a\n*/"
  "/////\n// Adds.\n/////", :tags, "" => "/////\n// Adds.\n//\n// @param a\n/////"
  "/** Adds", :tags, ""               => "/** Adds\n *\n * @param a"
  "\u{feff}/** */", :tags, ""         => "\u{feff}/**\n * @param a\n */"
  "''''''", :google, "  "             => "'''\n  Args:\n      a:\n  '''"
  "///", :tags, ""                    => "/// @param a"
  "", :tags, ""                       => "@param a"
}

test against_a {
  "A.\n@since 2\n@throws Oops\n@return it" => "A.\n@since 2\n@param a\n@throws Oops\n@return it"
  "A.\n@return it"                         => "A.\n\n@param a\n@return it"
  "\\brief A.\n\nB.\n\\since 2"            => "\\brief A.\n\nB.\n\\since 2\n\\param a"
  "\\brief A.\n\nB.\n\\return it"          => "\\brief A.\n\nB.\n\n\\param a\n\\return it"
  "A.\n\n:rtype: int\n:returns: it"        => "A.\n\n:param a:\n:rtype: int\n:returns: it"
  ":note: so\n\nB."                        => ":note: so\n\nB.\n\n:param a:"
  "/** @return it */"                      => "/** @param a\n * @return it */"
  "A.\nReturns:\n  it"                     => "A.\n\nArgs:\n  a:\n\nReturns:\n  it"
  "A.\n\nRaises: Oops"                     => "A.\n\nArgs:\n    a:\n\nRaises: Oops"
  "A.\n\nNotes\n=====\nSo."                => "A.\n\nNotes\n=====\nSo.\n\nParameters\n==========\na"
  "A.\n\n## Examples\nf()"                 => "A.\n\n## Arguments\n\n* `a`\n\n## Examples\nf()"
  "Adds.\n\n~~~\nf(1)"                     => "!breaks_rule"
}

test "a heading for parameters that has none is used, unless that would change what's under it" {
  expect against_a("A.\n\nArgs:\n\nReturns:\n  it") == "A.\n\nArgs:\n    a:\n\nReturns:\n  it"
  expect against_a("A.\n\n# Arguments") == "A.\n\n# Arguments\n\n* `a`"
  expect against_a("A.\n\nArgs:\n  int a: one") == "A.\n\nArgs:\n  a:\n  int a: one"
  expect against_a("A.\n\nArgs:\n  None") == "A.\n\nArgs:\n  None\n\nArgs:\n  a:"
}
