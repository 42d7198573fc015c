// Writes generated documentation in every convention and decoration, and reads it back.

import doccomment { Convention, check, parse }
import ./helpers { code, errors, parameters, results, unknown }

// Several of these are also the names of headings or tags.
table Name | written: Str {
  short    | "x"
  accented | "größe"
  args     | "args"
  errors   | "errors"
  returns  | "Returns"
  example  | "example"
  type_    | "type"
  out      | "out"
}

table TypeName | written: Str {
  simple       | "int"
  generic      | "Map<str, int>"
  union        | "list of int or None"
  call         | "Callable[(int, int)]"
}

table Words  | written: Str {
  plain      | "How many."
  negative   | "-1 if none"
  colon      | "One of: a, b"
  wrapped    | "The first\nand y: the second"
  paragraphs | "Größe.\n\nNote:\n  more"
  fenced     | "Like so:\n```\n@param y\n:param y:\n```"
}

type Documented { name: Name, type_name: TypeName?, words: Words }

table Dialect | convention: Convention | heading: Str        | ending: Str {
  jsdoc       | :tags                  | ""                  | "@returns \{int} It.\n@throws \{Oops} Rarely.\n@History Old.\n@example"
  doxygen     | :tags                  | ""                  | "\\return \{int} It.\n\\throws \{Oops} Rarely.\n\\History Old.\n\\example"
  sphinx      | :fields                | ""                  | ":returns: It.\n:rtype: int\n:raises Oops: Rarely.\n:History: Old.\n:example:"
  google      | :sections              | "Args:\n"           | "Returns:\n  int: It.\nRaises:\n  Oops: Rarely.\nHistory:\n  Old.\nExample:"
  numpy       | :sections              | "Parameters\n---\n" | "Returns\n---\nint\n  It.\nRaises\n---\nOops\n  Rarely.\nHistory\n---\nOld.\nExamples\n---"
  markdown    | :sections              | "# Arguments\n"     | "# Returns\nint: It.\n# Errors\n* Oops - Rarely.\n# History\nOld.\n# Examples"
}

fn write_parameter(dialect: Dialect, item: Documented) -> Text {
  name = item.name.written
  words = item.words.written.replace("\n", "\n    ")
  braced = item.type_name.map(it => " \{{it.written}}") else ""
  bracketed = item.type_name.map(it => " ({it.written})") else ""
  match dialect {
    :jsdoc => "@param{braced} {name} - {words}"
    :doxygen => "\\param{braced} {name} {words}"
    :sphinx =>
      ":param {name}: {words}" + (item.type_name.map(it => "\n:type {name}: {it.written}") else "")
    :google => "  {name}{bracketed}: {words}"
    :numpy => name + (item.type_name.map(it => " : {it.written}") else "") + "\n    {words}"
    :markdown => "* `{name}`{bracketed} - {words}"
  }
}

table Decoration | open: Str  | newline: Str | close: Str {
  stars          | "/**\n * " | "\n * "      | "\n */"
  windows        | "\t/** "   | "\r\n\t *  " | " */"
  slashes        | "/// "     | "\n  /// "   | "\n"
  hashes         | "# "       | "\n# "       | ""
  quotes         | "'''"      | "\n    "     | "\n    '''"
  bare           | ""         | "\n"         | ""
}

const example = "@param fake\n:param fake:\nArgs:\n  fake: no\n\n# Errors\nReturns\n-------"

test "the same documentation reads the same in every convention" (items: List<Documented>) {
  for dialect in Dialect.all {
    heading = if items.is_empty() { "" } else { dialect.heading }
    listed = items.map(item => write_parameter(dialect, item)).join("\n")
    text = "Adds.\n\n{heading}{listed}\n\n{dialect.ending}\n```\n{example}\n```"
    for style in Decoration.all {
      doc = parse(style.open + text.replace("\n", style.newline) + style.close)
      expect parameters(doc) == items.map(item => {
        "{item.name.written}|{item.type_name?.written else ""}|{item.words.written}"
      })

      expect doc.convention == dialect.convention and doc.summary?.text == "Adds."
      expect results(doc) == ["|int|It."] and errors(doc) == ["Oops|Rarely."]
      expect unknown(doc) == ["History|Old."] and code(doc) == [example]
    }
  }
}

test "an optional parameter reads the same in every convention" {
  doc = parse(
    each(
      `@param {int} [x=5] one`,
      ":param x: one\n:type x: int, default 5",
      "Args:\n  x (int, default=5): one",
      "Other Parameters\n---\nx : int, default: 5\n  one",
    )
  )

  expect parameters(doc) == ["x|int|one"]
  expect doc.parameters[0].is_optional and doc.parameters[0].default?.text == "5"
}

test "a parameter can be optional without a type" {
  doc = parse(each("@param [x] one", "@param x? one", "Args:\n  x (optional): one"))
  expect parameters(doc) == ["x||one"] and doc.parameters[0].is_optional
}

test "a labeled summary, a yield and an error read the same in every convention" {
  doc = parse(
    each(
      "@description More.\n@summary Adds.\n@yields \{int} it\n@throws Error if late",
      ":description: More.\n:summary: Adds.\n:yields int: it\n:raises Error: if late",
      "Description:\n  More.\nSummary: Adds.\nYields:\n  int: it\nRaises:\n  Error: if late",
    )
  )

  expect doc.summary?.text == "Adds." and helpers.description(doc) == ["More."]
  expect results(doc) == ["|int|it"] and doc.results[0].is_yielded
  expect errors(doc) == ["Error|if late"]
}
