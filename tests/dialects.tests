// Writes documentation in every dialect, for tests to read back.

import doccomment { Convention }
import random

// How a whole comment is written. The package's own Dialect only says how a repair starts a list.
pub table SampleDialect | convention: Convention | heading: Str        | ending: Str {
  jsdoc                 | :tags                  | ""                  | "@returns \{int} It.\n@throws \{Oops} Rarely.\n@History Old.\n@example"
  doxygen               | :tags                  | ""                  | "\\return \{int} It.\n\\throws \{Oops} Rarely.\n\\History Old.\n\\example"
  sphinx                | :fields                | ""                  | ":returns: It.\n:rtype: int\n:raises Oops: Rarely.\n:History: Old.\n:example:"
  google                | :sections              | "Args:\n"           | "Returns:\n  int: It.\nRaises:\n  Oops: Rarely.\nHistory:\n  Old.\nExample:"
  numpy                 | :sections              | "Parameters\n---\n" | "Returns\n---\nint\n  It.\nRaises\n---\nOops\n  Rarely.\nHistory\n---\nOld.\nExamples\n---"
  markdown              | :sections              | "# Arguments\n"     | "# Returns\nint: It.\n# Errors\n* Oops - Rarely.\n# History\nOld.\n# Examples"
}

pub fn write_parameter(
  dialect: SampleDialect,
  name: Str,
  type_name: Str?,
  description: Str,
) -> Text {
  words = description.replace("\n", "\n    ")
  braced = type_name.map(it => " \{{it}}") else ""
  bracketed = type_name.map(it => " ({it})") else ""
  match dialect {
    :jsdoc => "@param{braced} {name} - {words}"
    :doxygen => "\\param{braced} {name} {words}"
    :sphinx => ":param {name}: {words}" + (type_name.map(it => "\n:type {name}: {it}") else "")
    :google => "  {name}{bracketed}: {words}"
    :numpy => name + (type_name.map(it => " : {it}") else "") + "\n    {words}"
    :markdown => "* `{name}`{bracketed} - {words}"
  }
}

pub fn pick(edit rng: random.Rng, choices: [Text]) -> Text { choices[rng.below(choices.size)] }
