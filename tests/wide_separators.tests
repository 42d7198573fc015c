// Unicode's spaces and the Chinese colon part a parameter's entry as ASCII's do.

import doccomment { parse }
import ./helpers { parameters }
import ./repairing { outcome }

fn parameters_in(raw: Str) -> Text { parameters(parse(raw)).join(", ") }

test parameters_in {
  "/** @param name\u{3000}ユーザー名 */" => "name||ユーザー名"
  "@param name\u{a0}ユーザー名"          => "name||ユーザー名"
  ":param name：ユーザー名"              => "name||ユーザー名"
  "Args:\n    name：ユーザー名"          => "name||ユーザー名"
  "Args:\n    name (str)：ユーザー名"    => "name|str|ユーザー名"
  "Args:\n    name：甲：乙\u{3000}丙"    => "name||甲：乙\u{3000}丙"
}

test "a rename keeps the space after the name" {
  expect outcome("/** @param name\u{3000}ユーザー名 */", "user", "name>user")
    == "/** @param user\u{3000}ユーザー名 */"
}
