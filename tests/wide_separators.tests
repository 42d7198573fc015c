// Unicode's spaces and the Chinese colon part a parameter's entry as ASCII's do.

import doccomment { parse }
import random
import ./decorations { Decoration }
import ./dialects { pick }
import ./helpers { parameters, results, unknown }
import ./repairing { outcome }

fn parameters_in(raw: Str) -> Text { parameters(parse(raw)).join(", ") }

test parameters_in {
  "/** @param name\u{3000}ユーザー名 */" => "name||ユーザー名"
  "@param name\u{a0}ユーザー名"          => "name||ユーザー名"
  ":param name：ユーザー名"              => "name||ユーザー名"
  "Args:\n    name：ユーザー名"          => "name||ユーザー名"
  "Args:\n    name (str)：ユーザー名"    => "name|str|ユーザー名"
  "Args:\n    name：甲：乙\u{3000}丙"    => "name||甲：乙\u{3000}丙"
}

test "a separator with nothing after it is no description" {
  entry = each("@param name", ":param name:", "Args:\n  name", "Parameters\n---\nname")
  expect parameters_in(entry + each("\u{3000}", " \u{a0}")) == "name||"
}

test "they stay as written in a type or a default" {
  expect parameters_in("@param int |\u{a0}null\u{a0}$x one") == "$x|int |\u{a0}null|one"
  expect parameters_in("Parameters\n---\n名前\u{3000}：文字列, \\\n  optional\n  one")
    == "名前|文字列|one"

  value = each("'：'", "\"\u{3000}\"")
  doc = parse(each("@param sep=# one", "@param [sep=#]\u{3000}one").replace("#", value))
  expect parameters(doc) == ["sep||one"] and doc.parameters[0].default?.text == value
}

test "a remark with a Chinese colon is no parameter" {
  expect unknown(parse("Parameters\n---\nx : int\n\nNote：it is slow."))
    == ["Parameters|Note：it is slow."]
}

test "other entries aren't parted by them" {
  expect results(parse("Returns:\n  int：it")) == ["||int：it"]
  expect parse("@return\u{3000}it").convention is none
}

test "a new entry takes a bullet that has a wide space after it" {
  expect outcome("# Arguments\n-\u{3000}a：one", "a b") == "# Arguments\n-\u{3000}a：one\n- `b`"
}

test "a rename keeps the space after the name" {
  expect outcome("/** @param name\u{3000}ユーザー名 */", "user", "name>user")
    == "/** @param user\u{3000}ユーザー名 */"
}

// Each is a heading and an entry. `%` is the name, `#` the type and `¤` the text, while `_` is any
// space and `;` is either colon.
const forms: List<(Text, Text)> = [
  ("", "@param_\{#}_%_¤"),
  ("", "@arg_\{#}_[%]_-_¤"),
  ("", "\\param[in]_\{#}_%;¤"),
  ("", "@param_#_%_¤"),
  ("", "@param_%;_¤\n@type_%;_#"),
  ("", ":param_#_%;¤"),
  ("", ":keyword_%_;_¤\n:type_%;#"),
  ("Args:\n", "  %_(#);¤"),
  ("Args:\n", "-_%(#)_-_¤\n"),
  ("Keyword Args:\n", "  **%_(#);**_¤"),
  ("Parameters\n---\n", "%_;_#\n  ¤"),
  ("# Arguments\n", "*_`%`_(#)_¤"),
]

const texts: List<Text> = ["one", "ユーザー名", "甲：乙\u{3000}丙：", "a\u{a0}b: c\u{2003}"]

// The plain space is one of these.
fn all_spaces() -> List<Text> {
  codes = List.filled_by(0x3001, code => u32(code)).filter(code => code >= 0x20)
  codes.filter_map(code => Char.of(code)).filter(char => char.is_space()).map(char => "{char}")
}

const spaces = all_spaces()

fn with_separators(edit rng: random.Rng, form: Str) -> Text {
  var written = ""
  for char in form.chars {
    written.add(match char {
      '_' => pick(edit rng, spaces) + pick(edit rng, ["", "", " ", "\u{3000}"])
      ';' => pick(edit rng, [":", "："])
      else => "{char}"
    })
  }

  written
}

test "any space and either colon part an entry, and stay as written in its text" (seed: u64) {
  var rng = random.new(seed)
  for (heading, form) in forms {
    text = pick(edit rng, texts)
    type_name = pick(edit rng, ["int", "文字列", "Map<'：',\u{a0}V>"])
    [first, second] = ["$a", "$名前"].map(name => {
      with_separators(edit rng, form).replace("%", name).replace("#", type_name).replace("¤", text)
    }) else panic("there are two")

    style = Decoration.draw(edit rng)
    raw = style.around("Adds.\n\n{heading}{first}\n{second}")
    expect parameters(parse(raw)) == ["$a|{type_name}|{text}", "$名前|{type_name}|{text}"]
    expect unknown(parse(raw)) == []
    expect outcome(raw, "$名前 $b", "$a>$b")
      == style.around("Adds.\n\n{heading}{second}\n{first.replace("$a", "$b")}")
  }
}
