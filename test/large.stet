// Parses and repairs large and hostile comments. Work that grew with the square of their size would
// take minutes on any of these.

import doccomment { Rename }

const size = 1_000_000
const time_limit = 20s

// Each is an opening, a part that's repeated to fill the comment, and a closing.
const shapes: List<(Text, Text, Text)> = [
  ("/**\n", " * @param \{int} x one\n", " */"),
  ("", ":type x: int\n:param x: one\n", ""),
  ("Args:\n", "  x (int): one\n", ""),
  ("Parameters\n---\n", "x : (int\n", ""),
  ("Returns:\n  ", "a or ", "b: c"),
  ("", "Args:\n\n", ""),
  ("", "# Examples\n@example\n:example:\n", ""),
  ("Example:\n", " Example:\n", ""),
  ("@example\n", "@a1\n", ""),
  ("a", "\n", "b"),
  ("", "<pre>\n<pre a>\n<code>\n@code\n", ""),
  ("", "<pre>a</pre>", ""),
  ("<pre>\n", ">>> </pre><pre>\n```a </pre><pre>\n", ""),
  ("<pre>\n", "a <pre> @code\{. <pre ", ""),
  ("", "<pre>\na <pre> b\n", ""),
  ("", "a: ~~~ a: ```\n", ""),
  ("", "\{@code\n", "}"),
  ("\{@code ".repeat(size / 8), "}", ""),
  ("", "a: ```\n", ""),
  ("", "a::\n", ""),
  ("", "```\n", ""),
  ("", `{@link `, ""),
  ("", "[a](", ""),
  ("", ":func", ""),
  ("", "` ", ""),
  ("", "`` a ```\n", ""),
  ("@param ", "\{", ""),
  ("@param \{int", ", optional", "} x"),
  ("@param \{int", " (optional", "} x"),
  ("@param \{int", " (default 1)", "} x"),
  ("@param \{int, default", " ", "1} x"),
  ("@param \{int", ", default", "} x"),
  ("@param \{int", `, 'a\' <b`, "} x"),
  ("@param \{int ", "`", "} x"),
  ("@param int", " $ &", ""),
  ("@param int", " $x..", ""),
  ("@param ", "$x,...,", "y"),
  ("@param int", " | a", " $x"),
  (":param int, default: ", "1, ", "x: one"),
  ("", ":param a[]: one\n", ""),
  ("@param a", "[]", ""),
  (":param ", "f', ", "x"),
  (":param str", ", default b''", " x: one"),
  ("Parameters\n---\nx : int", ", \\\n  optional", ""),
  ("Parameters\n---\nx : int,", " \\\n", " (optional)"),
  (":param int", ", \\\n optional", " x: one"),
  ("", ":param int, \\\n", ""),
  ("@param int", " \\\n (optional)", " $x"),
  ("@see ", `<a href="a">, `, "</a>"),
  ("@see ", "a, ", ""),
  ("@param x", "\u{3000}：", ""),
  ("", ":param\u{3000}x：one\n", ""),
  ("# Arguments\n", "*\u{a0}x：one\n\nNote：so\n", ""),
  ("", "@param x\n\n@code\na\n@endcode\n", ""),
  ("", "Args:\n  z: one\n\n", ""),
  ("Args:\n  y: one\n", "\n", "  z: two"),
  (":param int y:\n", ":type y: int\n", ""),
  ("Args:\n  None\n\n", "a\n\n", "~~~"),
  ("//\n{" ".repeat(size / 2)}// a\n", "//\n//  Args:\n//   z: one\n", ""),
]

pub fn hostile_comments() -> List<Text> {
  shapes.map(((open, part, close)) => open + part.repeat(size / part.size) + close)
}

pub data TooSlow { beginning: Text }

fn run(raw: Str, names: [Text]) -> doccomment.Report {
  start = Clock.monotonic()
  report = doccomment.check(doccomment.parse(raw), names)
  elapsed = Clock.monotonic() - start
  beginning = raw.first_bytes(30).replace("\n", " ")
  Console.print("{elapsed}: {beginning}")
  if elapsed > time_limit { fail TooSlow { beginning } }
  report
}

// Returns none if the repair is refused.
pub fn mend(raw: Str, names: [Text], renames: [Rename] = []) -> doccomment.Repair? {
  start = Clock.monotonic()
  made = some(doccomment.repair(raw, names, renames)) catch _ { none }
  elapsed = Clock.monotonic() - start
  beginning = raw.first_bytes(30).replace("\n", " ")
  Console.print("{elapsed} to {if made is none { "refuse" } else { "repair" }}: {beginning}")
  if elapsed > time_limit { fail TooSlow { beginning } }
  made
}

data WrongReport {}
data WrongRepair {}

fn tags_for(names: [Text]) -> Text { names.map(name => "@param {name}").join("\n") }

fn main() {
  for raw in hostile_comments() { _ = run(raw, ["x"]) }

  // Many names share one long description.
  for tag in ["@param", "@see"] {
    raw = "{tag} {"x,".repeat(size / 4)}x - {"a".repeat(size / 2)}"
    _ = run(raw, [])
    if mend(raw, List.filled(size / 4 + 1, "x") + ["y"]) is none { fail WrongRepair {} }
  }

  // They share one long direction too.
  padded = "@param[in{" ".repeat(size / 2)},out] {"x,".repeat(size / 4)}x"
  if mend(padded, [])?.text != "" { fail WrongRepair {} }
  if mend(padded, List.filled(size / 4 + 1, "x") + ["y"]) is none { fail WrongRepair {} }

  names = List.filled_by(100_000, at => "x{at}")
  report = run(tags_for(names.reversed()), names)
  if report.out_of_order.size != names.size - 1 { fail WrongReport {} }

  unnamed = names.map(_ => copy "_")
  if not run("@param _\n".repeat(unnamed.size), unnamed).is_clean() { fail WrongReport {} }

  // Every name is moved, added, removed or renamed.
  if mend(tags_for(names.reversed()), names)?.text != tags_for(names) { fail WrongRepair {} }
  if mend("", names)?.text != tags_for(names) { fail WrongRepair {} }
  halved = names.chunks(2).map(pair => pair[0])
  if mend(tags_for(halved), names)?.text != tags_for(names) { fail WrongRepair {} }
  if mend(tags_for(names), halved)?.text != tags_for(halved) { fail WrongRepair {} }
  renames = names.map(name => Rename { old_name: "old_{name}", new_name: name })
  if mend(tags_for(renames.map(it => it.old_name)), names, renames)?.text != tags_for(names) {
    fail WrongRepair {}
  }
}
