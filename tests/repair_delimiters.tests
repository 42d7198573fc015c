// A repair stays between the comment's delimiters.

import doccomment { Repair, repair }
import random
import ./decorations { Decoration }
import ./dialects { SampleDialect, pick, write_parameter }
import ./repairing { outcome, renames_in, signature }

test "a docstring in plain quotes, or a comment with more after it, is refused unless it's clean" {
  raw = each(`"Adds one."`, "r'Adds one.'", `"""Adds."""  # noqa`, "/** Adds. */ // NOLINT")
  expect outcome(raw, "x") == "!outside_comment"
  expect repair(raw, []) == Repair { text: raw }
}

test "white space may follow the closing delimiter" {
  expect outcome("\"\"\"Adds.\"\"\"\n", "x") == "\"\"\"Adds.\n\n@param x\n\"\"\"\n"
}

fn is_refused(raw: Str) -> Bool { outcome(raw, "x") == "!outside_comment" }

test is_refused {
  "/** Adds. */ /* NOLINT */"    => true
  "/** Adds /* one. */ // So."   => true
  "'''Adds.'''  # Or '''"        => true
  `'''In C:\\''' '''and D:'''`   => true

  "/** Adds."                    => false
  "'''Adds."                     => false
  "/** Adds /* one */ more. */"  => false
  `'''Adds \'''one\''' more.'''` => false
  `'''Adds """one""" more.'''`   => false
  "/// Adds /* one */ more."     => false
  "rather 'plain' text"          => false
}

test "a longer opening, or what looks like one in the text, is no reason to refuse" {
  expect outcome("/*!< Adds. */", "x") == "/*!< Adds.\n *\n * @param x\n */"
  expect outcome("/** Matches dir/*.txt files. */", "x")
    == "/** Matches dir/*.txt files.\n *\n * @param x\n */"
  expect outcome(`/// "Quoted" summary.`, "x") == "/// \"Quoted\" summary.\n///\n/// @param x"
}

test "a renamed name's apostrophes don't close a docstring" {
  expect outcome("'''@param a'''", "a'", "a>a'") == "'''@param a'\n'''"
  expect outcome("'''Like '@p a' is.\n@param a\n'''", "a''", "a>a''") == "!breaks_rule"
}

const sequels: List<Text> = ["", " \n", ";", "  # noqa", " // NOLINT", "\nf()", "\u{a0}"]

// What a compiler would take for code, once the comment that a text opens with has ended.
fn code_after(source: Str, open: Str, close: Str) -> Text? {
  var at = (try source.find_bytes(open.trim())) + open.trim().size
  while at < source.size {
    if source.bytes[at..].starts_with(close) { return source[at + close.size..].trim() }
    at += if source[at] == '\\' and close != "*/" { 2 } else { 1 }
  }

  none
}

test "a repair leaves the code after a comment as it was, and adds none" (seed: u64) {
  var rng = random.new(seed)
  for dialect in SampleDialect.all {
    style = Decoration.draw(edit rng, :delimiters)
    (open, newline, close) = (style.open, style.newline, style.close)
    listed = ["b", "a"].map(name => write_parameter(dialect, name, none, "like @p b"))
    text = pick(edit rng, ["Adds.", "Adds.\n\n{dialect.heading}{listed.join("\n")}"])
    sequel = pick(edit rng, sequels + ["", "", " {open}More.{close}"])
    raw = pick(edit rng, ["", "\u{feff}", "\n  "])
      + "{open}{text.replace("\n", newline)}{pick(edit rng, ["", newline])}{close}{sequel}"

    names = pick(edit rng, ["", "a", "a b", "b a c", "c a", "b' a"])
    made = repair(raw, signature(names), renames_in("b>c b>b'")) catch refusal {
      expect refusal.name == "outside_comment" and (close.size == 1 or sequel.trim() != "")
      continue
    }

    expect code_after(made.text, open, close) == sequel.trim()
  }
}
