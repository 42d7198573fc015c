// A ruler of dashes or equals signs above or below a comment's text is decoration.

import doccomment { parse }
import random
import ./decorations { Decoration }
import ./dialects { SampleDialect, pick, write_parameter }
import ./helpers { description, parameters, unknown }
import ./repairing { against_a, outcome }

test "a ruler is in no text, and stays at its end of the comment" {
  raw = "//--------\n// Adds.\n// @param b two\n// @param a one\n//--------"
  expect parse(raw).summary?.text == "Adds." and parameters(parse(raw)) == ["b||two", "a||one"]
  expect outcome(raw, "a b c")
    == "//--------\n// Adds.\n// @param a one\n// @param b two\n// @param c\n//--------"
  expect parse("// ========\n// Adds.\n// ========").summary?.text == "Adds."
}

test "a new list uses the blank line above a ruler" {
  expect outcome("# Adds.\n#\n#====", "a") == "# Adds.\n#\n# @param a\n#===="
}

test "the underline of a known heading is no ruler" {
  raw = each("# Adds.\n#\n# Parameters", "# Adds.\n# Parameters", "# ----\n# parameters")
    + "\n# ----------"
  expect outcome(raw, "a") == raw + "\n# a"
}

test "a wrapped word that's also a title doesn't take the ruler with it" {
  expect outcome("// @param b two\n// @param a how many\n// arguments\n//----", "a b")
    == "// @param a how many\n// arguments\n// @param b two\n//----"
}

fn summary(raw: Str) -> Text { parse(raw).summary?.text else "" }

test summary {
  "// Adds\n// ===="                            => "Adds"
  "// ---\n// Adds.\n// ==="                    => "---\nAdds.\n==="
  "// ----\n// ----\n// Adds.\n// ----\n// So." => "----\nAdds.\n----\nSo."
  "// ---- Adds. ----"                          => "---- Adds. ----"
  "----\nAdds."                                 => "----\nAdds."
  "'''\n----\nAdds.\n'''"                       => "----\nAdds."
}

// A comment that has only rulers gets its list below the first.
test against_a {
  "//----"                     => "//----\n// @param a"
  "# ====\n#\n# ===="          => "# ====\n# @param a\n#\n# ===="
  "--====\n--===="             => "--====\n-- @param a\n--===="
  "-- ----"                    => "-- ----\n-- @param a"
  "/* ---- */"                 => "/* ----\n * @param a\n */"
  "/*\n ----*/"                => "/*\n * @param a\n ----*/"
  "/**\n * ----\n * ----\n */" => "/**\n * ----\n * @param a\n * ----\n */"

  // A ruler only counts here if it's behind the gutter that the new lines get.
  "#\n##----"                  => "# @param a\n##----"
  "/**< ----\n * ----\n */"    => "!breaks_rule"

  // Where the marker is made of dashes, it runs together with a ruler.
  "--\n------"                 => "--\n------\n-- @param a"
  "--=-=="                     => "!breaks_rule"
}

test "a repair is refused if a ruler would become an underline, or text a ruler" {
  expect outcome("# Adds.\n#\n# Returns\n# @param a\n# ----", "") == "!breaks_rule"
  expect outcome("# Adds.\n# ----\n# @param a", "") == "!breaks_rule"
}

fn lines_of(text: Str) -> List<Text> { text.lines().map(line => copy line.trim_end()) }

test "between rulers, a text is read and repaired as it is without them" (seed: u64) {
  var rng = random.new(seed)
  for dialect in SampleDialect.all {
    listed = ["b", "a"].map(name => write_parameter(dialect, name, "int", "one\ntwo"))
    list = dialect.heading + listed.join("\n")
    text = "Adds." + pick(edit rng, ["", "\n\n{list}", "\n\nMore\nso.\n\n{list}"])
    names = pick(edit rng, ["", "a", "b", "a b", "c b a", "a b *args"])

    style = Decoration.draw(edit rng, :rulers)
    ruler = pick(edit rng, ["-", "="]).repeat(4 + rng.below(8))
    raw = style.around(text).replace("¤", ruler)
    (doc, plain) = (parse(raw), parse(text))
    expect doc.summary?.text == "Adds." and description(doc) == description(plain)
    expect parameters(doc) == parameters(plain) and unknown(doc) == []
    expect lines_of(outcome(raw, names, "b>c"))
      == lines_of(style.around(outcome(text, names, "b>c")).replace("¤", ruler))
  }
}
