// In a list of parameters that opens with a bullet, only a bullet begins one.

import doccomment { check, parse }
import random
import ./decorations { Decoration }
import ./dialects { pick }
import ./helpers { parameters, unknown }
import ./repairing { outcome }

test "a note under the list is no parameter" {
  note = each("Note: it is slow.", "Returns: the sum")
  raw = "/// # Arguments\n///\n/// * `a` - one\n///\n/// {note}"
  expect check(parse(raw), ["a"]).is_clean() and unknown(parse(raw)) == ["Arguments|{note}"]
  expect outcome(raw, "a b") == "/// # Arguments\n///\n/// * `a` - one\n/// * `b`\n///\n/// {note}"
}

test "a repair is refused if the note would open the list, and so pass for a parameter" {
  raw = "# Arguments\n\n* `a` - one\n\nNote: it is slow."
  expect outcome(raw, "") == "!breaks_rule"
  expect outcome(raw, "b") == "# Arguments\n\n* `b`\n\nNote: it is slow."
}

// Each is a heading, its title, and the indentation of its items.
const headings: List<(Text, Text, Text)> = [
  ("# Arguments\n", "Arguments", ""),
  ("## Keyword Args", "Keyword Args", ""),
  ("Parameters\n---", "Parameters", ""),
  ("Args:", "Args", "  "),
]

const beginnings: List<Text> = ["Caution", "a", "`b`", "**Tip**", "*args", "x, y", "größe", "It is"]
const endings: List<Text> = ["", ":", ": slow.", " - slow.", " (int): slow.", " : int", " slow."]

test "the parameters are just the bullets, and any other paragraph stays" (seed: u64) {
  var rng = random.new(seed)
  (heading, title, lead) = headings[rng.below(headings.size)]
  bullet = pick(edit rng, ["*", "-", "+"])
  var template = "Adds.\n\n{heading}", notes = List<Text>()
  for place in 0..3 {
    template.add("\n{lead}{bullet} %{place}")
    for _ in 0..rng.below(3) {
      note = pick(edit rng, beginnings) + pick(edit rng, endings)
      template.add("\n\n{lead}{note}")
      notes.push("{title}|{note}")
    }
  }

  style = Decoration.draw(edit rng)
  raw = style.around(template.replace("%", "p"))
  expect parameters(parse(raw)) == ["p0||", "p1||", "p2||"] and unknown(parse(raw)) == notes
  expect outcome(raw, "p2 p1 p0")
    == style.around(template.replace("%0", "p2").replace("%2", "p0").replace("%", "p"))
}
