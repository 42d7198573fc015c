// In a list of parameters that opens with a bullet, only a bullet begins one.

import doccomment { check, parse }
import ./helpers { unknown }
import ./repairing { outcome }

test "a note under the list is no parameter" {
  note = each("Note: it is slow.", "Returns: the sum")
  raw = "/// # Arguments\n///\n/// * `a` - one\n///\n/// {note}"
  expect check(parse(raw), ["a"]).is_clean() and unknown(parse(raw)) == ["Arguments|{note}"]
  expect outcome(raw, "a b") == "/// # Arguments\n///\n/// * `a` - one\n/// * `b`\n///\n/// {note}"
}
