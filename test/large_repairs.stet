// Repairs each of the hostile comments. This is a script of its own to keep each under a minute.

import doccomment { Rename }
import ./large { hostile_comments, mend }

fn main() {
  for raw in hostile_comments() {
    _ = mend(raw, ["w", "x"], [Rename { old_name: "y", new_name: "w" }])
  }
}
