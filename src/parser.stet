// Runs the stages that turn a raw comment into a Doc.

import ./assemble { assemble }
import ./comment { Comment }
import ./doc { Convention, Doc }
import ./reading { Reading }

// The convention is detected, unless one is `chosen`.
pub fn parse(raw: Str, chosen: Convention? = none) -> Doc {
  comment = Comment(raw)
  assemble(comment, Reading(comment, chosen))
}
