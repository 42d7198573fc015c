// Runs the stages that turn a raw comment into a Doc.

import ./assemble { assemble }
import ./code
import ./comment { Comment }
import ./detect
import ./doc { Convention, Doc }

pub fn parse(raw: Str) -> Doc {
  comment = Comment(raw)
  code_map = code.find(comment)
  reading = detect.best_reading(comment, code_map)
  assemble(comment, code_map, reading.convention, reading.entries)
}

pub fn parse_as(raw: Str, convention: Convention) -> Doc {
  comment = Comment(raw)
  code_map = code.find(comment)
  reading = detect.read_as(comment, code_map, convention)
  assemble(comment, code_map, reading.convention, reading.entries)
}
