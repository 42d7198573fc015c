// What's found in a comment before it's assembled into a Doc. A repair works from this too.

import ./code { CodeMap }
import ./comment { Comment }
import ./detect { Candidate }
import ./doc { Convention }
import ./entry { Entry }

pub data Reading { code_map: CodeMap, convention: Convention?, entries: List<Entry> }

pub spec fn Reading.fits(self, comment: Comment) -> Bool {
  @code_map.fits(comment) and every item in @entries { comment.holds(item.content) }
}

// The convention is detected, unless one is `chosen`.
pub fn Reading.new(comment: Comment, chosen: Convention? = none) -> Reading {
  claim result.fits(comment)

  code_map = code.find(comment)
  Candidate { convention, entries } = match chosen {
    some(given) => detect.read_as(comment, code_map, given)
    none => detect.best_candidate(comment, code_map)
  }

  Reading { code_map, convention, entries }
}
