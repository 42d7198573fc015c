// Decides which convention a comment follows, by reading it in each and comparing the results.

import ./code { CodeMap }
import ./comment { Comment }
import ./doc { Convention }
import ./entry { Entry }
import ./fields
import ./sections
import ./tags

pub data Reading { convention: Convention?, entries: List<Entry> }

// A tie goes to the first, whose markers are the least likely to be written by accident.
const preference: [Convention; 3] = [:tags, :fields, :sections]

pub fn read_as(comment: Comment, code_map: CodeMap, convention: Convention) -> Reading {
  from comment

  entries = match convention {
    :tags => tags.read(comment, code_map)
    :sections => sections.read(comment, code_map)
    :fields => fields.read(comment, code_map)
  }

  is_plain_prose = entries.all(item => item.label.is_empty())
  Reading { convention: if is_plain_prose { none } else { convention }, entries }
}

pub fn best_reading(comment: Comment, code_map: CodeMap) -> Reading {
  from comment

  var readings = preference.map(convention => read_as(comment, code_map, convention))
  best =
    readings.find_max_by(reading => evidence(reading.entries)) else panic("there are conventions")
  readings.swap_remove(best)
}

// Parameters count first, then anything else that was understood, and then any marker at all.
fn evidence(entries: [Entry]) -> (Int, Int, Int) {
  (
    entries.count(item => item.role is :parameter | :keyword),
    entries.count(item => not item.label.is_empty() and item.role is not :unknown),
    entries.count(item => not item.label.is_empty()),
  )
}
