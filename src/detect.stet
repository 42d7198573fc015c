// Decides which convention a comment follows, by reading it in each and comparing the results.

import ./code { CodeMap }
import ./comment { Comment }
import ./doc { Convention }
import ./entry { Entry }
import ./fields { Field }
import ./fragment { Fragment }
import ./markers
import ./sections
import ./tags { Tag }

pub data Candidate { convention: Convention?, entries: List<Entry> }

// A tie goes to the first, whose markers are the least likely to be written by accident.
const preference: [Convention; 3] = [:tags, :fields, :sections]

pub fn read_as(comment: Comment, code_map: CodeMap, convention: Convention) -> Candidate {
  from comment
  proved require code_map.fits(comment)
  claim every item in result.entries { comment.holds(item.content) }

  entries = match convention {
    :tags => markers.read<Tag>(comment, code_map)
    :sections => sections.read(comment, code_map)
    :fields => markers.read<Field>(comment, code_map)
  }

  is_plain_prose = entries.all(item => item.label.is_empty())
  Candidate { convention: if is_plain_prose { none } else { convention }, entries }
}

pub fn best_candidate(comment: Comment, code_map: CodeMap) -> Candidate {
  from comment
  proved require code_map.fits(comment)
  claim every item in result.entries { comment.holds(item.content) }

  var candidates = preference.map(convention => read_as(comment, code_map, convention))
  var is_example = List.filled(comment.lines.size, false)
  for candidate in candidates {
    for example in examples_in(candidate.entries) {
      for index in comment.line_at(example.start)..=comment.line_at(example.end()) {
        if comment.lines[index].start >= example.start { is_example[index] = true }
      }
    }
  }

  best = candidates.find_max_by(candidate => evidence(comment, candidate.entries, is_example))
    else panic("there are conventions")

  candidates.swap_remove(best)
}

// A candidate that has found parameters is trusted to know where its examples end.
fn examples_in(entries: [Entry]) -> List<Fragment> {
  has_parameters = entries.any(item => item.role is :parameter | :keyword)
  entries.filter_map(item => {
    if item.role is :example and has_parameters { item.content } else { item.surely_example }
  })
}

// Parameters count first, then anything else that was understood, and then any marker at all. What
// stands in an example doesn't count.
fn evidence(comment: Comment, entries: [Entry], is_example: [Bool]) -> (Int, Int, Int) {
  require is_example.size == comment.lines.size

  roles = entries.filter_map(item => {
    if item.label.is_empty() or is_example[comment.line_at(item.label.start)] {
      none
    } else {
      some(item.role)
    }
  })

  (
    roles.count(role => role is :parameter | :keyword),
    roles.count(role => role is not :unknown),
    roles.size,
  )
}
