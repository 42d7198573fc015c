// Compares the names that are documented with the real ones.

pub type Verdict = fine | repeated | stale | out_of_order

pub fn missing(documented: [Text], real: [Text]) -> List<Text> {
  claim result == real.filter(name => not documented.has(name))

  known = Set.of(documented)
  real.filter(name => not known.has(name))
}

// Whether this is the first mention of a real parameter. Only those have an order to keep.
spec fn has_order(documented: [Text], real: [Text], at: Int) -> Bool {
  0 <= at < documented.size
    and real.has(documented[at])
    and not documented[..at].has(documented[at])
}

spec fn precedes(real: [Text], first: Text, second: Text) -> Bool {
  real.find(first) is some(a) and real.find(second) is some(b) and a < b
}

// Returns a verdict on each documented name.
pub fn judge(documented: [Text], real: [Text]) -> List<Verdict> {
  claim result.size == documented.size
  claim every at, name in documented { (result[at] is :repeated) == documented[..at].has(name) }
  claim every at, name in documented {
    (result[at] is :stale) == (not real.has(name) and not documented[..at].has(name))
  }

  // The names that pass are in the signature's order.
  claim every j in 0..documented.size {
    every i in 0..j {
      if result[i] is :fine and result[j] is :fine { precedes(real, documented[i], documented[j]) }
    }
  }

  // Nothing is out of order unless two names really are the wrong way round.
  spec is_in_order = every j in 0..documented.size {
    every i in 0..j {
      if has_order(documented, real, i) and has_order(documented, real, j) {
        precedes(real, documented[i], documented[j])
      }
    }
  }

  claim if is_in_order {
    every verdict in result { verdict is not :out_of_order }
  }

  first_mentions = first_places(documented)
  real_places = first_places(real)
  ranks = List.filled_by(documented.size, at => {
    if first_mentions.get(documented[at]) == at { real_places.get(documented[at]) } else { none }
  })

  is_in_place = longest_rise(ranks)
  List.filled_by(documented.size, at => {
    if first_mentions.get(documented[at]) != at { return Verdict.repeated }
    if ranks[at] is none { :stale } else if is_in_place[at] { :fine } else { :out_of_order }
  })
}

fn first_places(names: [Text]) -> Map<Text, Int> {
  claim every name: Text { result.get(name) == names.find(name) }

  var places = Map<Text, Int>()
  for at, name in names {
    invariant every other: Text { places.get(other) == names[..at].find(other) }

    if not places.has(name) { places[name] = at }
  }

  places
}

spec fn are_rising(first: Int?, second: Int?) -> Bool {
  if first is some(a) and second is some(b) { a < b } else { true }
}

spec fn all_rise(ranks: [Int?]) -> Bool {
  every j in 0..ranks.size {
    every i in 0..j { are_rising(ranks[i], ranks[j]) }
  }
}

fn is_rising(ranks: [Int?]) -> Bool {
  claim result == all_rise(ranks)

  var last: Int? = none
  for rank in ranks {
    if rank is none { continue }
    if last is some(top) and rank is some(next) and next <= top { return false }
    last = rank
  }

  true
}

// Marks a longest increasing subsequence, so that one name that has moved doesn't put the blame on
// all those that it passed. The mark of an absent rank means nothing.
fn longest_rise(ranks: [Int?]) -> List<Bool> {
  claim result.size == ranks.size
  claim every j in 0..ranks.size {
    every i in 0..j {
      if result[i] and result[j] { are_rising(ranks[i], ranks[j]) }
    }
  }

  claim if all_rise(ranks) {
    every is_marked in result { is_marked }
  }

  if is_rising(ranks) { return List.filled(ranks.size, true) }
  lengths = rise_lengths(ranks)
  var is_marked = List.filled(ranks.size, false)
  var wanted = lengths.max() else 0
  var ceiling = Int.max_value()
  for at in reverse 0..ranks.size {
    invariant every j in 0..ranks.size {
      if is_marked[j] { j >= at and ranks[j] is some(later) and ceiling <= later }
    }

    rank = ranks[at] else continue
    if lengths[at] == wanted and rank < ceiling {
      is_marked[at] = true
      ceiling = rank
      wanted -= 1
    }
  }

  is_marked
}

// The length of the longest increasing subsequence that ends at each rank, by patience sorting.
fn rise_lengths(ranks: [Int?]) -> List<Int> {
  var lowest_ends = List<Int>()
  ranks.map(item => {
    rank = item else return 0
    shorter = lowest_ends.partition_point(end => end < rank)
    if shorter == lowest_ends.size { lowest_ends.push(rank) } else { lowest_ends[shorter] = rank }
    shorter + 1
  })
}

// A comment that lists just the signature's parameters, in its order, gets no complaint.
pub proof fn a_correct_comment_passes(names: [Text]) {
  require every at, name in names { not names[..at].has(name) }

  claim missing(names, names).is_empty()
  claim every verdict in judge(names, names) { verdict is :fine }
}
