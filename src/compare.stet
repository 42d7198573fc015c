// Compares the names that are documented with the real ones.

pub type Verdict = fine | repeated | stale | out_of_order

pub fn missing(documented: [Text], real: [Text]) -> List<Text> {
  claim result == missing_before(documented, real, real.size)

  var known = Set.of(documented), names = List<Text>()
  for at, name in real {
    invariant names == missing_before(documented, real, at)
    invariant every other: Text {
      known.has(other) == (documented.has(other) or real[..at].has(other))
    }

    if known.has(name) { continue }
    known.add(name)
    names.push(name)
  }

  names
}

// Each name in `real[..end]` that isn't documented, once and at its first place.
pub spec fn missing_before(documented: [Text], real: [Text], end: Int) -> [Text] {
  require 0 <= end <= real.size

  range_list(0, end)
    .filter(at => not documented.has(real[at]) and not real[..at].has(real[at]))
    .map(at => real[at])
}

// Whether this is where a name is first documented, and the signature has it just once. Only those
// have an order to keep.
pub spec fn has_order(documented: [Text], real: [Text], at: Int) -> Bool {
  0 <= at < documented.size
    and real.count_of(documented[at]) == 1
    and not documented[..at].has(documented[at])
}

spec fn precedes(real: [Text], first: Text, second: Text) -> Bool {
  real.find(first) is some(a) and real.find(second) is some(b) and a < b
}

// Whether the names that aren't marked as moved are in the signature's order.
pub spec fn explains_order(documented: [Text], real: [Text], is_moved: [Bool]) -> Bool {
  is_moved.size == documented.size and every j in 0..documented.size {
    every i in 0..j {
      if has_order(documented, real, i) and has_order(documented, real, j) {
        is_moved[i] or is_moved[j] or precedes(real, documented[i], documented[j])
      }
    }
  }
}

// Returns a verdict on each documented name.
pub fn judge(documented: [Text], real: [Text]) -> List<Verdict> {
  claim result.size == documented.size
  claim every at, name in documented {
    (result[at] is :repeated)
      == (documented[..at].has(name) and documented[..at].count_of(name) >= real.count_of(name))
  }

  claim every at, name in documented {
    (result[at] is :stale) == (not real.has(name) and not documented[..at].has(name))
  }

  // Only names that have an order can break it, and those that pass are in the signature's order.
  claim every at, verdict in result {
    verdict is not :out_of_order or has_order(documented, real, at)
  }

  claim every j in 0..documented.size {
    every i in 0..j {
      if has_order(documented, real, i) and has_order(documented, real, j) {
        result[i] is :out_of_order
          or result[j] is :out_of_order
          or precedes(real, documented[i], documented[j])
      }
    }
  }

  // Nothing is out of order unless two names really are the wrong way round.
  spec is_in_order = every j in 0..documented.size {
    every i in 0..j {
      if has_order(documented, real, i) and has_order(documented, real, j) {
        precedes(real, documented[i], documented[j])
      }
    }
  }

  claim if is_in_order {
    every verdict in result { verdict is not :out_of_order }
  }

  // No fewer names would explain the difference.
  claim every other: List<Bool> {
    if explains_order(documented, real, other) {
      result.count_of(:out_of_order) <= other.count_of(true)
    }
  }

  earlier = earlier_counts(documented)
  real_counts = counts(real)
  times_real = documented.map(name => real_counts.get(name) else 0)
  real_places = first_places(real)
  ranks = List.filled_by(documented.size, at => {
    if earlier[at] == 0 and times_real[at] == 1 { real_places.get(documented[at]) } else { none }
  })

  prove every at, rank in ranks {
    rank == if has_order(documented, real, at) { real.find(documented[at]) } else { none }
  }

  prove every other: List<Bool> {
    if explains_order(documented, real, other) { others_rise(ranks, other) }
  }

  is_moved = fewest_to_move(ranks)
  verdicts = List.filled_by(documented.size, at => {
    if earlier[at] >= max(times_real[at], 1) { return Verdict.repeated }
    if times_real[at] == 0 { :stale } else if is_moved[at] { :out_of_order } else { :fine }
  })

  prove every at, verdict in verdicts { (verdict is :out_of_order) == is_moved[at] }
  prove verdicts.count_of(:out_of_order) == is_moved.count_of(true)
  verdicts
}

fn counts(names: [Text]) -> Map<Text, Int> {
  claim every name: Text { (result.get(name) else 0) == names.count_of(name) }

  var seen = Map<Text, Int>()
  for name in names { seen.increment(name) }

  seen
}

// How many times each name has come before.
fn earlier_counts(names: [Text]) -> List<Int> {
  claim result.size == names.size
  claim every at, name in names { result[at] == names[..at].count_of(name) }

  var seen = Map<Text, Int>(), earlier = List<Int>()
  for at, name in names {
    invariant every other: Text { (seen.get(other) else 0) == names[..at].count_of(other) }

    earlier.push(seen.get(name) else 0)
    seen.increment(name)
  }

  earlier
}

fn first_places(names: [Text]) -> Map<Text, Int> {
  claim every name: Text { result.get(name) == names.find(name) }

  var places = Map<Text, Int>()
  for at, name in names {
    invariant every other: Text { places.get(other) == names[..at].find(other) }

    if not places.has(name) { places[name] = at }
  }

  places
}

spec fn are_rising(first: Int?, second: Int?) -> Bool {
  if first is some(a) and second is some(b) { a < b } else { true }
}

pub spec fn all_rise(ranks: [Int?]) -> Bool {
  every j in 0..ranks.size {
    every i in 0..j { are_rising(ranks[i], ranks[j]) }
  }
}

fn is_rising(ranks: [Int?]) -> Bool {
  claim result == all_rise(ranks)

  var last: Int? = none
  for rank in ranks {
    if rank is none { continue }
    if last is some(top) and rank is some(next) and next <= top { return false }
    last = rank
  }

  true
}

spec fn others_rise(ranks: [Int?], is_moved: [Bool]) -> Bool {
  is_moved.size == ranks.size and every j in 0..ranks.size {
    every i in 0..j { is_moved[i] or is_moved[j] or are_rising(ranks[i], ranks[j]) }
  }
}

// Marks the ranks that a longest increasing subsequence leaves out, so that one name that has moved
// doesn't put the blame on all those that it passed.
pub fn fewest_to_move(ranks: [Int?]) -> List<Bool> {
  claim others_rise(ranks, result)
  claim every at, rank in ranks { rank is not none or not result[at] }
  claim every other: List<Bool> {
    if others_rise(ranks, other) { result.count_of(true) <= other.count_of(true) }
  }

  claim if all_rise(ranks) {
    every is_moved in result { not is_moved }
  }

  if is_rising(ranks) { return List.filled(ranks.size, false) }
  lengths = rise_lengths(ranks)
  longest = lengths.max() else 0
  spec least = ranks.count(rank => rank is not none) - longest
  prove every other: List<Bool> {
    if others_rise(ranks, other) { least <= other.count_of(true) }
  } by {
    no_rise_is_longer(ranks, lengths, other, ranks.size, longest)
  }

  var is_moved = ranks.map(rank => rank is not none), wanted = longest, ceiling: Int? = none
  for at in reverse 0..ranks.size {
    invariant wanted >= 0 and is_moved.count_of(true) == least + wanted
    invariant every j, rank in ranks {
      if rank is none {
        not is_moved[j]
      } else {
        is_moved[j] or (j >= at and (ceiling == rank or is_below(ceiling, rank)))
      }
    }

    // Each rank that stays is below those that stayed before it was reached.
    invariant others_rise(ranks, is_moved)

    // The subsequence can still be finished.
    invariant wanted == 0
      or any i in 0..at { lengths[i] == wanted and are_rising(ranks[i], ceiling) }

    rank = ranks[at] else continue
    if lengths[at] != wanted or (ceiling is some(later) and later <= rank) { continue }
    is_moved[at] = false
    ceiling = rank
    wanted -= 1
  }

  is_moved
}

spec fn is_below(first: Int?, second: Int?) -> Bool {
  first is some(a) and second is some(b) and a < b
}

// Whether the length at each rank is more than that at any lower rank before it.
spec fn grow_with(lengths: [Int], ranks: [Int?]) -> Bool {
  lengths.size <= ranks.size and every j, length in lengths {
    length >= 0 and (length == 0) == (ranks[j] is none) and every i in 0..j {
      if is_below(ranks[i], ranks[j]) { lengths[i] < length }
    }
  }
}

// The length of the longest increasing subsequence that ends at each rank, by patience sorting.
fn rise_lengths(ranks: [Int?]) -> List<Int> {
  claim result.size == ranks.size and grow_with(result, ranks)
  claim every j, length in result {
    length <= 1 or any i in 0..j { result[i] == length - 1 and is_below(ranks[i], ranks[j]) }
  }

  var lengths = List<Int>(), lowest_ends = List<Int>()
  for at, item in ranks {
    invariant lengths.size == at and grow_with(lengths, ranks)
    invariant every j in 0..lowest_ends.size {
      every i in 0..j { lowest_ends[i] < lowest_ends[j] }
    }

    invariant every i, length in lengths {
      if ranks[i] is some(rank) { lowest_ends.get(length - 1) is some(end) and end <= rank }
    }

    // Each of these really ends a subsequence of its length.
    invariant every shorter, end in lowest_ends {
      any i in 0..at { lengths[i] == shorter + 1 and ranks[i] == end }
    }

    rank = item else {
      lengths.push(0)
      continue
    }

    shorter = lowest_ends.partition_point(end => end < rank)
    if shorter == lowest_ends.size { lowest_ends.push(rank) } else { lowest_ends[shorter] = rank }
    lengths.push(shorter + 1)
  }

  lengths
}

// The lengths grow along the ranks that stay, so no more of those can stay than the greatest
// length.
proof fn no_rise_is_longer(ranks: [Int?], lengths: [Int], is_moved: [Bool], end: Int, limit: Int) {
  require lengths.size == ranks.size, grow_with(lengths, ranks), others_rise(ranks, is_moved)
  require 0 <= end <= ranks.size, limit >= 0
  require every i in 0..end { is_moved[i] or lengths[i] <= limit }
  decreases end

  claim ranks[..end].count(rank => rank is not none) - limit <= is_moved[..end].count_of(true)

  if end > 0 {
    stays = ranks[end - 1] is not none and not is_moved[end - 1]
    no_rise_is_longer(ranks, lengths, is_moved, end - 1, if stays { limit - 1 } else { limit })
  }
}
