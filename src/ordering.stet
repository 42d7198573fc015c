// The third step of a repair, which puts the entries in the signature's order.

import ./outline { Block }
import ./refusal { Refusal }
import ./signature { Real }

// Numbers the names that have an order, which are those that the signature has just once.
pub fn ranks_of(real: [Real]) -> Map<Text, Int> {
  var counts = Map<Text, Int>()
  for parameter in real { counts.increment(parameter.name) }

  var ranks = Map<Text, Int>()
  for name, count in counts {
    if count == 1 { ranks[name] = ranks.size }
  }

  ranks
}

pub fn reorder(take blocks: List<Block>, ranks: Map<Text, Int>) -> List<Block> {
  var placed = with_types_joined(blocks)
  find_leaders(edit placed, ranks)

  // No entry leaves its section, so the sections have to be in order as they are.
  var sorted = placed.filter(block => block.is_entry())
  sorted.sort_by(block => (block.section else 0, block.leader else -1))
  if not sorted.filter_map(block => block.leader).is_sorted() { fail Refusal.changes_section }

  sorted.reverse()
  for edit place in placed {
    if not place.is_entry() { continue }
    var block = sorted.pop() else break
    if block.line == place.line { continue }
    for edit row in block.rows { row.is_fixed = false }

    // It's their indentation that tells a section's items apart, so that stays with the place.
    if place.section is not none { block.rows[0].lead = place.rows[0].lead }
    place = block
  }

  placed
}

// Makes one block of an entry and the separate types that are next to it.
fn with_types_joined(take blocks: List<Block>) -> List<Block> {
  var joined = List<Block>(), between = List<Block>()
  for block in take blocks {
    if block.is_removed or block.is_blank() {
      between.push(block)
    } else if block.owner is not none
        and edit joined.last() is some(above)
        and above.owner == block.owner {
      for gap in between.take() {
        if not gap.is_removed { above.rows.extend(gap.rows) }
      }

      above.rows.extend(block.rows)
      if block.kind is :parameter { above = Block { ..block, rows: above.rows } }
    } else {
      joined.append(between.take())
      joined.push(block)
    }
  }

  joined + between
}

// An entry that has no order follows the last one above it in its section that has.
fn find_leaders(edit blocks: List<Block>, ranks: Map<Text, Int>) {
  var leader: Int? = none
  for edit block in blocks {
    if block.kind is :heading { leader = none }
    if not block.is_entry() { continue }
    own = block.names.filter_map(name => ranks.get(name.spelling))
    for at in 1..own.size {
      if own[at - 1].checked_add(1) != own[at] { fail Refusal.splits_entry }
    }

    leader = own.first() else leader
    block.leader = leader
  }
}
