// The second step of a repair, which removes stale and repeated entries.

import ./outline { Block }
import ./page { Page }
import ./refusal { Refusal }
import ./source { Excerpt }

// Marks the entries of some names as removed, with their separate types, and returns them all.
pub fn remove(edit blocks: List<Block>, unwanted: [Excerpt]) -> List<Excerpt> {
  offsets = Set.of(unwanted.map(name => name.span.start.offset))
  var owners = Set<Int>()
  for block in blocks {
    if block.kind is not :parameter { continue }
    count = block.names.count(name => offsets.has(name.offset))
    if count == 0 { continue }
    if count < block.names.size { fail Refusal.splits_entry }
    owners.add(block.line)
  }

  var removed = List<Excerpt>()
  for edit block in blocks {
    block.is_removed = block.owner is some(line) and owners.has(line)
    if block.is_removed and block.whole is some(whole) { removed.push(whole) }
  }

  removed
}

// The lines of each section that has ended up empty, with one blank line beside it.
pub fn emptied_lines(blocks: [Block], page: Page) -> Set<Int> {
  var lines = Set<Int>()
  for section in blocks.chunks_by(block => block.section) {
    first = section.first()?.section else continue
    end = section.last_where(block => block.is_removed)?.end else continue
    if section.any(has_content) { continue }
    for line in first..end { lines.add(line) }
    if page.is_spacer(first - 1) and not lines.has(first - 1) {
      lines.add(first - 1)
    } else if page.is_spacer(end) {
      lines.add(end)
    }
  }

  lines
}

fn has_content(block: Block) -> Bool {
  block.kind is not :heading and not block.is_removed and not block.is_blank()
}
