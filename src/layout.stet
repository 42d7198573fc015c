// Puts a comment's blocks together again.

import ./outline { Block }
import ./page { Page, Row }
import ./removal

// Which blocks get a blank line above them, if the line above is no longer the one that they had.
// Without it, text may run on from its new neighbor.
type Spacing = nowhere | above_text | everywhere

table is_spaced(spacing: Spacing, is_text: Bool) -> Bool {
  :nowhere    | _     => false
  :above_text | false => false
  _           | _     => true
}

// Offers each way to lay out each draft, until `accept` has an answer. The plainest way comes
// first, and is nearly always taken.
pub inline fn first_accepted<T: Owned>(
  drafts: [List<Block>],
  page: Page,
  accept: fn([Row]) -> T?,
) -> T? {
  for draft in drafts {
    emptied = removal.emptied_lines(draft, page)
    for spacing in Spacing.all {
      rows = join(draft, emptied, spacing)
      return accept(rows) else accept(below_opening(rows)) else continue
    }
  }

  none
}

// This leaves out the blocks that were removed, and the rows of `dropped_lines`.
fn join(blocks: [Block], dropped_lines: Set<Int>, spacing: Spacing) -> List<Row> {
  var rows = List<Row>(), above: Row? = none, is_under_heading = false
  for block in blocks {
    if block.is_removed { continue }
    kept = block.rows.filter(row => not (row.origin is some(line) and dropped_lines.has(line)))
    first = kept.first() else continue
    is_text = block.kind is :text or (block.kind is :heading and block.role is none)
    if is_under_heading and edit rows.last() is some(heading) {
      if not put_beside(edit heading, first) { rows.push(first) }
    } else {
      if is_spaced(spacing, is_text) and above is some(last) and is_seam(last, first) {
        rows.push(Row.blank(first.lead))
      }

      rows.push(first)
    }

    rows.extend(kept[1..])
    above = kept.last()
    is_under_heading = block.kind is :heading
  }

  rows
}

// An entry that was beside its heading stays there, and so does one that takes its place. Only such
// a heading ends in white space.
fn put_beside(edit heading: Row, item: Row) -> Bool {
  title_size = heading.text.trim_end().size
  if title_size == heading.text.size { return false }
  if item.is_fixed and item.origin != heading.origin {
    heading.text.truncate(title_size)
    return false
  }

  heading.text.add(item.text)
  heading.trail = item.trail
  true
}

// Whether two lines of text have only now come together.
fn is_seam(above: Row, below: Row) -> Bool {
  were_neighbors = above.origin is some(a) and below.origin is some(b) and a < b and a + 1 == b
  not were_neighbors and not above.is_blank() and not below.is_blank()
}

// Moves the text off the opening line. There it doesn't count toward the margin, which is then lost
// with the last of the other lines that stood at it.
fn below_opening(rows: [Row]) -> List<Row> {
  if rows.first()?.is_blank() == false { [Row.blank("")] + rows } else { copy rows }
}
