// Finds the edits that turn a comment's lines into new ones.

import json { Json }
import ./comment { Comment }
import ./compare
import ./fragment { Fragment }
import ./source { Span }

// `span` is in the original comment, whatever edits come before it.
pub data Edit { span: Span, replacement: Text }

pub Edit is Json

// `origin` is the index of the line that it was. A fixed one hasn't moved, and others move past it.
pub data NewLine { text: Text, origin: Int?, is_fixed: Bool }

// The offsets are in the raw comment.
pub data Change { start: Int, end: Int, replacement: Text }

// A part of a line, with the changes that are within it. They're in order.
pub fn in_fragment(changes: [Change], part: Fragment) -> Text {
  var text = "", rest = part
  for change in within(changes, part) {
    text.add(rest.cut_at(change.start).0.text)
    text.add(change.replacement)
    rest = rest.cut_at(change.end).1
  }

  text + rest.text
}

pub fn within(changes: [Change], part: Fragment) -> [Change] {
  from changes

  later = changes[changes.partition_point(it => it.start < part.start)..]
  later[..later.partition_point(it => it.end <= part.end())]
}

// `old_lines` leave out their line ends.
pub fn compare_lines(old_lines: [Fragment], new_lines: [NewLine], line_end: Str) -> List<Change> {
  require not old_lines.is_empty()

  var changes = List<Change>(), pending = List<Str>(), done = 0
  origins = untouched(old_lines, new_lines)
  for at, origin in origins {
    index = origin else {
      pending.push(new_lines[at].text)
      continue
    }

    if index > done or not pending.is_empty() {
      replacement = pending.map(line => line + line_end).join("")
      changes.push(Change {
        start: old_lines[done].start,
        end: old_lines[index].start,
        replacement,
      })
    }

    pending.clear()
    done = index + 1
  }

  // The last line has no line end, so a change there begins with that of the line above.
  end = old_lines[old_lines.size - 1].end()
  if done == 0 {
    changes.push(Change { start: old_lines[0].start, end, replacement: pending.join(line_end) })
  } else if done < old_lines.size or not pending.is_empty() {
    replacement = pending.map(line => line_end + line).join("")
    changes.push(Change { start: old_lines[done - 1].end(), end, replacement })
  }

  changes
}

// For each new line that needs no edit, the old line that it is. Of the lines that have moved
// between two fixed ones, as many as possible are left alone.
fn untouched(old_lines: [Fragment], new_lines: [NewLine]) -> List<Int?> {
  claim result.size == new_lines.size
  claim every origin in result {
    if origin is some(index) { 0 <= index < old_lines.size }
  }

  claim compare.all_rise(result)

  var has_crossed = List.filled(new_lines.size, false), above = 0, below = old_lines.size
  for at, line in new_lines {
    index = line.origin else continue
    if line.is_fixed { above = index } else if index < above { has_crossed[at] = true }
  }

  for at, line in reverse new_lines {
    index = line.origin else continue
    if line.is_fixed { below = index } else if index > below { has_crossed[at] = true }
  }

  origins = List.filled_by(new_lines.size, at => {
    index = try new_lines[at].origin
    is_same = old_lines.get(index)?.text == new_lines[at].text
    if is_same and not has_crossed[at] { some(index) } else { none }
  })

  is_moved = compare.fewest_to_move(origins)
  List.filled_by(origins.size, at => if is_moved[at] { none } else { origins[at] })
}

// Whether some edits are in order, don't overlap, and turn the raw comment into a text.
pub spec fn make(raw: Str, edits: [Edit], text: Str) -> Bool {
  are_in_order(edits)
    and end_of(edits) <= raw.size
    and text.bytes == made_by(raw, edits) + raw.bytes[end_of(edits)..]
}

spec fn are_in_order(edits: [Edit]) -> Bool {
  end_of(edits) >= 0 and every at, it in edits {
    0 <= end_of(edits[..at]) <= it.span.start.offset <= it.span.end.offset
  }
}

spec fn end_of(edits: [Edit]) -> Int { edits.last()?.span.end.offset else 0 }

// The text up to the end of the last edit.
spec fn made_by(raw: [u8], edits: [Edit]) -> [u8] {
  last = edits.last() else return []
  earlier = edits[..edits.size - 1]
  kept = raw.slice(end_of(earlier), last.span.start.offset) else []
  made_by(raw, earlier) + kept + last.replacement.bytes
}

// Makes the changes, which are in order. Each edit leaves out the words that stay at its ends.
pub fn apply(raw: Str, comment: Comment, changes: [Change]) -> (Text, List<Edit>) {
  claim make(raw, result.1, result.0)

  var text = "", edits = List<Edit>(), rest = Fragment { text: raw, start: 0 }
  for change in changes {
    invariant rest.start == end_of(edits)
      and rest.start <= raw.size
      and rest.text.bytes == raw.bytes[rest.start..]
    invariant are_in_order(edits) and text.bytes == made_by(raw, edits)

    lines = rest.cut_at(change.end).0.cut_at(change.start).1
    (replaced, replacement) = without_shared_words(lines, change.replacement)
    if replaced.text == replacement { continue }
    text.add(rest.before(replaced.start - rest.start).text)
    text.add(replacement)
    edits.push(Edit { span: comment.span(replaced), replacement })
    rest = rest.skip(replaced.end() - rest.start)
  }

  text.add(rest.text)
  (text, edits)
}

// This never cuts between CR and LF.
fn without_shared_words(before: Fragment, after: Str) -> (Fragment, Str) {
  claim result.0.is_part_of(before)

  head = shared_head(before.text, after).trim_suffix("\r")
  replaced = before.skip(head.size)
  replacement = after[head.size..]
  tail = shared_tail(replaced.text, replacement)
  (replaced.before(replaced.text.size - tail.size), replacement[..replacement.size - tail.size])
}

fn shared_head(before: Str, after: Str) -> Str {
  head = before.common_prefix(after)
  if is_break(before.get(head.size)) and is_break(after.get(head.size)) { return head }
  space = head.bytes.find_last_where(byte => byte.is_space()) else return ""
  head[..space + 1]
}

fn shared_tail(before: Str, after: Str) -> Str {
  tail = before.common_suffix(after)
  (left, right) = (before.get(before.size - tail.size - 1), after.get(after.size - tail.size - 1))
  if left == '\r' or right == '\r' { return tail.trim_prefix("\n") }
  if is_break(left) and is_break(right) { return tail }
  tail[tail.bytes.find_where(byte => byte.is_space()) else tail.size..]
}

fn is_break(neighbor: u8?) -> Bool { neighbor.map(byte => byte.is_space()) else true }
