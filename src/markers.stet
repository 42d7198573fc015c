// What tags and fields have in common: a marker at the start of a line begins an entry.

import ./code { CodeMap }
import ./comment { Comment }

// As in Markdown, text that's indented this far is code or a continuation.
pub const nesting_indent = 4

// Whether a line may hold a marker, given the line of the marker before it.
pub fn may_hold_marker(comment: Comment, code_map: CodeMap, index: Int, previous: Int?) -> Bool {
  margin = previous.map(head => comment.lines[head].indent) else 0
  not code_map.is_code[index] and comment.lines[index].indent < margin + nesting_indent
}
