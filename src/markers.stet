// What tags and fields have in common: a marker at the start of a line begins an entry.

import ./code { CodeMap }
import ./comment { Comment }
import ./entry { Entry, Role, SeparateType }
import ./fragment { Fragment }

// As in Markdown, text that's indented this far is code or a continuation.
pub const nesting_indent = 4

// Whether a line may hold a marker, given the line of the marker before it.
pub fn may_hold_marker(comment: Comment, code_map: CodeMap, index: Int, previous: Int?) -> Bool {
  proved require code_map.fits(comment) and 0 <= index < comment.lines.size
  proved require if previous is some(head) { comment.has_text_on(head) }

  margin = previous.map(head => comment.lines[head].indent) else comment.first_indent
  not code_map.is_code[index]
    and not code_map.is_under_example[index]
    and comment.lines[index].indent < margin + nesting_indent
}

// Whether a line follows a blank one, and isn't indented under the marker on the line `head`.
pub fn is_set_apart(comment: Comment, head: Int, index: Int) -> Bool {
  require 0 <= head < index < comment.lines.size

  line = comment.lines[index]
  comment.starts_paragraph(index)
    and not line.is_blank()
    and line.indent <= comment.lines[head].indent
}

// Makes the entry for a marker, before its parts are read.
pub fn labeled(role: Role, whole: Fragment, label: Fragment) -> Entry {
  proved require whole.can_cut_at(label.end())
  claim result.content.is_part_of(whole)

  rest = whole.skip(label.end() - whole.start)
  Entry { role, whole, label, content: (rest.strip_prefix(":") else rest).trim() }
}

// Moves each type that has an entry of its own into the entry that it's for, which may come before
// or after it. A type that's for none of them stays as it is.
pub fn attach_types(take entries: List<Entry>) -> List<Entry> {
  claim every item in result { (old entries).any(given => given.content == item.content) }

  var untyped = Map<Text, Deque<Int>>()
  for at, item in entries {
    invariant are_below(untyped, entries.size)

    if item.type_name is none {
      untyped.get_or_insert(subject(item) else continue, Deque()).push_back(at)
    }
  }

  var is_attached = List.filled(entries.size, false)
  for at in 0..entries.size {
    invariant are_below(untyped, entries.size) and entries.size == old entries.size
    invariant every i, item in entries { item.content == (old entries)[i].content }

    if entries[at].role is not :parameter_type | :returned_type | :yielded_type { continue }

    // Only the type would move, so a default beside the name would be lost.
    if entries[at].names.any(name => name.default is not none) { continue }
    about = subject(entries[at]) else continue
    edit waiting = untyped.get(about) else continue
    while waiting.first() is some(first) and entries[first].type_name is not none {
      _ = waiting.pop_front()
    }

    // If a name is repeated, the entry just above has the better claim.
    follows_owner =
      at > 0 and entries[at - 1].type_name is none and subject(entries[at - 1]) == about
    owner = if follows_owner { at - 1 } else { waiting.first() else continue }
    entries[owner].type_name = entries[at].type_name
    name = entries[at].names.first()?.bare
    entries[owner].separate_type = SeparateType { whole: entries[at].whole, name }
    is_attached[at] = true
  }

  var kept = List<Entry>()
  for at, item in take entries {
    if not is_attached[at] { kept.push(item) }
  }

  kept
}

spec fn are_below(places: Map<Text, Deque<Int>>, end: Int) -> Bool {
  every _, waiting in places {
    every at in waiting { 0 <= at < end }
  }
}

// What an entry is about. No parameter's name has angle brackets.
fn subject(item: Entry) -> Text? {
  match item.role {
    :parameter | :keyword | :parameter_type if item.names.size == 1 => item.names[0].bare.text
    :returned | :returned_type => "<returned>"
    :yielded | :yielded_type => "<yielded>"
    else => none
  }
}
