// What tags and fields have in common: a marker at the start of a line begins an entry.

import ./array_names
import ./code { CodeMap }
import ./comment { Comment, find_line }
import ./entry { Entry, Role, SeparateType }
import ./fragment { Fragment }

// As in Markdown, text that's indented this far is code or a continuation.
pub const nesting_indent = 4

// Where an entry ends, if no other marker comes first. The paragraph or the marked code has to
// follow a blank line, and not be indented under the marker.
pub type Ending = at_next_marker | at_paragraph | at_paragraph_or_code

// All that tags and fields do differently.
internal trait Marker {
  spec is_in(self, comment: Comment) -> Bool

  // The marker that begins a line, given the one before it.
  on_line(comment: Comment, index: Int, previous: Self?) -> Self?
    from comment
    require 0 <= index < comment.lines.size
    proved require if previous is some(above) { above.is_in(comment) }
    claim if result is some(marker) {
      marker.is_in(comment) and marker.line_index() == index and comment.has_text_on(index)
    }

  line_index(self) -> Int

  ending(self, comment: Comment) -> Ending
    proved require @is_in(comment)

  // Reads the entry, whose last line is the one before `end`.
  entry(take self, comment: Comment, end: Int) -> Entry
    proved require @is_in(comment) and @line_index() < end <= comment.lines.size
    claim comment.holds(result.content)
}

// This isn't `pub`, since its guards would then have to hold for any importer's Marker.
internal fn read<M: Marker + Copy>(comment: Comment, code_map: CodeMap) -> List<Entry> {
  from comment
  proved require code_map.fits(comment)
  claim every item in result { comment.holds(item.content) }

  found = find_all<M>(comment, code_map)
  var entries = List<Entry>(), done = 0
  for at, marker in found {
    line = marker.line_index()
    next = found.get(at + 1)?.line_index() else comment.lines.size
    if done < line { entries.push(Entry.prose(comment.passage(done, line))) }
    done = end_of(comment, code_map, line, next, marker.ending(comment))
    entries.push(marker.entry(comment, done))
  }

  if done < comment.lines.size {
    entries.push(Entry.prose(comment.passage(done, comment.lines.size)))
  }

  attach_types(array_names.drop_marks(entries))
}

fn find_all<M: Marker + Copy>(comment: Comment, code_map: CodeMap) -> List<M> {
  from comment
  proved require code_map.fits(comment)
  claim every marker in result {
    marker.is_in(comment) and comment.has_text_on(marker.line_index())
  }

  claim every at in 1..result.size { result[at - 1].line_index() < result[at].line_index() }

  var found = List<M>(), margin = comment.first_indent
  for index, line in comment.lines {
    invariant every marker in found { marker.line_index() < index }

    if line.is_blank() or line.indent >= margin + nesting_indent { continue }
    if code_map.is_code[index] or code_map.is_under_example[index] { continue }
    found.push(M.on_line(comment, index, found.last()) else continue)
    margin = line.indent
  }

  found
}

// `head` is the line of the entry's marker, and `next` is that of the next one.
fn end_of(comment: Comment, code_map: CodeMap, head: Int, next: Int, ending: Ending) -> Int {
  require 0 <= head < next <= comment.lines.size
  require code_map.is_code.size == comment.lines.size
  claim head < result <= next

  if ending is :at_next_marker { return next }
  find_line(head + 1, next, index => {
    line = comment.lines[index]
    is_set_apart = comment.starts_paragraph(index)
      and not line.is_blank()
      and line.indent <= comment.lines[head].indent

    is_set_apart
      and (not code_map.is_code[index]
        or (ending is :at_paragraph_or_code and code_map.opens_at(line.start)))
  })
}

// Makes the entry for a marker, before its parts are read.
pub fn labeled(role: Role, whole: Fragment, label: Fragment) -> Entry {
  proved require whole.can_cut_at(label.end())
  claim result.content.is_part_of(whole)

  rest = whole.skip(label.end() - whole.start)
  Entry { role, whole, label, content: (rest.strip_prefix(":") else rest).trim() }
}

// Moves each type that has an entry of its own into the entry that it's for, which may come before
// or after it. A type that's for none of them stays as it is.
fn attach_types(take entries: List<Entry>) -> List<Entry> {
  claim every item in result { (old entries).any(given => given.content == item.content) }

  var untyped = Map<Text, Deque<Int>>()
  for at, item in entries {
    invariant are_below(untyped, entries.size)

    if item.type_name is none {
      untyped.get_or_insert(subject(item) else continue, Deque()).push_back(at)
    }
  }

  var is_attached = List.filled(entries.size, false)
  for at in 0..entries.size {
    invariant are_below(untyped, entries.size) and entries.size == old entries.size
    invariant every i, item in entries { item.content == (old entries)[i].content }

    if entries[at].role is not :parameter_type | :returned_type | :yielded_type { continue }

    // Only the type would move, so a default beside the name would be lost.
    if entries[at].names.any(name => name.default is not none) { continue }
    about = subject(entries[at]) else continue
    edit waiting = untyped.get(about) else continue
    while waiting.first() is some(first) and entries[first].type_name is not none {
      _ = waiting.pop_front()
    }

    // If a name is repeated, the entry just above has the better claim.
    follows_owner =
      at > 0 and entries[at - 1].type_name is none and subject(entries[at - 1]) == about
    owner = if follows_owner { at - 1 } else { waiting.first() else continue }
    entries[owner].type_name = entries[at].type_name
    name = entries[at].names.first()?.bare
    entries[owner].separate_type = SeparateType { whole: entries[at].whole, name }
    is_attached[at] = true
  }

  var kept = List<Entry>()
  for at, item in take entries {
    if not is_attached[at] { kept.push(item) }
  }

  kept
}

spec fn are_below(places: Map<Text, Deque<Int>>, end: Int) -> Bool {
  every _, waiting in places {
    every at in waiting { 0 <= at < end }
  }
}

// What an entry is about. No parameter's name has angle brackets.
fn subject(item: Entry) -> Text? {
  match item.role {
    :parameter | :keyword | :parameter_type if item.names.size == 1 => item.names[0].bare.text
    :returned | :returned_type => "<returned>"
    :yielded | :yielded_type => "<yielded>"
    else => none
  }
}
