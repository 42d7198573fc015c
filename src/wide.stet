// Lets wide separators part a parameter's entry, and no other. They're the Chinese colon, and
// Unicode's spaces beyond ASCII. An entry meets them at two stages:
//
// 1. It's found in the comment as that's written. Only its first word matters then, so
//    `ends_marker` says where a tag, a field's name or a bullet ends, and `starts_with_colon` what
//    follows a remark's label.
// 2. Its parts are read by `read`. The readers only know ASCII's separators, so they're given a
//    copy that has those instead, and what they find is traced back to the comment.

import unicode
import ./entry { Entry, Role }
import ./fragment { Fragment }
import ./syntax { Name }

const colon = "："

fn is_space(char: Char) -> Bool { char.utf8_size() > 1 and char.is_space() }

// Whether `rest`, which follows the marker of an entry, begins with a wide space that ends it.
pub fn ends_marker(role: Role?, rest: [u8]) -> Bool {
  role?.is_for_parameter() == true and rest.decode_char(0) is some((first, _)) and is_space(first)
}

// Either colon will do.
pub fn starts_with_colon(text: Str) -> Bool { text.starts_with(":") or text.starts_with(colon) }

// Whether an entry has to be read from a copy.
pub fn needs_copy(role: Role, text: Str) -> Bool {
  role.is_for_parameter()
    and not text.is_ascii()
    and (text.contains(colon) or text.chars.any(is_space))
}

// Unlike Fragment's own, these two know wide spaces.
pub fn trim_start(part: Fragment) -> Fragment {
  (spaces, _) = unicode.split_prefix_where(part.text, char => char.is_space())
  part.cut_at(part.start + spaces.size).1
}

pub fn trim(part: Fragment) -> Fragment {
  rest = trim_start(part)
  rest.cut_at(rest.start + unicode.trim(rest.text).size).0
}

// Gives an entry the parts that a reader finds in its text, as they're written there. The reader
// can't rely on offsets past the start, and its description has to run to the end.
pub fn read(item: Entry, text: Fragment, reader: fn(Fragment) -> Entry?) -> Entry? {
  from item, text, reader

  if not needs_copy(item.role, text.text) { return reader(text) }
  plain = Plain(text)
  found = try reader(Fragment { text: plain.text, start: text.start })
  var written = copy item
  for name in found.names {
    var kept = Name {
      bare: plain.as_written(text, name.bare),
      kind: name.kind,
      is_optional: name.is_optional,
    }

    if name.default is some(value) { kept.default = plain.as_written(text, value.trim()) }
    written.names.push(kept)
  }

  if found.type_name is some(part) { written.type_name = plain.as_written(text, part) }
  if found.direction is some(part) { written.direction = plain.as_written(text, part) }
  if found.description is some(part) {
    written.description = trim_start(text.cut_at(plain.origin(text, part.start)).1)
  }

  written
}

// `origins` has the offset in the comment of each character of the copy, at its first byte.
type Plain { text: Text, origins: List<Int> }

fn Plain.new(written: Fragment) -> Plain {
  var plain = Plain { text: "", origins: [] }
  for (at, char) in unicode.char_indices(written.text) {
    (before, rest) = written.cut_at(written.start + at)
    if before.text.ends_with("='") or before.text.ends_with(`="`) {
      // That's a default's value, as in `sep='：'`.
      plain.text.push_char(char)
    } else if rest.text.strip_prefix(colon) is some(after) {
      // It's written with no space after it, and may end a bold name.
      plain.text.add(if after.starts_with("**") { ":" } else { ": " })
    } else {
      plain.text.push_char(if is_space(char) { ' ' } else { char })
    }

    plain.origins.push(rest.start)
    plain.origins.grow_to(plain.text.size, rest.start + char.utf8_size())
  }

  plain
}

fn Plain.origin(self, written: Fragment, offset: Size) -> Int {
  @origins.get(offset - written.start) else written.end()
}

fn Plain.as_written(self, written: Fragment, part: Fragment) -> Fragment {
  from written

  written.cut_at(@origin(written, part.end())).0.cut_at(@origin(written, part.start)).1
}
