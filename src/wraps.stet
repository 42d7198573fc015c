// A wrap is a backslash and the line break after it, which join two lines of Python's source.

import ./fragment { Fragment }

const wrap = "\\\n"

// Like `Fragment.trim_start`, but wraps count as white space.
pub fn trim_start(part: Fragment) -> Fragment {
  var rest = part.trim_start()
  while rest.strip_prefix(wrap) is some(after) {
    decreases rest.text.size

    rest = after.trim_start()
  }

  rest
}

// Like `Fragment.trim_end`, but wraps count as white space.
pub fn trim_end(part: Fragment) -> Fragment {
  claim result.start == part.start and result.is_part_of(part)

  var rest = part.trim_end()
  while rest.strip_suffix("\\") is some(before) and part.text.get(rest.text.size) == '\n' {
    decreases rest.text.size

    rest = before.trim_end()
  }

  rest
}

// The first line, with those that wraps join to it.
pub fn first_line(part: Fragment) -> Fragment {
  for at, byte in part.text.bytes {
    if byte == '\n' and part.text.get(at - 1) != '\\' { return part.before(at) }
  }

  part
}
