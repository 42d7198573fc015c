// A bullet is a dash, a star or a plus sign with a space after it. It may begin a section's item.

import ./entry { Role }
import ./fragment { Fragment }
import ./wide

// `role` is that of the item's section.
pub fn has_bullet(role: Role?, item: Str) -> Bool {
  item.bytes is ['-' | '*' | '+', next, ..]
    and (next == ' ' or wide.ends_marker(role, item.bytes[1..]))
}

pub fn without_bullet(role: Role?, item: Fragment) -> Fragment {
  if has_bullet(role, item.text) { item.skip(1).trim() } else { item }
}
