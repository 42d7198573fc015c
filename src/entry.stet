// What each convention's reader makes of a comment: a list of entries, in order.

import ./fragment { Fragment }

pub type Role = prose | summary | unknown

pub data Entry {
  role: Role,
  whole: Fragment,
  label: Fragment,    // The name of its tag, section or field.
  content: Fragment,  // All that follows the label.
}

pub fn Entry.prose(text: Fragment) -> Entry {
  Entry { role: :prose, whole: text, label: text.before(0), content: text }
}
