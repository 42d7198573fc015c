// What each convention's reader makes of a comment: a list of entries, in order.

import ./fragment { Fragment }
import ./syntax { Name }

// The roles that end in `_type` give the type of another entry, as `:rtype:` does for `:returns:`.
pub type Role =
  | prose
  | summary
  | parameter
  | keyword
  | parameter_type
  | returned
  | yielded
  | returned_type
  | yielded_type
  | error
  | example
  | reference
  | unknown

// Whether such an entry names a parameter, as its own entry and its separate type do.
pub fn Role.is_for_parameter(self) -> Bool { self is :parameter | :keyword | :parameter_type }

pub data Entry {
  role: Role,
  whole: Fragment,
  label: Fragment,         // The name of its tag, section or field.
  content: Fragment,       // All that follows the label. The other fields are parts of this.
  names: List<Name> = [],  // For a reference, these are its targets.
  type_name: Fragment? = none,
  direction: Fragment? = none,
  description: Fragment? = none,

  // The part of an example that can't be another convention's entries.
  surely_example: Fragment? = none,
  separate_type: SeparateType? = none,

  // Nothing marks this error's type, so its first word is taken for one if it looks like one.
  is_type_guessed: Bool = false,
}

// Where an entry's type came from, if it had an entry of its own. `:rtype:` has no name.
pub data SeparateType { whole: Fragment, name: Fragment? }

pub fn Entry.prose(text: Fragment) -> Entry {
  Entry { role: :prose, whole: text, label: text.before(0), content: text }
}

pub fn Entry.with_guessed_type(self, text: Fragment) -> Entry {
  (type_name, description) = syntax.cut_error_type(text)
  Entry { ..self, type_name, description, is_type_guessed: true }
}

// An entry that can't be read is kept whole.
pub fn Entry.unread(self) -> Entry {
  Entry { role: :unknown, whole: @whole, label: @label, content: @content }
}
