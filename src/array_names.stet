// Tells the empty square brackets that mark an array, as in C's `argv[]`, from those that stand for
// its items, as in JSDoc's `rows[]` under `rows`.

import ./entry { Entry }
import ./fragment { Fragment }
import ./syntax { member_starts }

// Drops the empty brackets that end a name, unless it's a path to a member, such as `a.rows[]`.
pub fn without_mark(name: Fragment) -> Fragment {
  var bare = name
  while bare.strip_suffix("[]") is some(shorter) {
    decreases bare.text.size

    bare = shorter
  }

  if bare.text.trim_prefix(".").find_in(member_starts) is none { bare } else { name }
}

// Drops each name's mark, unless the comment also documents that name with fewer brackets.
pub fn drop_marks(take entries: List<Entry>) -> List<Entry> {
  claim result.size == old entries.size
  claim every at, item in result { item.content == (old entries)[at].content }

  if not entries.any(item => item.names.any(name => name.bare.text.ends_with("[]"))) {
    return entries
  }

  shortest = shortest_spellings(entries)
  for edit item in entries {
    if not item.role.is_for_parameter() { continue }
    for edit name in item.names {
      bare = without_mark(name.bare)
      is_member = shortest.get(bare.text) is some(size) and size < name.bare.text.size
      if not is_member { name.bare = bare }
    }
  }

  entries
}

// For each parameter's name, the size of the shortest way in which it's written.
fn shortest_spellings(entries: [Entry]) -> Map<Text, Int> {
  var sizes = Map<Text, Int>()
  for item in entries {
    if item.role is not :parameter | :keyword { continue }
    for name in item.names {
      edit size = sizes.get_or_insert(without_mark(name.bare).text, name.bare.text.size)
      size = min(size, name.bare.text.size)
    }
  }

  sizes
}
