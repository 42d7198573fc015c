// The first step of a repair, which gives stale names their new spellings.

import ./comment { Comment }
import ./doc { Doc }
import ./edits { Change }
import ./entry { Entry }
import ./fragment { Fragment }
import ./page { Row }
import ./signature { Real, Report }

pub data Rename { old_name: Text, new_name: Text }

// What each documented name that changes becomes.
pub type Spellings = Map<Text, Text>

pub fn resolve(renames: [Rename], doc: Doc, real: [Real], report: Report) -> Spellings {
  real_names = Set.of(real.map(parameter => parameter.name))
  others = Set.of(doc.parameters.map(parameter => parameter.name.text)).difference(real_names)
  families = others.keys().group_by(name => copy signature.owner(name))
  stale = Set.of(report.stale.map(name => name.text))
  var missing = Set.of(report.missing), spellings = Spellings()
  for rename in renames {
    old_name = signature.read_one(rename.old_name).name
    new_name = signature.read_one(rename.new_name).name
    if not stale.has(old_name) or spellings.has(old_name) or not missing.has(new_name) { continue }
    for name in families.get(old_name) else [old_name] {
      if spellings.has(name) { continue }
      spelling = new_name + name.trim_prefix(old_name)
      missing.swap_remove(spelling)
      spellings[name] = spelling
    }
  }

  spellings
}

// The Doc with its new names, which keep the spans of the old ones.
pub fn in_doc(spellings: Spellings, take doc: Doc) -> Doc {
  for edit parameter in doc.parameters {
    parameter.name.text = spellings.get(parameter.name.text) else continue
  }

  doc
}

// The changes to the names of entries and their separate types, in order.
pub fn of_names(spellings: Spellings, entries: [Entry]) -> List<Change> {
  changes = entries.flat_map(written_names).filter_map(name => {
    Change { start: name.start, end: name.end(), replacement: try spellings.get(name.text) }
  })

  changes.sorted_by(change => change.start)
}

fn written_names(item: Entry) -> List<Fragment> {
  if item.role is not :parameter | :keyword | :parameter_type { return [] }
  var names = item.names.map(name => name.bare)
  if item.separate_type?.name is some(name) { names.push(name) }
  names
}

// `changes` are in order, and each is within a line.
pub fn in_rows(changes: [Change], comment: Comment, rows: [Row]) -> List<Row> {
  claim result.size == rows.size

  rows.map(row => {
    index = row.origin else return row
    Row { ..row, text: in_fragment(changes, comment.line(index)) }
  })
}

fn in_fragment(changes: [Change], part: Fragment) -> Text {
  var text = "", rest = part
  for change in changes[changes.partition_point(it => it.start < part.start)..] {
    if change.end > part.end() { break }
    text.add(rest.cut_at(change.start).0.text)
    text.add(change.replacement)
    rest = rest.cut_at(change.end).1
  }

  text + rest.text
}
