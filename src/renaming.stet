// The first step of a repair, which gives stale names their new spellings.

import ./comment { Comment }
import ./doc { Doc }
import ./entry { Entry }
import ./fragment { Fragment }
import ./page { Row }
import ./signature { Real, Report }

pub data Rename { old_name: Text, new_name: Text }

// What each documented name that changes becomes.
pub type Spellings = Map<Text, Text>

pub fn resolve(renames: [Rename], doc: Doc, real: [Real], report: Report) -> Spellings {
  real_names = Set.of(real.map(parameter => parameter.name))
  others = Set.of(doc.parameters.map(parameter => parameter.name.text)).difference(real_names)
  families = others.keys().group_by(name => copy signature.owner(name))
  stale = Set.of(report.stale.map(name => name.text))
  var missing = Set.of(report.missing), spellings = Spellings()
  for rename in renames {
    old_name = signature.read_one(rename.old_name).name
    new_name = signature.read_one(rename.new_name).name
    if not stale.has(old_name) or spellings.has(old_name) or not missing.has(new_name) { continue }
    for name in families.get(old_name) else [old_name] {
      if spellings.has(name) { continue }
      spelling = new_name + name.trim_prefix(old_name)
      missing.swap_remove(spelling)
      spellings[name] = spelling
    }
  }

  spellings
}

// The Doc with its new names, which keep the spans of the old ones.
pub fn in_doc(spellings: Spellings, take doc: Doc) -> Doc {
  for edit parameter in doc.parameters {
    parameter.name.text = spellings.get(parameter.name.text) else continue
  }

  doc
}

pub fn in_rows(spellings: Spellings, comment: Comment, entries: [Entry], rows: [Row]) -> List<Row> {
  claim result.size == rows.size

  names = entries.flat_map(written_names).group_by(name => comment.line_at(name.start))
  rows.map(row => {
    index = row.origin else return row
    on_line = names.get(index) else return row
    Row { ..row, text: in_line(spellings, comment.line(index), on_line) }
  })
}

fn written_names(item: Entry) -> List<Fragment> {
  if item.role is not :parameter | :keyword | :parameter_type { return [] }
  var names = item.names.map(name => name.bare)
  if item.separate_type?.name is some(name) { names.push(name) }
  names
}

fn in_line(spellings: Spellings, line: Fragment, names: [Fragment]) -> Text {
  var text = "", rest = line
  for name in names {
    spelling = spellings.get(name.text) else continue
    text.add(rest.cut_at(name.start).0.text)
    text.add(spelling)
    rest = rest.cut_at(name.end()).1
  }

  text + rest.text
}
