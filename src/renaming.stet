// The first step of a repair, which gives stale names and their mentions their new spellings.

import ./comment { Comment }
import ./doc { Doc }
import ./edits { Change }
import ./entry { Entry }
import ./fragment { Fragment }
import ./mentions { Names }
import ./page { Row }
import ./prose
import ./reading { Reading }
import ./signature { Real, Report }

pub data Rename { old_name: Text, new_name: Text }

// What each documented name that changes becomes.
pub type Spellings = Map<Text, Text>

// The renames that apply to a comment. Each list of changes is in order, and each is within a line.
pub data Renaming {
  spellings: Spellings,
  to_names: List<Change>,     // The names of entries and their separate types.
  to_mentions: List<Change>,  // Those in the prose.
}

// `report` has the complaints about `doc`, which is what `reading` was assembled into.
pub fn Renaming.new(
  renames: [Rename],
  real: [Real],
  comment: Comment,
  reading: Reading,
  doc: Doc,
  report: Report,
) -> Renaming {
  proved require reading.fits(comment)

  spellings = resolve(renames, doc, real, report)
  to_names = of_names(spellings, reading.entries)
  to_mentions = of_mentions(spellings, real, comment, reading)
  Renaming { spellings, to_names, to_mentions }
}

// All of its changes, in order.
pub fn Renaming.changes(self) -> List<Change> {
  (@to_names + @to_mentions).sorted_by(it => it.start)
}

fn resolve(renames: [Rename], doc: Doc, real: [Real], report: Report) -> Spellings {
  real_names = Set.of(real.map(parameter => parameter.name))
  others = Set.of(doc.parameters.map(parameter => parameter.name.text)).difference(real_names)
  families = others.keys().group_by(name => copy signature.owner(name))
  stale = Set.of(report.stale.map(name => name.text))
  var missing = Set.of(report.missing), spellings = Spellings()
  for rename in renames {
    old_name = signature.read_one(rename.old_name).name
    new_name = signature.read_one(rename.new_name).name
    if not stale.has(old_name) or spellings.has(old_name) or not missing.has(new_name) { continue }
    for name in families.get(old_name) else [old_name] {
      if spellings.has(name) { continue }
      spelling = new_name + name.trim_prefix(old_name)
      missing.swap_remove(spelling)
      spellings[name] = spelling
    }
  }

  spellings
}

fn of_names(spellings: Spellings, entries: [Entry]) -> List<Change> {
  changes = entries.flat_map(written_names).filter_map(name => {
    Change { start: name.start, end: name.end(), replacement: try spellings.get(name.text) }
  })

  changes.sorted_by(change => change.start)
}

fn written_names(item: Entry) -> List<Fragment> {
  if not item.role.is_for_parameter() { return [] }
  var names = item.names.map(name => name.bare)
  if item.separate_type?.name is some(name) { names.push(name) }
  names
}

fn of_mentions(
  spellings: Spellings,
  real: [Real],
  comment: Comment,
  reading: Reading,
) -> List<Change> {
  proved require reading.fits(comment)
  claim if spellings.is_empty() { result.is_empty() }

  if spellings.is_empty() { return [] }
  names = Names(spellings, Set.of(real.map(parameter => parameter.name)))
  stretches = prose.find(comment, reading.code_map, reading.entries)
  stretches.flat_map(stretch => mentions.changes_in(stretch, names))
}

// `rows` are the comment's own. `changes` are in order, and each is within a line.
pub fn in_rows(changes: [Change], comment: Comment, rows: [Row]) -> List<Row> {
  require rows.size == comment.lines.size
  claim result.size == rows.size

  List.filled_by(rows.size, at => Row {
    ..rows[at],
    text: edits.in_fragment(changes, comment.line(at)),
  })
}
