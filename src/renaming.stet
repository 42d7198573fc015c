// The first step of a repair, which gives stale names and their mentions their new spellings.

import ./code { CodeMap }
import ./comment { Comment }
import ./doc { Doc }
import ./edits { Change }
import ./entry { Entry }
import ./fragment { Fragment }
import ./mentions { Names }
import ./page { Row }
import ./prose
import ./signature { Real, Report }
import ./source { Excerpt }
import ./syntax

pub data Rename { old_name: Text, new_name: Text }

// What each documented name that changes becomes.
pub type Spellings = Map<Text, Text>

pub fn resolve(renames: [Rename], doc: Doc, real: [Real], report: Report) -> Spellings {
  real_names = Set.of(real.map(parameter => parameter.name))
  others = Set.of(doc.parameters.map(parameter => parameter.name.text)).difference(real_names)
  families = others.keys().group_by(name => copy signature.owner(name))
  stale = Set.of(report.stale.map(name => name.text))
  var missing = Set.of(report.missing), spellings = Spellings()
  for rename in renames {
    old_name = signature.read_one(rename.old_name).name
    new_name = signature.read_one(rename.new_name).name
    if not stale.has(old_name) or spellings.has(old_name) or not missing.has(new_name) { continue }
    for name in families.get(old_name) else [old_name] {
      if spellings.has(name) { continue }
      spelling = new_name + name.trim_prefix(old_name)
      missing.swap_remove(spelling)
      spellings[name] = spelling
    }
  }

  spellings
}

// The changes to the names of entries and their separate types, in order.
pub fn of_names(spellings: Spellings, entries: [Entry]) -> List<Change> {
  changes = entries.flat_map(written_names).filter_map(name => {
    Change { start: name.start, end: name.end(), replacement: try spellings.get(name.text) }
  })

  changes.sorted_by(change => change.start)
}

fn written_names(item: Entry) -> List<Fragment> {
  if not item.role.is_for_parameter() { return [] }
  var names = item.names.map(name => name.bare)
  if item.separate_type?.name is some(name) { names.push(name) }
  names
}

// The changes to the mentions in a comment's prose, in order.
pub fn of_mentions(
  spellings: Spellings,
  real: [Real],
  comment: Comment,
  code_map: CodeMap,
  entries: [Entry],
) -> List<Change> {
  proved require code_map.fits(comment)
  proved require every item in entries { comment.holds(item.content) }
  claim if spellings.is_empty() { result.is_empty() }

  if spellings.is_empty() { return [] }
  names = Names(spellings, Set.of(real.map(parameter => parameter.name)))
  stretches = prose.find(comment, code_map, entries)
  stretches.flat_map(stretch => mentions.changes_in(stretch, names))
}

// An error's first word passes for its type if it looks like one, as `max_size` does and `size`
// doesn't. Returns the indexes, among the errors, of those in which that word is renamed.
pub fn reworded_errors(mentioned: [Change], entries: [Entry]) -> Set<Int> {
  var found = Set<Int>()
  for at, item in entries.filter(it => it.role is :error) {
    if not item.is_type_guessed { continue }
    word = item.type_name else syntax.cut_term(item.description else continue).0
    if not within(mentioned, word).is_empty() { found.add(at) }
  }

  found
}

// The Doc as it has to read after the renames, with the spans that it had. Its code, its defaults
// and its types are left as they were, so a repair that changed one would be refused. That's apart
// from what passes for the type of a reworded error.
pub fn in_doc(
  spellings: Spellings,
  mentioned: [Change],
  reworded: Set<Int>,
  comment: Comment,
  take doc: Doc,
) -> Doc {
  for edit item in doc.parameters { item.name.text = spellings.get(item.name.text) else continue }

  if mentioned.is_empty() { return doc }
  var done = Map<(Int, Int), Frozen<Excerpt>>()
  doc.summary = doc.summary.map(it => in_excerpt(mentioned, comment, it))
  for edit stretch in doc.description { stretch = in_excerpt(mentioned, comment, stretch) }
  for edit item in doc.parameters {
    item.description = in_shared(mentioned, comment, item.description, edit done)
  }

  for edit item in doc.results {
    item.name = item.name.map(it => in_excerpt(mentioned, comment, it))
    item.description = item.description.map(it => in_excerpt(mentioned, comment, it))
  }

  for at, edit item in doc.errors {
    if reworded.has(at) {
      item.type_name = item.type_name.map(it => in_excerpt(mentioned, comment, it))
    }

    item.description = item.description.map(it => in_excerpt(mentioned, comment, it))
  }

  for edit item in doc.examples {
    if not item.is_in_description { item.body = in_excerpt(mentioned, comment, item.body) }
  }

  for edit item in doc.references {
    item.target = in_excerpt(mentioned, comment, item.target)
    item.description = in_shared(mentioned, comment, item.description, edit done)
  }

  for edit item in doc.unknown {
    item.name = in_excerpt(mentioned, comment, item.name)
    item.body = item.body.map(it => in_excerpt(mentioned, comment, it))
  }

  doc
}

// A part that many names share stays shared. `done` has those so far, by their offsets.
fn in_shared(
  changes: [Change],
  comment: Comment,
  shared: Frozen<Excerpt>?,
  edit done: Map<(Int, Int), Frozen<Excerpt>>,
) -> Frozen<Excerpt>? {
  part = try shared
  place = (part.span.start.offset, part.span.end.offset)
  done.get_or_insert_by(place, () => Frozen.of(in_excerpt(changes, comment, part.value)))
}

// Each line of an excerpt is some indentation, and then what its span has of the comment's line.
fn in_excerpt(changes: [Change], comment: Comment, excerpt: Excerpt) -> Excerpt {
  (start, end) = (excerpt.span.start.offset, excerpt.span.end.offset)
  var lines = List<Text>(), rest = excerpt.text[..]
  for index in comment.line_at(start)..comment.line_at(end) + 1 {
    part = comment.line(index).cut_at(end).0.cut_at(start).1
    (line, later) = rest.cut('\n')
    lines.push(line.trim_suffix(part.text) + in_fragment(changes, part))
    rest = later else break
  }

  Excerpt { text: lines.join("\n"), span: excerpt.span }
}

// `rows` are the comment's own. `changes` are in order, and each is within a line.
pub fn in_rows(changes: [Change], comment: Comment, rows: [Row]) -> List<Row> {
  require rows.size == comment.lines.size
  claim result.size == rows.size

  List.filled_by(rows.size, at => Row { ..rows[at], text: in_fragment(changes, comment.line(at)) })
}

fn in_fragment(changes: [Change], part: Fragment) -> Text {
  var text = "", rest = part
  for change in within(changes, part) {
    text.add(rest.cut_at(change.start).0.text)
    text.add(change.replacement)
    rest = rest.cut_at(change.end).1
  }

  text + rest.text
}

fn within(changes: [Change], part: Fragment) -> [Change] {
  from changes

  later = changes[changes.partition_point(it => it.start < part.start)..]
  later[..later.partition_point(it => it.end <= part.end())]
}
