// Works out how a comment has to read after its repair. That's only for the checks, and none of it
// is written into the comment.

import ./audit { Allowance }
import ./comment { Comment }
import ./doc { Doc }
import ./edits { Change }
import ./entry { Entry }
import ./renaming { Renaming }
import ./source { Excerpt }
import ./syntax

// `doc` has been renamed, and `allowance` says how else it may change.
pub data Expected { doc: Doc, allowance: Allowance }

// `missing` has the names that `doc` lacks. Nothing is allowed to be removed yet.
pub fn Expected.new(
  take doc: Doc,
  comment: Comment,
  entries: [Entry],
  renaming: Renaming,
  missing: Set<Text>,
) -> Expected {
  allowance = allowance_for(entries, renaming, missing)
  Expected { doc: renamed(doc, comment, renaming, allowance.reworded_errors), allowance }
}

// A separate type that's in `unknown` is renamed too, and goes to its parameter once that's there.
fn allowance_for(entries: [Entry], renaming: Renaming, missing: Set<Text>) -> Allowance {
  var allowance = Allowance { reworded_errors: reworded_errors(renaming.to_mentions, entries) }
  for item in entries {
    if item.role is not :parameter_type { continue }
    for name in item.names {
      is_missing = missing.has(name.bare.text)
      if is_missing { allowance.newly_typed.add(name.bare.text) }
      if is_missing or renaming.spellings.has(name.bare.text) {
        allowance.changed_types.add(item.whole.start)
      }
    }
  }

  allowance
}

// An error's first word passes for its type if it looks like one, as `max_size` does and `size`
// doesn't. Returns the indexes, among the errors, of those in which that word is renamed.
fn reworded_errors(to_mentions: [Change], entries: [Entry]) -> Set<Int> {
  var found = Set<Int>()
  for at, item in entries.filter(it => it.role is :error) {
    if not item.is_type_guessed { continue }
    word = item.type_name else syntax.cut_term(item.description else continue).0
    if not edits.within(to_mentions, word).is_empty() { found.add(at) }
  }

  found
}

// The Doc as it has to read after the renames, with the spans that it had. Its code, its defaults
// and its types are left as they were, so a repair that changed one would be refused. That's apart
// from what passes for the type of a reworded error.
fn renamed(take doc: Doc, comment: Comment, renaming: Renaming, reworded: Set<Int>) -> Doc {
  Renaming { spellings, to_mentions: changes, .. } = renaming
  for edit item in doc.parameters { item.name.text = spellings.get(item.name.text) else continue }

  if changes.is_empty() { return doc }
  var done = Map<(Int, Int), Frozen<Excerpt>>()
  doc.summary = doc.summary.map(it => in_excerpt(changes, comment, it))
  for edit stretch in doc.description { stretch = in_excerpt(changes, comment, stretch) }
  for edit item in doc.parameters {
    item.description = in_shared(changes, comment, item.description, edit done)
  }

  for edit item in doc.results {
    item.name = item.name.map(it => in_excerpt(changes, comment, it))
    item.description = item.description.map(it => in_excerpt(changes, comment, it))
  }

  for at, edit item in doc.errors {
    if reworded.has(at) {
      item.type_name = item.type_name.map(it => in_excerpt(changes, comment, it))
    }

    item.description = item.description.map(it => in_excerpt(changes, comment, it))
  }

  for edit item in doc.examples {
    if not item.is_in_description { item.body = in_excerpt(changes, comment, item.body) }
  }

  for edit item in doc.references {
    item.target = in_excerpt(changes, comment, item.target)
    item.description = in_shared(changes, comment, item.description, edit done)
  }

  for edit item in doc.unknown {
    item.name = in_excerpt(changes, comment, item.name)
    item.body = item.body.map(it => in_excerpt(changes, comment, it))
  }

  doc
}

// A part that many names share stays shared. `done` has those so far, by their offsets.
fn in_shared(
  changes: [Change],
  comment: Comment,
  shared: Frozen<Excerpt>?,
  edit done: Map<(Int, Int), Frozen<Excerpt>>,
) -> Frozen<Excerpt>? {
  part = try shared
  place = (part.span.start.offset, part.span.end.offset)
  done.get_or_insert_by(place, () => Frozen.of(in_excerpt(changes, comment, part.value)))
}

// Each line of an excerpt is some indentation, and then what its span has of the comment's line.
fn in_excerpt(changes: [Change], comment: Comment, excerpt: Excerpt) -> Excerpt {
  (start, end) = (excerpt.span.start.offset, excerpt.span.end.offset)
  var lines = List<Text>(), rest = excerpt.text[..]
  for index in comment.line_at(start)..comment.line_at(end) + 1 {
    part = comment.line(index).cut_at(end).0.cut_at(start).1
    (line, later) = rest.cut('\n')
    lines.push(line.trim_suffix(part.text) + edits.in_fragment(changes, part))
    rest = later else break
  }

  Excerpt { text: lines.join("\n"), span: excerpt.span }
}
