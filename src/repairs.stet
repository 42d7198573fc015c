// Repairs a comment to fit its signature. The steps only propose a text, which is parsed and
// checked before it's returned.

import json { Json }
import ./additions
import ./assemble { assemble }
import ./audit
import ./comment { Comment }
import ./doc { Doc }
import ./edits { Edit }
import ./expected { Expected }
import ./frame { Frame }
import ./layout
import ./lists { Dialect }
import ./ordering
import ./outline { Block }
import ./page { Page, Row }
import ./parser { parse }
import ./reading { Reading }
import ./refusal { Refusal }
import ./removal
import ./renaming { Rename, Renaming, in_rows }
import ./signature { Real, Report }
import ./source { Excerpt }

// `edits` make `text` from the original. They and `removed` are in the original's order.
pub data Repair { text: Text, edits: List<Edit> = [], removed: List<Excerpt> = [] }

pub Repair is Json

// Whether a repair has nothing to do. While any keyword is taken, a stale name may well be one.
pub fn fits(doc: Doc, real: [Real]) -> Bool {
  report = signature.check(doc, real)
  report.missing.is_empty()
    and report.repeated.is_empty()
    and report.out_of_order.is_empty()
    and (report.stale.is_empty() or takes_any_keyword(real))
}

fn takes_any_keyword(real: [Real]) -> Bool { real.any(parameter => parameter.takes_any_keyword) }

pub fn repair(
  raw: Str,
  names: [Text],
  renames: [Rename],
  dialect: Dialect,
  indentation: Str,
) -> Repair fails Refusal {
  claim if fits(parse(raw), signature.read(names)) { succeeds and result == Repair { text: raw } }
  claim if succeeds { fits(parse(result.text), signature.read(names)) }
  claim if succeeds { edits.make(raw, result.edits, result.text) }

  // A caller's proof can only use the first two claims if it knows that their calls return.
  claim parse(raw) returns _ and fits(parse(raw), signature.read(names)) returns _
  claim if succeeds { parse(result.text) returns _ }

  real = signature.read(names)
  comment = Comment(raw)
  reading = Reading(comment)
  doc = assemble(comment, reading)
  if fits(doc, real) { return Repair { text: raw } }
  if comment.frame.reads_past_comment() { fail :outside_comment }

  page = Page(raw, comment, indentation)
  report = signature.check(doc, real)
  missing = Set.of(report.missing)

  // 1. Rename.
  renaming = Renaming(renames, real, comment, reading, doc, report)
  var expected = Expected(doc, comment, reading.entries, renaming, missing)
  if not reads_back(raw, comment, page, renaming, expected.doc) { fail :unwritable_name }
  var blocks = outline.cut(comment, reading, renaming, page.rows)

  // 2. Remove.
  left = signature.check(expected.doc, real)
  expected.allowance.removed = removal.remove(edit blocks, unwanted(left, real))

  // 3. Reorder.
  ranks = ordering.ranks_of(real)
  blocks = ordering.reorder(blocks, ranks)

  // 4. Add.
  if not can_hold_missing(comment.frame, names, missing) { fail :unwritable_name }
  drafts = additions.drafts(blocks, page, names, left.missing, ranks, dialect)

  first_sound(raw, comment, page, drafts, real, expected) else fail :breaks_rule
}

// Whether the entries are read with their new names, before anything else has changed.
fn reads_back(raw: Str, comment: Comment, page: Page, renaming: Renaming, renamed: Doc) -> Bool {
  require page.rows.size == comment.lines.size

  if renaming.spellings.is_empty() { return true }
  made = rewrite(raw, comment, page, in_rows(renaming.to_names, comment, page.rows))
  names_in(parse(made.text)) == names_in(renamed)
}

fn names_in(doc: Doc) -> List<Text> { doc.parameters.map(parameter => parameter.name.text) }

fn unwanted(report: Report, real: [Real]) -> List<Excerpt> {
  if takes_any_keyword(real) { report.repeated } else { report.repeated + report.stale }
}

// `names` are as the caller wrote them, and those in `missing` have no marks.
fn can_hold_missing(frame: Frame, names: [Text], missing: Set<Text>) -> Bool {
  names.all(name => frame.can_hold(name) or not missing.has(signature.read_one(name).name))
}

// The first layout of the drafts whose text passes the checks.
fn first_sound(
  raw: Str,
  comment: Comment,
  page: Page,
  drafts: [List<Block>],
  real: [Real],
  expected: Expected,
) -> Repair? {
  claim if result is some(made) { parse(made.text) returns _ }
  claim if result is some(made) {
    fits(parse(made.text), real) and edits.make(raw, made.edits, made.text)
  }

  var tried = Set<Text>()
  layout.first_accepted(drafts, page, rows => {
    made = rewrite(raw, comment, page, rows)
    if not tried.add(made.text) or not is_sound(made.text, real, expected) { return none }
    Repair { ..made, removed: expected.allowance.removed }
  })
}

fn is_sound(text: Str, real: [Real], expected: Expected) -> Bool {
  claim if result { parse(text) returns _ }
  claim if result { fits(parse(text), real) }

  if Frame(text).reads_past_comment() { return false }
  after = parse(text)
  fits(after, real) and audit.loses_nothing(expected.doc, after, expected.allowance)
}

fn rewrite(raw: Str, comment: Comment, page: Page, rows: [Row]) -> Repair {
  claim edits.make(raw, result.edits, result.text)

  changes = edits.compare_lines(page.lines, page.write(rows), page.line_end)
  (text, made) = edits.apply(raw, comment, changes)
  Repair { text, edits: made }
}

// A repaired comment is left as it is. Nothing calls this, as it's only here to be proved.
pub fn a_second_repair_changes_nothing(
  raw: Str,
  names: [Text],
  renames: [Rename],
  dialect: Dialect,
  indentation: Str,
) -> Bool {
  claim result

  once = repair(raw, names, renames, dialect, indentation) catch _ { return true }
  twice = repair(once.text, names, renames, dialect, indentation) catch _ { return false }
  twice == Repair { text: once.text }
}
