// Repairs a comment to fit its signature. The steps only propose a text, which is parsed and
// checked before it's returned.

import json { Json }
import ./additions
import ./assemble { assemble }
import ./audit
import ./comment { Comment }
import ./doc { Doc }
import ./edits { Edit }
import ./expected { Expected }
import ./frame { Frame }
import ./layout { Spacing }
import ./lists { Dialect }
import ./ordering
import ./outline { Block }
import ./page { Page, Row }
import ./parser { parse }
import ./reading { Reading }
import ./refusal { Refusal }
import ./removal
import ./renaming { Rename, Renaming, in_rows }
import ./signature { Real }
import ./source { Excerpt }

// `edits` make `text` from the original. They and `removed` are in the original's order.
pub data Repair { text: Text, edits: List<Edit> = [], removed: List<Excerpt> = [] }

pub Repair is Json

// Whether a repair has nothing to do. While any keyword is taken, a stale name may well be one.
pub fn fits(doc: Doc, real: [Real]) -> Bool {
  report = signature.check(doc, real)
  report.missing.is_empty()
    and report.repeated.is_empty()
    and report.out_of_order.is_empty()
    and (report.stale.is_empty() or takes_any_keyword(real))
}

fn takes_any_keyword(real: [Real]) -> Bool { real.any(parameter => parameter.takes_any_keyword) }

pub fn repair(
  raw: Str,
  names: [Text],
  renames: [Rename],
  dialect: Dialect,
  indentation: Str,
) -> Repair fails Refusal {
  claim if fits(parse(raw), signature.read(names)) { succeeds and result == Repair { text: raw } }
  claim if succeeds { fits(parse(result.text), signature.read(names)) }
  claim if succeeds { edits.make(raw, result.edits, result.text) }

  real = signature.read(names)
  comment = Comment(raw)
  reading = Reading(comment)
  doc = assemble(comment, reading)
  if fits(doc, real) { return Repair { text: raw } }
  if comment.frame.reads_past_comment() { fail :outside_comment }

  page = Page(raw, comment, indentation)

  report = signature.check(doc, real)
  missing = Set.of(report.missing)
  renaming = Renaming(renames, real, comment, reading, doc, report)
  var expected = Expected(doc, comment, reading.entries, renaming, missing)
  if not renaming.spellings.is_empty() {
    with_names = rewrite(raw, comment, page, in_rows(renaming.to_names, comment, page.rows))
    if names_in(parse(with_names.text)) != names_in(expected.doc) { fail :unwritable_name }
  }

  var blocks = outline.cut(comment, reading, renaming, page.rows)
  left = signature.check(expected.doc, real)
  unwanted = if takes_any_keyword(real) { left.repeated } else { left.repeated + left.stale }
  expected.allowance.removed = removal.remove(edit blocks, unwanted)
  ranks = ordering.ranks_of(real)
  blocks = ordering.reorder(blocks, ranks)
  if names.any(
    name => missing.has(signature.read_one(name).name) and not comment.frame.can_hold(name)
  ) {
    fail :unwritable_name
  }

  wanted = additions.plan(blocks, names, left.missing, ranks)
  blocks = additions.add_below(blocks, wanted.below)

  // The plainest layout comes first, and nearly always passes.
  var tried = Set<Text>()
  for draft in drafts(blocks, page, wanted.first, dialect) {
    emptied = removal.emptied_lines(draft, page)
    for spacing in Spacing.all {
      joined = layout.join(draft, emptied, spacing)
      for is_lowered in [false, true] {
        made = if is_lowered {
          rewrite(raw, comment, page, layout.below_opening(joined))
        } else {
          rewrite(raw, comment, page, joined)
        }

        if not tried.add(made.text) or Frame(made.text).reads_past_comment() { continue }
        after = parse(made.text)
        if fits(after, real) and audit.loses_nothing(expected.doc, after, expected.allowance) {
          return Repair { ..made, removed: expected.allowance.removed }
        }
      }
    }
  }

  fail :breaks_rule
}

// The ways to add the names that go first, from the best.
fn drafts(
  take blocks: List<Block>,
  page: Page,
  first: [Text],
  dialect: Dialect,
) -> List<List<Block>> {
  var all = List<List<Block>>()
  if lists.fill_heading(blocks, first) is some(filled) { all.push(filled) }
  if first.is_empty() or blocks.any(block => block.kind is :parameter) {
    all.push(additions.add_first(blocks, first))
  } else {
    rows = lists.start(blocks, page, first, dialect)
    all.push([Block { kind: :text, line: 0, end: page.rows.size, rows }])
  }

  all
}

fn rewrite(raw: Str, comment: Comment, page: Page, rows: [Row]) -> Repair {
  claim edits.make(raw, result.edits, result.text)

  changes = edits.compare_lines(page.lines, page.write(rows), page.line_end)
  (text, made) = edits.apply(raw, comment, changes)
  Repair { text, edits: made }
}

fn names_in(doc: Doc) -> List<Text> { doc.parameters.map(parameter => parameter.name.text) }

// A repaired comment is left as it is. Nothing calls this, as it's only here to be proved.
pub fn a_second_repair_changes_nothing(
  raw: Str,
  names: [Text],
  renames: [Rename],
  dialect: Dialect,
  indentation: Str,
) -> Bool {
  claim result

  once = repair(raw, names, renames, dialect, indentation) catch _ { return true }
  twice = repair(once.text, names, renames, dialect, indentation) catch _ { return false }
  twice == Repair { text: once.text }
}
