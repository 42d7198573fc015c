// Repairs a comment to fit its signature. The steps only propose a text, which is parsed and
// checked before it's returned.

import json { Json }
import ./audit { Allowance }
import ./code
import ./comment { Comment }
import ./detect
import ./doc { Doc }
import ./edits { Edit }
import ./entry { Entry }
import ./page { Page }
import ./parser { parse }
import ./renaming { Rename, Spellings }
import ./signature { Real }
import ./source { Excerpt }

// `edits` make `text` from the original. They and `removed` are in the original's order.
pub data Repair { text: Text, edits: List<Edit> = [], removed: List<Excerpt> = [] }

pub Repair is Json

pub type Refusal = unwritable_name | breaks_rule

pub Refusal is Json

Refusal is Shown {
  fn text(self) -> Text {
    match self {
      :unwritable_name => "a name can't be written so that it reads back"
      :breaks_rule => "the repaired comment would be misread"
    }
  }
}

// Whether a repair has nothing to do. While any keyword is taken, a stale name may well be one.
pub fn fits(doc: Doc, real: [Real]) -> Bool {
  report = signature.check(doc, real)
  report.missing.is_empty()
    and report.repeated.is_empty()
    and report.out_of_order.is_empty()
    and (report.stale.is_empty() or real.any(parameter => parameter.takes_any_keyword))
}

pub fn repair(raw: Str, names: [Text], renames: [Rename]) -> Repair fails Refusal {
  real = signature.read(names)
  doc = parse(raw)
  if fits(doc, real) { return Repair { text: raw } }

  comment = Comment(raw)
  reading = detect.best_reading(comment, code.find(comment))
  page = Page(raw, comment, "")
  report = signature.check(doc, real)
  spellings = renaming.resolve(renames, doc, real, report)
  renamed = renaming.in_doc(spellings, doc)
  rows = renaming.in_rows(spellings, comment, reading.entries, page.rows)

  changes = edits.compare_lines(page.lines, page.write(rows), page.line_end)
  (text, made) = edits.apply(raw, comment, changes)
  after = parse(text)
  if names_in(after) != names_in(renamed) { fail :unwritable_name }
  allowance = allowance_for(reading.entries, spellings, Set.of(report.missing))
  if not fits(after, real) or not audit.loses_nothing(renamed, after, allowance) {
    fail :breaks_rule
  }

  Repair { text, edits: made }
}

// A separate type that's in `unknown` is renamed too, and goes to its parameter once that's there.
fn allowance_for(entries: [Entry], spellings: Spellings, missing: Set<Text>) -> Allowance {
  var allowance = Allowance {}
  for item in entries {
    if item.role is not :parameter_type { continue }
    for name in item.names {
      is_missing = missing.has(name.bare.text)
      if is_missing { allowance.newly_typed.add(name.bare.text) }
      if is_missing or spellings.has(name.bare.text) {
        allowance.changed_types.add(item.whole.start)
      }
    }
  }

  allowance
}

fn names_in(doc: Doc) -> List<Text> { doc.parameters.map(parameter => parameter.name.text) }
