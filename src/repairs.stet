// Repairs a comment to fit its signature. The steps only propose a text, which is parsed and
// checked before it's returned.

import json { Json }
import ./code
import ./comment { Comment }
import ./detect
import ./doc { Doc }
import ./edits { Edit }
import ./page { Page }
import ./parser { parse }
import ./renaming { Rename }
import ./signature { Real }
import ./source { Excerpt }

// `edits` make `text` from the original. They and `removed` are in the original's order.
pub data Repair { text: Text, edits: List<Edit> = [], removed: List<Excerpt> = [] }

pub Repair is Json

pub type Refusal = unwritable_name | breaks_rule

pub Refusal is Json

Refusal is Shown {
  fn text(self) -> Text {
    match self {
      :unwritable_name => "a name can't be written so that it reads back"
      :breaks_rule => "the repaired comment would be misread"
    }
  }
}

// Whether a repair has nothing to do. While any keyword is taken, a stale name may well be one.
pub fn fits(doc: Doc, real: [Real]) -> Bool {
  report = signature.check(doc, real)
  report.missing.is_empty()
    and report.repeated.is_empty()
    and report.out_of_order.is_empty()
    and (report.stale.is_empty() or real.any(parameter => parameter.takes_any_keyword))
}

pub fn repair(raw: Str, names: [Text], renames: [Rename]) -> Repair fails Refusal {
  real = signature.read(names)
  doc = parse(raw)
  if fits(doc, real) { return Repair { text: raw } }

  comment = Comment(raw)
  reading = detect.best_reading(comment, code.find(comment))
  page = Page(raw, comment, "")
  spellings = renaming.resolve(renames, doc, real, signature.check(doc, real))
  renamed = renaming.in_doc(spellings, doc)
  rows = renaming.in_rows(spellings, comment, reading.entries, page.rows)

  changes = edits.compare_lines(page.lines, page.write(rows), page.line_end)
  (text, made) = edits.apply(raw, comment, changes)
  after = parse(text)
  if names_in(after) != names_in(renamed) { fail :unwritable_name }
  if not fits(after, real) { fail :breaks_rule }
  Repair { text, edits: made }
}

fn names_in(doc: Doc) -> List<Text> { doc.parameters.map(parameter => parameter.name.text) }
