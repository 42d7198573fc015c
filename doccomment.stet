// Parses a documentation comment that's written with tags, headed sections or a field list,
// checks it against the signature that it describes, and repairs it to fit.

pub module

// An editor parses every half-typed comment.
must not panic

import ./src/complaints
import ./src/doc
import ./src/edits
import ./src/lists
import ./src/parser
import ./src/refusal
import ./src/renaming
import ./src/repairs
import ./src/signature
import ./src/source

pub type Position = source.Position
pub type Span = source.Span
pub type Excerpt = source.Excerpt
pub type Convention = doc.Convention
pub type Doc = doc.Doc
pub type Parameter = doc.Parameter
pub type ParameterKind = doc.ParameterKind
pub type Output = doc.Output
pub type Failure = doc.Failure
pub type Example = doc.Example
pub type Code = doc.Code
pub type Reference = doc.Reference
pub type Unknown = doc.Unknown
pub type Report = signature.Report
pub type Rename = renaming.Rename
pub type Dialect = lists.Dialect
pub type Edit = edits.Edit
pub type Repair = repairs.Repair
pub type Refusal = refusal.Refusal

// Reads one comment, with or without its delimiters. Any text can be read, so this never fails.
pub fn parse(raw: Str) -> Doc {
  claim terminates

  parser.parse(raw)
}

// Reads a comment in a convention that the caller has chosen.
pub fn parse_as(raw: Str, convention: Convention) -> Doc {
  claim terminates

  parser.parse(raw, convention)
}

// Compares a Doc's parameters with the real ones, which are given in the signature's order. Names
// may have marks such as `**kwargs`. Leave out a receiver such as `self` if it isn't documented.
pub fn check(parsed: Doc, parameter_names: [Text]) -> Report {
  spec real = signature.read(parameter_names)

  claim complaints.tells_missing(result, parsed, real)
  claim complaints.tells_repeated(result, parsed, real)
  claim complaints.tells_stale(result, parsed, real)
  claim complaints.tells_out_of_order(result, parsed, real)
  claim complaints.blames_fewest(result, parsed, real)
  claim terminates

  signature.check(parsed, signature.read(parameter_names))
}

// Mends a comment so that `check` has no complaint about it. `dialect` is for a comment that's only
// prose, and `indentation` is the white space before the comment, in case no line of it shows that.
pub fn repair(
  raw: Str,
  parameter_names: [Text],
  renames: [Rename] = [],
  dialect: Dialect = :tags,
  indentation: Str = "",
) -> Repair fails Refusal {
  claim if check(parse(raw), parameter_names).is_clean() {
    succeeds and result == Repair { text: raw }
  }

  claim if succeeds {
    complaints.has_none_to_mend(
      check(parse(result.text), parameter_names),
      signature.read(parameter_names),
    )
  }

  claim if succeeds { edits.make(raw, result.edits, result.text) }
  claim terminates

  repairs.repair(raw, parameter_names, renames, dialect, indentation)
}
