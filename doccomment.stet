// Parses a documentation comment that's written with tags, headed sections or a field list.

pub module

import ./src/assemble { assemble }
import ./src/code
import ./src/comment { Comment }
import ./src/doc
import ./src/source
import ./src/tags

pub type Position = source.Position
pub type Span = source.Span
pub type Excerpt = source.Excerpt
pub type Convention = doc.Convention
pub type Doc = doc.Doc
pub type Parameter = doc.Parameter
pub type ParameterKind = doc.ParameterKind
pub type Output = doc.Output
pub type Failure = doc.Failure
pub type Unknown = doc.Unknown

// Reads one comment, with or without its delimiters. Any text can be read, so this never fails.
pub fn parse(raw: Str) -> Doc {
  comment = Comment(raw)
  code_map = code.find(comment)
  entries = tags.read(comment, code_map)
  assemble(comment, code_map, :tags, entries)
}
