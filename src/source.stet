// Places in a raw comment, and text that remembers where it came from.

import json { Json }

// A place in the raw comment that the caller passed in.
pub data Position {
  offset: Int,  // Counts UTF-8 bytes, from 0.
  line: Int,    // Counts from 1.
  column: Int,  // Counts UTF-8 bytes, from 1.
}

// `end` is just past the last byte.
pub data Span { start: Position, end: Position }

// What's written in a span, without the decoration and the indentation that its lines share.
pub data Excerpt { text: Text, span: Span }

pub Excerpt is Json

// An entry in a section has no marker, so it may begin with the indentation that one of its parts
// has kept.
pub fn span_with_parts(entry: Span, parts: [Span?]) -> Span {
  var span = entry
  for part in parts {
    if part is some(it) and it.start.offset < span.start.offset < it.end.offset {
      span.start = it.start
    }
  }

  span
}
