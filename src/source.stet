// Places in a raw comment, and text that remembers where it came from.

// A place in the raw comment that the caller passed in.
pub data Position {
  offset: Int,  // Counts UTF-8 bytes, from 0.
  line: Int,    // Counts from 1.
  column: Int,  // Counts UTF-8 bytes, from 1.
}

// `end` is just past the last byte.
pub data Span { start: Position, end: Position }

// What's written in a span, without the decoration and the indentation that its lines share.
pub data Excerpt { text: Text, span: Span }
