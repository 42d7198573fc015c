// Finds the delimiters that enclose a comment, which a repair has to stay within.

import ./fragment { Fragment }

const string_prefixes = ascii_set("rRuU")

// Line comments and bare text are `open`, as they have no delimiters.
pub type Kind = block | docstring | open

pub data Frame {
  kind: Kind,
  whole: Fragment,  // With its delimiters.
  inside: Fragment,
  closing: Str = "",  // The delimiter that would close it.

  // Whether the text ends in that delimiter. It needn't, since an editor sees unfinished comments.
  is_closed: Bool = false,
  has_plain_quote: Bool = false,  // It opens with one, which is read as text.
}

pub fn Frame.new(raw: Str) -> Frame {
  file = without_byte_order_mark(raw)
  whole = file.trim()
  if whole.strip_prefix("/*") is some(rest) { return enclosing(:block, whole, rest, "*/") }

  quoted = if whole.text.get(0) is some(first) and string_prefixes.has(first) {
    whole.skip(1)
  } else {
    whole
  }

  for quotes in [`"""`, "'''"] {
    if quoted.strip_prefix(quotes) is some(rest) {
      return enclosing(:docstring, whole, rest, quotes)
    }
  }

  has_plain_quote = quoted.text.get(0) is some('"' | '\'')
  Frame { kind: :open, whole: file, inside: file, has_plain_quote }
}

fn enclosing(kind: Kind, whole: Fragment, after_opening: Fragment, closing: Str) -> Frame {
  inside = after_opening.strip_suffix(closing)
  Frame { kind, whole, inside: inside else after_opening, closing, is_closed: inside is not none }
}

pub fn without_byte_order_mark(raw: Str) -> Fragment {
  file = Fragment { text: raw, start: 0 }
  file.strip_prefix("\u{feff}") else file
}

// Whether `inside` has text that a compiler wouldn't take for a part of the comment.
pub fn Frame.reads_past_comment(self) -> Bool {
  text = @inside.text
  match @kind {
    :open => @has_plain_quote
    _ if not @is_closed => text.contains(@closing)
    :block => closes_block(text)
    :docstring =>
      text.replace(`\\`, " ").replace("\\" + @closing.first_bytes(1), " ").contains(@closing)
  }
}

// Some languages let one block stand within another.
fn closes_block(inside: Str) -> Bool {
  var depth = 0, done = 0
  for at in 0..inside.size {
    if at < done or inside.bytes[at..] is not ['/', '*', ..] | ['*', '/', ..] { continue }
    depth += if inside[at] == '/' { 1 } else { -1 }
    if depth < 0 { return true }
    done = at + 2
  }

  false
}

// Whether some new text would leave the comment open for its language's own parser.
pub fn Frame.can_hold(self, text: Str) -> Bool { @kind is :open or not text.contains(@closing) }
