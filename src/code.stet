// Finds the code in a comment. This comes before any search for tags, headings or fields, and is
// the same for every convention, so that code can't even sway which convention is chosen.

import ./comment { Comment, find_line }
import ./fragment { Fragment }

const code_directives: List<Text> = ["code", "code-block", "sourcecode", "doctest", "testcode"]

const example_labels: List<Text> = [
  "example:", "examples:", ":example:", ":examples:", "@example", "@examples",
]

// The block takes the lines `first..end`, and `code` leaves out its delimiters.
pub data CodeBlock { first: Int, end: Int, code: Fragment, language: Fragment? = none }

pub data CodeMap {
  blocks: List<CodeBlock>,
  is_code: List<Bool>,  // Whether each line begins inside code.

  // Whether each line is indented under a label such as `Example:`, so that it may be bare code.
  is_under_example: List<Bool>,
}

spec fn CodeBlock.is_in(self, comment: Comment) -> Bool {
  comment.has_text_on(@first) and comment.holds(@code)
}

pub spec fn CodeMap.fits(self, comment: Comment) -> Bool {
  @is_code.size == comment.lines.size
    and @is_under_example.size == comment.lines.size
    and every block in @blocks { block.is_in(comment) }
}

pub fn find(comment: Comment) -> CodeMap {
  claim result.fits(comment)

  var blocks = List<CodeBlock>(), is_code = List.filled(comment.lines.size, false), end = 0
  inline_tags = inline_code_tags(comment)
  for index, line in comment.lines {
    if index < end {
      is_code[index] = true
      continue
    }

    if line.is_blank() { continue }
    inline_tag = inline_tags.get(index)
    if inline_tag is some(tag) { end = comment.line_at(tag.end()) + 1 }
    block = block_at(comment, index) else snippet(comment, index, inline_tag) else continue
    is_code[index] = doxygen_command(comment.line(index)) is not none
    end = max(end, block.end)
    blocks.push(block)
  }

  CodeMap { blocks, is_code, is_under_example: lines_under_examples(comment) }
}

fn lines_under_examples(comment: Comment) -> List<Bool> {
  var is_under_example = List<Bool>(), end = 0
  for index in 0..comment.lines.size {
    is_under_example.push(index < end)
    if index < end { continue }
    label = comment.line(index).cut_word().0.text
    if example_labels.any(known => label.equals_no_case_ascii(known)) {
      end = comment.end_of_indented(index)
    }
  }

  is_under_example
}

// The blocks whose code starts in a fragment.
pub fn CodeMap.blocks_in(self, part: Fragment) -> [CodeBlock] {
  from self
  claim every block in result { @blocks.has(block) }

  rest = @blocks[@blocks.partition_point(block => block.code.start < part.start)..]
  rest[..rest.partition_point(block => block.code.start < part.end())]
}

fn block_at(comment: Comment, index: Int) -> CodeBlock? {
  proved require comment.has_text_on(index)
  claim if result is some(block) { block.is_in(comment) }

  doctest(comment, index)
    else fenced(comment, index)
    else doxygen(comment, index)
    else html(comment, index)
    else literal(comment, index)
}

fn doctest(comment: Comment, first: Int) -> CodeBlock? {
  proved require comment.has_text_on(first)
  claim if result is some(block) { block.is_in(comment) }

  if comment.line(first).cut_word().0.text != ">>>" { return none }
  lines = comment.lines
  end = find_line(first + 1, lines.size, index => {
    lines[index].is_blank() or lines[index].indent < lines[first].indent
  })

  CodeBlock { first, end, code: comment.passage(first, end) }
}

// As in Markdown, a fence that's never closed takes the rest of the comment.
fn fenced(comment: Comment, first: Int) -> CodeBlock? {
  proved require comment.has_text_on(first)
  claim if result is some(block) { block.is_in(comment) }

  line = comment.line(first)
  opening = fence_after_text(comment, first) else line
  if not (opening.text.starts_with("```") or opening.text.starts_with("~~~")) { return none }
  mark = opening.text[0]
  size = opening.text.bytes.find_where(byte => byte != mark) else opening.text.size
  info = opening.skip(size).trim()
  if info.text.has(mark) or is_tilde_underline(comment, first) { return none }

  lines = comment.lines
  closing = find_line(first + 1, lines.size, index => {
    text = comment.line(index).text
    text.size >= size
      and text.bytes.all(byte => byte == mark)
      and lines[index].indent < lines[first].indent + 4
  })

  code = comment.between(line.end(), lines[closing - 1].end)
  CodeBlock { first, end: min(closing + 1, lines.size), code, language: info.cut_word().0 }
}

// Markdown has no fence after other text, but people write one, after `@example` or `Like so:`. It
// counts if the next fence closes it, and if it doesn't just end a sentence that's about fences.
fn fence_after_text(comment: Comment, first: Int) -> Fragment? {
  proved require comment.has_text_on(first)

  line = comment.line(first)
  at = try line.text.find_bytes(" ```")
  lead_in = line.text[..at].trim()
  opening = line.skip(at + 1)
  is_introduced = lead_in.ends_with(":") or not lead_in.has(' ') or not opening.text.ends_with("`")
  if opening.text.has(' ') or not is_introduced { return none }
  next = find_line(first + 1, comment.lines.size, index => comment.line(index).text.contains("```"))
  is_closed = next < comment.lines.size and comment.line(next).text.trim_chars("`").is_empty()
  if is_closed { opening } else { none }
}

// Tildes that are as long as the title above them underline it.
pub fn is_tilde_underline(comment: Comment, index: Int) -> Bool {
  require 0 <= index < comment.lines.size

  tildes = comment.line(index).text
  if comment.starts_paragraph(index) or tildes.bytes.any(byte => byte != '~') { return false }
  title = comment.line(index - 1).text
  title.char_count() <= tildes.size and title[0].is_letter() and not title.ends_with(":")
}

// Returns the name and the argument of `@code{.c}`, `\verbatim` and the like.
fn doxygen_command(line: Fragment) -> (Str, Fragment)? {
  command = try (line.strip_prefix("@") else line.strip_prefix("\\"))
  size = command.text.bytes.find_where(byte => not byte.is_letter()) else command.text.size
  name = command.text[..size]
  if name == "code" or name == "verbatim" { (name, command.skip(size)) } else { none }
}

fn doxygen(comment: Comment, first: Int) -> CodeBlock? {
  proved require comment.has_text_on(first)
  claim if result is some(block) { block.is_in(comment) }

  line = comment.line(first)
  (name, rest) = try doxygen_command(line)
  var start = rest.start, language: Fragment? = none
  if rest.text.starts_with("\{.") and rest.text.find('}') is some(close) {
    language = rest.before(close).skip(2)
    start += close + 1
  }

  sigil = line.text[..1]
  block = try delimited(comment, first, start, "{sigil}{name}", "{sigil}end{name}")
  CodeBlock { ..block, language }
}

fn html(comment: Comment, first: Int) -> CodeBlock? {
  proved require comment.has_text_on(first)
  claim if result is some(block) { block.is_in(comment) }

  line = comment.line(first)
  if not line.text.has('<') { return none }
  lowered = line.text.lower_ascii()
  if lowered == "<code>" {
    return delimited(comment, first, line.end(), "<code>", "</code>")
  }

  open = try (lowered.find_bytes("<pre>") else lowered.find_bytes("<pre "))
  if lowered.get(open - 1) == '`' { return none }
  start = line.start + open + (try lowered[open..].find('>')) + 1
  block = try delimited(comment, first, start, lowered[open..open + 5], "</pre>")
  code = between_marks(block.code, "\{@code", "}")
    else between_marks(block.code, "<code>", "</code>")
    else block.code
  CodeBlock { ..block, code }
}

fn between_marks(code: Fragment, open: Str, close: Str) -> Fragment? {
  from code
  claim if result is some(inside) { inside.is_part_of(code) }

  (try (try code.strip_prefix(open)).strip_suffix(close)).trim()
}

// Reads from the offset `start` to `close`. If `open` comes again first, or nothing does, then the
// opening delimiter was only being talked about.
fn delimited(comment: Comment, first: Int, start: Int, open: Str, close: Str) -> CodeBlock? {
  from comment
  proved require comment.can_cut_line(first, start)
  claim if result is some(block) { block.is_in(comment) }

  for index in first..comment.lines.size {
    line = comment.between(max(start, comment.lines[index].start), comment.lines[index].end)
    lowered = line.text.lower_ascii()
    (before, after) = lowered.cut_text(close)
    if before.contains(open) { return none }
    if after is not none {
      return CodeBlock {
        first,
        end: index + 1,
        code: comment.between(start, line.start + before.size),
      }
    }
  }

  none
}

// Reads what's indented under reStructuredText's `::` or one of its directives for code.
fn literal(comment: Comment, head: Int) -> CodeBlock? {
  proved require comment.has_text_on(head)
  claim if result is some(block) { block.is_in(comment) }

  line = comment.line(head)
  var language: Fragment? = none, first = head + 1
  if line.strip_prefix(".. ") is some(directive) {
    colons = try directive.text.find_bytes("::")
    if not code_directives.any(name => name == directive.text[..colons].trim()) { return none }
    language = directive.skip(colons + 2).trim()
  } else if not line.text.ends_with("::") {
    return none
  }

  // A directive's options, such as `:linenos:`, come before its code.
  end = comment.end_of_indented(head)
  if language is not none {
    first = find_line(first, end, index => not comment.line(index).text.starts_with(":"))
  }

  code = comment.between(comment.lines[first - 1].end, comment.lines[end - 1].end)
  CodeBlock { first: head, end, code, language }
}

// Whether the tag's closing brace comes after the end of a line.
spec fn runs_past_line(comment: Comment, tag: Fragment, index: Int) -> Bool {
  comment.lines.get(index) is some(line)
    and line.end < tag.end()
    and comment.can_cut_at(tag.end() - 1)
}

// Finds each `{@code …}` and `{@snippet …}` that runs over a line break, by the line it opens on.
fn inline_code_tags(comment: Comment) -> Map<Int, Fragment> {
  claim every first, tag in result { runs_past_line(comment, tag, first) }

  whole = comment.passage(0, comment.lines.size)
  var tags = Map<Int, Fragment>(), open_braces = List<Int>()
  for at, byte in whole.text.bytes {
    if byte == '{' { open_braces.push(at) }
    if byte != '}' { continue }
    tag = whole.before(at + 1).skip(open_braces.pop() else continue)
    if not (tag.text.starts_with("\{@code") or tag.text.starts_with("\{@snippet")) { continue }
    first = comment.line_at(tag.start)
    if comment.lines[first].end < tag.end() { tags[first] = tag }
  }

  tags
}

// An inline tag is an example if it opens on a line of its own, and not within a sentence.
fn snippet(comment: Comment, first: Int, inline_tag: Fragment?) -> CodeBlock? {
  from comment
  proved require comment.has_text_on(first)
  proved require if inline_tag is some(tag) { runs_past_line(comment, tag, first) }
  claim if result is some(block) { block.is_in(comment) }

  tag = try inline_tag
  line = comment.line(first)
  if tag.start != line.start { return none }
  if line.text != "\{@code" and not line.text.starts_with("\{@snippet") { return none }
  CodeBlock {
    first,
    end: comment.line_at(tag.end()) + 1,
    code: comment.between(line.end(), tag.end() - 1),
  }
}
