// Finds the code in a comment. This comes before any search for tags, headings or fields, and is
// the same for every convention, so that code can't even sway which convention is chosen.

import ./comment { Comment, find_line }
import ./code_marks { CodeMark }
import ./fragment { Fragment }
import ./labels { after_example_label, after_example_word, is_underline }

const code_directives: List<Text> = ["code", "code-block", "sourcecode", "doctest", "testcode"]

// `whole` runs from the opening mark to the closing one, and `code` leaves them out. A `::` belongs
// to the sentence that it ends.
pub data CodeBlock { whole: Fragment, code: Fragment, language: Fragment? = none }

pub data CodeMap {
  blocks: List<CodeBlock>,
  is_code: List<Bool>,  // Whether each line begins inside code.

  // Whether each line is indented under a label such as `Example:`, so that it may be bare code.
  is_under_example: List<Bool>,
}

spec fn CodeBlock.is_in(self, comment: Comment) -> Bool {
  comment.can_cut_at(@whole.start) and comment.holds(@code)
}

pub spec fn CodeMap.fits(self, comment: Comment) -> Bool {
  @is_code.size == comment.lines.size
    and @is_under_example.size == comment.lines.size
    and every block in @blocks { block.is_in(comment) }
}

pub fn find(comment: Comment) -> CodeMap {
  claim result.fits(comment)

  inline_tags = inline_code_tags(comment)
  marks = code_marks.find_all(comment.passage(0, comment.lines.size))

  // `done` is the offset at which the latest code ends. More may open on the rest of that line.
  var blocks = List<CodeBlock>(), is_code = List.filled(comment.lines.size, false), done = 0
  for index, line in comment.lines {
    is_code[index] = line.start < done
    if line.is_blank() or line.end <= done { continue }
    unread = done
    doctest_block = if is_code[index] { none } else { doctest(comment, index) }
    if (doctest_block else fenced(comment, index, done)) is some(block) {
      done = block.whole.end()
      blocks.push(block)
    }

    for at in marks_before(marks, line.start)..marks_before(marks, line.end) {
      if marks[at].mark.start < done { continue }
      block = delimited(comment, marks[at..]) else continue

      // Otherwise `@code` itself would be read as a tag.
      if marks[at].is_command() and block.whole.start == line.start { is_code[index] = true }
      done = block.whole.end()
      blocks.push(block)
    }

    inline_tag = inline_tags.get(index)
    if (literal(comment, index) else snippet(comment, index, inline_tag)) is some(block)
        and block.whole.start >= done {
      done = block.whole.end()
      blocks.push(block)
    }

    if inline_tag is some(tag) and tag.start >= unread { done = max(done, tag.end()) }
  }

  CodeMap { blocks, is_code, is_under_example: lines_under_examples(comment) }
}

fn marks_before(marks: [CodeMark], offset: Int) -> Int {
  marks.partition_point(found => found.mark.start < offset)
}

fn lines_under_examples(comment: Comment) -> List<Bool> {
  var is_under_example = List<Bool>(), end = 0
  for index in 0..comment.lines.size {
    is_under_example.push(index < end)
    if index < end { continue }
    if labels_example(comment, index) { end = comment.end_of_indented(index) }
  }

  is_under_example
}

// An underlined title's label ends with its underline.
fn labels_example(comment: Comment, index: Int) -> Bool {
  require 0 <= index < comment.lines.size

  line = comment.line(index).text
  if after_example_label(line) is not none { return true }
  index > 0 and is_underline(line) and after_example_word(comment.line(index - 1).text) == ""
}

// The blocks whose code starts in a fragment.
pub fn CodeMap.blocks_in(self, part: Fragment) -> [CodeBlock] {
  from self
  claim every block in result { @blocks.has(block) }

  rest = @blocks[@blocks.partition_point(block => block.code.start < part.start)..]
  rest[..rest.partition_point(block => block.code.start < part.end())]
}

// Whether the mark that opens some code, such as `@code`, starts at an offset.
pub fn CodeMap.opens_at(self, offset: Int) -> Bool {
  next = @blocks.get(@blocks.partition_point(block => block.whole.start < offset))
  next is some(block) and block.whole.start == offset and block.code.start > offset
}

fn doctest(comment: Comment, first: Int) -> CodeBlock? {
  proved require comment.has_text_on(first)
  claim if result is some(block) { block.is_in(comment) }

  if comment.line(first).cut_word().0.text != ">>>" { return none }
  lines = comment.lines
  end = find_line(first + 1, lines.size, index => {
    lines[index].is_blank() or lines[index].indent < lines[first].indent
  })

  code = comment.passage(first, end)
  CodeBlock { whole: code, code }
}

// As in Markdown, a fence that's never closed takes the rest of the comment. One that's before the
// offset `done` is part of other code.
fn fenced(comment: Comment, first: Int, done: Int) -> CodeBlock? {
  proved require comment.has_text_on(first)
  claim if result is some(block) { block.is_in(comment) }

  line = comment.line(first)
  opening = fence_after_text(comment, first) else line
  if opening.start < done { return none }
  if not (opening.text.starts_with("```") or opening.text.starts_with("~~~")) { return none }
  mark = opening.text[0]
  size = opening.text.bytes.find_where(byte => byte != mark) else opening.text.size
  info = opening.skip(size).trim()
  if info.text.has(mark) or is_tilde_underline(comment, first) { return none }

  lines = comment.lines
  closing = find_line(first + 1, lines.size, index => {
    text = comment.line(index).text
    text.size >= size
      and text.bytes.all(byte => byte == mark)
      and lines[index].indent < lines[first].indent + 4
  })

  code = comment.between(line.end(), lines[closing - 1].end)
  whole = comment.between(opening.start, lines[min(closing, lines.size - 1)].end)
  CodeBlock { whole, code, language: info.cut_word().0 }
}

// Markdown has no fence after other text, but people write one, after `@example` or `Like so:`. It
// counts if the next fence closes it.
fn fence_after_text(comment: Comment, first: Int) -> Fragment? {
  proved require comment.has_text_on(first)

  opening = try introduced_fence(comment.line(first))
  fence = fence_of(opening)
  next = find_line(first + 1, comment.lines.size, index => {
    line = comment.line(index)
    line.text.starts_with(fence) or introduced_fence(line)?.text.starts_with(fence) == true
  })

  is_closed =
    next < comment.lines.size and comment.line(next).text.bytes.all(byte => byte == fence[0])
  if is_closed { opening } else { none }
}

fn fence_of(opening: Fragment) -> Text {
  if opening.text.starts_with("`") { "```" } else { "~~~" }
}

// The rest of a line from a fence that follows other text, unless the sentence is about fences.
fn introduced_fence(line: Fragment) -> Fragment? {
  at = try (line.text.find_bytes(" ```") else line.text.find_bytes(" ~~~"))
  lead_in = line.text[..at].trim()
  opening = line.skip(at + 1)
  (word, options) = opening.cut_word()
  has_language = not word.text.ends_with(fence_of(opening))

  // A colon, a tag or a bullet leads straight into code.
  is_one_word = not lead_in.has(' ')
  is_announced = lead_in.ends_with(":") or (is_one_word and not line.text[0].is_letter())
  is_opening = if options.is_empty() {
    is_announced or is_one_word or has_language
  } else {
    is_announced and has_language
  }

  if is_opening { opening } else { none }
}

// Tildes that are as long as the title above them underline it.
pub fn is_tilde_underline(comment: Comment, index: Int) -> Bool {
  require 0 <= index < comment.lines.size

  tildes = comment.line(index).text
  if comment.starts_paragraph(index) or tildes.bytes.any(byte => byte != '~') { return false }
  title = comment.line(index - 1).text
  title.char_count() <= tildes.size and title[0].is_letter() and not title.ends_with(":")
}

// Reads the code that the first of the marks opens, if it's closed and isn't only being talked
// about.
fn delimited(comment: Comment, marks: [CodeMark]) -> CodeBlock? {
  from comment, marks
  require not marks.is_empty()
  proved require every found in marks { comment.holds(found.mark) }
  claim if result is some(block) { block.is_in(comment) }

  open = marks[0]
  if not open.opens { return none }
  (before, after) = around(comment, open.mark)
  is_alone = before == "" and (after is "" | "\{@code" | "<code>")
  if open.kind is :code_element and not is_alone { return none }
  is_in_sentence = before != "" and not before.ends_with(":") and after != ""
  if open.is_command() and is_in_sentence { return none }

  close = try closing_mark(comment, marks, is_alone)
  if close.start < open.mark.end() { return none }
  inside = comment.between(open.mark.end(), close.start)
  code = if open.kind is :pre_element {
    inside.between_marks("\{@code", "}") else inside.between_marks("<code>", "</code>") else inside
  } else {
    inside
  }

  whole = comment.between(open.mark.start, close.end())
  CodeBlock { whole, code, language: open.language }
}

// If the same mark opens again before it's closed, then the first was only being talked about. But
// under one that's alone on its line, a pair that follows other text is part of the code.
fn closing_mark(comment: Comment, marks: [CodeMark], is_alone: Bool) -> Fragment? {
  from marks
  require not marks.is_empty()
  proved require every found in marks { comment.holds(found.mark) }
  claim if result is some(close) { comment.holds(close) }

  var is_nested = false
  for next in marks[1..] {
    if next.kind != marks[0].kind { continue }
    (before, _) = around(comment, next.mark)
    if next.opens and (not is_alone or before == "" or before.ends_with(":")) { return none }
    if not next.opens and (not is_nested or before == "") { return next.mark }
    is_nested = next.opens
  }

  none
}

// The text before a mark on its line, and the text after it.
fn around(comment: Comment, mark: Fragment) -> (Str, Str) {
  from comment
  proved require comment.holds(mark)

  start = min(comment.lines[comment.line_at(mark.start)].start, mark.start)
  end = max(comment.lines[comment.line_at(mark.end())].end, mark.end())
  (comment.between(start, mark.start).text, comment.between(mark.end(), end).text)
}

// Reads what's indented under reStructuredText's `::` or one of its directives for code.
fn literal(comment: Comment, head: Int) -> CodeBlock? {
  proved require comment.has_text_on(head)
  claim if result is some(block) { block.is_in(comment) }

  line = comment.line(head)
  var language: Fragment? = none, first = head + 1, start = line.end()
  if line.strip_prefix(".. ") is some(directive) {
    colons = try directive.text.find_bytes("::")
    if not code_directives.any(name => name == directive.text[..colons].trim()) { return none }
    language = directive.skip(colons + 2).trim()
    start = line.start
  } else if not line.text.ends_with("::") {
    return none
  }

  // A directive's options, such as `:linenos:`, come before its code.
  end = comment.end_of_indented(head)
  if language is not none {
    first = find_line(first, end, index => not comment.line(index).text.starts_with(":"))
  }

  code = comment.between(comment.lines[first - 1].end, comment.lines[end - 1].end)
  CodeBlock { whole: comment.between(start, comment.lines[end - 1].end), code, language }
}

// Whether the tag's closing brace comes after the end of a line.
spec fn runs_past_line(comment: Comment, tag: Fragment, index: Int) -> Bool {
  comment.lines.get(index) is some(line)
    and line.end < tag.end()
    and comment.can_cut_at(tag.end() - 1)
}

// Finds each `{@code …}` and `{@snippet …}` that runs over a line break, by the line it opens on.
fn inline_code_tags(comment: Comment) -> Map<Int, Fragment> {
  claim every first, tag in result { runs_past_line(comment, tag, first) }

  whole = comment.passage(0, comment.lines.size)
  var tags = Map<Int, Fragment>(), open_braces = List<Int>()
  for at, byte in whole.text.bytes {
    if byte == '{' { open_braces.push(at) }
    if byte != '}' { continue }
    tag = whole.before(at + 1).skip(open_braces.pop() else continue)
    if not (tag.text.starts_with("\{@code") or tag.text.starts_with("\{@snippet")) { continue }
    first = comment.line_at(tag.start)
    if comment.lines[first].end < tag.end() { tags[first] = tag }
  }

  tags
}

// An inline tag is an example if it opens on a line of its own, and not within a sentence.
fn snippet(comment: Comment, first: Int, inline_tag: Fragment?) -> CodeBlock? {
  from comment, inline_tag
  proved require comment.has_text_on(first)
  proved require if inline_tag is some(tag) { runs_past_line(comment, tag, first) }
  claim if result is some(block) { block.is_in(comment) }

  tag = try inline_tag
  line = comment.line(first)
  if tag.start != line.start { return none }
  if line.text != "\{@code" and not line.text.starts_with("\{@snippet") { return none }
  CodeBlock { whole: tag, code: comment.between(line.end(), tag.end() - 1) }
}
