// A comment without its decoration, from which excerpts are taken.

import ./decoration
import ./fragment { Fragment }
import ./source { Excerpt, Position, Span }

// The offsets at which a line's indentation starts, and at which its text starts and ends.
pub data Line { margin: Int, start: Int, end: Int, indent: Int }

pub fn Line.is_blank(self) -> Bool { @start == @end }

pub type Comment {
  // The decoration is overwritten with spaces and not removed. So an offset here is also one in
  // the raw comment, and a reader can cross from one line to the next as if there were no gutter.
  text: Text,
  raw_line_starts: List<Int>,
  pub readonly lines: List<Line>,
  pub readonly first_indent: Int,  // That of the first line with text.
}

pub fn Comment.new(raw: Str) -> Comment {
  var text = "", lines = List<Line>()
  for line in decoration.strip(raw) {
    content = if line.is_blank() { line.before(0) } else { line.trim() }
    if not lines.is_empty() { text.push('\n') }
    for _ in text.size..line.start { text.push(' ') }
    text.add(line.text.trim_end())
    indent = decoration.indent_of(line.text)
    lines.push(Line { margin: line.start, start: content.start, end: content.end(), indent })
  }

  raw_lines = Fragment { text: raw, start: 0 }.lines()
  first_indent = lines.first_where(line => not line.is_blank())?.indent else 0
  Comment { text, raw_line_starts: raw_lines.map(line => line.start), lines, first_indent }
}

pub fn Comment.between(self, start: Int, end: Int) -> Fragment {
  Fragment { text: @text[start..end], start }.trim()
}

pub fn Comment.line(self, index: Int) -> Fragment {
  @between(@lines[index].start, @lines[index].end)
}

// The text of the lines `first..end`.
pub fn Comment.passage(self, first: Int, end: Int) -> Fragment {
  require first < end

  @between(@lines[first].start, @lines[end - 1].end)
}

// The index of the line that holds an offset.
pub fn Comment.line_at(self, offset: Int) -> Int {
  @lines.partition_point(line => line.end < offset)
}

// The first of the lines `first..end` that matches, or else `end`.
pub fn find_line(first: Int, end: Int, matches: fn(Int) -> Bool) -> Int {
  require first <= end
  claim first <= result <= end

  for index in first..end {
    if matches(index) { return index }
  }

  end
}

// The first line from `first` on that has text, or else the number of lines.
pub fn Comment.skip_blanks(self, first: Int) -> Int {
  find_line(first, @lines.size, index => not @lines[index].is_blank())
}

// The first line after `head` that has text and isn't indented under it.
pub fn Comment.end_of_indented(self, head: Int) -> Int {
  find_line(head + 1, @lines.size, index => {
    not @lines[index].is_blank() and @lines[index].indent <= @lines[head].indent
  })
}

pub fn Comment.starts_paragraph(self, index: Int) -> Bool {
  index == 0 or @lines[index - 1].is_blank()
}

fn Comment.position(self, offset: Int) -> Position {
  line = @raw_line_starts.partition_point(start => start <= offset)
  Position { offset, line, column: offset - @raw_line_starts[line - 1] + 1 }
}

pub fn Comment.span(self, fragment: Fragment) -> Span {
  Span { start: @position(fragment.start), end: @position(fragment.end()) }
}

// Returns none if the fragment is absent or blank.
pub fn Comment.optional(self, fragment: Fragment?) -> Excerpt? {
  content = (try fragment).trim()
  if content.is_empty() { none } else { @excerpt(content) }
}

pub fn Comment.shared(self, fragment: Fragment?) -> Frozen<Excerpt>? {
  Frozen.of(try @optional(fragment))
}

// The fragment mustn't begin or end with white space.
pub fn Comment.excerpt(self, content: Fragment) -> Excerpt {
  if not content.text.has('\n') { return Excerpt { text: content.text, span: @span(content) } }

  lines = @lines[@line_at(content.start)..@line_at(content.end()) + 1]
  is_first_whole = content.start == lines[0].start
  whole_lines = if is_first_whole { lines[..] } else { lines[1..] }
  shared = whole_lines
      .filter(line => not line.is_blank())
      .map(line => line.start - line.margin)
      .min()
    else panic("the last line of an excerpt has text")

  start = if is_first_whole { lines[0].margin + shared } else { content.start }
  var text: Text = @text[start..lines[0].end]
  for line in lines[1..] {
    text.push('\n')
    if not line.is_blank() {
      text.add(@text[line.margin + shared..min(line.end, content.end())])
    }
  }

  Excerpt { text, span: Span { start: @position(start), end: @position(content.end()) } }
}
