// A comment without its decoration, from which excerpts are taken.

import ./decoration { Indent }
import ./fragment { Fragment }
import ./frame { Frame }
import ./rulers { Vacancy }
import ./source { Excerpt, Position, Span }

// The offsets at which a line's indentation starts, and at which its text starts and ends.
pub data Line { margin: Size, start: Size, end: Size, indent: Indent } where margin <= start <= end

pub fn Line.is_blank(self) -> Bool { @start == @end }

// A line is cut between characters, and its text has no white space at either end.
spec fn Line.is_in(self, text: [u8]) -> Bool {
  text.is_boundary(@margin)
    and text.is_boundary(@start)
    and text.is_boundary(@end)
    and text[@margin..@start].all(byte => byte.is_space())
    and (@is_blank() or not (text[@start].is_space() or text[@end - 1].is_space()))
}

pub type Comment {
  // The decoration is overwritten with spaces and not removed. So an offset here is also one in
  // the raw comment, and a reader can cross from one line to the next as if there were no gutter.
  text: Text,
  raw_line_starts: List<Size>,
  pub readonly frame: Frame,
  pub readonly lines: List<Line>,
  pub readonly first_indent: Indent,  // That of the first line with text.
}
  claim @raw_line_starts.first() == 0
  claim @lines.last()?.end == @text.size
  claim every line in @lines { line.is_in(@text) }
  claim every j in 0..@lines.size {
    every i in 0..j { @lines[i].end < @lines[j].margin }
  }

pub spec fn Comment.can_cut_at(self, offset: Int) -> Bool { @text.bytes.is_boundary(offset) }

pub spec fn Comment.holds(self, part: Fragment) -> Bool {
  @can_cut_at(part.start)
    and @can_cut_at(part.end())
    and part.text.bytes == @text.bytes[part.start..part.end()]
}

pub spec fn Comment.has_text_on(self, index: Int) -> Bool {
  0 <= index < @lines.size and not @lines[index].is_blank()
}

// Whether the text of a line can be cut at an offset.
pub spec fn Comment.can_cut_line(self, index: Int, offset: Int) -> Bool {
  @has_text_on(index) and @lines[index].start <= offset <= @lines[index].end and @can_cut_at(offset)
}

pub fn Comment.new(raw: Str) -> Comment {
  var text = "", lines = List<Line>()
  frame = Frame(raw)
  stripped = decoration.strip(frame)
  for at, line in stripped {
    invariant lines.size == at and text.size <= (stripped.get(at - 1)?.end() else 0)
    invariant text.size == (lines.last()?.end else 0)
    invariant every done in lines { done.is_in(text) }
    invariant every j in 0..lines.size {
      every i in 0..j { lines[i].end < lines[j].margin }
    }

    content = if line.is_blank() { line.before(0) } else { line.trim() }
    if not lines.is_empty() { text.push('\n') }
    for _ in text.size..line.start { text.push(' ') }
    text.add(line.text.trim_end())
    indent = decoration.indent_of(line.text)
    lines.push(Line { margin: line.start, start: content.start, end: content.end(), indent })
  }

  raw_lines = Fragment { text: raw, start: 0 }.lines()
  first_indent = lines.first_where(line => not line.is_blank())?.indent else 0
  Comment { text, raw_line_starts: raw_lines.map(line => line.start), frame, lines, first_indent }
}

// This is none if the comment has text.
pub fn Comment.vacancy(self) -> Vacancy? {
  if @lines.all(line => line.is_blank()) { Vacancy(@frame) } else { none }
}

pub fn Comment.between(self, start: Int, end: Int) -> Fragment {
  require start <= end and @text.is_boundary(start) and @text.is_boundary(end)
  claim @holds(result) and start <= result.start and result.end() <= end
  claim every line in @lines {
    if not line.is_blank() and start <= line.start and line.end <= end {
      result.start <= line.start and line.end <= result.end()
    }
  }

  Fragment { text: @text[start..end], start }.trim()
}

pub fn Comment.line(self, index: Int) -> Fragment {
  require 0 <= index < @lines.size
  claim @holds(result) and result.start == @lines[index].start and result.end() == @lines[index].end

  @between(@lines[index].start, @lines[index].end)
}

// The text of the lines `first..end`.
pub fn Comment.passage(self, first: Int, end: Int) -> Fragment {
  require 0 <= first < end <= @lines.size

  @between(@lines[first].start, @lines[end - 1].end)
}

// The index of the line that holds an offset. The last one holds all that the others don't.
pub fn Comment.line_at(self, offset: Int) -> Int {
  claim 0 <= result < @lines.size
  claim result == 0 or @lines[result - 1].end < offset
  claim result == @lines.size - 1 or offset <= @lines[result].end

  @lines[..@lines.size - 1].partition_point(line => line.end < offset)
}

// The first of the lines `first..end` that matches, or else `end`.
pub inline fn find_line(first: Int, end: Int, matches: fn(Int) -> Bool) -> Int {
  require first <= end

  for index in first..end {
    if matches(index) { return index }
  }

  end
}

// The first line from `first` on that has text, or else the number of lines.
pub fn Comment.skip_blanks(self, first: Int) -> Int {
  require 0 <= first <= @lines.size

  find_line(first, @lines.size, index => not @lines[index].is_blank())
}

// The first line after `head` that has text and isn't indented under it.
pub fn Comment.end_of_indented(self, head: Int) -> Int {
  require 0 <= head < @lines.size
  claim head < result <= @lines.size

  find_line(head + 1, @lines.size, index => {
    not @lines[index].is_blank() and @lines[index].indent <= @lines[head].indent
  })
}

pub fn Comment.starts_paragraph(self, index: Int) -> Bool {
  require 0 <= index < @lines.size

  index == 0 or @lines[index - 1].is_blank()
}

fn Comment.position(self, offset: Size) -> Position {
  line = @raw_line_starts.partition_point(start => start <= offset)
  Position { offset, line, column: offset - @raw_line_starts[line - 1] + 1 }
}

pub fn Comment.span(self, fragment: Fragment) -> Span {
  Span { start: @position(fragment.start), end: @position(fragment.end()) }
}

// Returns none if the fragment is absent or blank.
pub fn Comment.optional(self, fragment: Fragment?) -> Excerpt? {
  content = (try fragment).trim()
  if content.is_empty() { none } else { @excerpt(content) }
}

pub fn Comment.shared(self, fragment: Fragment?) -> Frozen<Excerpt>? {
  Frozen.of(try @optional(fragment))
}

// The fragment mustn't begin or end with white space.
pub fn Comment.excerpt(self, content: Fragment) -> Excerpt {
  if not content.text.has('\n') { return Excerpt { text: content.text, span: @span(content) } }

  lines = @lines[@line_at(content.start)..@line_at(content.end()) + 1]
  is_first_whole = content.start == lines[0].start and not lines[0].is_blank()
  shared = shared_indentation(if is_first_whole { lines[..] } else { lines[1..] })
  var text: Text = if is_first_whole { @text[lines[0].margin + shared..lines[0].start] } else { "" }
  start = content.start - text.size
  for at, part in content.text.split('\n') {
    if at > 0 and lines.get(at) is some(line) {
      text.push('\n')
      if not line.is_blank() { text.add(@text[line.margin + shared..line.start]) }
    }

    text.add(part.trim_start())
  }

  Excerpt { text, span: Span { start: @position(start), end: @position(content.end()) } }
}

// This counts bytes, and not columns.
fn shared_indentation(lines: [Line]) -> Size {
  claim every line in lines { line.is_blank() or line.margin + result <= line.start }

  lines.filter(line => not line.is_blank()).map(line => line.start - line.margin).min() else 0
}
