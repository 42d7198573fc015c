// A borrowed part of a comment, which keeps its offset however it's cut up.

pub data Fragment { text: Str, start: Size } where start + text.size <= 1 << 56

pub fn Fragment.end(self) -> Size { @start + @text.size }

// Whether an offset is in the fragment or at its end, and not inside a character.
pub spec fn Fragment.can_cut_at(self, offset: Int) -> Bool {
  @text.bytes.is_boundary(offset - @start)
}

pub spec fn Fragment.is_part_of(self, whole: Fragment) -> Bool {
  whole.can_cut_at(@start)
    and whole.can_cut_at(@end())
    and @text.bytes == whole.text.bytes[@start - whole.start..@end() - whole.start]
}

pub fn Fragment.is_empty(self) -> Bool { @text.is_empty() }

// Unlike `Str.is_blank`, this agrees with `trim`, which only knows ASCII's white space.
pub fn Fragment.is_blank(self) -> Bool { @text.trim_start().is_empty() }

pub fn Fragment.before(self, at: Int) -> Fragment {
  require @text.is_boundary(at)

  Fragment { text: @text[..at], start: @start }
}

pub fn Fragment.skip(self, size: Int) -> Fragment {
  require @text.is_boundary(size)

  Fragment { text: @text[size..], start: @start + size }
}

// Returns what's before an offset in the comment, and the rest. The offset needn't be in the
// fragment, as one of the two may be empty.
pub fn Fragment.cut_at(self, offset: Int) -> (Fragment, Fragment) {
  size = if offset < @start { 0 } else { @text.first_bytes(offset - @start).size }
  (@before(size), @skip(size))
}

pub fn Fragment.trim_start(self) -> Fragment { @skip(@text.size - @text.trim_start().size) }

pub fn Fragment.trim_end(self) -> Fragment { @before(@text.trim_end().size) }

pub fn Fragment.trim(self) -> Fragment {
  rest = @text.trim_start()
  Fragment { text: rest.trim_end(), start: @end() - rest.size }
}

pub fn Fragment.strip_prefix(self, prefix: Str) -> Fragment? {
  from self

  if @text.starts_with(prefix) { @skip(prefix.size) } else { none }
}

pub fn Fragment.strip_suffix(self, suffix: Str) -> Fragment? {
  from self

  if @text.ends_with(suffix) { @before(@text.size - suffix.size) } else { none }
}

pub fn Fragment.between_marks(self, open: Str, close: Str) -> Fragment? {
  from self
  claim if result is some(inside) { inside.is_part_of(self) }

  (try (try @strip_prefix(open)).strip_suffix(close)).trim()
}

// Whether there's a line, and room for a line break between each two.
pub spec fn are_lines(lines: [Fragment]) -> Bool {
  lines.size > 0 and every at in 1..lines.size { lines[at - 1].end() < lines[at].start }
}

// Splits at LF, CR LF or CR. There's always one more line than there are line breaks.
pub fn Fragment.lines(self) -> List<Fragment> {
  claim are_lines(result) and result[0].start == @start

  var lines = List<Fragment>(), start = 0
  for at, byte in @text.bytes {
    if byte == '\n' or (byte == '\r' and @text.get(at + 1) != '\n') {
      lines.push(@before(at).skip(start))
      start = at + 1
    }
  }

  lines.push(@skip(start))
  lines
}

// Splits off the first word, and trims the rest.
pub fn Fragment.cut_word(self) -> (Fragment, Fragment) {
  size = @text.bytes.find_where(byte => byte.is_space()) else @text.size
  (@before(size), @skip(size).trim())
}
