// A ruler is a line of dashes or equals signs above or below a comment's text. It's decoration.

import ./fragment { Fragment, are_lines }
import ./frame { Frame }
import ./headings

const ruler_marks = ascii_set("-=")
const gutter_marks = ascii_set("/*! \t")

fn is_ruler(text: Str) -> Bool { text.size >= 4 and text.trim_chars(ruler_marks).is_empty() }

// Empties the first and the last line of text if they're rulers, so that they don't sway the gutter
// or the margin either. `texts` has the lines without any gutter.
pub fn without_rulers(lines: [Fragment], texts: [Fragment]) -> List<Fragment> {
  from lines
  require texts.size == lines.size
  proved require are_lines(lines)
  claim are_lines(result)

  first = texts.find_where(text => not text.is_blank())
  last = texts.find_last_where(text => not text.is_blank())
  List.filled_by(lines.size, at => {
    is_decoration = (at == first or at == last)
      and is_ruler(texts[at].text.trim())
      and not ends_in_heading(texts[..at])

    line = lines[at].trim_end()
    if is_decoration { line.skip(line.text.size) } else { lines[at] }
  })
}

// In lower case and just below other text, a title is an item, as `*args` is, or a wrapped word.
fn ends_in_heading(texts: [Fragment]) -> Bool {
  title = (texts.last() else return false).text.trim()
  above = texts.get(texts.size - 2)?.text.trim() else ""
  is_set_off = above.is_empty() or (texts.size == 2 and is_ruler(above))
  headings.is_known_title(title) and (is_set_off or title != title.lower_ascii())
}

// How text is put into a comment that has none.
pub data Vacancy {
  marker: Text,  // That of a line comment, without any ruler. It's empty for any other.
  below: Size?,  // The index of the ruler that the text goes below.
}

// This takes the lines as they're written, and not as `without_rulers` saw them. A ruler only
// counts here if it has its line to itself, behind the marker that new lines get.
pub fn Vacancy.new(frame: Frame) -> Vacancy {
  lines = frame.whole.lines().map(line => line.text.trim())
  marker = if frame.kind is :open {
    marker_of(lines.first_where(line => line != "") else "")
  } else {
    ""
  }

  below =
    lines.find_where(line => is_ruler(line.trim_prefix(marker).trim_start_chars(gutter_marks)))
  Vacancy { marker, below }
}

// A marker may be made of dashes too.
fn marker_of(line: Str) -> Str {
  marker = line.trim_end_chars(ruler_marks).trim()
  if marker.is_empty() { line.trim_end_chars("=") } else { marker }
}
