// Reads the entries of headed sections, as Google, NumPy and Markdown styles write them.

import ./array_names
import ./bullets { has_bullet, without_bullet }
import ./code { CodeMap }
import ./comment { Comment, find_line }
import ./entry { Entry, Role }
import ./fragment { Fragment }
import ./headings { Heading, Section }
import ./links
import ./nesting
import ./syntax { Name, after_separator, is_at_line_end, skip_blanks }
import ./wide

const remark_labels: List<Text> = ["Note", "Notes", "NOTE", "Warning", "TODO"]

pub fn read(comment: Comment, code_map: CodeMap) -> List<Entry> {
  from comment
  proved require code_map.fits(comment)
  claim every item in result { comment.holds(item.content) }

  var entries = List<Entry>(), done = 0
  for section in headings.find_sections(comment, code_map) {
    first = section.heading.line
    if done < first { entries.push(Entry.prose(comment.passage(done, first))) }
    entries.append(read_section(comment, code_map, section))
    done = section.end
  }

  if done < comment.lines.size {
    entries.push(Entry.prose(comment.passage(done, comment.lines.size)))
  }

  array_names.drop_marks(entries)
}

fn read_section(comment: Comment, code_map: CodeMap, section: Section) -> List<Entry> {
  from comment, section
  proved require code_map.fits(comment) and section.is_in(comment)
  claim every item in result { comment.holds(item.content) }

  heading = section.heading
  whole = comment.passage(heading.line, section.end)
  content = whole.skip(heading.content_start - whole.start).trim()
  as_one = Entry { role: heading.role else :unknown, whole, label: heading.title, content }
  if as_one.role is :prose | :summary | :unknown { return [as_one] }
  if as_one.role is :example {
    return [Entry { ..as_one, surely_example: bare_code(comment, code_map, section, content) }]
  }

  if content.is_empty() { return [as_one.unread()] }
  items = split_items(comment, code_map, heading, content)
  if items is [only] and says_none(as_one.role, only) { return [as_one.unread()] }

  // Only NumPy indents a result's further paragraphs.
  is_one_result = as_one.role is :returned | :yielded
    and heading.form is not :underlined
    and items.any(item => read_item(comment, heading, item) is none)
  if is_one_result {
    return [read_item(comment, heading, content) else read_prose(heading, content)]
  }

  items.map(item => {
    if is_remark(comment, heading, content, item) { return read_prose(heading, item) }
    read_item(comment, heading, item) else read_prose(heading, item)
  })
}

// Whether a section's only item says that there's nothing to list. For a result, `None` is a type.
// For errors, it may have a bullet or text, as in `* None: it never fails`.
fn says_none(role: Role, item: Fragment) -> Bool {
  if role is :returned | :yielded { return false }
  if item.text.trim_suffix(".").equals_no_case_ascii("none") { return true }
  role is :error
    and syntax.cut_error_type(without_bullet(role, item)).0 is some(type_name)
    and type_name.text.equals_no_case_ascii("none")
}

// Tells a paragraph such as `Note: it is slow.` from a parameter, which has a bullet if its list
// opens with one. In NumPy's style, it would be `Note : str`.
fn is_remark(comment: Comment, heading: Heading, list: Fragment, item: Fragment) -> Bool {
  if not heading.lists_parameters() { return false }
  if has_bullet(heading.role, list.text) { return not has_bullet(heading.role, item.text) }
  heading.form is :underlined
    and remark_labels.any(label => {
      item.text.strip_prefix(label) is some(rest) and wide.starts_with_colon(rest)
    })
    and comment.starts_paragraph(comment.line_at(item.start))
}

// An example's heading also turns up in prose that tags or fields follow. So only its first
// paragraph is sure to be code, and only if the writer doesn't mark or indent code.
fn bare_code(
  comment: Comment,
  code_map: CodeMap,
  section: Section,
  content: Fragment,
) -> Fragment? {
  from comment
  require 0 < section.end <= comment.lines.size
  proved require content.end() <= comment.lines[section.end - 1].end

  if section.heading.form is :colon or content.is_empty() { return none }
  if not code_map.blocks_in(content).is_empty() { return none }
  first = comment.line_at(content.start)
  comment.passage(first, find_line(first + 1, section.end, index => {
    comment.lines[index].is_blank() or comment.lines[index].indent < comment.lines[first].indent
  }))
}

// An item begins at each line that's indented no further than the first, unless that line only
// continues a sentence. As in Markdown, a bullet runs to the next one or to a blank line.
fn split_items(
  comment: Comment,
  code_map: CodeMap,
  heading: Heading,
  content: Fragment,
) -> List<Fragment> {
  from comment
  proved require code_map.fits(comment) and comment.holds(content)
  claim every item in result { comment.holds(item) }

  first = comment.line_at(content.start)
  end = comment.line_at(content.end()) + 1

  // An item that shares the heading's line has its column, and not that line's indentation.
  indent = comment.lines[first].indent + content.start - comment.lines[first].start
  is_bulleted = has_bullet(heading.role, content.text)
  var items = List<Fragment>(), start = content.start
  for index in first + 1..end {
    line = comment.lines[index]
    if line.is_blank() or line.indent > indent or code_map.is_code[index] { continue }
    text = comment.line(index)
    starts_item = comment.starts_paragraph(index)
      or has_bullet(heading.role, text.text)
      or (not is_bulleted
        and (comment.lines[index - 1].indent > indent
          or text.text.contains(": ")
          or read_item(comment, heading, text) is not none))

    if not starts_item { continue }
    items.push(comment.between(start, line.start))
    start = line.start
  }

  items.push(comment.between(start, comment.lines[end - 1].end))
  items
}

fn blank_entry(heading: Heading, item: Fragment) -> Entry {
  Entry { role: heading.role else :unknown, whole: item, label: heading.title, content: item }
}

// Returns none if the item doesn't begin with a name or a type.
fn read_item(comment: Comment, heading: Heading, item: Fragment) -> Entry? {
  claim if result is some(read) { read.content == item }

  blank = blank_entry(heading, item)
  is_numpy = heading.form is :underlined and not has_bullet(heading.role, item.text)
  if heading.lists_parameters() { return read_parameter(comment, blank, is_numpy) }
  text = without_bullet(blank.role, item)
  match blank.role {
    :returned | :yielded => read_result(comment, blank, text, is_numpy)
    :error => read_error(blank, text)
    :reference => links.read_targets(blank, text, needs_separator: true)
    else => none
  }
}

// A result or an error can do without a name, but a parameter can't.
fn read_prose(heading: Heading, item: Fragment) -> Entry {
  blank = blank_entry(heading, item)
  match blank.role {
    :returned | :yielded => Entry { ..blank, description: item }
    :error => blank.with_guessed_type(without_bullet(blank.role, item))
    else => blank.unread()
  }
}

// Reads `name (type): text`, or NumPy's `name : type` with the text below it.
fn read_parameter(comment: Comment, blank: Entry, is_numpy: Bool) -> Entry? {
  var has_type_line = false
  named = try wide.read(blank, blank.whole, item => {
    text = without_bullet(blank.role, item)
    if read_bold(blank, text) is some(bold) { return bold }
    (names, rest) = try syntax.cut_names(text, allows_spaces: true)
    typed = after_type_colon(rest, is_numpy) else return read_described(blank, text, names, rest)
    has_type_line = true
    Entry { ..blank, names, type_name: typed }
  })

  // Where that line ends depends on indentation, so it can't be cut in `wide.read`'s copy.
  if not has_type_line { return named }
  (type_name, description) = cut_type_line(comment, blank, try named.type_name)
  Entry { ..named, type_name: wide.trim(type_name), description: wide.trim_start(description) }
}

// In NumPy's style, a colon after the names leads to their type's line, with the text below it.
fn after_type_colon(after_names: Fragment, is_numpy: Bool) -> Fragment? {
  if is_numpy { skip_blanks(after_names).strip_prefix(":") } else { none }
}

// Reads the `(type): text` that follows the names in `text`. Either part may be left out.
fn read_described(
  blank: Entry,
  text: Fragment,
  take names: List<Name>,
  after_names: Fragment,
) -> Entry? {
  bracketed = syntax.cut_declaration(skip_blanks(after_names), '(', ')')
  rest = bracketed?.1 else after_names

  // A name in backticks on a bullet needs nothing more to set it off.
  is_set_off =
    is_at_line_end(rest) or (text.text.starts_with("`") and text.start > blank.whole.start)
  if not is_set_off and after_separator(rest) is none { return none }
  Entry { ..blank, names, type_name: bracketed?.0, description: syntax.without_separator(rest) }
}

// Reads `**name (type):** text`, whose stars aren't those of `**kwargs`.
fn read_bold(blank: Entry, text: Fragment) -> Entry? {
  bold = try text.strip_prefix("**")
  colon = try bold.text.find_bytes(":**")
  (names, rest) = try syntax.cut_names(bold.before(colon), allows_spaces: true)
  named = try read_described(blank, bold.before(colon), names, rest)
  if named.description?.is_empty() != true { return none }
  Entry { ..named, description: bold.skip(colon + ":**".size).trim() }
}

// A type ends with its line, unless a bracket is still open and is closed further on. After a
// backslash, a parameter's also runs on to a line that's indented under its item.
fn cut_type_line(comment: Comment, item: Entry, text: Fragment) -> (Fragment, Fragment) {
  from text

  size = nesting.find_outer(text.text, at => {
    if text.text[at] != '\n' { return false }
    runs_on = item.role is :parameter | :keyword
      and text.text.get(at - 1) == '\\'
      and is_indented_under(comment, item, text.start + at + 1)
    not runs_on
  }) else text.text.size

  (text.before(size), text.skip(size))
}

// Whether the line that holds an offset has text, further in than the item's first line.
fn is_indented_under(comment: Comment, item: Entry, offset: Int) -> Bool {
  line = comment.lines[comment.line_at(offset)]
  not line.is_blank() and line.indent > comment.lines[comment.line_at(item.whole.start)].indent
}

// Reads `type: text` or `name (type): text`, or NumPy's `type` or `name : type`.
fn read_result(comment: Comment, blank: Entry, text: Fragment, is_numpy: Bool) -> Entry? {
  if read_named_result(comment, blank, text, is_numpy) is some(named) { return named }
  (line, below) = cut_type_line(comment, blank, text)
  size = nesting.find_unbracketed(line.text, at => {
    line.text[at] == ':' and line.text.get(at + 1) is none | some(' ')
  })

  // A colon is one byte, so the text can be cut just after it.
  prove if size is some(at) { line.text.get(at) == ':' and text.text.get(at) == ':' }
  if size is none and not is_numpy { return none }
  type_name = line.before(size else line.text.size)
  if not is_type(type_name.trim().text) { return none }
  Entry { ..blank, type_name, description: size.map(at => text.skip(at + 1)) else below }
}

// A result only has a name if it has a type too.
fn read_named_result(comment: Comment, blank: Entry, text: Fragment, is_numpy: Bool) -> Entry? {
  (names, rest) = try syntax.cut_names(text, allows_spaces: true)

  // A bracket that touches the first word, as in `tuple(int, str)`, is part of a type.
  if rest.text.starts_with("(") { return none }

  // A result has one name, so `x, y` or `x=1` is kept as it's written.
  as_written = Name { bare: text.before(rest.start - text.start) }
  name = if names is [only] and only.default is none { only } else { as_written }
  if after_type_colon(rest, is_numpy) is some(typed) {
    (type_name, description) = cut_type_line(comment, blank, typed)
    return Entry { ..blank, names: [name], type_name, description }
  }

  named = try read_described(blank, text, [name], rest)
  if named.type_name is none { none } else { named }
}

// Tells `list of int or None` from a sentence: no two terms stand side by side.
fn is_type(text: Str) -> Bool {
  gap = nesting.find_unbracketed(text, at => {
    if text[at] != ' ' { return false }
    is_joined = ["or", "of", "|", "->"].any(word => {
      text[..at].ends_with(" {word}") or text[at..].starts_with(" {word} ")
    })

    not is_joined and text.get(at - 1) != ','
  })

  gap is none and not text.is_empty() and not text.ends_with(".") and not text.ends_with(":")
}

fn read_error(blank: Entry, text: Fragment) -> Entry? {
  error = blank.with_guessed_type(text)
  rest = text.skip((try error.type_name).text.size)

  // A line of prose may well begin with a word in backticks or a link.
  is_set_off = is_at_line_end(rest) or after_separator(rest) is not none
  if is_set_off or text.text[0].is_letter() { error } else { none }
}
