// Reads tags, as Javadoc, JSDoc and Doxygen write them: `@param name text` or `\param name text`.

import ./comment { Comment }
import ./entry { Entry, Role }
import ./fragment { Fragment }
import ./links
import ./markers { Ending, Marker }
import ./phpdoc
import ./syntax {
  Name, cut_braced_type, cut_bracketed, cut_declaration, cut_term, without_separator,
}
import ./wide

const name_bytes = ascii_set_where(c => c is 'a'..='z' | 'A'..='Z' | '0'..='9' | '_' | '-')
const direction_marks = ascii_set(" ,/")

// Tags that have no place in a Doc are listed too, if they're common, to tell them from code.
fn standard_role(name: Str) -> Role? {
  match name {
    "brief" | "short" | "summary" => :summary
    "description" | "desc" | "details" => :prose
    "param" | "arg" | "argument" => :parameter
    "keyword" | "kwarg" => :keyword
    "type" => :parameter_type
    "rtype" => :returned_type
    "return" | "returns" | "result" | "retval" => :returned
    "yield" | "yields" => :yielded
    "throw" | "throws" | "exception" | "raise" | "raises" => :error
    "example" | "examples" => :example
    "see" | "sa" | "seealso" => :reference
    "author" | "since" | "version" | "deprecated" | "remarks" | "note" | "warning" | "todo" =>
      :unknown
    "public" | "private" | "protected" | "internal" | "static" | "async" | "beta" => :unknown
    "tparam" | "template" | "pre" | "post" | "file" => :unknown
    else => none
  }
}

pub type Tag { line: Int, name: Fragment, has_backslash: Bool }

pub Tag is Marker {
  spec fn is_in(self, comment: Comment) -> Bool {
    not @name.is_empty() and comment.can_cut_line(@line, @name.end())
  }

  fn on_line(comment: Comment, index: Int, previous: Tag?) -> Tag? {
    tag = try tag_at(comment, index)
    if standard_role(tag.name.text) is not none { return tag }

    // Outside a comment that's written with backslashes, `\alpha` is more likely TeX.
    if tag.has_backslash and previous?.has_backslash != true { return none }
    if previous is some(above) and standard_role(above.name.text) == :example {
      if is_decorator(comment, above, tag) { return none }
    }

    tag
  }

  fn line_index(self) -> Int { @line }

  // A parameter's tag doesn't run on, since a repair would move whatever it ran on into.
  fn ending(self, comment: Comment) -> Ending {
    match standard_role(@name.text) {
      some(:parameter | :keyword) => :at_paragraph_or_code

      // JSDoc's `@type {int}` names no parameter.
      some(:parameter_type) if read_tag(self, comment.line(@line)).role is :parameter_type =>
        :at_paragraph_or_code
      else => :at_next_marker
    }
  }

  fn entry(take self, comment: Comment, end: Int) -> Entry {
    read_tag(self, comment.passage(@line, end))
  }
}

fn read_tag(tag: Tag, whole: Fragment) -> Entry {
  proved require whole.can_cut_at(tag.name.end())
  claim result.content.is_part_of(whole)

  read_parts(markers.labeled(standard_role(tag.name.text) else :unknown, whole, tag.name))
}

// Nothing but the next tag ends an `@example`, so one that's unknown has to be told from code such
// as `@Input() name`, `@observable count = 0`, or `@property` above a function.
fn is_decorator(comment: Comment, example: Tag, tag: Tag) -> Bool {
  proved require example.is_in(comment) and tag.is_in(comment)

  line = comment.line(tag.line)
  if tag.name.text[0] is 'A'..='Z' or line.text.contains(" = ") { return true }
  if line.text.ends_with(";") or line.text.ends_with("\{") { return true }

  // An example isn't likely to be empty.
  is_example_bare = example.name.end() == comment.lines[example.line].end
  if is_example_bare and tag.line == example.line + 1 { return true }

  next = comment.lines.get(tag.line + 1) else return false
  if tag.name.end() < line.end() or next.is_blank() { return false }
  next_tag = tag_at(comment, tag.line + 1) else return true
  standard_role(next_tag.name.text) is none
}

fn tag_at(comment: Comment, index: Int) -> Tag? {
  require 0 <= index < comment.lines.size
  claim if result is some(tag) { tag.line == index and tag.is_in(comment) }

  line = comment.line(index)
  rest = try (line.strip_prefix("@") else line.strip_prefix("\\"))
  if not (try rest.text.get(0)).is_letter() { return none }
  size = rest.text.bytes.skip(0, name_bytes)

  // Doxygen's commands for a word in a sentence may be wrapped to the start of a line.
  if rest.text[..size] is "a" | "b" | "c" | "e" | "em" | "p" | "ref"
      and rest.text.get(size) != ':' {
    return none
  }

  // That leaves out `@route("/")` and `@scope/package`.
  if rest.text.get(size) is some(next) and not (next.is_space() or next is '{' | '[' | ':') {
    if not wide.ends_marker(standard_role(rest.text[..size]), rest.text[size..]) { return none }
  }

  Tag { line: index, name: rest.before(size), has_backslash: line.text[0] == '\\' }
}

fn read_parts(tag: Entry) -> Entry {
  claim result.content == tag.content

  match tag.role {
    :parameter | :keyword =>
      wide.read(tag, tag.content, text => read_parameter(tag, text.trim())) else tag.unread()
    :returned | :yielded => read_result(tag)
    :parameter_type =>
      wide.read(tag, tag.content, text => read_parameter_type(tag, text.trim())) else tag.unread()
    :returned_type | :yielded_type => Entry { ..tag, type_name: tag.content }
    :error => read_error(tag)
    :example => Entry { ..tag, surely_example: tag.content }
    :reference => links.read_targets(tag, tag.content, needs_separator: false) else tag.unread()
    :prose | :summary | :unknown => tag
  }
}

// Reads `[in] {type} name - text`, where only the name is required.
fn read_parameter(tag: Entry, content: Fragment) -> Entry? {
  (direction, typed) = cut_direction(content)
  (type_name, rest) = phpdoc.cut_type(typed) else cut_braced_type(typed)
  (names, text) = try cut_optional_name(rest.trim())
  Entry { ..tag, names, type_name, direction, description: without_separator(text) }
}

fn cut_direction(content: Fragment) -> (Fragment?, Fragment) {
  (inside, rest) = cut_bracketed(content, '[', ']') else return (none, content)
  is_direction =
    inside.text.lower_ascii().split_in(direction_marks).join("") is "in" | "out" | "inout" | "outin"
  if is_direction { (inside, rest.trim()) } else { (none, content) }
}

// JSDoc puts brackets around a name that's optional: `[count=1]`.
fn cut_optional_name(content: Fragment) -> (List<Name>, Fragment)? {
  (inside, rest) = cut_declaration(content, '[', ']', begins_with_name: true) else {
    return syntax.cut_names(content, allows_spaces: false) else phpdoc.cut_at_full_stop(content)
  }

  name = try syntax.read_name(inside)
  ([Name { ..name, is_optional: true }], rest)
}

// Reads Epydoc's `@type name: text`.
fn read_parameter_type(tag: Entry, content: Fragment) -> Entry? {
  (names, rest) = try syntax.cut_names(content, allows_spaces: false)
  Entry { ..tag, names, type_name: (try rest.strip_prefix(":")).trim() }
}

fn read_result(tag: Entry) -> Entry {
  if tag.label.text == "retval" {
    (value, text) = cut_term(tag.content)
    return Entry { ..tag, names: [Name { bare: value }], description: without_separator(text) }
  }

  (type_name, rest) = cut_braced_type(tag.content)
  Entry {
    ..tag,
    type_name,
    description: if type_name is none { rest } else { without_separator(rest) },
  }
}

fn read_error(tag: Entry) -> Entry {
  (braced, text) = cut_braced_type(tag.content)
  if braced is none { return tag.with_guessed_type(tag.content) }
  Entry { ..tag, type_name: braced, description: without_separator(text) }
}
