// Reads a field list, as reStructuredText and Sphinx write it: `:param type name: text`.

import ./comment { Comment }
import ./entry { Entry, Role }
import ./fragment { Fragment }
import ./links
import ./markers { Ending, Marker }
import ./nesting
import ./notes
import ./syntax
import ./wide
import ./wraps

const letters = ascii_set_where(c => c is 'a'..='z' | 'A'..='Z')
const name_ends = ascii_set(" \t:")

fn role_of(name: Str) -> Role {
  match name.lower_ascii() {
    "summary" | "synopsis" => :summary
    "description" => :prose
    "param" | "parameter" | "arg" | "argument" => :parameter
    "key" | "keyword" | "kwarg" | "kwparam" => :keyword
    "type" | "kwtype" | "paramtype" => :parameter_type
    "return" | "returns" => :returned
    "yield" | "yields" => :yielded
    "rtype" => :returned_type
    "ytype" => :yielded_type
    "raise" | "raises" | "except" | "exception" | "throws" => :error
    "example" | "examples" => :example
    "see" | "seealso" | "see also" => :reference
    else => :unknown
  }
}

// `argument` is what stands between the name and the closing colon.
pub type Field { line: Int, role: Role, name: Fragment, argument: Fragment }

// Only an unknown field may lack its closing colon.
spec fn Field.opens(self, text: Fragment) -> Bool {
  text.can_cut_at(@name.end()) and (@role is :unknown or text.can_cut_at(@argument.end() + 1))
}

pub Field is Marker {
  spec fn is_in(self, comment: Comment) -> Bool {
    comment.can_cut_line(@line, @name.end())
      and (@role is :unknown or comment.can_cut_line(@line, @argument.end() + 1))
  }

  fn on_line(comment: Comment, index: Int, _previous: Field?) -> Field? {
    read_marker(comment.line(index), index)
  }

  fn line_index(self) -> Int { @line }

  // An example is often written below its field without being indented.
  fn ending(self, comment: Comment) -> Ending {
    is_above_example = @role is :example
      and @argument.end() + 1 == comment.lines[@line].end
      and comment.skip_blanks(@line + 1) == comment.end_of_indented(@line)

    if is_above_example { :at_next_marker } else { :at_paragraph }
  }

  fn entry(take self, comment: Comment, end: Int) -> Entry {
    read_field(self, comment.passage(@line, end))
  }
}

fn read_field(field: Field, whole: Fragment) -> Entry {
  proved require field.opens(whole)
  claim result.content.is_part_of(whole)

  role = role_of(field.name.text)
  if not wide.needs_copy(role, whole.text) {
    return read_parts(with_wrapped_notes(whole, field.line) else field, whole)
  }

  // A wide separator may have hidden the closing colon, so the marker is read again in the copy.
  item = markers.labeled(role, whole, field.name)
  wide.read(item, whole, text => {
    first_line = text.before(text.text.find_or_end('\n'))
    marker = with_wrapped_notes(text, field.line) else try read_marker(first_line, field.line)
    found = read_parts(marker, text)
    if found.role is :unknown { none } else { some(found) }
  }) else item.unread()
}

// The closing colon is on a later line if a type's notes are wrapped before the parameter's name.
fn with_wrapped_notes(whole: Fragment, line: Int) -> Field? {
  claim if result is some(field) { field.opens(whole) }

  joined = wraps.first_line(whole)
  if not joined.text.has('\n') { return none }
  field = try read_marker(joined, line)
  if field.role is not :parameter | :keyword { return none }
  (type_name, _) = try typed_names(field.argument.trim())
  written = (try type_name).trim()
  (bare, _) = notes.cut(written)
  if bare.text.count("\n") < written.text.count("\n") { field } else { none }
}

fn read_marker(text: Fragment, line: Int) -> Field? {
  claim if result is some(field) { field.line == line and field.opens(text) }

  rest = try text.strip_prefix(":")
  if not (try rest.text.get(0)).is_letter() { return none }
  name = name_of(rest)
  role = role_of(name.text)
  var close = closing_colon(rest.text) else {
    // A known field that lacks its colon mustn't pass for a part of the field above it.
    return if role is :unknown {
      none
    } else {
      Field { line, role: :unknown, name, argument: name }
    }
  }

  if role is :parameter | :keyword { close = colon_after_default(rest, name, close) else close }

  // That leaves out a role at the start of a line, such as :class:`Path` or :keyword:`with`.
  if rest.text.get(close + 1) is some(next) and not next.is_space() {
    if role is :unknown or (next == '`' and close == name.text.size) { return none }
  }

  Field { line, role, name, argument: rest.before(close).skip(name.text.size) }
}

fn name_of(field: Fragment) -> Fragment {
  claim result.start == field.start and result.is_part_of(field)

  if field.text.bytes.starts_with_no_case_ascii("see also:") {
    return field.before("see also".size)
  }

  word = field.before(field.text.bytes.find_in_or_end(name_ends))
  size = word.text.bytes.skip(0, letters)
  is_cut_short =
    size < word.text.size and wide.ends_marker(role_of(word.text[..size]), word.text[size..])
  if is_cut_short { word.before(size) } else { word }
}

// This passes over the colons in a type, such as `std::string` or :py:class:`Path`.
fn closing_colon(text: Str) -> Int? {
  claim if result is some(at) { text.get(at) == ':' }

  var is_in_role = false
  close = nesting.find_outer(text, at => {
    if text[at] == ' ' {
      is_in_role = text.get(at + 1) == ':' and text.get(at + 2) is some(next) and next.is_letter()
    }

    text[at] == ':' and not is_in_role and text.get(at - 1) != ':' and text.get(at + 1) != ':'
  })

  colon_after_prime(text[..close else text.size]) else close
}

// In `:param f': like g'`, what looks like a Python string is a name and its closing colon.
fn colon_after_prime(text: Str) -> Int? {
  claim if result is some(at) { text.get(at) == ':' }

  if not text.has('\'') { return none }
  start = try nesting.find_outer(text, at => {
    if text.bytes[at..] is not [' ' | '\t' | ',', 'b' | 'f' | 'r' | 'u', '\'', ..] { return false }

    // Nothing comes before it if the text is what follows `default:`.
    before = text[..at].trim_end()
    not before.is_empty() and not notes.awaits_value(before)
  })

  (_, rest) = try syntax.cut_names(Fragment { text, start: 0 }.skip(start + 1), allows_spaces: true)
  at = syntax.skip_blanks(rest).start
  if text.get(at) == ':' and text.get(at + 1) is not some('\'' | ':') { at } else { none }
}

// In `:param int, default: 3 x:`, it's the second colon that closes the field. The value has to be
// a literal, since `:param key, default: One of: a` is about two parameters.
fn colon_after_default(field: Fragment, name: Fragment, first: Int) -> Int? {
  require field.text.get(first) == ':'
  require name.text.size <= first and field.text.is_boundary(name.text.size)
  claim if result is some(at) { at > first and field.text.get(at) == ':' }

  if not field.text[..first].has(',') { return none }
  second = first + 1 + (try closing_colon(field.text[first + 1..]))
  (type_name, _) = try typed_names(field.before(second).skip(name.text.size).trim())
  (bare, default) = notes.cut((try type_name).trim())
  value = try default
  is_in_note = bare.end() < field.start + first <= value.start
  if is_in_note and notes.is_literal(value.text) { second } else { none }
}

fn read_parts(field: Field, whole: Fragment) -> Entry {
  proved require whole.can_cut_at(field.name.end())
  proved require field.role is :unknown or whole.can_cut_at(field.argument.end() + 1)
  claim result.content.is_part_of(whole)

  item = markers.labeled(field.role, whole, field.name)
  if field.role is :unknown { return item }
  argument = field.argument.trim()
  body = whole.skip(field.argument.end() + 1 - whole.start).trim()
  match field.role {
    :parameter | :keyword => {
      (type_name, names) = typed_names(argument) else return item.unread()
      Entry { ..item, names, type_name, description: body }
    }
    :parameter_type => {
      name = syntax.read_name(argument) else return item.unread()
      Entry { ..item, names: [name], type_name: body }
    }
    :error if argument.is_empty() => item.with_guessed_type(body)
    :returned | :yielded | :error => {
      Entry {
        ..item,
        type_name: if argument.is_empty() { none } else { argument },
        description: body,
      }
    }
    :returned_type | :yielded_type => Entry { ..item, type_name: item.content }
    :example => Entry { ..item, surely_example: item.content }
    :reference => links.read_targets(item, item.content, needs_separator: false) else item.unread()
    :prose | :summary | :unknown => item
  }
}

// Reads `x`, `x, y` or `list of int x`.
fn typed_names(argument: Fragment) -> (Fragment?, List<syntax.Name>)? {
  if syntax.cut_names(argument, allows_spaces: true) is some((names, rest)) and rest.is_empty() {
    return (none, names)
  }

  space = try argument.text.find_last(' ')
  (argument.before(space).trim(), [try syntax.read_name(argument.skip(space + 1))])
}
