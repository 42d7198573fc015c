// Reads tags, as Javadoc, JSDoc and Doxygen write them: `@param name text` or `\param name text`.

import ./code { CodeMap }
import ./comment { Comment }
import ./entry { Entry, Role }
import ./fragment { Fragment }
import ./markers

const name_bytes = ascii_set_where(c => c is 'a'..='z' | 'A'..='Z' | '0'..='9' | '_' | '-')

// Tags that have no place in a Doc are listed too, if they're common, to tell them from code.
fn standard_role(name: Str) -> Role? {
  match name {
    "brief" | "short" | "summary" => :summary
    "description" | "desc" | "details" => :prose
    "author" | "since" | "version" | "deprecated" | "remarks" | "note" | "warning" | "todo" =>
      :unknown
    "public" | "private" | "protected" | "internal" | "static" | "async" | "beta" => :unknown
    "tparam" | "template" | "pre" | "post" | "file" => :unknown
    else => none
  }
}

type Tag { line: Int, name: Fragment, has_backslash: Bool }

pub fn read(comment: Comment, code_map: CodeMap) -> List<Entry> {
  from comment

  tags = find_tags(comment, code_map)
  var entries = List<Entry>()
  prose_end = tags.first()?.line else comment.lines.size
  if prose_end > 0 { entries.push(Entry.prose(comment.passage(0, prose_end))) }
  for at, tag in tags {
    whole = comment.passage(tag.line, tags.get(at + 1)?.line else comment.lines.size)
    rest = whole.skip(tag.name.end() - whole.start)
    content = (rest.strip_prefix(":") else rest).trim()
    role = standard_role(tag.name.text) else :unknown
    entries.push(Entry { role, whole, label: tag.name, content })
  }

  entries
}

fn find_tags(comment: Comment, code_map: CodeMap) -> List<Tag> {
  from comment

  var tags = List<Tag>()
  for index in 0..comment.lines.size {
    if not markers.may_hold_marker(comment, code_map, index, tags.last()?.line) { continue }
    tag = tag_at(comment, index) else continue

    // Outside a comment that's written with backslashes, `\alpha` is more likely TeX.
    is_standard = standard_role(tag.name.text) is not none
    if tag.has_backslash and not is_standard and tags.last()?.has_backslash != true { continue }
    tags.push(tag)
  }

  tags
}

fn tag_at(comment: Comment, index: Int) -> Tag? {
  line = comment.line(index)
  rest = try (line.strip_prefix("@") else line.strip_prefix("\\"))
  if not (try rest.text.get(0)).is_letter() { return none }
  size = rest.text.bytes.skip(0, name_bytes)

  // That leaves out `@route("/")` and `@scope/package`.
  if rest.text.get(size) is some(next) and not (next.is_space() or next is '{' | '[' | ':') {
    return none
  }

  Tag { line: index, name: rest.before(size), has_backslash: line.text[0] == '\\' }
}
