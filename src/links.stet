// Reads cross-references: the links in a sentence, and the targets of `@see` or `See Also`.

import ./entry { Entry }
import ./fragment { Fragment }
import ./inline_code
import ./nesting
import ./syntax { Name }

const braces = ascii_set("\{}")
const brackets = ascii_set("[]")
const address_ends = ascii_set(" \t\n[")
const role_bytes = ascii_set_where(c => c is 'a'..='z' | ':')

pub data Link { whole: Fragment, target: Fragment, label: Fragment? = none }

// Finds the links in some prose, apart from those in its code.
pub fn find_all(prose: Fragment) -> List<Link> {
  var links = List<Link>(), done = 0
  text = prose.text.bytes
  is_inline_code = inline_code.find(text)
  for at, byte in text {
    if at < done or is_inline_code[at] { continue }
    if byte is '{' | '[' or (byte == ':' and (at == 0 or not role_bytes.has(text[at - 1]))) {
      link = link_at(prose.skip(at)) else continue
      done = at + link.whole.text.size
      links.push(link)
    }
  }

  links
}

fn link_at(text: Fragment) -> Link? {
  link = try (inline_tag(text) else role(text) else markdown(text))
  if link.target.is_empty() { none } else { link }
}

// Reads `{@link target}`, `{@link target label}` or `{@link target|label}`.
fn inline_tag(text: Fragment) -> Link? {
  rest = try text.strip_prefix("\{@link")
  close = try rest.text.find_in(braces)
  (variant, inside) = rest.before(close).cut_word()
  if rest.text[close] != '}' or variant.text is not "" | "plain" | "code" { return none }
  size = nesting.find_unbracketed(
    inside.text,
    at => inside.text[at].is_space() or inside.text[at] == '|',
  ) else inside.text.size
  label = inside.skip(size).trim()
  whole = text.before(rest.start - text.start + close + 1)
  Link { whole, target: inside.before(size), label: label.strip_prefix("|") else label }
}

// Reads :func:`target` or :py:class:`label <target>`.
fn role(text: Fragment) -> Link? {
  open = text.text.bytes.skip(0, role_bytes)
  (_, name) = (try text.text[..open].strip_suffix(":")).cut_last(':')
  if not is_reference_role(try name) { return none }
  rest = try text.skip(open).strip_prefix("`")
  inside = rest.before(try rest.text.find('`'))
  whole = text.before(open + inside.text.size + 2)
  if inside.strip_suffix(">") is some(labeled) and labeled.text.find_last('<') is some(at) {
    return Link { whole, target: labeled.skip(at + 1).trim(), label: labeled.before(at) }
  }

  Link { whole, target: (inside.strip_prefix("~") else inside).trim() }
}

// Other roles, such as `math`, only style their text.
fn is_reference_role(name: Str) -> Bool {
  name is "func" | "meth" | "class" | "mod" | "attr" | "data" | "const" | "exc" | "obj"
    or name is "type" | "member" | "macro" | "struct" | "ref" | "doc" | "term" | "any"
}

// Reads [label](target), or rustdoc's [`target`].
fn markdown(text: Fragment) -> Link? {
  rest = try text.strip_prefix("[")
  close = try rest.text.find_in(brackets)
  label = rest.before(close)
  after = try rest.skip(close).strip_prefix("]")
  address = after.before(after.text.bytes.find_in_or_end(address_ends))
  if syntax.cut_bracketed(address, '(', ')') is some((target, beyond)) {
    return Link { whole: text.before(beyond.start - text.start), target, label }
  }

  target = try (try label.strip_prefix("`")).strip_suffix("`")
  Link { whole: text.before(close + 2), target: target.trim() }
}

// Reads `a, b : text`. With `needs_separator`, a sentence isn't taken for a target and its text.
pub fn read_targets(blank: Entry, text: Fragment, needs_separator: Bool) -> Entry? {
  claim if result is some(read) { read.content == blank.content }

  var names = List<Name>(), start = 0
  loop {
    decreases text.text.size - start

    link = try target_at(text.skip(start))
    names.push(Name { bare: link.target })
    end = start + link.whole.text.size
    rest = text.skip(end)
    is_labeled = link.label is some(label) and not label.is_blank()
    if not is_labeled and rest.text.starts_with(",") and is_another_target(rest.skip(1)) {
      start = text.text.bytes.skip(end + 1, spaces)
      continue
    }

    beyond = rest.strip_prefix(",") else rest
    is_set_off = syntax.is_at_line_end(beyond) or syntax.after_separator(rest) is not none
    if needs_separator and not is_set_off and link.whole.start == link.target.start { return none }

    // A link's label describes it, and stays in the text if there's more.
    description = if not is_labeled {
      syntax.without_separator(beyond)
    } else if rest.is_empty() {
      link.label
    } else {
      text.skip(start)
    }

    return Entry { ..blank, names, description }
  }
}

const spaces = ascii_set(" \t\n")

// Tells `a, b` from `a, which is faster`.
fn is_another_target(after_comma: Fragment) -> Bool {
  text = after_comma.skip(after_comma.text.bytes.skip(0, spaces))
  link = target_at(text) else return false
  rest = text.skip(link.whole.text.size)
  rest.text.starts_with(",")
    or syntax.is_at_line_end(rest)
    or syntax.after_separator(rest) is not none
}

// A target is a link, a quoted title, an HTML anchor, or a term such as `Map#put(K, V)`.
fn target_at(text: Fragment) -> Link? {
  if link_at(text) is some(link) { return link }
  if (text.strip_prefix(`<a href="`) else text.strip_prefix(`"`)) is some(rest) {
    target = rest.before(try rest.text.find('"'))
    end = target.end() + 1 - text.start
    if target.is_blank() { return none }
    if text.text[0] == '"' {
      return Link { whole: text.before(end), target: target.trim() }
    }

    label = text.skip(end + (try text.text[end..].find('>')) + 1)
    close = try label.text.find_bytes("</a>")
    whole = text.before(label.start - text.start + close + "</a>".size)
    return Link { whole, target: target.trim(), label: label.before(close) }
  }

  size = nesting.find_unbracketed(text.text, at => text.text[at].is_space() or text.text[at] == ',')
  word = text.before(size else text.text.size)
  term = word.strip_suffix(":") else word
  if term.is_empty() { none } else { Link { whole: term, target: term.trim() } }
}
