// Finds a comment's prose, which is the text of its entries without types, code blocks or links.

import ./code { CodeMap }
import ./comment { Comment }
import ./entry { Entry }
import ./examples
import ./fragment { Fragment }
import ./inline_code
import ./labels
import ./links
import ./references

// The stretches are in order.
pub fn find(comment: Comment, code_map: CodeMap, entries: [Entry]) -> List<Fragment> {
  from comment, code_map, entries
  proved require code_map.fits(comment)
  proved require every item in entries { comment.holds(item.content) }

  var gaps = code_map.blocks.map(block => block.whole), texts = List<Fragment>()
  for item in entries {
    text = text_of(item) else continue
    if item.type_name is some(type_name) {
      // A mention such as `max_len` may pass for an error's type, while IoError<`T`> is one.
      may_be_mention = item.is_type_guessed and type_name.text.get(0)?.is_letter() == false
      if may_be_mention { texts.push(type_name) } else { gaps.push(type_name) }
    }

    texts.push(text)
    if item.role is :example {
      gaps.push(examples.unmarked_code(code_map, item) else continue)
    } else {
      gaps.append(indented_examples(comment, code_map, text))
    }
  }

  for stretch in references.outside_code(comment, code_map, entries) {
    for link in links.find_all(stretch) {
      // The parser also takes an interval, such as [`low`, `high`], for rustdoc's link.
      if link.label is not none or not link.target.text.has('`') { gaps.push(link.whole) }
    }

    gaps.append(anchors(stretch))
  }

  gaps.sort_by_int(gap => gap.start)
  without(texts, gaps)
}

// This leaves out a parameter's names and defaults, and a reference's targets. What stands for a
// result's name, as in @retval `low`, may well be a parameter.
fn text_of(item: Entry) -> Fragment? {
  match item.role {
    :prose | :summary | :example | :returned | :yielded => item.content
    :parameter | :keyword | :error | :reference => item.description
    :parameter_type | :returned_type | :yielded_type => none
    :unknown => item.whole
  }
}

// Bare code under a label such as `Example:` is no entry if the comment has another convention.
fn indented_examples(comment: Comment, code_map: CodeMap, text: Fragment) -> List<Fragment> {
  from comment
  proved require code_map.fits(comment)

  var found = List<Fragment>()
  for label in comment.line_at(text.start)..comment.line_at(text.end()) {
    if code_map.is_under_example[label] or not code_map.is_under_example[label + 1] { continue }
    has_more = labels.after_example_label(comment.line(label).text) is some(rest) and rest != ""
    end = comment.end_of_indented(label)
    if has_more or end == label + 1 { continue }
    body = comment.passage(label + 1, end)
    if code_map.blocks_in(body).is_empty() { found.push(body) }
  }

  found
}

// Finds HTML's `<a href="…">label</a>`.
fn anchors(stretch: Fragment) -> List<Fragment> {
  var found = List<Fragment>(), open: Int? = none
  text = stretch.text.bytes
  is_inline_code = inline_code.find(text)
  for at, byte in text {
    if byte != '<' or is_inline_code[at] { continue }
    if text[at..] is [_, 'a' | 'A', ' ' | '\n', ..] {
      open = stretch.start + at
    } else if text[at..].starts_with_no_case_ascii("</a>") and open.take() is some(start) {
      found.push(stretch.cut_at(start).1.cut_at(stretch.start + at + "</a>".size).0)
    }
  }

  found
}

// Both lists are in order, but the gaps may overlap.
fn without(texts: [Fragment], gaps: [Fragment]) -> List<Fragment> {
  from texts

  var stretches = List<Fragment>(), later = gaps, done = 0
  for text in texts {
    while later.first() is some(gap) and gap.start < text.end() {
      stretches.push(text.cut_at(gap.start).0.cut_at(done).1)
      done = max(done, gap.end())
      later = later[1..]
    }

    stretches.push(text.cut_at(done).1)
  }

  stretches.filter(stretch => not stretch.is_blank())
}
