// Builds a Doc's examples, from example entries and from code in its description.

import ./code { CodeBlock, CodeMap }
import ./comment { Comment }
import ./doc { Code, Example }
import ./entry { Entry }
import ./fragment { Fragment }

pub fn of_entry(comment: Comment, code_map: CodeMap, item: Entry) -> Example {
  var code = code_map.blocks_in(item.content).filter_map(block => code_of(comment, block))
  if comment.optional(unmarked_code(code_map, item)) is some(source) {
    code.push(Code { source, language: none })
  }

  Example {
    body: comment.excerpt(item.content),
    code,
    is_in_description: false,
    span: comment.span(item.whole),
  }
}

// If nothing in an example is marked as code, then all of it is, apart from JSDoc's caption.
pub fn unmarked_code(code_map: CodeMap, example: Entry) -> Fragment? {
  from example
  claim if result is some(code) { code.is_part_of(example.content) }

  if code_map.blocks_in(example.content).any(block => not block.code.is_blank()) { return none }
  code = without_caption(example.content).trim()
  if code.is_empty() { none } else { code }
}

pub fn in_prose(comment: Comment, code_map: CodeMap, prose: Fragment) -> List<Example> {
  code_map.blocks_in(prose).filter_map(block => {
    code = try code_of(comment, block)
    Example { body: code.source, span: code.source.span, code: [code], is_in_description: true }
  })
}

fn code_of(comment: Comment, block: CodeBlock) -> Code? {
  Code { source: try comment.optional(block.code), language: comment.optional(block.language) }
}

fn without_caption(content: Fragment) -> Fragment {
  if not content.text.starts_with("<caption>") { return content }
  close = content.text.find_bytes("</caption>") else return content
  content.skip(close + "</caption>".size)
}
