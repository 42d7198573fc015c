// Builds a Doc's examples, from example entries and from code in its description.

import ./code { CodeBlock, CodeMap }
import ./comment { Comment }
import ./doc { Code, Example }
import ./entry { Entry }
import ./fragment { Fragment }

// If nothing in the entry is marked as code, then all of it is, apart from JSDoc's caption.
pub fn of_entry(comment: Comment, code_map: CodeMap, item: Entry) -> Example {
  var code = code_map.blocks_in(item.content).filter_map(block => code_of(comment, block))
  if code.is_empty() and comment.optional(without_caption(item.content)) is some(source) {
    code.push(Code { source, language: none })
  }

  Example {
    body: comment.excerpt(item.content),
    code,
    is_in_description: false,
    span: comment.span(item.whole),
  }
}

pub fn in_prose(comment: Comment, code_map: CodeMap, prose: Fragment) -> List<Example> {
  code_map.blocks_in(prose).filter_map(block => {
    code = try code_of(comment, block)
    Example { body: code.source, span: code.source.span, code: [code], is_in_description: true }
  })
}

fn code_of(comment: Comment, block: CodeBlock) -> Code? {
  Code { source: try comment.optional(block.code), language: comment.optional(block.language) }
}

fn without_caption(content: Fragment) -> Fragment {
  if not content.text.starts_with("<caption>") { return content }
  close = content.text.find_bytes("</caption>") else return content
  content.skip(close + "</caption>".size)
}
