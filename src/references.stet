// Builds a Doc's cross-references, from reference entries and from the links in its prose.

import ./code { CodeMap }
import ./comment { Comment }
import ./doc { Example, Reference }
import ./entry { Entry }
import ./fragment { Fragment }
import ./links
import ./source { span_with_parts }

pub fn find(
  comment: Comment,
  code_map: CodeMap,
  entries: [Entry],
  examples: [Example],
) -> List<Reference> {
  var references = List<Reference>()
  for item in entries {
    if item.role is not :reference { continue }
    description = comment.shared(item.description)
    targets = item.names.map(name => comment.excerpt(name.bare))
    span = span_with_parts(comment.span(item.whole), [targets.first()?.span, description?.span])
    for target in take targets {
      references.push(Reference { target, description, is_inline: false, span })
    }
  }

  listed = Set.of(references.map(reference => reference.target.span.end.offset))
  for prose in outside_code(comment, code_map, examples) {
    for link in links.find_all(prose) {
      if listed.has(link.target.end()) { continue }
      references.push(Reference {
        target: comment.excerpt(link.target),
        description: comment.shared(link.label),
        is_inline: true,
        span: comment.span(link.whole),
      })
    }
  }

  references.sort_by_int(reference => reference.target.span.start.offset)
  references
}

fn outside_code(comment: Comment, code_map: CodeMap, examples: [Example]) -> List<Fragment> {
  from comment

  var ranges = code_map.blocks.map(block => (block.code.start, block.code.end()))
  for example in examples {
    for code in example.code {
      ranges.push((code.source.span.start.offset, code.source.span.end.offset))
    }
  }

  ranges.sort()
  var prose = List<Fragment>(), done = 0
  for (start, end) in ranges {
    if done < start { prose.push(comment.between(done, start)) }
    done = max(done, end)
  }

  prose.push(comment.between(done, comment.lines[comment.lines.size - 1].end))
  prose
}
