// Builds a Doc's cross-references, from reference entries and from the links in its prose.

import ./code { CodeMap }
import ./comment { Comment }
import ./doc { Reference }
import ./entry { Entry }
import ./examples
import ./fragment { Fragment }
import ./links
import ./source { span_with_parts }

pub fn find(comment: Comment, code_map: CodeMap, entries: [Entry]) -> List<Reference> {
  proved require code_map.fits(comment)
  proved require every item in entries { comment.holds(item.content) }

  var references = List<Reference>()
  for item in entries {
    if item.role is not :reference { continue }
    description = comment.shared(item.description)
    targets = item.names.map(name => comment.excerpt(name.bare))
    span = span_with_parts(comment.span(item.whole), [targets.first()?.span, description?.span])
    for target in take targets {
      references.push(Reference { target, description, is_inline: false, span })
    }
  }

  listed = Set.of(references.map(reference => reference.target.span.end.offset))
  for prose in outside_code(comment, code_map, entries) {
    for link in links.find_all(prose) {
      if listed.has(link.target.end()) { continue }
      references.push(Reference {
        target: comment.excerpt(link.target),
        description: comment.shared(link.label),
        is_inline: true,
        span: comment.span(link.whole),
      })
    }
  }

  references.sort_by_int(reference => reference.target.span.start.offset)
  references
}

pub fn outside_code(comment: Comment, code_map: CodeMap, entries: [Entry]) -> List<Fragment> {
  from comment
  proved require code_map.fits(comment)
  proved require every item in entries { comment.holds(item.content) }

  var all_code = code_map.blocks.map(block => block.code)
  for item in entries {
    invariant every code in all_code { comment.holds(code) }

    if item.role is :example {
      all_code.push(examples.unmarked_code(code_map, item) else continue)
    }
  }

  all_code.sort_by_int(code => code.start)
  var prose = List<Fragment>(), done = 0
  for code in all_code {
    invariant comment.can_cut_at(done)

    if done < code.start { prose.push(comment.between(done, code.start)) }
    done = max(done, code.end())
  }

  prose.push(comment.between(done, comment.lines[comment.lines.size - 1].end))
  prose
}
