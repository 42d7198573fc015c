// Builds a Doc from entries. Nothing here knows which convention they were written in.

import ./code { CodeMap }
import ./comment { Comment, find_line }
import ./doc { Convention, Doc, Unknown }
import ./entry { Entry }
import ./fragment { Fragment }

pub fn assemble(
  comment: Comment,
  code_map: CodeMap,
  convention: Convention?,
  entries: [Entry],
) -> Doc {
  var built = Doc { convention }
  summary_at = entries.find_where(item => item.role is :summary and not item.content.is_empty())
    else entries.find_where(item => item.role is :prose and not item.content.is_empty())

  for at, item in entries {
    match item.role {
      :prose | :summary => {
        size = if at == summary_at { summary_size(comment, code_map, item.content) } else { 0 }
        if size > 0 { built.summary = comment.optional(item.content.before(size)) }
        if comment.optional(item.content.skip(size)) is some(rest) { built.description.push(rest) }
      }
      :unknown => built.unknown.push(unknown(comment, item))
    }
  }

  built
}

// The summary is the first paragraph, up to any code.
fn summary_size(comment: Comment, code_map: CodeMap, prose: Fragment) -> Int {
  first = comment.line_at(prose.start)
  var end =
    find_line(first, comment.line_at(prose.end()) + 1, index => comment.lines[index].is_blank())
  if code_map.blocks_in(prose).first() is some(block) {
    // Words that lead into the code, as in `Call it like this::`, are still prose.
    has_lead_in =
      comment.line(block.first).text[0] is not '`' | '~' | '>' | '<' | '{' | '@' | '\\' | '.'
    end = min(end, if has_lead_in { block.first + 1 } else { block.first })
  }

  if end <= first { 0 } else { comment.lines[end - 1].end - prose.start }
}

fn unknown(comment: Comment, item: Entry) -> Unknown {
  Unknown {
    name: comment.excerpt(item.label),
    body: comment.optional(item.content),
    span: comment.span(item.whole),
  }
}
