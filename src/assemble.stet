// Builds a Doc from entries. Nothing here knows which convention they were written in.

import ./code { CodeMap }
import ./comment { Comment, find_line }
import ./doc { Doc, Failure, Output, Parameter, ParameterKind, Unknown }
import ./entry { Entry }
import ./examples
import ./fragment { Fragment }
import ./reading { Reading }
import ./references
import ./source { span_with_parts }
import ./syntax

pub fn assemble(comment: Comment, reading: Reading) -> Doc {
  proved require reading.fits(comment)

  Reading { code_map, convention, entries } = reading
  var built = Doc { convention }
  summary_at = entries.find_where(item => item.role is :summary and not item.content.is_empty())
    else entries.find_where(item => item.role is :prose and not item.content.is_empty())

  for at, item in entries {
    match item.role {
      :prose | :summary => {
        size = if at == summary_at { summary_size(comment, code_map, item.content) } else { 0 }
        if size > 0 { built.summary = comment.optional(item.content.before(size)) }
        if comment.optional(item.content.skip(size)) is some(rest) { built.description.push(rest) }
        built.examples.append(examples.in_prose(comment, code_map, item.content))
      }
      :parameter | :keyword => built.parameters.append(parameters(comment, item))
      :returned | :yielded | :returned_type | :yielded_type =>
        built.results.push(output(comment, item))
      :error => built.errors.push(failure(comment, item))
      :example => built.examples.push(examples.of_entry(comment, code_map, item))
      :reference => {}  // These are merged with the inline links below.
      :parameter_type | :unknown => built.unknown.push(unknown(comment, item))
    }
  }

  built.references = references.find(comment, code_map, entries)
  built
}

// The summary is the first paragraph, up to any code.
fn summary_size(comment: Comment, code_map: CodeMap, prose: Fragment) -> Int {
  proved require code_map.fits(comment) and comment.holds(prose)
  claim prose.text.is_boundary(result)

  first = comment.line_at(prose.start)
  blank =
    find_line(first, comment.line_at(prose.end()) + 1, index => comment.lines[index].is_blank())
  if blank == first { return 0 }
  paragraph_end = min(comment.lines[blank - 1].end, prose.end())
  code_start = code_map.blocks_in(prose).first()?.whole.start else paragraph_end

  // The mark that opens the code may stand before this prose.
  max(min(paragraph_end, code_start) - prose.start, 0)
}

fn parameters(comment: Comment, item: Entry) -> List<Parameter> {
  written_type = item.type_name else item.content.before(0)
  var declared = syntax.read_type(written_type)

  // There's room for one default, so a different one stays in the type.
  if declared.default is some(value)
      and item.names.any(name => { name.default is some(own) and own.trim().text != value.text }) {
    declared = syntax.Type { bare: written_type }
  }

  type_name = comment.shared(declared.bare)
  default = comment.shared(declared.default)
  direction = comment.shared(item.direction)
  description = comment.shared(item.description)
  kind: ParameterKind = if declared.is_variadic {
    :variadic
  } else if item.role is :keyword {
    :keyword
  } else {
    :plain
  }

  item.names.map(name => Parameter {
    name: comment.excerpt(name.bare),
    kind: if name.kind is :plain { kind } else { name.kind },
    type_name,
    is_optional: name.is_optional or declared.is_optional,
    default: comment.shared(name.default) else default,
    direction,
    description,
    span: comment.span(item.whole),
  })
}

fn output(comment: Comment, item: Entry) -> Output {
  type_name = comment.optional(item.type_name)
  description = comment.optional(item.description)
  span = span_with_parts(comment.span(item.whole), [type_name?.span, description?.span])
  Output {
    name: comment.optional(item.names.first()?.bare),
    is_yielded: item.role is :yielded | :yielded_type,
    type_name,
    description,
    span,
  }
}

fn failure(comment: Comment, item: Entry) -> Failure {
  type_name = comment.optional(item.type_name)
  description = comment.optional(item.description)
  span = span_with_parts(comment.span(item.whole), [type_name?.span, description?.span])
  Failure { type_name, description, span }
}

fn unknown(comment: Comment, item: Entry) -> Unknown {
  body = comment.optional(item.content)
  span = span_with_parts(comment.span(item.whole), [body?.span])
  Unknown { name: comment.excerpt(item.label), body, span }
}
