// The one structure that every convention is read into.

import json { Json }
import ./source { Excerpt, Span }

pub type Convention = tags | sections | fields

// Each list is in the order of the comment.
pub data Doc {
  convention: Convention?,  // This is none for plain prose.
  summary: Excerpt? = none,
  description: List<Excerpt> = [],  // One for each stretch of prose, as a section may interrupt it.
  parameters: List<Parameter> = [],
  results: List<Output> = [],
  errors: List<Failure> = [],
  examples: List<Example> = [],
  references: List<Reference> = [],
  unknown: List<Unknown> = [],
}

pub Doc is Json

// A tag, section or field that isn't known, or a part of a known one that couldn't be read.
pub data Unknown { name: Excerpt, body: Excerpt?, span: Span }

// `keyword` is for one that's listed as a keyword argument, `variadic` for `*args` or `...rest`,
// and `variadic_keywords` for `**kwargs`.
pub type ParameterKind = plain | keyword | variadic | variadic_keywords

// One entry may name many parameters, as `x, y : int` does. They share its Frozen parts, since a
// copy for each would let a small comment fill the memory.
pub data Parameter {
  name: Excerpt,  // Without quotes, or marks such as `*` and `...`.
  kind: ParameterKind,
  type_name: Frozen<Excerpt>?,
  is_optional: Bool,
  default: Frozen<Excerpt>?,
  direction: Frozen<Excerpt>?,  // Doxygen's `in`, `out` or `in,out`.
  description: Frozen<Excerpt>?,
  span: Span,
}

// A value that's returned or yielded.
pub data Output {
  name: Excerpt?,
  is_yielded: Bool,
  type_name: Excerpt?,
  description: Excerpt?,
  span: Span,
}

// An error that's thrown, raised or returned.
pub data Failure { type_name: Excerpt?, description: Excerpt?, span: Span }

pub data Example {
  body: Excerpt,  // As it's written, with any prose and fences.
  code: List<Code>,
  is_in_description: Bool,  // This is code in the description, which holds it too.
  span: Span,
}

// `source` leaves out the fences or other marks around it.
pub data Code { source: Excerpt, language: Excerpt? }

// The targets of one entry, as in `min, max : the extremes`, share its description.
pub data Reference {
  target: Excerpt,
  description: Frozen<Excerpt>?,
  is_inline: Bool,  // This is a link within some other text, which holds it too.
  span: Span,
}
