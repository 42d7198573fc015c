// The one structure that every convention is read into.

import ./source { Excerpt, Span }

pub type Convention = tags | sections | fields

// Each list is in the order of the comment.
pub data Doc {
  convention: Convention?,  // This is none for plain prose.
  summary: Excerpt? = none,
  description: List<Excerpt> = [],  // One for each stretch of prose, as a section may interrupt it.
  unknown: List<Unknown> = [],
}

// A tag, section or field that isn't known, or a part of a known one that couldn't be read.
pub data Unknown { name: Excerpt, body: Excerpt?, span: Span }

// `keyword` is for one that's listed as a keyword argument, `variadic` for `*args` or `...rest`,
// and `variadic_keywords` for `**kwargs`.
pub type ParameterKind = plain | keyword | variadic | variadic_keywords
