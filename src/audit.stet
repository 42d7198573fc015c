// Checks that a repair has lost nothing, by comparing what's read before and after it.

import ./doc { Doc, Failure, Parameter }
import ./source { Excerpt, Span }

// How a repair may change what's read, besides adding entries that are just a name.
pub data Allowance {
  removed: List<Excerpt> = [],  // In order.

  // The offsets of the separate types in `unknown` that are renamed or may get their parameter.
  changed_types: Set<Int> = Set(),
  newly_typed: Set<Text> = Set(),  // The names that such a type may go to.

  // The indexes of the errors whose first word is renamed, and so may become or stop being a type.
  reworded_errors: Set<Int> = Set(),
}

type Subject =
  | summary
  | paragraph
  | parameter
  | output
  | failure
  | example
  | code
  | reference
  | unknown

// Something that a Doc says, wherever it says it. Each of its texts is given by a number.
type Fact { subject: Subject, texts: List<Int?>, traits: Text = "" }

// `before` has the new names already, in its mentions too.
pub fn loses_nothing(before: Doc, after: Doc, allowance: Allowance) -> Bool {
  var kept = without_removed(before, allowance.removed), found = copy after
  unknown_count = kept.unknown.size
  kept.unknown.retain(item => {
    is_empty_heading = before.convention == :sections and item.body is none
    not is_empty_heading and not allowance.changed_types.has(item.span.start.offset)
  })

  // An entry that has a type has to keep it.
  var newly_typed = copy allowance.newly_typed
  for item in kept.parameters {
    if item.type_name is not none { newly_typed.swap_remove(item.name.text) }
  }

  old_names = Set.of(kept.parameters.map(item => item.name.text))
  found.parameters.retain(item => old_names.has(item.name.text) or not is_bare(item, newly_typed))

  for at in allowance.reworded_errors {
    if edit kept.errors.get(at) is some(item) { item = as_words(item) }
    if edit found.errors.get(at) is some(item) { item = as_words(item) }
  }

  var numbers = Numbers {}, unmatched = Map<Fact, List<Subject>>()
  for fact in facts_of(found, newly_typed, edit numbers) {
    unmatched.get_or_insert(fact, []).push(fact.subject)
  }

  for fact in facts_of(kept, newly_typed, edit numbers) {
    edit alike = unmatched.get(fact) else return false
    if alike.pop() is none { return false }
  }

  found.unknown.size <= unknown_count
    and unmatched.all((_, alike) => alike.all(subject => subject is :unknown))
}

fn without_removed(take doc: Doc, removed: [Excerpt]) -> Doc {
  doc.parameters.retain(item => not is_in(removed, item.name.span))
  doc.references.retain(item => not is_in(removed, item.target.span))
  doc.unknown.retain(item => not is_in(removed, item.name.span))
  doc
}

fn is_in(excerpts: [Excerpt], span: Span) -> Bool {
  next = excerpts.partition_point(it => it.span.end.offset < span.end.offset)
  excerpts.get(next) is some(it) and it.span.start.offset <= span.start.offset
}

// Whether the first word is a type also changes how much indentation the later lines keep.
fn as_words(item: Failure) -> Failure {
  written = "{item.type_name?.text else ""} {item.description?.text else ""}"
  text = written.words().map(word => copy word).join(" ")
  Failure { type_name: none, description: Excerpt { text, span: item.span }, span: item.span }
}

fn is_bare(item: Parameter, newly_typed: Set<Text>) -> Bool {
  item.description is none
    and item.direction is none
    and (item.type_name is none or newly_typed.has(item.name.text))
}

fn facts_of(doc: Doc, newly_typed: Set<Text>, edit numbers: Numbers) -> List<Fact> {
  numbers.by_place.clear()
  var facts: List<Fact> = [Fact { subject: :summary, texts: [numbers.of(doc.summary)] }]
  for stretch in doc.description {
    for paragraph in stretch.text.split_text("\n\n") {
      text = paragraph.trim_start_chars("\n")
      if not text.is_empty() {
        facts.push(Fact { subject: :paragraph, texts: [numbers.of_text(text)] })
      }
    }
  }

  for item in doc.parameters { facts.push(parameter_fact(item, newly_typed, edit numbers)) }
  for item in doc.results {
    texts = [numbers.of(item.name), numbers.of(item.type_name), numbers.of(item.description)]
    facts.push(Fact { subject: :output, texts: copy texts[..], traits: "{item.is_yielded}" })
  }

  for item in doc.errors {
    facts.push(Fact {
      subject: :failure,
      texts: [numbers.of(item.type_name), numbers.of(item.description)],
    })
  }

  for item in doc.examples {
    traits = "{item.is_in_description}"
    facts.push(Fact { subject: :example, texts: [numbers.of(item.body)], traits })
    for code in item.code {
      facts.push(Fact {
        subject: :code,
        texts: [numbers.of(code.source), numbers.of(code.language)],
      })
    }
  }

  for item in doc.references {
    facts.push(Fact {
      subject: :reference,
      texts: [numbers.of(item.target), numbers.of_shared(item.description)],
      traits: "{item.is_inline}",
    })
  }

  for item in doc.unknown {
    facts.push(Fact { subject: :unknown, texts: [numbers.of(item.name), numbers.of(item.body)] })
  }

  facts
}

fn parameter_fact(item: Parameter, newly_typed: Set<Text>, edit numbers: Numbers) -> Fact {
  var texts: List<Int?> = [
    numbers.of(item.name),
    numbers.of_shared(item.direction),
    numbers.of_shared(item.description),
  ]
  if newly_typed.has(item.name.text) { return Fact { subject: :parameter, texts } }
  texts.append([numbers.of_shared(item.type_name), numbers.of_shared(item.default)])
  Fact { subject: :parameter, texts, traits: "{item.kind.name} {item.is_optional}" }
}

// Gives equal texts the same number. A part that many names share is known by its offsets, since
// reading it again for each of them would let a small comment stall the repair.
type Numbers { by_text: Set<Text> = Set(), by_place: Map<(Int, Int), Int?> = Map() }

fn Numbers.of_text(edit self, text: Str) -> Int? {
  @by_text.add(text)
  @by_text.position(text)
}

fn Numbers.of(edit self, part: Excerpt?) -> Int? { @of_text((try part).text) }

fn Numbers.of_shared(edit self, shared: Frozen<Excerpt>?) -> Int? {
  part = try shared
  place = (part.span.start.offset, part.span.end.offset)
  if @by_place.get(place) is some(number) { return number }
  number = @of_text(part.text)
  @by_place[place] = number
  number
}
