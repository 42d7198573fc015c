// Shows the parts of a Doc as short lines, for tests to compare.

import doccomment { Doc }

pub fn description(doc: Doc) -> List<Text> { doc.description.map(part => part.text) }

pub fn unknown(doc: Doc) -> List<Text> {
  doc.unknown.map(item => "{item.name.text}|{item.body?.text else ""}")
}

pub fn parameters(doc: Doc) -> List<Text> {
  doc.parameters.map(item => {
    "{item.name.text}|{item.type_name?.text else ""}|{item.description?.text else ""}"
  })
}

// Whether each parameter is optional, and its default.
pub fn notes(doc: Doc) -> List<Text> {
  doc.parameters.map(item => {
    "{if item.is_optional { "optional" } else { "required" }}|{item.default?.text else ""}"
  })
}

pub fn results(doc: Doc) -> List<Text> {
  doc.results.map(item => {
    "{item.name?.text else ""}|{item.type_name?.text else ""}|{item.description?.text else ""}"
  })
}

pub fn errors(doc: Doc) -> List<Text> {
  doc.errors.map(item => "{item.type_name?.text else ""}|{item.description?.text else ""}")
}

pub fn code(doc: Doc) -> List<Text> {
  doc.examples.flat_map(example => example.code.map(block => block.source.text))
}

pub fn references(doc: Doc) -> List<Text> {
  doc.references.map(item => "{item.target.text}|{item.description?.text else ""}")
}
