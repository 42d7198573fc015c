// Shows the parts of a Doc as short lines, for tests to compare.

import doccomment { Doc }

pub fn description(doc: Doc) -> List<Text> { doc.description.map(part => part.text) }

pub fn unknown(doc: Doc) -> List<Text> {
  doc.unknown.map(item => "{item.name.text}|{item.body?.text else ""}")
}
