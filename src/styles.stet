// Writes the entry for a name that was missing.

import ./bullets { has_bullet }
import ./headings { Form }
import ./page { Row }
import ./parser { parse }
import ./refusal { Refusal }
import ./signature

pub type Style = tag | command | field | with_colon | name_alone | bulleted(Text)

fn Style.entry(self, name: Str) -> Text {
  match self {
    :tag => "@param {name}"
    :command => "\\param {name}"
    :field => ":param {name}:"
    :with_colon => "{name}:"
    :name_alone => name
    :bulleted(bullet) => "{bullet} `{name}`"
  }
}

// The style of a tag or a field.
pub fn like_marker(written: Str) -> Style {
  if written.starts_with("@") {
    :tag
  } else if written.starts_with("\\") {
    :command
  } else {
    :field
  }
}

// The style of items without bullets.
pub fn under(form: Form) -> Style {
  if form is :underlined { :name_alone } else { :with_colon }
}

pub fn bullet_of(item: Str) -> Style? {
  if has_bullet(:parameter, item) { :bulleted(item[..1]) } else { none }
}

// `has_neighbor` says that their list has other entries, since `None` alone is no parameter.
pub fn Style.rows(self, lead: Str, names: [Text], has_neighbor: Bool) -> List<Row> {
  claim if succeeds { result.size == names.size }

  if not @reads_back(if has_neighbor { [copy "x"] + names } else { copy names }) {
    fail Refusal.unwritable_name
  }

  names.map(name => Row { lead, text: @entry(name) })
}

fn Style.reads_back(self, names: [Text]) -> Bool {
  if names.any(name => name.trim() != name or name.has('\n') or name.has('\r')) { return false }
  heading = match self {
    :tag | :command | :field => ""
    :with_colon | :bulleted(_) => "Args:"
    :name_alone => "Parameters\n---"
  }

  found = parse("A.\n\n{heading}\n" + names.map(name => "    {@entry(name)}").join("\n")).parameters
  found.map(item => signature.read_one(item.name.text).name)
      == signature.read(names).map(it => it.name)
    and found.all(item => item.type_name is none and item.description is none)
}
