// Writes entries of every kind in any order, each with words of its own, and checks where each
// comes back. Unlike in a jumble, it's known here where every entry should begin and end.

import doccomment { Doc, Span, parse }
import random
import ./decorations { Decoration }
import ./dialects { SampleDialect, pick, write_parameter }
import ./helpers

table Kind  | tag: Str  | field: Str | title: Str {
  parameter | "param"   | "param"    | "Parameters"
  returned  | "returns" | "returns"  | "Returns"
  yielded   | "yields"  | "yields"   | "Yields"
  error     | "throws"  | "raises"   | "Raises"
  reference | "see"     | "see"      | "See Also"
  example   | "example" | "example"  | "Example"
  unknown   | "note"    | "note"     | "Note"
}

// Each # becomes the entry's number, so no two entries have a line in common.
const texts: List<Text> = [
  "Just a#.",
  "-# if none",
  "One of: a#, b#",
  "Is > #, or 1) the users'\nown#",
  "The first#\nand y#: the second",
  "Größe#.\n\nNote#:\n  more#",
  "Like so#:\n```\n@param y#\n:param y#:\n\nReturns:\n```\nSo#.",
]

// `name` is a parameter's, or a reference's target.
type Entry { kind: Kind, name: Text, type_name: Text, text: Text }

fn draw_entries(edit rng: random.Rng) -> List<Entry> {
  var entries = List<Entry>(), kind = Kind.parameter
  for number in 0..1 + rng.below(8) {
    if rng.below(3) > 0 { kind = Kind.all[rng.below(Kind.all.size)] }
    text = pick(edit rng, texts).replace("#", "{number}")
    entries.push(Entry { kind, name: "name{number}", type_name: "Type{number}", text })
  }

  entries
}

fn write_entry(dialect: SampleDialect, entry: Entry) -> Text {
  Entry { kind, name, type_name, text } = entry
  words = text.replace("\n", "\n    ")
  tag = if dialect is :doxygen { "\\{kind.tag}" } else { "@{kind.tag}" }
  match kind {
    :parameter if dialect is :sphinx => ":param {type_name} {name}: {words}"
    :parameter => write_parameter(dialect, name, type_name, text)
    :returned | :yielded | :error => match dialect {
      :jsdoc | :doxygen => "{tag} \{{type_name}} {words}"
      :sphinx => ":{kind.field} {type_name}: {words}"
      :google => "  {type_name}: {words}"
      :numpy => "{type_name}\n    {words}"
      :markdown => "* {type_name}: {words}"
    }
    :reference => match dialect.convention {
      :tags => "{tag} {name} {words}"
      :fields => ":see: {name} {words}"
      :sections => "  {name} : {words}"
    }
    :example | :unknown => match dialect.convention {
      :tags => "{tag}\n    {words}"
      :fields => ":{kind.field}:\n    {words}"
      :sections => "{heading(dialect, kind)}    {words}"
    }
  }
}

fn heading(dialect: SampleDialect, kind: Kind) -> Text {
  match dialect {
    :jsdoc | :doxygen | :sphinx => ""
    :google => "{kind.title}:\n"
    :numpy => "{kind.title}\n---\n"
    :markdown => "# {kind.title}\n"
  }
}

fn write_all(edit rng: random.Rng, dialect: SampleDialect, entries: [Entry]) -> Text {
  var text = "Adds.\n\nMore.\n"
  for at, entry in entries {
    text.add(pick(edit rng, ["\n", "\n\n"]))
    opens_list = entry.kind is not :example | :unknown and entries.get(at - 1)?.kind != entry.kind
    if opens_list { text.add(heading(dialect, entry.kind)) }
    text.add(write_entry(dialect, entry))
  }

  text
}

// The entry as the helpers would show it.
fn meaning(dialect: SampleDialect, entry: Entry) -> Text {
  match entry.kind {
    :parameter => "{entry.name}|{entry.type_name}|{entry.text}"
    :returned | :yielded => "|{entry.type_name}|{entry.text}"
    :error => "{entry.type_name}|{entry.text}"
    :reference => "{entry.name}|{entry.text}"
    :example => entry.text
    :unknown => "{if dialect.convention is :sections { "Note" } else { "note" }}|{entry.text}"
  }
}

// What a Doc has of one kind, each with its span.
fn filed(doc: Doc, kind: Kind) -> List<(Text, Span)> {
  outputs = doc.results.filter(it => it.is_yielded == (kind is :yielded))
  (shown, spans) = match kind {
    :parameter => (helpers.parameters(doc), doc.parameters.map(it => it.span))
    :returned | :yielded =>
      (helpers.results(Doc { ..doc, results: outputs }), outputs.map(it => it.span))
    :error => (helpers.errors(doc), doc.errors.map(it => it.span))
    :reference => (helpers.references(doc), doc.references.map(it => it.span))
    :example => (doc.examples.map(it => it.body.text), doc.examples.map(it => it.span))
    :unknown => (helpers.unknown(doc), doc.unknown.map(it => it.span))
  }

  List.filled_by(shown.size, at => (shown[at], spans[at]))
}

test "each entry comes back in its place, with its own words and its own span" (seed: u64) {
  var rng = random.new(seed)
  for _ in 0..10 {
    entries = draw_entries(edit rng)
    for dialect in SampleDialect.all {
      style = Decoration.draw(edit rng)
      raw = style.around(write_all(edit rng, dialect, entries))
      doc = parse(raw)
      expect doc.summary?.text == "Adds." and helpers.description(doc) == ["More."]
      for kind in Kind.all {
        found = filed(doc, kind).map(((shown, span)) => {
          (shown, raw[span.start.offset..span.end.offset].replace(style.newline, "\n"))
        })

        expect found == entries.filter(entry => entry.kind == kind).map(entry => {
          (meaning(dialect, entry), copy write_entry(dialect, entry).trim())
        })
      }
    }
  }
}
