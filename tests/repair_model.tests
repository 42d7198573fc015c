// Repairs ordinary comments in every dialect and decoration, and compares each with what the four
// steps make of a plain list of its entries.

import doccomment { Rename, repair }
import random
import ./decorations { Decoration }
import ./dialects { SampleDialect, pick, write_parameter }
import ./repairing { expect_sound }

const real_names: List<Text> = ["a", "b", "c", "d", "_"]
const documented_names: List<Text> = ["a", "b", "c", "d", "_", "old", "gone", "a.x", "old.x"]

// Each # becomes the entry's number.
const texts: List<Text> = [
  "Just a#.",
  "One of: old, b#",
  `See {@link f#}`,
  "Größe#.\n\nNote#:\n  more#",
  "Like so#:\n```\n@param y#\n:param y#:\n\nReturns:\n```",
]

// Each % becomes a name that's mentioned. The names that are spelled out have to stay.
const asides: List<Text> = [
  "",
  "Not `%`, `old + 1` or `Old`. ",
  `Like {@code %}, {@link old} and <code>*%</code>. `,
  "Of ``%``, :func:`gone` and [`a`]. ",
  `After \p %, (@p %) and @p older. `,
]

// A new entry has no text.
type Entry { name: Text, type_name: Text? = none, text: Text? = none, mention: Text = "" }

type Case { entries: List<Entry>, real: List<Text>, renames: List<Rename> }

fn draw_case(edit rng: random.Rng) -> Case {
  entries = List.filled_by(rng.below(7), number => Entry {
    name: pick(edit rng, documented_names),
    type_name: if rng.below(2) == 0 { "Type{number}" } else { none },
    text: pick(edit rng, asides) + pick(edit rng, texts).replace("#", "{number}"),
    mention: pick(edit rng, documented_names + ["gone.y"]),
  })

  var real = List.filled_by(rng.below(6), _ => pick(edit rng, real_names))
  if rng.below(4) == 0 { real.push("**kwargs") }
  renames = List.filled_by(rng.below(4), _ => {
    Rename { old_name: pick(edit rng, ["old", "gone", "a"]), new_name: pick(edit rng, real_names) }
  })

  Case { entries, real, renames }
}

fn has_name(entries: [Entry], name: Str) -> Bool { entries.any(entry => entry.name == name) }

fn is_stale(name: Str, real: [Text]) -> Bool { not real.any(it => it == name.cut('.').0) }

fn has_order(name: Str, real: [Text]) -> Bool { real.count(it => it == name) == 1 }

// Returns the entries that the comment should end up with, and those that should be removed.
fn modeled(case: Case) -> (List<Entry>, List<Entry>) {
  real = case.real
  var renamed = copy case.entries
  for Rename { old_name, new_name } in case.renames {
    if not has_name(renamed, old_name) or not is_stale(old_name, real) { continue }
    if has_name(renamed, new_name) or not real.has(new_name) { continue }
    for edit entry in renamed {
      if entry.name.cut('.').0 == old_name { entry.name = entry.name.replace(old_name, new_name) }
      if entry.mention.cut('.').0 == old_name {
        entry.mention = entry.mention.replace(old_name, new_name)
      }
    }
  }

  var leading = List<Entry>(), groups = List<List<Entry>>(), removed = List<Entry>()
  for at, entry in renamed {
    earlier = renamed[..at].count(it => it.name == entry.name)
    is_repeated = earlier >= max(1, real.count(name => name == entry.name))
    if is_repeated or (is_stale(entry.name, real) and not real.has("**kwargs")) {
      removed.push(case.entries[at])
    } else if has_order(entry.name, real) {
      groups.push([entry])
    } else if edit groups.last() is some(group) {
      group.push(entry)
    } else {
      leading.push(entry)
    }
  }

  var entries = List<Entry>()
  for at, name in real {
    if groups.first_where(it => it[0].name == name) is some(group) {
      entries.append(leading.take() + group)
    } else if not has_name(renamed, name) and not real[..at].has(name) {
      entries.push(Entry { name })
    }
  }

  (entries + leading, removed)
}

fn write_entry(dialect: SampleDialect, entry: Entry) -> Text {
  if entry.text is some(text) {
    words = text.replace("%", entry.mention)
    return write_parameter(dialect, entry.name, entry.type_name.map(it => it[..]), words)
  }

  match dialect {
    :jsdoc => "@param {entry.name}"
    :doxygen => "\\param {entry.name}"
    :sphinx => ":param {entry.name}:"
    :google => "  {entry.name}:"
    :numpy => entry.name
    :markdown => "* `{entry.name}`"
  }
}

fn write_all(dialect: SampleDialect, entries: [Entry], is_new: Bool) -> Text {
  list = entries.map(entry => write_entry(dialect, entry) + "\n").join("")
  heading = match dialect {
    :numpy if is_new => "Parameters\n----------\n"
    :markdown if is_new => "# Arguments\n\n"
    else => dialect.heading
  }

  section = if heading.is_empty() or list.is_empty() { list } else { "{heading}{list}\n" }
  "Adds.\n\n{section}{dialect.ending}\n    f()"
}

fn without_trailing_space(text: Str) -> Text {
  text
    .replace(" \r", "\r")
    .replace(" \r", "\r")
    .split('\n')
    .map(line => copy line.trim_end_chars(" "))
    .join("\n")
}

fn squeezed(text: Str) -> Text { text.words().map(word => copy word).join(" ") }

test "an ordinary comment is never refused, and becomes what the four steps make of it" (
  seed: u64,
) {
  var rng = random.new(seed)
  for _ in 0..5 {
    case = draw_case(edit rng)
    (entries, removed) = modeled(case)
    for dialect in SampleDialect.all {
      style = Decoration.draw(edit rng)
      raw = without_trailing_space(style.around(write_all(dialect, case.entries, is_new: false)))
      made = repair(raw, case.real, case.renames)
      expect_sound(raw, case.real, case.renames, made)
      wanted = style.around(write_all(dialect, entries, is_new: case.entries.is_empty()))
      expect made.text == without_trailing_space(wanted)
      expect squeezed(made.removed.map(it => it.text).join(" "))
        == squeezed(removed.map(entry => write_entry(dialect, entry)).join(" "))

      // No edit touches the summary, or what follows the list.
      below = dialect.ending.lines().size + 1
      end = raw.lines().find_last_where(line => line.contains("f()"))
        else panic("it has an example")
      for change in made.edits {
        expect change.span.start.line > 1 + style.open.count("\n")
        expect (change.span.end.line, change.span.end.column) <= (end + 2 - below, 1)
      }
    }
  }
}
