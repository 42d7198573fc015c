// Rules that hold for the repair of any text at all, tried on jumbles.

import doccomment { Dialect, Doc, Excerpt, Failure, Rename, Repair, parse, repair }
import random
import ./dialects { pick }
import ./helpers
import ./jumbles { Jumble, jumble }
import ./repairing { expect_sound, outcome }

// Most of the names are the comment's own, in another order.
fn draw_signature(edit rng: random.Rng, doc: Doc) -> List<Text> {
  var names = doc.parameters.map(item => item.name.text) + ["x", "new", "*rest", "**kwargs"]
  rng.shuffle(edit names)
  names.truncate(rng.below(names.size + 1))
  names
}

// Where each word is filed, in a way that doesn't depend on the order of the entries.
fn filed(doc: Doc, word: Str) -> List<List<Text>> {
  prose = helpers.description(doc).flat_map(part => part.lines().map(line => copy line))
  [
    [doc.summary?.text else ""],
    prose,
    helpers.parameters(doc),
    helpers.results(doc),
    helpers.errors(doc),
    helpers.code(doc),
    helpers.references(doc),
    helpers.unknown(doc),
  ].map(texts => texts.filter(text => text.contains(word)).sorted())
}

fn expect_nothing_lost(input: Jumble, made: Repair) {
  (before, after) = (parse(input.raw), parse(made.text))
  for word in input.words {
    is_removed = made.removed.any(excerpt => excerpt.text.contains(word))
    expect is_removed != made.text.contains(word)

    // A stray type may have gone to its new entry.
    is_stray =
      before.unknown.any(it => it.name.text == "type" and it.body?.text.contains(word) == true)
    if not is_removed and not is_stray { expect filed(after, word) == filed(before, word) }
  }
}

test "a repaired jumble is clean, and each word is filed as before or handed back" (seed: u64) {
  var rng = random.new(seed), repairs = 0
  for _ in 0..40 {
    input = jumble(edit rng)
    names = draw_signature(edit rng, parse(input.raw))
    dialect = Dialect.all[rng.below(Dialect.all.size)]
    made = repair(input.raw, names, [], dialect, pick(edit rng, ["", "  ", "\t"])) catch _ {
      continue
    }

    expect_sound(input.raw, names, [], made)
    expect_nothing_lost(input, made)
    repairs += 1
  }

  expect repairs >= 20
}

// Makes one of a jumble's parameters `old`, and most of its words mentions of that.
fn with_mentions(edit rng: random.Rng) -> Text {
  input = jumble(edit rng)
  var raw = input.raw.replace(" x:", " old:")
  name = parse(raw).parameters.first()?.name.text else ""
  for word in input.words {
    mention =
      pick(edit rng, ["`old`", " `old` ", `{@code old}`, "<code>old</code>", " @p old", word])
    raw = raw.replace(word, if word == name { "old" } else { mention })
  }

  raw
}

// This leaves out a word with a mention that only passes for an error's type, as nothing marks it.
fn error_type(raw: Str, item: Failure) -> Excerpt? {
  word = try item.type_name
  before = raw[..word.span.start.offset].trim_end_chars(gutters)
  is_marked = before.ends_with("\{") or before.ends_with(":raises")
  if is_marked or not word.text.replace("new_name", "old").contains("old") { word } else { none }
}

const gutters = ascii_set(" \t\r\n\u{c}*/")

fn types_and_code(raw: Str) -> List<Text> {
  doc = parse(raw)
  declared = doc.parameters.flat_map(item => copy [item.type_name?.value, item.default?.value][..])
  others = doc.results.map(item => item.type_name) + doc.errors.map(item => error_type(raw, item))
  (declared + others).map(part => part?.text else "") + helpers.code(doc)
}

// Whether a jumble opens with a plain quote, or closes its docstring early.
fn has_stray_quotes(raw: Str) -> Bool {
  inside = raw.strip_prefix("'''") else return raw.trim().get(0) is some('"' | '\'')
  inside.trim_suffix("'''").contains("'''")
}

test "a rename changes no other word of a jumble, and none of its types or code" (seed: u64) {
  var rng = random.new(seed)
  renames: List<Rename> = [Rename { old_name: "old", new_name: "new_name" }]
  for _ in 0..100 {
    raw = with_mentions(edit rng)
    names = parse(raw).parameters.map(item => item.name.text)
    if not names.has("old") { continue }

    // The rename is all that there is to mend.
    real = names.map(name => if name == "old" { copy "new_name" } else { name })
    made = repair(raw, real, renames) catch refusal {
      // An entry's own name may be inside a link that's left open, or outgrow the tildes below it.
      has_open_link = parse(raw).references.any(it => it.span.start.line < it.span.end.line)
      may_break_rule = has_open_link or raw.contains("~~~")
      expect if refusal is :outside_comment { has_stray_quotes(raw) } else { may_break_rule }
      continue
    }

    expect_sound(raw, real, renames, made)
    expect made.text.replace("new_name", "old") == raw
    expect types_and_code(made.text) == types_and_code(raw)
  }
}

test "a rename that's ignored makes no difference to a jumble" (seed: u64) {
  var rng = random.new(seed)
  for _ in 0..20 {
    raw = with_mentions(edit rng)
    (names, new_name) = if rng.below(2) == 0 { ("old new", "new") } else { ("new", "other") }
    expect outcome(raw, names, "old>{new_name}") == outcome(raw, names)
  }
}

test "any text can be given for anything" (
  raw: Text,
  names: List<Text>,
  renames: List<Rename>,
  dialect: Dialect,
  indentation: Text,
) {
  comment = each(raw, "@param a\n{raw}", "'''Args:\n  a: {raw}'''")
  made = repair(comment, names, renames, dialect, indentation) catch _ { return }
  expect repair(made.text, names, renames, dialect, indentation) == Repair { text: made.text }
}
