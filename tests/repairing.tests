// Runs a repair for a test, and expects what has to hold of every one.

import doccomment { Rename, Repair, check, parse, repair }

// Reads `a b *rest`.
pub fn signature(names: Str) -> List<Text> { names.words().map(name => copy name) }

// Reads `old>new other>another`.
pub fn renames_in(pairs: Str) -> List<Rename> {
  pairs.words().map(pair => {
    (old_name, new_name) = pair.cut('>')
    Rename { old_name, new_name: new_name else panic("a rename has two names") }
  })
}

pub fn expect_sound(raw: Str, names: [Text], renames: [Rename], repaired: Repair) {
  var text = "", done = 0
  for at, change in repaired.edits {
    (start, end) = (change.span.start.offset, change.span.end.offset)
    expect (done < start or at == 0) and raw[start..end] != change.replacement
    text.add(raw[done..start] + change.replacement)
    done = end
  }

  expect text + raw[done..] == repaired.text

  var report = check(parse(text + raw[done..]), names)
  if names.any(name => name.starts_with("**")) { report.stale.clear() }
  expect report.is_clean()
  expect repair(repaired.text, names, renames) == Repair { text: repaired.text }
}

pub fn repaired(raw: Str, names: Str, renames: Str = "") -> Repair {
  made = repair(raw, signature(names), renames_in(renames))
  expect_sound(raw, signature(names), renames_in(renames), made)
  made
}

// The new text, or else the reason for the refusal.
pub fn outcome(raw: Str, names: Str, renames: Str = "") -> Text {
  repaired(raw, names, renames).text catch refusal { "!{refusal.name}" }
}

// These are for tables of comments that share a signature.
pub fn against_no_names(raw: Str) -> Text { outcome(raw, "") }

pub fn against_a(raw: Str) -> Text { outcome(raw, "a") }

pub fn against_a_b(raw: Str) -> Text { outcome(raw, "a b") }
