import doccomment { Excerpt, Report, check, parse }

fn checked(documented: Str, real: Str) -> Report {
  raw = documented.words().map(name => "@param {name}").join("\n")
  check(parse(raw), real.words().map(name => copy name))
}

fn places(names: [Excerpt]) -> List<Text> {
  names.map(name => "{name.text}@{name.span.start.line}")
}

test "a correct comment is clean" {
  names = each("", "a", "b a c")
  expect checked(names, names).is_clean()
}

test "each kind of mistake is reported at its place" {
  report = checked("d a gone b a gone", "a b c d")
  expect report.missing == ["c"] and places(report.repeated) == ["a@5", "gone@6"]
  expect places(report.out_of_order) == ["d@1"] and places(report.stale) == ["gone@3"]
  expect not checked(each("a", "a b b", "b a", "a b c", "a B"), "a b").is_clean()
}

test "the marks on a name don't matter" {
  expect checked(each("args", "*args", "...args"), each("args", "*args", "&args", "args..."))
    .is_clean()
}

test "a name that the signature has twice needs documenting once" {
  expect checked("_ a", "_ a _").is_clean()
}

test "a name may be documented as often as the signature has it" {
  expect checked(each("_ a _", "a _"), "_ a _").is_clean()
  expect checked("a", "_ a _") == Report { missing: ["_"] }

  report = checked("_ a _ _", "_ a _")
  expect places(report.repeated) == ["_@4"] and report == Report { repeated: report.repeated }
}

test "a name that the signature has twice has no order" {
  report = checked("_ b a _", "_ a b _")
  expect places(report.out_of_order) is ["b@2"] | ["a@3"]
  expect report == Report { out_of_order: report.out_of_order }
}

test "a real name that can't be read is still found missing" {
  expect checked("a", "a (b,c)").missing == ["(b,c)"]
}

test "a member goes with the parameter that it's a part of" {
  expect checked("a b a.size b[].id", "a b").is_clean()
  expect places(checked("old.size", "").stale) == ["old.size@1"]
  expect checked("a.size", "a").missing == ["a"]
}

test "a keyword argument isn't stale while the signature takes any keyword" {
  doc = parse("\nArgs:\n  gone: a\n  **kwargs: b\nKeyword Args:\n  color: c")
  expect places(check(doc, ["**kwargs"]).stale) == ["gone@3"]
  expect places(check(doc, [each("kwargs", "*kwargs")]).stale) == ["gone@3", "color@6"]
}

type Letter = a | b | c | d | e | f | g

fn distinct(names: [Text]) -> List<Text> {
  var kept = List<Text>()
  for name in names { kept.push_unique(name) }
  kept
}

// The length of the longest common subsequence, straight from its definition.
fn common_length(left: [Text], right: [Text]) -> Int {
  if left.is_empty() or right.is_empty() { return 0 }
  if left[0] == right[0] { return 1 + common_length(left[1..], right[1..]) }
  max(common_length(left[1..], right), common_length(left, right[1..]))
}

test "a report matches a plain model, and blames as few as it can" (
  written: List<Letter>,
  signature: List<Letter>,
) {
  documented: List<Text> = written.map(letter => copy letter.name)
  real: List<Text> = signature.map(letter => copy letter.name)
  expect_as_modeled(documented, real)
  expect_as_modeled(documented, distinct(real))
  expect checked(real.join(" "), real.join(" ")).is_clean()
}

fn expect_as_modeled(documented: [Text], real: [Text]) {
  report = checked(documented.join(" "), real.join(" "))
  expect report.missing == distinct(real).filter(name => not documented.has(name))
  expect report.stale.map(name => name.text)
    == distinct(documented).filter(name => not real.has(name))

  // Each documented name uses up one place in the signature, and a stale name has one place too.
  var unused = copy real, repeated = List<Text>()
  for name in documented { unused.push_unique(name) }
  for at, name in documented {
    if unused.find(name) is some(place) {
      _ = unused.remove(place)
    } else {
      repeated.push("{name}@{at + 1}")
    }
  }

  expect places(report.repeated) == repeated

  shared = distinct(documented).filter(name => real.count(it => it == name) == 1)
  in_place = shared.filter(name => not report.out_of_order.any(moved => moved.text == name))
  expect in_place == real.filter(name => in_place.has(name))
  expect report.out_of_order.size == shared.size - common_length(shared, real)
}
