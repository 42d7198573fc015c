import doccomment { Repair, repair }
import json
import ./repairing { outcome, renames_in, repaired }

test "a clean comment comes back byte for byte" {
  raw = each("/** @param a one \r\n *\n * @param b*/ ", "\u{feff}Args:\n\ta: one\n\tb: two\n")
  expect repair(raw, ["a", "b"], renames_in("a>b")) == Repair { text: raw }
}

test "a name changes in its entry, its type and its members, but marks and plain words stay" {
  expect outcome("@param \{T} [opts=1] all of opts\n@param opts.a one", "options", "opts>options")
    == "@param \{T} [options=1] all of opts\n@param options.a one"
  expect outcome(":type a: int\n:returns: a\n:param a: a", "b", "a>b")
    == ":type b: int\n:returns: a\n:param b: a"
  expect outcome(":param int a: one\n:type a: int", "b", "a>b") == ":param int b: one\n:type b: int"
  expect outcome("Args:\n  *a: one\n  **k: two", "*b **kw", "*a>*b k>kw")
    == "Args:\n  *b: one\n  **kw: two"
  expect outcome("# Arguments\n* `a[]` - one", "b", "a>b") == "# Arguments\n* `b[]` - one"
  expect outcome("Parameters\n---\nx, y : int", "u v", "y>v x>u") == "Parameters\n---\nu, v : int"
}

test "a rename applies in its turn, and only from a stale name to a missing one" {
  expect outcome("@param a\n@param b", "c b", "b>c a>b a>d a>c a>b c>b") == "@param c\n@param b"
  expect outcome("@param a\n@param b", "c d", "a>c b>c a>d b>d") == "@param c\n@param d"
  expect outcome("@param a\n@param a.x", "b x", "a.x>x a>b") == "@param b\n@param x"
}

test "a name that the signature has is no member" {
  expect outcome("@param x\n@param x.min", "y x.min", "x>y") == "@param y\n@param x.min"
}

test "a new name that wouldn't read back is refused" {
  expect outcome("@param a one", "@class", "a>@class") == "!unwritable_name"
  expect outcome("@param int $a one", "b", "$a>b") == "!unwritable_name"
}

test "a repair and a refusal can be written as JSON" {
  made = repaired("@param a one", "b", "a>b")
  span = `{"start":{"offset":7,"line":1,"column":8},"end":{"offset":8,"line":1,"column":9}}`
  expect json.encode(made)
    == `{"text":"@param b one","edits":[{"span":` + span + `,"replacement":"b"}],"removed":[]}`
  expect json.decode<List<doccomment.Edit>>(json.encode(made.edits)) == made.edits
  expect json.decode<List<doccomment.Excerpt>>(json.encode(made.removed)) == made.removed
  expect "{doccomment.Refusal.changes_section}" == "an entry would have to change section"
  expect json.encode(doccomment.Refusal.unwritable_name) == `"unwritable_name"`
}

test "a stray type goes to the entry that gets its name" {
  expect outcome(":param a: one\n:type b: int", "b", "a>b") == ":param b: one\n:type b: int"
}

test "a rename is refused if a stray type would displace the entry's own" {
  raw = ":type b: str\n:returns: it\n:param a: one\n:since: 2\n:type a: int"
  expect outcome(raw, "b", "a>b") == "!breaks_rule"
}
