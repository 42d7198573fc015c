import doccomment { Repair, repair }
import random
import ./decorations { Decoration }
import ./dialects { SampleDialect, pick, write_parameter }
import ./repairing { outcome, renames_in, repaired }

test "a rename reaches the summary and the text of every entry" {
  made = repaired(
    "/**\n * Scales by \{@code by}.\n * @param by how much\n * @since 2\n * @throws Error if <code>by</code> is 0\n */",
    "factor",
    "by>factor",
  )

  expect made.text
    == "/**\n * Scales by \{@code factor}.\n * @param factor how much\n * @since 2\n * @throws Error if <code>factor</code> is 0\n */"
  expect made.edits.map(it => (it.span.start.line, it.span.end.line)) == [(2, 3), (5, 5)]
  expect repair(made.text, ["factor"], renames_in("by>factor")) == Repair { text: made.text }
}

test "a member is renamed, even in an entry that moves" {
  raw = "\"\"\"Reads ``opts.limit`` rows.\n\n    Args:\n        opts: unlike `opts2`\n        k: at most `opts.limit`\n    \"\"\""
  expect outcome(raw, "k options", "opts>options")
    == "\"\"\"Reads ``options.limit`` rows.\n\n    Args:\n        k: at most `options.limit`\n        options: unlike `opts2`\n    \"\"\""
}

test "links, plain words, other names and longer expressions stay" {
  raw = "See :func:`size` and \{@link size}. The size is `size`, not `Size` or `size + 1`.\n\n:param size: how big"
  expect outcome(raw, "k", "size>k")
    == "See :func:`size` and \{@link size}. The size is `k`, not `Size` or `size + 1`.\n\n:param k: how big"
}

test "what's removed is as it was written, and an ignored rename changes no mention" {
  raw = "Uses `a` and `b`.\n@param a one\n@param b like `a`"
  made = repaired(raw, "x", "a>x")
  expect made.text == "Uses `x` and `b`.\n@param x one"
  expect made.removed.map(it => it.text) == ["@param b like `a`"]
  expect outcome(raw, "a b x", "a>x") == raw + "\n@param x"
}

test "marks stay, and an unknown field's text is renamed" {
  raw = "Passes `*args` on.\n\n:param *args: the others\n:custom: keeps `args`"
  expect outcome(raw, "*rest", "*args>*rest")
    == "Passes `*rest` on.\n\n:param *rest: the others\n:custom: keeps `rest`"
}

// Renames `by` to `scale`, which is what each ¤ stands for before and after.
fn expect_renamed(template: Str) {
  expect outcome(template.replace("¤", "by"), "scale", "by>scale") == template.replace("¤", "scale")
}

test "each way of writing a mention is renamed" {
  name = each("¤", " ¤ ", "**¤", `\*¤`, "&¤", "...¤", "¤?", "¤[]", "¤.a.0", "¤[i].max-age")
  quoting = each("`#`", "``#``", `{@code #}`, "<code>#</code>", `<CODE id="a">#</CODE>`, "_`#`_")
  expect_renamed("Größe ({quoting.replace("#", name)}), by {quoting.replace("#", "¤")}s\n@param ¤")
}

test "other code in a sentence stays" {
  name = each("by2", "by-1", "by'", "$by", ".by", "a.by", "by.", `\by`, "by=1", "by.f()", "by..n")
  expect_renamed("A `{name}` \{@code {name}} <code>{name}</code> `¤`.\n@param ¤")
}

test "what only looks like a mention stays" {
  text = each(
    "`by.size-1`",
    "```by```",
    "`` `by` ``",
    "`a`by`b`",
    "`by\n`",
    "\{@code\nby}",
    "<code>by\n</code>",
    `{@codeby}`,
    `{@literal by}`,
    "<tt>by</tt>",
    "`\{@code by}`",
    "\{@code f(`by`)}",
    "<code>f(`by`)</code>",
    "`<code>by</code>`",
  )

  expect_renamed("A {text} b. See `¤`.\n@param ¤")
}

test "a link stays whole, but an interval is no link" {
  link = each(
    "[`by`]",
    "[the `by`](by)",
    "\{@link f `by`}",
    ":py:attr:`by`",
    "`by`_",
    `<a href="f"><code>by</code></a>`,
  )

  expect_renamed("See {link} and [`¤`, `¤.end`].\n@param ¤\n@see {link}")
  expect_renamed("@param ¤\n@see `by` for `¤`\n@see \{@link f `by`} for `¤`")
}

test "types and defaults stay" {
  expect_renamed("@param ¤\n@throws IoError<`by`> if `¤` is 0")
  expect_renamed("@param \{`by`} [¤=`by`] `¤`\n@return \{`by`} `¤`\n@throws \{`by`} `¤`")
  expect_renamed(":param `¤`: `¤`\n:type `¤`: `by`\n:rtype: `by`\n:type z: `by`\n:raises `by`: `¤`")
  expect_renamed("Parameters\n---\n¤ : `by`, default `by`\n  `¤`\nReturns\n---\n`by`\n  `¤`")
}

test "an example's code stays, and the prose around it is renamed" {
  code = each("```\nf(`by`)\n```", ">>> f(`by`)", "<pre>\{@code by}</pre>", "So::\n\n  f(`by`)")
  expect_renamed("Uses `¤`.\n\n{code}\n\nAnd `¤`.\n@param ¤\n@example With `¤`:\n{code}\n\n`¤`")
  expect_renamed("@param ¤\n@example <caption>With `¤`</caption>\nf(`by`)")
  expect_renamed("Example:\n  f(`by`)\nAnd `¤`.\n@param ¤")
}

test "unknown sections and unread items are renamed, with their titles" {
  expect_renamed("# Arguments\n* `¤` - one\n\nA `¤` of 0.\n\n# On `¤`\n\n    Keep `¤`\n  low.")
}

test "a mention may stand for a result's name" {
  expect_renamed("@param ¤\n@retval `¤` if it's low\n@retval \{@code ¤.end} if `¤` is high")
  expect_renamed("Args:\n  ¤: one\nReturns:\n  `¤` (`by`): the same `¤`")
}

test "a name that the signature has stays, with its members" {
  expect outcome("`x` `x.max` `x.min` `x.min[1]`\n@param x\n@param x.min", "y x.min", "x>y")
    == "`y` `y.max` `x.min` `x.min[1]`\n@param y\n@param x.min"
}

test "a mention follows the rename that applied to it" {
  expect outcome("`a` `a.x` `a.x.z` `a.y` `c`\n@param a\n@param a.x", "b x", "a.x>x a>b a>x c>b")
    == "`b` `x` `x.z` `b.y` `c`\n@param b\n@param x"
}

test "names that share a description share its mentions" {
  expect outcome("@param a,b like `a`\n@see f, g : `b`", "x y", "a>x b>y")
    == "@param x,y like `x`\n@see f, g : `y`"
}

test "the word after Doxygen's command for a parameter is a mention" {
  raw = "/// \\brief Adds \\p k, then @p k. Skips \\p kk.\n/// \\param k how many"
  expect outcome(raw, "count", "k>count")
    == "/// \\brief Adds \\p count, then @p count. Skips \\p kk.\n/// \\param count how many"
}

test "punctuation at the end of that word stays" {
  name = each("¤", " ¤", "*¤", "¤.a", "¤[0]")
  ending = each("", ".", ").", "...", "'", "]", "!?", "”", "…", "。", "\tis", " `¤`")
  expect_renamed("@p {name}{ending}\n(\\p {name}{ending}\n@param ¤ @p {name}{ending}")
}

test "any other word stays" {
  text = each(
    "@p by_",
    "@p by$",
    "@p byé",
    "@p by's",
    "@p by+1",
    "@p (by)",
    "@p by,a",
    "@p a by",
    "@p\nby",
    "@pby",
    "@a by",
    "me@p by",
    "`@p by`",
    "<pre>@p by </pre>",
  )

  expect_renamed("A {text} b. See @p ¤.\n@param ¤")
}

test "a name may end in what looks like punctuation" {
  expect outcome("@p x, @p x'.\n@param x\n@param x'", "y x'", "x>y")
    == "@p y, @p x'.\n@param y\n@param x'"
  expect outcome("@p x', @p a[0].\n@param x'\n@param a[0]", "y z", "x'>y a[0]>z")
    == "@p y, @p z.\n@param y\n@param z"
}

test "a mention that opens an error is renamed, even if either name passes for its type" {
  template = each(
    "@param ¤\n@throws `¤` is 0, or `¤` is odd",
    ":param ¤:\n:raises: `¤` is 0, or `¤` is odd",
    "# Arguments\n\n* `¤` - how long\n\n# Errors\n\n* `¤` is zero\n* `io::Error` if `¤` is odd",
  )

  (before, after) = each(("len", "size"), ("len", "max_len"), ("max_len", "len"))
  expect outcome(template.replace("¤", before), after, "{before}>{after}")
    == template.replace("¤", after)
}

test "a rename is refused if a title would outgrow its tildes, which would open a fence" {
  raw = "Parameters\n---\nby\n\nOn `by`\n~~~~~~~\nKeep it low."
  expect outcome(raw, "k", "by>k") == raw.replace("by", "k")
  expect outcome(raw, "factor", "by>factor") == "!breaks_rule"
}

const phrases: List<Text> = [
  "`¤`",
  "``*¤``,",
  `{@code ¤.a}`,
  "(<code>¤</code>)",
  "@p ¤.",
  `\p ¤[0]`,
  "by",
  "größe",
  "`by + 1`",
  "`By`",
  "``by2``",
  `{@code f(by)}`,
  `{@link by}`,
  ":meth:`by`",
  "[`by`]",
  "<pre>`by`</pre>",
]

fn draw_sentence(edit rng: random.Rng) -> Text {
  "It is " + List.filled_by(rng.below(6), _ => pick(edit rng, phrases) + " ").join("") + "so."
}

test "every mention in an ordinary comment is renamed, and nothing else changes" (seed: u64) {
  var rng = random.new(seed)
  for dialect in SampleDialect.all {
    var text = "{draw_sentence(edit rng)}\n\n{draw_sentence(edit rng)}\n{draw_sentence(edit rng)}"
    words = "{draw_sentence(edit rng)}\n\n{draw_sentence(edit rng)}"
    text.add("\n\n{dialect.heading}{write_parameter(dialect, "¤", "by", words)}\n")
    var ending = copy dialect.ending
    for sentence in ["It.", "Rarely.", "Old."] {
      ending = ending.replace(sentence, draw_sentence(edit rng))
    }

    style = Decoration.draw(edit rng)
    expect_renamed(style.around("{text}{ending}\n    f(`by`)\n    @p by"))
  }
}

// Each is a parameter's entry, and then what goes before an error's first word.
const before_errors: List<Text> = [
  "@param ¤\n@throws ",
  ":param ¤:\n:raises: ",
  "Args:\n  ¤:\nRaises:\n  Oops: if so\n\n  ",
  "Parameters\n---\n¤\n\nRaises\n---\n",
  "# Arguments\n* `¤`\n# Errors\n",
  "# Arguments\n* `¤`\n# Errors\n* Oops - if so\n* ",
]

test "however an error opens with a mention, a rename between any two names changes it" (
  seed: u64,
) {
  var rng = random.new(seed)
  var names: List<Text> = ["len", "size", "max_len", "maxLen", "N", "x.min"]
  for opening in before_errors {
    mention = pick(edit rng, ["`¤`", "``¤``", "(`¤`)", "`¤`, `¤`", `{@code ¤}`, "<code>¤</code>"])
    rest =
      pick(edit rng, ["", " is 0", ": if `¤` is 0", " - if so", " is\n      0, or `¤`", "'s 0"])
    template = opening + mention + rest
    rng.shuffle(edit names)
    expect outcome(template.replace("¤", names[0]), names[1], "{names[0]}>{names[1]}")
      == template.replace("¤", names[1])
  }
}
