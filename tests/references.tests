import doccomment { parse }
import random
import ./dialects { pick }
import ./helpers { code, references, unknown }

test "a listed reference reads the same in every convention" {
  label =
    each("@see ", `\sa `, ":see also: ", "See Also:\n  ", "See Also\n--------\n", "# See also\n- ")
  (written, wanted) = each(
    ("Map#put(K, V)", "Map#put(K, V)|"),
    ("https://example.org/a", "https://example.org/a|"),
    ("min, max : the extremes", "min|the extremes; max|the extremes"),
    (`{@link Path} for more`, "Path|for more"),
    (":func:`a`, :func:`b`", "a|; b|"),
    (`"The Art of Sums"`, "The Art of Sums|"),
    (`<a href="a.html">the guide</a>`, "a.html|the guide"),
  )

  doc = parse("Adds.\n\n{label}{written}")
  expect references(doc).join("; ") == wanted and doc.references.all(item => not item.is_inline)
}

test "a tag's first word is its target" {
  expect references(parse(each("@see sort which is faster", "@see sort, which is faster")))
    == ["sort|which is faster"]
}

test "a sentence under a heading is kept, and isn't a target" {
  doc = parse("See Also:\n  The user guide.")
  expect references(doc) == [] and unknown(doc) == ["See Also|The user guide."]
}

test "links in the text are references, in order" {
  summary = "Like \{@link A#f(int, int) this}, \{@linkcode B|that} or :py:class:`~c.C`."
  doc = parse("{summary}\n@see D\n@param x a [`E`], [an F](f.html) or :ref:`a G <g>`")
  expect references(doc)
    == ["A#f(int, int)|this", "B|that", "c.C|", "D|", "E|", "f.html|an F", "g|a G"]
  expect doc.summary?.text == summary and doc.references[0].is_inline
}

test "plain prose has its links and its code too" {
  doc = parse("See :exc:`Oops` and \{@linkplain Path a path}.\n\n.. testcode::\n\n   f()")
  expect doc.convention is none and references(doc) == ["Oops|", "Path|a path"]
  expect doc.examples.size == 1 and code(doc) == ["f()"]
}

test "code has no links" {
  raw = each(
    "`\{@link A}` or :math:`x` or a[0]",
    "```\n\{@link A}\n```",
    "@example\nhooks[0](event)",
  )
  expect references(parse(raw)) == []
}

test "a list of targets may run over lines" {
  expect references(parse("See Also\n---\na, b,\nc")) == ["a|", "b|", "c|"]
}

test "a target in backticks may hold spaces" {
  expect references(parse("@see `a b` for more")) == ["`a b`|for more"]
}

test "a bracket that closes nothing doesn't stretch a target" {
  expect references(parse("@see list->size for more")) == ["list->size|for more"]
}

test "only what's outside code in a sentence is a link" {
  expect references(parse(`Write {@code {@link A}} or {@code hooks[0](event)}.`)) == []
  expect references(parse("Use ``a\nb`` or :func:`c`.")) == ["c|"]
}

const links: List<(Text, Text)> = [
  (`{@link #}`, "#|"),
  (":func:`#`", "#|"),
  ("[a](#)", "#|a"),
  ("[`#`]", "#|"),
]

const codes: List<Text> = [
  "`\{@link Fake}`",
  "``f[0](fake)``",
  "``a ` b``",
  "`f[0](fake) +\ng[0](fake)`",
  "``a\nb``",
  ":math:`f[0](fake)`",
  `{@code {@link Fake}}`,
  "\{@code f[0](fake) +\n\{g[0](fake)}}",
  `{@literal [a](fake)}`,

  // A backtick that's never closed hides nothing on the next line.
  "`old style'\nquotes",
]

test "a sentence's references are just its links, whatever code is between them" (seed: u64) {
  var rng = random.new(seed)
  for _ in 0..40 {
    var sentence = "See", wanted = List<Text>()
    for number in 0..1 + rng.below(6) {
      sentence.add(pick(edit rng, [" ", ", ", " and\n"]))
      if rng.below(2) == 0 {
        sentence.add(pick(edit rng, codes))
      } else {
        (written, meant) = links[rng.below(links.size)]
        sentence.add(written.replace("#", "to{number}"))
        wanted.push(meant.replace("#", "to{number}"))
      }
    }

    expect (sentence, references(parse(sentence))) == (sentence, wanted)
  }
}

test "a backtick that's left out doesn't hide the next link" {
  expect references(parse("If ``name` is absent, see :class:`copy`.")) == ["copy|"]
}
