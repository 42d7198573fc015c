# Reviews

## 2027-01-08, at 00bde17

I called the package from a program of my own, with:
- about 200 comments written by hand: mentions and their lookalikes, chained and clashing renames, delimiters, rulers, tabs and CR LF
- 75,000 real Python, Java, C and JavaScript comments. On the Python and Java ones I also used their real signatures, shuffled ones, and 14,000 renames of a mentioned parameter
- 32,000 generated hostile comments of 40 KB or 120 KB

Nothing crashed, and no hostile comment took half a second to repair. None of those of 40 KB took over 55 MB. In the real comments, every position was right, and a repair lost no word but those of an emptied heading.

Below, `\n` is a line break. Where a text is set in three backticks, the space just inside them is no part of it.

### Bugs, worst first

1. **A rename rewrites indented code, without warning.**
   - Input: ``` Lists rows.\n\nUsage:\n\n    db.run("SELECT `order` FROM t")\n\n:param order: how to sort ```, against `sort`, with `order` renamed to `sort`.
   - Right: only the `:param` changes. NOTES.md says that four columns under `Usage:` make bare code, and README.md that an example's code stays. With `Example:` for `Usage:`, it does stay.
   - Got: ``` db.run("SELECT `sort` FROM t") ```, so the query names another column. The same happens under `For example:`, in a Markdown block of four spaces in a `///` comment, and under `.. ipython:: python`.
2. **A rename breaks reStructuredText's links.**
   - Input: ``` Uses a `metric`_.\n\n.. _`metric`: https://example.org\n\n:param metric: how ```, against `distance`, with `metric` renamed to `distance`.
   - Right: only the `:param` changes. Links stay, and NOTES.md counts `` `name`_ `` as one.
   - Got: the link stays, but its target becomes ``` .. _`distance`: ```, so it leads nowhere. Sphinx's links `` :option:`verbose` `` and `` :c:var:`verbose` `` are renamed with a parameter `verbose` too, while `` :func:`verbose` `` isn't.
3. **A section that isn't indented loses its parameters after a blank line.**
   - Input: `"""Parse.\n\n    Arguments:\n\n    qs: the query\n\n    strict: a flag\n    """`, against `qs, strict`. Python's own `urllib.parse.parse_qs` is written like this.
   - Right: a clean report, as there is without that last blank line. README.md's limits don't have this case, so rule 5 applies.
   - Got: `strict` is `missing`, and `repair` adds an empty `strict:` just above the real one.
4. **A rename to or from `...` is refused.**
   - Input: `/**\n * @param fmt the format\n * @param args the values\n */`, against `fmt, ...`, with `args` renamed to `...`.
   - Right: `@param ... the values`. The old name is stale, the new one is missing, and `@param ...` reads back. Rule 10 says that an ordinary comment never gets `:breaks_rule`.
   - Got: `:breaks_rule`. So does R's `#' @param ... more` against `dots`, with `...` renamed to `dots`.
5. **An entry that ends in a star can't move next to a tight `*/`.**
   - Input: `/** @param b a char *\n * @param a one*/`, against `a, b`.
   - Right: the two are swapped, by rule 10. This isn't among README.md's ways to get `:breaks_rule`.
   - Got: `:breaks_rule`.
6. **The backslash that may open a Python docstring becomes its summary.**
   - Input: `"""\` on the first line, and then `    Adds.\n    """`.
   - Right: the summary is `Adds.`, since Python drops that backslash and its line break.
   - Got: a summary of `\`, a line break and `Adds.`. Above `Args:`, the summary is just `\`.

### For the owner to decide

README.md or NOTES.md names or implies each of these, but each could hurt a user.

- **A repair deletes correct text that the parser misread.** The limits only warn of a complaint. `/** @param dir $HOME by default */` against `dir` becomes a bare `@param dir`. Against `tag`, ``` Args:\n    tag (str): The tag.\n    Default: ``None`` ``` loses its last line, as a real docstring in Docker's library does. The text is handed back in `removed`, so a caller has to show that.
- **A repair can cut an example in two.** A standard tag ends an `@example` that's neither marked nor indented, though the spec says that a tag in an example stays there. Against `a`, `@param a x\n@example\nclass A {\n  /** Doc.\n  @param n no\n  */\n}` loses its last three lines to `removed`.
- **A stale tag takes all that's below it,** up to the next tag. Against `a`, `@param a x\n@param b y` followed by a blank line, `Example:` and a fence loses the whole example to `removed`.
- **Some mentions keep the old name, and the caller isn't told.** One is `` * `max_len` is zero `` under `# Errors`. Another is prose under `# Examples` that has no marked code, such as ``With `by` at 2 it doubles.``
- **`@throws` often has no type.** `@throws Timeout when late` and `@throws X if no value is present` have only a description, though Javadoc always puts the type first. `:raises Timeout: when late` has its type.
- **`@param x, y the coordinates` documents only `x`,** unlike `@param x,y` and `:param x, y:`. So does the bullet `` * `x` and `y` - the corner ``. Against just `y`, a repair removes the entry and adds an empty one.
- **Some Markdown lists aren't read,** such as `` 1. `a`: text `` and `` * `a: u32` - text `` under `# Arguments`. Their parameters are `missing`, and a repair lists them a second time.
- **R's dotted names pass for members.** With `x` in the signature, `@param x.min` is never stale.
- **JSON still repeats what names share.** Encoding the `Doc` of a 40 KB comment with 10,000 names took 199 MB.

## 2027-01-08, at 7f0ea54

The review above looked mostly at renames, so this one looked at how entries, errors and links are read, and at where a comment ends. None of the findings above is repeated. I called the package from a program of my own, with:
- about 300 comments written by hand
- 34,000 real Python docstrings with their signatures, and had Python parse each repaired one
- 6,500 real C, C++ and JavaScript comments, to see that each `@param` line is read
- 5,500 generated hostile comments of 400 KB, and signatures of 100,000 names with as many renames

Nothing crashed. No hostile comment took over 2.5 seconds, and no signature over 3.5. In the real comments, every `@param` that starts a line was read.

The notation is as above, and `<U+3000>` stands for that one character.

### Bugs, worst first

In the first three, a correct comment draws a complaint, against rule 5, and a repair then moves correct text to `removed`. README.md's limits have none of them.

1. **A paragraph under a bulleted list of parameters becomes a parameter.**
   - Input: ``` /// # Arguments\n///\n/// * `a` - one\n///\n/// Note: it is slow. ```, against `a`.
   - Right: a clean report, and the note is kept. The limits only warn of a word with a colon in a section without bullets, or under an underlined heading, where this very note is safe.
   - Got: a stale parameter `Note`, and `repair` takes the note out. The same happens to `Returns: the sum`, and to the bullet `` * `fast` - skips checks `` under a subheading `## Modes`.
2. **A space or a colon that isn't ASCII becomes part of the name.**
   - Input: `/** @param name<U+3000>ユーザー名 */`, against `name`. That's the space that a Japanese keyboard types.
   - Right: `name`, described as `ユーザー名`. No name holds white space.
   - Got: one stale name, `name<U+3000>ユーザー名`, and `repair` leaves a bare `@param name`. The same happens with a no-break space, U+00A0, and with the Chinese colon in `Args:\n    name：用户名`.
3. **The first word of a PHPDoc intersection type becomes the name.**
   - Input: `/** @param Countable & Traversable $items the rows */`, against `$items`.
   - Right: `$items`, of type `Countable & Traversable`. It's read that way with `|` for `&`, or without the spaces.
   - Got: `Countable` is stale and `$items` is missing, and `repair` leaves a bare `@param $items`.
4. **A Markdown link with a title or a reference is misread, and a rename changes its label.**
   - Input: ``` See [the `size` guide](https://x.org "Guide").\n@param size how big ```, against `k`, with `size` renamed to `k`.
   - Right: a cross-reference to `https://x.org`, and only the `@param` changes, as happens without the title. NOTES.md says that a link in any prose is listed, and keeps its label.
   - Got: no cross-reference, and the label becomes `` the `k` guide ``. So it does in `` [the `size` guide][g] ``. A label that's all in backticks is given as the target: `` [`size`](https://x.org "Guide") `` leads to `size`, and `` [`Foo`][pkg.Bar] `` to `Foo`. Pydantic writes its links in that last way.
5. **Fenced code under `# Errors` becomes an error's type.**
   - Input: ```` /// # Errors\n///\n/// Fails if empty:\n///\n/// ```\n/// f("");\n/// ``` ````.
   - Right: no error has a type, since the comment names none. The code is part of the text.
   - Got: a second error, whose `type_name` is all three lines of the fence.
6. **A ruler of dashes is read as text, and a repair moves it.**
   - Input: `//--------\n// Adds.\n// @param b two\n// @param a one\n//--------`, against `a, b`.
   - Right: the summary is `Adds.`, and the rulers stay at the ends, as those of slashes or stars do. The spec says that decoration is stripped.
   - Got: the summary is `--------\n Adds.`, and `a` is described as `one\n--------`. After `repair`, the closing ruler stands between the two entries.
7. **In a section, an error's type is cut at `or`.**
   - Input: `Raises:\n    ValueError or TypeError: if bad`.
   - Right: the type `ValueError or TypeError` and the text `if bad`, as `:raises ValueError or TypeError: if bad` gives.
   - Got: the type `ValueError` and the text `or TypeError: if bad`. It's cut under NumPy's `Raises` too.
8. **A field with a type and several names loses all but the last.**
   - Input: `:param int a, b: one`, against `a, b`.
   - Right: `a` and `b`, each an `int`, by rule 3. `Args:\n    a, b (int): one` gives that, and `:param a, b: one` gives both names.
   - Got: only `b`, of type `int a,`. So `a` is missing, and `repair` adds it again.

### For the owner to decide

README.md or NOTES.md names or implies each of these, but each could hurt a user.

- **A repair can write outside the comment, and break the source file.** A docstring in plain quotes counts as bare text, so `"Adds one."` against `x` becomes `"Adds one."\n\n@param x`. That made 800 of the real docstrings invalid Python, `random.uniform`'s among them. It also happens if anything follows the closing delimiter, as in `"""Adds."""  # noqa` or `/** Adds. */ // NOLINT`. None of these is refused.
- **Doxygen's details move with the last `@param`.** Doxygen ends a tag at a blank line, and the C++ standard library's headers rely on that. Against `a, b`, `@param b two\n@param a one\n\nRuns in constant time.` ends up with that paragraph between the entries. A group's `@{` moves in the same way.
- **A rename is ignored if only members are documented.** Against `options`, with `opts` renamed to `options`, `@param opts.host where` is removed, and a bare `@param options` is added. Renaming `opts.host` as well doesn't help.
- **A keyword argument can't be renamed beside `**kwargs`,** since it's never stale. Against `new, **kwargs`, with `old` renamed to `new`, `:keyword old: text` stays, and an empty `:param new:` is added. The caller isn't told.
- **C's `**out` takes any keyword.** Against that, `@param out one\n@param gone two` keeps its stale entry after a repair.
- **Some dialects that aren't listed lose their entries.** YARD's `@param [String] name who` is about an optional `String`, and a repair removes it. In TypeScript's JSDoc, the parameters of a second `@overload` are removed as repeated.
- **A mention of code can hide the tags below it.** In `@param open such as {@code "{"}\n@param close such as {@code "}"}`, `close` is missing. So is `a` in `Wraps it in a <pre> element.\n@param a one\n@return text ending in </pre>`.
