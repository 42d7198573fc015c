# Reviews

## 2027-01-08, at 00bde17

I called the package from a program of my own, with:
- about 200 comments written by hand: mentions and their lookalikes, chained and clashing renames, delimiters, rulers, tabs and CR LF
- 75,000 real Python, Java, C and JavaScript comments. On the Python and Java ones I also used their real signatures, shuffled ones, and 14,000 renames of a mentioned parameter
- 32,000 generated hostile comments of 40 KB or 120 KB

Nothing crashed, and no hostile comment took half a second to repair. None of those of 40 KB took over 55 MB. In the real comments, every position was right, and a repair lost no word but those of an emptied heading.

Below, `\n` is a line break. Where a text is set in three backticks, the space just inside them is no part of it.

### Bugs, worst first

1. **A rename rewrites indented code, without warning.**
   - Input: ``` Lists rows.\n\nUsage:\n\n    db.run("SELECT `order` FROM t")\n\n:param order: how to sort ```, against `sort`, with `order` renamed to `sort`.
   - Right: only the `:param` changes. NOTES.md says that four columns under `Usage:` make bare code, and README.md that an example's code stays. With `Example:` for `Usage:`, it does stay.
   - Got: ``` db.run("SELECT `sort` FROM t") ```, so the query names another column. The same happens under `For example:`, in a Markdown block of four spaces in a `///` comment, and under `.. ipython:: python`.
2. **A rename breaks reStructuredText's links.**
   - Input: ``` Uses a `metric`_.\n\n.. _`metric`: https://example.org\n\n:param metric: how ```, against `distance`, with `metric` renamed to `distance`.
   - Right: only the `:param` changes. Links stay, and NOTES.md counts `` `name`_ `` as one.
   - Got: the link stays, but its target becomes ``` .. _`distance`: ```, so it leads nowhere. Sphinx's links `` :option:`verbose` `` and `` :c:var:`verbose` `` are renamed with a parameter `verbose` too, while `` :func:`verbose` `` isn't.
3. **A section that isn't indented loses its parameters after a blank line.**
   - Input: `"""Parse.\n\n    Arguments:\n\n    qs: the query\n\n    strict: a flag\n    """`, against `qs, strict`. Python's own `urllib.parse.parse_qs` is written like this.
   - Right: a clean report, as there is without that last blank line. README.md's limits don't have this case, so rule 5 applies.
   - Got: `strict` is `missing`, and `repair` adds an empty `strict:` just above the real one.
4. **A rename to or from `...` is refused.**
   - Input: `/**\n * @param fmt the format\n * @param args the values\n */`, against `fmt, ...`, with `args` renamed to `...`.
   - Right: `@param ... the values`. The old name is stale, the new one is missing, and `@param ...` reads back. Rule 10 says that an ordinary comment never gets `:breaks_rule`.
   - Got: `:breaks_rule`. So does R's `#' @param ... more` against `dots`, with `...` renamed to `dots`.
5. **An entry that ends in a star can't move next to a tight `*/`.**
   - Input: `/** @param b a char *\n * @param a one*/`, against `a, b`.
   - Right: the two are swapped, by rule 10. This isn't among README.md's ways to get `:breaks_rule`.
   - Got: `:breaks_rule`.
6. **The backslash that may open a Python docstring becomes its summary.**
   - Input: `"""\` on the first line, and then `    Adds.\n    """`.
   - Right: the summary is `Adds.`, since Python drops that backslash and its line break.
   - Got: a summary of `\`, a line break and `Adds.`. Above `Args:`, the summary is just `\`.

### For the owner to decide

README.md or NOTES.md names or implies each of these, but each could hurt a user.

- **A repair deletes correct text that the parser misread.** The limits only warn of a complaint. `/** @param dir $HOME by default */` against `dir` becomes a bare `@param dir`. Against `tag`, ``` Args:\n    tag (str): The tag.\n    Default: ``None`` ``` loses its last line, as a real docstring in Docker's library does. The text is handed back in `removed`, so a caller has to show that.
- **A repair can cut an example in two.** A standard tag ends an `@example` that's neither marked nor indented, though the spec says that a tag in an example stays there. Against `a`, `@param a x\n@example\nclass A {\n  /** Doc.\n  @param n no\n  */\n}` loses its last three lines to `removed`.
- **A stale tag takes all that's below it,** up to the next tag. Against `a`, `@param a x\n@param b y` followed by a blank line, `Example:` and a fence loses the whole example to `removed`.
- **Some mentions keep the old name, and the caller isn't told.** One is `` * `max_len` is zero `` under `# Errors`. Another is prose under `# Examples` that has no marked code, such as ``With `by` at 2 it doubles.``
- **`@throws` often has no type.** `@throws Timeout when late` and `@throws X if no value is present` have only a description, though Javadoc always puts the type first. `:raises Timeout: when late` has its type.
- **`@param x, y the coordinates` documents only `x`,** unlike `@param x,y` and `:param x, y:`. So does the bullet `` * `x` and `y` - the corner ``. Against just `y`, a repair removes the entry and adds an empty one.
- **Some Markdown lists aren't read,** such as `` 1. `a`: text `` and `` * `a: u32` - text `` under `# Arguments`. Their parameters are `missing`, and a repair lists them a second time.
- **R's dotted names pass for members.** With `x` in the signature, `@param x.min` is never stale.
- **JSON still repeats what names share.** Encoding the `Doc` of a 40 KB comment with 10,000 names took 199 MB.
