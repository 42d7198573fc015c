# Notes

## Rules that must always hold
1. Whatever looks like a tag inside my code example stays in the example.
2. Nothing that I wrote is lost: a tag or a section that isn't understood is kept with its text, and so is every word of my type and my default. Each word stays with the entry that I wrote it for.
3. I get the same parameters in the same order, whichever convention I write in, each with the same type, optionality and default. A name that's read in one convention is read the same in all three.
4. Every position points at the very text that it's given for.
5. I'm told of every parameter that's missing, repeated, out of order or no longer there, and within README.md's limits a correct comment gets no complaint.
6. No comment, however broken, crashes or hangs my editor, whether it's parsed, checked or repaired. One of 40 KB doesn't take hundreds of megabytes.
7. My repaired comment draws no complaint, apart from stale names while the signature takes any keyword, and repairing it again changes nothing. A clean comment comes back byte for byte.
8. A repair loses nothing. Apart from renamed names and their mentions, whether such a mention passes for an error's type, emptied or filled headings, and a stray type that gets its parameter, every entry, example and stretch of prose reads as before, or is handed back as it was written.
9. A repair's edits make its text. They're in order, never overlap, and touch no line that needn't change.
10. A repair is refused only if an entry would be split or change section, a name wouldn't read back, it could break rule 12, or rule 7 or 8 would be broken. An ordinary comment meets the last only in the four ways that README.md lists for one.
11. After a rename, my prose has no mention of the old name, and no other word of it changes in any repair. A rename never reaches an example's code.
12. A repair never writes outside my comment's delimiters.
13. Moving or removing a `@param` leaves the details below it, and my rulers, in place.

## Other rules
These are the ones that neither SPEC.md nor README.md gives.

### Reading a comment
- The convention with the most parameter entries wins, then the one with the most known entries, then the most entries of any kind. A tie goes to tags, then fields. Plain prose has none. In a comment that mixes conventions, the others' markers stay in the text around them.
- A tag, field or heading starts its line. One that's indented four columns past the comment's first line, or past the tag or field before it, is text. Tab stops are four columns apart.
- As in Python, the margin of a docstring or of bare text comes from the lines after the first. If the first is a label, such as `Args:`, the others may all be indented under it. They are if they stand further in than the closing delimiter, or if that has no line of its own. README.md's limits say what's a label where it has none. Where it has one, capitalized words and a colon make a label, as do an example's label and a final `::`.
- Text comes back with LF line ends, and with no white space at the ends of its lines.
- An entry's span runs from its marker, or from the start of its item in a section, to the end of its text. It covers all of the entry's parts, with any indentation that they keep, apart from what a separate `:type:` or `:rtype:` gave it, and the heading that names an unread item of a section.
- The summary is the first paragraph of `@brief` or its like, or else of the prose, up to any code.
- In a section that opens with a bullet, an item runs to the next bullet or paragraph. If it's for parameters, only a bullet begins one, and any other paragraph is an unread item. In any other section, a line that's not indented further is a new item if it reads as one.

### Code and examples
- A doctest ends at a blank line. A fence that's never closed takes the rest of the comment, while an unclosed `<pre>` or `@code` isn't code. Nor is one that opens again before it's closed, unless it's alone on its line and the second follows text that doesn't end in a colon.
- A `<pre>` or `@code` opens nothing if it's in backticks or `{@code}`, or if quotes, `<code>` or `<tt>` hold just it.
- A fence may follow other text, such as `@example` or `Like so:`, if the next fence closes it. `@code` may follow a colon or end its line. Either of `@endcode` and `\endcode` closes it.
- An example's label is `Example` or `Examples`, in any case, as a tag, a field, Doxygen's `@par`, or a title with a colon or an underline. Under other words, such as `Usage:`, four columns of indentation hide the markers in bare code.
- An unknown tag ends an `@example` that isn't marked or indented, as a standard one does, unless it looks like a decorator: it's capitalized, comes first, stands alone above more code, or is on a line that has ` = ` or ends in `;` or `{`.
- An example's section that isn't marked or indented ends at the next heading that's known or capitalized, and such an `:example:` at the next field. An underlined or `#` example ends only at a heading of its own form.
- Marked code in the description stays there, and is also listed as an example. A link in any prose stays there, and is also listed as a cross-reference, unless it's in backticks, `{@code}` or `{@literal}`. Backticks close on their own line or the next.

### Entries, types and defaults
- In a section, `out (int): text` is a result with a name, while `list(int): text`, with no space, has only a type.
- After a tag's `$variable`, one full stop before white space or the end is a separator, as a comma is. In `$x=1.` it's part of the default.
- Javadoc's `@param <T>`, a `:type:` that has no parameter, and `None` under a heading for parameters or errors go into `unknown`. So does a section of errors whose only item has the type `None`, in any case, with or without a bullet or text.
- With no type before it, a default's value that follows just a space has to begin as a literal does, so `default dict` is a type.
- A type that stands bare before its name, as in `:param int x:` or `@param int $x`, may be wrapped with a backslash before a note. The name has to be on the type's last line.
- A bracket that holds more than notes, such as `(optional, by name)`, stays in the type and doesn't make the parameter optional. After a comma, `default:` with no value does, and gives no default.
- A default that isn't in brackets runs to the end of the type, less a final `optional`. If a type has two defaults, the one that isn't read stays in the type or in the value. If the name has a different default, as in `[x=4]`, that one is read and the type stays whole.
- In a type, a bracket may be closed by another kind, as in `[0, 1)`. A bracket or a quote that's never closed is an ordinary character, and a string ends on its own line.
- Where nothing encloses a type, a default after a comma has to be told from prose. In `:param int, default: 3 x:`, a value that follows a colon has to begin as a literal does, or that colon closes the field. In PHPDoc's `@param int, default 3 $x`, it may also be any one word.
- A literal is a number, a string, a symbol, a collection, or a constant such as `None` or `true`.

### Names
- Names are compared exactly, apart from marks such as `*`, `**`, `&` and `...`. A `$` is part of the name, and `self` is a name like any other.
- In a field, `f':` is a name and its closing colon. It opens a Python string only where a default's value is due, or in `f':'`.
- A member such as `options.limit` doesn't document `options`.

### Renames and mentions
- A rename's names may have marks, as the signature's do, and those are dropped. A name that the signature has, such as R's `x.min`, isn't renamed as a member of `x`.
- A mentioned member needn't be documented, and may have an index, as `opts[0].id` does. It goes with the longest name that it begins with and that's renamed or in the signature. `opts.get()`, `opts..end` and `opts.size-1` are longer expressions.
- A mention may have spaces around it, and `<code>` may be in any case and have attributes. Backticks pair as they do for links, and nothing within longer code in a sentence is a mention. A backslash is a mark only before a star, so `` `\alpha` `` doesn't mention `alpha`.
- The word after `@p` is on the same line. `_` and `$` aren't punctuation, nor is a final `'` or `]` of a name that's renamed or in the signature.
- A link keeps its label too, and so does the target of a `@see`. For a rename, HTML's `<a>` and reStructuredText's `` `name`_ `` are links as well, while an interval such as `` [`low`, `high`] `` isn't one.
- What passes for an error's type holds no mention if it begins with a letter, as `` IoError<`T`> `` does.
- The title of an unknown section may hold a mention, and so may the name of a result or the value of a `@retval`. If nothing under an example's label is marked as code, all of it is code, apart from a caption.

### Other repairs
- A comment ends at its own closing delimiter, so a repair refuses `/** Adds. */ /* NOLINT */`. A `*/` that closes an inner `/*`, as Rust allows, doesn't end it, and nor do escaped quotes.
- For a repair, a `:type x:` is a separate type of the entry for `x` even if that has a type already, or several names. It's next to the entry if only blank lines and removed entries are between them.
- An entry's names are never reordered, so `y, x : int` against `x, y` would have to be split.
- A missing name that the signature has twice gets one entry. New entries that go to the same place are in the signature's order.
- A new entry has to read back as just its name, so a name is refused if part of it would become a type or a description, or if it holds the comment's closing delimiter.
- Two stretches of prose still read as before if removing what stood between them makes them paragraphs of one.
