# doccomment

This Stet package reads documentation comments for editors, documentation builders and interface generators. It does three things:

- It **parses** a comment into one structure, whether that's written with tags (`@param x`), headed sections (`Args:`) or a field list (`:param x:`).
- It **checks** the comment against the names of the function's real parameters.
- It **repairs** the comment to fit those names.

## Getting started

Add the package to your project with `stet add DIR local/doccomment`, where DIR is this folder. It needs no permissions.

This program takes the comment of a function whose parameters are now `shape` and `factor`. The second used to be called `by`.

```stet
import local/doccomment

const comment = """
  /**
   * Scales a shape by `by`.
   * @param by how much
   * @param origin where from
   */
  """

fn main() {
  doc = doccomment.parse(comment)
  for parameter in doc.parameters {
    text = parameter.description?.text else ""
    Console.print("Line {parameter.span.start.line} documents {parameter.name.text}: {text}")
  }

  names: List<Text> = ["shape", "factor"]
  report = doccomment.check(doc, names)
  for name in report.missing { Console.print("Missing: {name}") }
  for name in report.stale { Console.print("Stale: {name.text}") }

  renames = [doccomment.Rename { old_name: "by", new_name: "factor" }]
  repaired = doccomment.repair(comment, names, renames) catch refusal {
    Log.line("can't repair it: {refusal}")
    return
  }

  Console.print(repaired.text)
  for entry in repaired.removed { Console.print("Removed: {entry.text}") }
}
```

It prints this:

```text
Line 3 documents by: how much
Line 4 documents origin: where from
Missing: shape
Missing: factor
Stale: by
Stale: origin
/**
 * Scales a shape by `factor`.
 * @param shape
 * @param factor how much
 */
Removed: @param origin where from
```

**A repair can take out correct text.** It removes whatever passes for a stale entry, and that includes text that the parser has misread. So show your user what's in `removed` before you apply a repair. [Limits](#limits) lists the known ways to be misread.

## The calls

`parse(raw)` accepts any text, with or without the comment's delimiters, and never fails. It returns a `Doc`, which has the comment's `convention`, `summary`, `description`, `parameters`, `results`, `errors`, `examples` and `references`. Whatever it doesn't understand is kept in `unknown`. To choose the convention yourself, call `parse_as(raw, convention)` with `:tags`, `:sections` or `:fields`. [What it reads](#what-it-reads) has the details.

`check(doc, names)` takes the real parameters' names in the signature's order. It returns a `Report` of those that are `missing`, `repeated`, `out_of_order` or `stale` (no longer in the signature). The report's `is_clean()` says whether there are none.

`repair(raw, names, renames, dialect, indentation)` renames, removes, reorders and adds entries until the comment fits. You can leave out the last three arguments. It returns a `Repair`, which has the new `text`, the `edits` that make it, and what was `removed`. If it can't do that safely, it fails with a `Refusal`. [Repairing](#repairing) has the details.

Each piece of text that you get from a comment is an `Excerpt`, which has its `text` without decoration and its `span` in the raw comment. Offsets count UTF-8 bytes from 0. Lines and columns count from 1, and columns are in bytes too. A `Doc`, a `Report`, a `Repair` and a `Refusal` can be written as JSON. The parts of a `Doc` are declared in src/doc.stet, and demo/main.stet is another whole program.

## What's proved

**No comment crashes it.** `parse`, `parse_as`, `check` and `repair` never panic and never loop forever, whatever they're given. That doesn't cover running out of memory, or say how long a call takes.

**`check` compares the documented names with the signature correctly,** for any `Doc` and any names. src/complaints.stet has the exact terms.
- `missing` has just the signature's names that aren't documented, each once, in the signature's order.
- `repeated` has just the extra times that a name is documented. A name may be documented once, or as often as the signature has it. So for `_, a, _`, only a third `_` is repeated.
- `stale` has just the documented names that the signature doesn't have, each at its first place. It leaves out a member, such as `options.limit`, if the signature has `options`. It also leaves out a keyword argument while the signature takes any keyword.
- `out_of_order` has the fewest names that would have to move for the rest to be in the signature's order. Only a name that the signature has just once counts, and only where it's first documented.
- Those last three lists have the `Doc`'s own excerpts, in its order.
- A `Doc` that lists just the signature's names, in order, gets a clean report, even if some of them are the same.

That proof starts from the `Doc`, so it doesn't say that parsing found the right parameters. It covers reading a name in the signature only if that has just ASCII letters, digits, `_` and `$`. Reading any other is only tested, such as `.data`, `argv[]` or `**kwargs`, and so is seeing that `**kwargs` takes any keyword.

**A repair leaves a clean comment alone, and its edits make its text.** If `check` has no complaint about a comment, `repair` returns it byte for byte, with no edits and nothing removed. The edits of any repair are in order, don't overlap, and turn the original into `text`. That's proved of their byte offsets. Their lines and columns are only tested.

**A repaired comment draws no complaint,** apart from stale names while the signature takes any keyword, **and repairing it again changes nothing.** This is checked on every call: `repair` parses its own result, and refuses if that fails the check. The proof only shows that the check can't be skipped, and not that any repair succeeds.

It isn't proved that a repair loses nothing, but that's checked on every call too: what's parsed afterward has to say all that was parsed before, apart from what was renamed or removed. That check is only tested, and it doesn't ask whether the right things were renamed or removed. So a rename can change a word that's no mention, or miss one that is, and an entry that was misread can be removed as stale. Look over `edits` and `removed` before you apply a repair.

## What's only tested

**Nothing that parsing returns is proved.** It's only tested, by examples and on generated comments. That includes the rules that a tag in an example stays there, that no word is lost, and that every convention gives the same parameters.

A repair's four steps and its layout are only tested too. So are the rules that its edits touch no other lines, and that an ordinary comment isn't refused.

It's only tested that large and hostile comments don't stall it. Each of the one-megabyte comments in test/ was measured at under half a second to parse and check, and up to about four seconds to repair. Such a comment can take some 300 MB of memory to parse, and 600 MB to repair.

[The generated tests](#the-generated-tests) says what each rule is tried on.

## What it reads

The comment may be a block (`/** */`, `/*! */`), a run of line comments (`//`, `///`, `//!`, `#`, `#'`, `--`, `;;`, `%`), a docstring in triple quotes, or bare text. A gutter may be several stars wide, and a run may mix its markers, as in `///` and `//!`.

In a block or a run, the first or the last line that has any text is a ruler if it's just four or more dashes or equals signs, in any mix. A ruler is no part of the text. Such a line under a known title is that heading's underline instead, unless the title is in lower case and just below other text, as a wrapped word or NumPy's `*args` is.

| Convention | Dialects | A parameter |
|-|-|-|
| Tags | Javadoc, JSDoc, Doxygen, Epydoc, and PHPDoc's parameters | `@param {int} x text` |
| Sections | Google (`Args:`), NumPy (underlined), Markdown (`# Arguments`) | `x (int): text` |
| Fields | reStructuredText, Sphinx | `:param int x: text` |

A parameter's tag, a field or an indented section ends where a paragraph is no longer indented under it. What follows is more description, or the summary if there's none above. Marked code after a blank line ends a parameter's tag in the same way. A `@keyword`, Epydoc's `@type x:` and an unread `@param <T>` count as a parameter's tags, and any other tag runs on to the next.

Nothing is read as a tag, heading or field in a fence, a doctest, `<pre>`, `{@code}`, `@code`, a `::` block or a code directive, or when it's indented under an example's label. Where an example is neither marked nor indented, its end has to be guessed, and NOTES.md says how. A tag, section or field that isn't known, or can't be read, goes into `unknown` with its text.

### Names

A name may begin with one `.` before a letter, or with `r#`, and may end in apostrophes, as `.data`, `r#type` and `x'` do. These are part of the name, and `.data` is no member of anything.

After a name with `$`, `,...` is the same mark as `...` before it, so PHPDoc's `$rest,...` is one variadic parameter.

In a parameter's entry and its separate type, any of Unicode's spaces parts the marker or bullet, the type, the name and the text as a plain one does. `：` after the name or the type does what `:` does, and needs no space after it, even if there's one before it. Within the text both stay as written, and in `sep='：'` the colon is the default.

Empty square brackets that end an otherwise plain name, as in `argv[]` or `grid[][]`, are a mark, which is dropped in the comment and in the signature. But where the comment also documents that name with fewer, such as `argv`, then `argv[]` stays a member of it.

### Optional parameters and defaults

In every convention, a parameter's type may end in notes. Either one makes the parameter optional, and neither stays in the type:
- `optional`
- a default: `default 3`, `default=3`, `default: 3`, `default is 3`, `default to 3` or `defaults to 3`

They come in either order and any case. Each follows a comma or stands in round brackets, alone or with the other, and the space after the comma or before the bracket may be left out. A full stop after a final `optional` or bracket of notes is ignored. The default is the value as it's written, with its own position. A default with no type before it, as in `x (default=3)`, is a note too.

| Written | Type | Optional | Default |
|-|-|-|-|
| `int, optional (default=3)`, `int (optional, default 3)` or `int, default 3, optional` | `int` | yes | `3` |
| `dict(optional)` or `dict, optional.` | `dict` | yes | |
| `tuple (x, y), default (0, 1)` | `tuple (x, y)` | yes | `(0, 1)` |
| `float, default 1.` | `float` | yes | `1.` |
| `Optional[int]`, `Optional` or `str or None (default)` | all of it | no | |

Under an underlined heading, a parameter's type whose line ends in a backslash runs on to the next line, if that's indented under the parameter. In every convention, a backslash and line break just before a note count as a space. Elsewhere in a type or a default they stay as written.

JSDoc's `[x]`, `[x=3]` and `{int=}` make a parameter optional too, as does `x?`. Descriptions aren't searched for defaults, and the types of results and errors stay as written.

## Repairing

A clean comment comes back byte for byte, with no edits. Any other goes through four steps:

1. **Rename.** Each rename, in turn, applies if its old name is stale and its new one missing. The name changes in its entries, their separate types, its members and its [mentions](#mentions). Marks stay.
2. **Remove** the entries of stale and repeated names, with their separate types. While the signature takes any keyword, a stale name keeps its first entry. A section that ends up empty goes, with one blank line beside it.
3. **Reorder** the entries among the places that they had. An entry moves whole, with a separate type that's next to it. One that has no order, such as a member, follows the parameter's entry above it, but only in its own section.
4. **Add** each missing name as you wrote it, in the style of its neighbors. It goes below the nearest earlier name that has an order and the entries that follow that one, or else first.

A stray separate type, such as a `:type x:` with no `:param x:`, goes to `x` once that's added or renamed into place.

A comment with no list of parameters gets one in its own convention, above its first result, error or example, or else at its end. Plain prose gets your `dialect`: `:tags` (the default), `:fields`, `:google` (`Args:`), `:numpy` (an underlined `Parameters`) or `:markdown` (`# Arguments`).

`indentation` is the white space before the comment in its file, and is used only if no line of the comment shows it. Anything after its leading spaces and tabs is ignored, so you can pass the comment's whole first line.

Each `Edit` has a `span` of the original and its `replacement`. The edits are in order and never overlap, so apply them from the last to the first. `removed` has excerpts of the original, in its order and with its names.

### Mentions

A rename that applies also changes its mentions in the summary, the description and the text of every entry that stays, known or unknown. One that's ignored changes none. A mention is the old name, or a member such as `opts.limit`, that:
- is all that stands in single or double backticks, `{@code }` or `<code></code>`, on one line; or
- is the word after `@p ` or `\p `, less any punctuation at its end.

Names match exactly, and marks such as the star of `*args` stay. So do plain words, longer expressions such as `by + 1`, links, types, defaults, and any name that the signature has. An example's code stays too, while the prose around it is renamed. A block that's only indented, with no example's label or mark of code, is prose.

The parser takes the first word of an error's entry for its type if it looks like one, as `` `max_len` `` does in `` * `max_len` is zero ``. A mention there is renamed like any other, so the error may gain or lose that type. A type in braces, or before a field's closing colon, stays.

### Layout

New lines have the comment's gutter, margin and line ends, and no trailing white space. A one-line block gains a gutter of stars. Beyond that:
- The comment's first line break gives the line end of new and moved lines. If it has none, that's LF.
- A closing delimiter that shares its line with text gets a line of its own if lines are added at the end, or if that text is removed. It also does if closing quotes would come to touch a quote or a backslash.
- An entry that comes to be first takes the place of one beside the opening delimiter or the heading. If that one is only removed, they're left alone on their line. A line comment that loses all of its lines becomes empty text.
- A tag or a field moves with its indentation. A section's item gets that of its new place.
- Blank lines between entries stay, even beside one that's removed, and a new entry gets none. An emptied section takes the blank line above it, or else the one below.
- A name that goes first is put above the first entry that stays in the first section for parameters, or else where the first one was.
- A new list copies the tag, field or heading that it goes above, or else the last one: its `@` or `\`, its indentation and that of its text, its underline's character, or its number of `#`. Under `#` it has `*` bullets.
- In a comment that has only rulers, a new list goes below the first that has a line to itself, behind the comment's own gutter.
- A heading for parameters that has no entry is filled, unless that would change how its text reads. So `Args:` over `None` stays, and the comment gets a second list.
- If the result would be misread, blank lines are put between lines that have newly come together, first above loose text and then everywhere. That keeps the blank line of an emptied section between two paragraphs. If the margin would be lost, the opening line's text moves down a line.

### Refusals

| `Refusal` | When |
|-|-|
| `:outside_comment` | The text opens with a plain `"` or `'`, perhaps after `r` or `u`. Or it's a block or a docstring that has more than white space after its closing delimiter, as `/** Adds. */ // NOLINT` has. Pass just the comment, and put a docstring in triple quotes. |
| `:splits_entry` | An entry with several names would have to be split. |
| `:changes_section` | An entry would have to change section. |
| `:unwritable_name` | A new or renamed name wouldn't read back, as `@class` wouldn't. |
| `:breaks_rule` | The result would draw a complaint, or something in it would read differently. |

An ordinary comment can get `:breaks_rule` in these ways:
- The comment mixes conventions, and the other one would win. So `Note: text` in the prose would become a section if the only tags or fields were removed.
- The details below a removed `@param` would become a part of another tag, such as a `@return` above it.
- A paragraph such as `Note: text` would pass for a parameter, once the bullets above it are gone.
- A line of dashes in the text would become the comment's first or last, and so a ruler.

These are the other known ways:
- New lines or other entries would fall in a fence that's never closed.
- A bullet would come to open a list whose other entries have none.
- A ruler would come to underline a known title.
- An unknown Doxygen command, such as `\custom`, would become text without the `\param` above it.
- Prose would run on from an example that's neither marked nor indented, once the section between them is gone.
- A stray `:type x:` would displace the type of an entry that's renamed to `x`.
- A renamed word would make a title longer than the tildes under it, which then open a fence.
- A renamed word's apostrophes would close the docstring.
- A renamed entry's name is inside a link that an earlier line left open.
- A gutter with no space after it would swallow the start of a new line, as in `#Text` with `# Arguments`.

## Limits

A correct comment can still be misread in these ways, and may then draw a complaint. A repair then takes out what passes for a stale entry, correct text included.

| Limit | What to write instead |
|-|-|
| A tag that a tab puts four columns in is text, as ` *<tab>@param x` is under ` * Adds.` | A space after the gutter |
| In a section without bullets, a lone word that's wrapped without indentation passes for a parameter. So does a word with a colon. | Indent the wrapped line |
| `@param dir $HOME` is about `$HOME`, of type `dir`. | `@param dir - $HOME` |
| `@param [out] text` has a direction, and is about `text`. | `@param {T} [out] text` or `@param out? text` |
| A name that begins with `@`, such as `@class`, isn't read. | `class`, both in the comment and in the names for `check` |
| Tildes that are no underline open a fence, which hides all that's below it if it's never closed. They only underline a title that begins with a letter, doesn't end in a colon and is no longer than they are. | Dashes |
| If a docstring's closing quotes have no line of their own, its later lines are under the first only if that's a known heading or an example's label, or ends in `::`. Otherwise they stand at the margin. So an opening `TODO:` hides the parameters below it, and an opening `Side Effects:` begins the summary. | Give the closing quotes a line of their own |
| In bare text, and in a block with no gutter whose `*/` has no line of its own, an opening of any capitalized words and a colon, such as `Get URL:`, has the indented lines under it. | Begin with a line break, and indent the opening like the rest |
| Under an underlined heading for parameters without bullets, a line at the items' indentation begins an unread item if it follows a blank line and opens with exactly `Note:`, `Notes:`, `NOTE:`, `Warning:` or `TODO:`. With another word, no blank line or a space before the colon, it's a parameter. | One of those, after a blank line. For a parameter, `Note : str` |
| A section that has no bullets or indentation, under a heading such as `Arguments:`, ends at its first blank line. | Indent its items |
| A bullet under a subheading of `# Arguments`, such as `## Modes`, is a parameter. | A heading of the same level |
| `` 1. `a`: text `` and `` * `a: u32` - text `` aren't read, so a repair lists `a` again. | `` * `a` (u32) - text `` |
| `@param x, y text` and `` * `x` and `y` - text `` document only `x`, and `:param int x, y:` only `y`. | `@param x,y`, `` * `x`, `y` `` or `:param x, y:` |
| PHPDoc's `@param A & B $x` is about `A`, and YARD's `@param [String] x` about `String`. | `A&B`, or `{String}` |
| The parameters of a second `@overload` are repeated. | A comment for each |
| A standard tag ends an `@example` that's neither marked nor indented, so a repair can cut it in two. | A fence |
| With no blank line above it, an example or a group's `@{` is a part of the `@param` above, and is moved or removed with it. | A blank line |
| If a tag or a field opens bare text or a docstring, and the only lines below are indented under it, they set the margin. So its later paragraphs aren't its own. | Begin with a line break |
| `{@code "{"}`, or a `<pre>` in a sentence, hides the tags down to a later `}` or `</pre>`. | Backticks |
| A Unicode space doesn't indent a line. It and `：` are ordinary characters in a heading, a type's notes and any entry that isn't a parameter's, so `@return` with such a space after it is no tag. | A plain space or colon |

These draw no complaint:
- The backslash of a docstring that opens with `"""\` is in its summary.
- `@throws Timeout when late` has no type, as its first word doesn't look like one. In a section, `ValueError or TypeError: text` has only the type `ValueError`, and fenced code can pass for a type.
- A Markdown link with a title or a reference, as in `[a](url "Title")` or `[a][b]`, is missed or gets its label for a target.
- R's `x.min` passes for a member, so it's never stale while the signature has `x`. C's `**out` passes for `**kwargs`, so stale entries stay.

A repair has these limits too:
- A rename changes what looks like a mention in the label of such a link, in a reStructuredText target such as `` .. _`x`: ``, in Sphinx's `:option:` and `:c:var:`, and in code that's only indented. It misses the prose of an example that has no marked code.
- A rename is ignored if only the old name's members are documented, or if it's a keyword argument beside `**kwargs`.
- A rename to or from `...` is refused as `:breaks_rule`, and so is moving an entry that ends in a star up against `*/`.
- A string with another prefix than `r` or `u`, such as `f"""`, passes for bare text, so new lines go after its quotes.

The names of one entry share its type, default, direction and description, which are `Frozen`. JSON repeats them for each name, as in `@param a,b,c text`, so a hostile comment of 16 KB can make 33 MB. If you don't trust a comment, look at its parameters' sizes before you encode its `Doc`.

## The generated tests

These test parsing:

| Rule | What it's tried on | In tests/ |
|-|-|-|
| Code keeps the markers that are in it | Jumbles of markers, in six kinds of marked code | examples.tests |
| The same, however the code is opened, closed or labeled | A list of spellings, after several kinds of text | examples.tests |
| A sentence's cross-references are just its links | Links mixed with code | references.tests |
| No word is lost, and each position points at its text | Jumbles | any_comment.tests |
| A span covers its entry and no other, and a word is filed under the entry that it stands in | Jumbles | entry_spans.tests |
| Each entry comes back with just its own words and span | Entries of every kind in any order, in six dialects and six decorations | filing.tests |
| Every convention gives the same parameters, each with its own type, optionality and default | Lists of parameters, in those dialects and decorations | conventions.tests |
| A name is the same in every convention, and keeps its members | Names with each kind of mark, in those dialects | names.tests |
| A backslash and line break before a note are a space | Each kind of note, wherever a type can be written | wrapped_types.tests |
| Unicode's spaces and `：` part a parameter's entry | Each space and colon in each gap, in twelve forms of entry | wide_separators.tests |
| In a bulleted list, only a bullet begins a parameter | Paragraphs that look like entries, under each form of heading | bulleted_lists.tests |

These test repairs:

| Rule | What it's tried on | In tests/ |
|-|-|-|
| The text and what's removed are just what a plain model of the steps gives, and no edit is outside the list | Lists of entries, signatures and renames, in six dialects and six decorations | repair_model.tests |
| Each word is filed as before, or handed back | Jumbles | repair_any_comment.tests |
| Every mention is renamed, and nothing else changes | Sentences of mentions and lookalikes, in every part of a comment, in those dialects and decorations | repair_mentions.tests |
| A rename changes only the old name, and no default or code, nor any type but a mention that passes for an error's. One that's ignored makes no difference | Jumbles with mentions | repair_any_comment.tests |
| Nothing is written outside the comment's delimiters | Blocks and docstrings with code or another comment after them | repair_delimiters.tests |
| The details below a parameter's tag stay in place | Each kind of paragraph and marked code, between tags that move or go | details.tests |
| Rulers stay in place, and change nothing that's read | Rulers in ten decorations, in six dialects | rulers.tests |
