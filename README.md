# doccomment

A Stet package that parses a documentation comment into one structure, whether it's written with tags, headed sections or a field list, and checks it against the signature that it describes.

Add it with `stet add DIR local/doccomment`, where DIR is this folder. It needs no permissions.

```stet
import local/doccomment

fn main() {
  doc = doccomment.parse("/**\n * Scales it.\n * @param factor by how much\n */")
  for parameter in doc.parameters {
    // 3: factor, by how much
    line = parameter.span.start.line
    Console.print("{line}: {parameter.name.text}, {parameter.description?.text else ""}")
  }

  report = doccomment.check(doc, ["shape", "factor"])
  Console.print("{report.missing}")  // ["shape"]
}
```

demo/main.stet is a longer program.

| Call | What it returns |
|-|-|
| `parse(raw)` | A `Doc`, with its `convention`, `summary`, `description`, `parameters`, `results`, `errors`, `examples`, `references` and `unknown`. It accepts any text. |
| `parse_as(raw, convention)` | The same, read as `:tags`, `:sections` or `:fields`. |
| `check(doc, names)` | A `Report` of the parameters that are `missing`, `repeated`, `out_of_order` or `stale` (no longer there). `is_clean()` says that there are none. |

Each piece of text is an `Excerpt`: its `text` without decoration, and its `span` in the raw comment. Offsets count UTF-8 bytes from 0. Lines and columns count from 1, and columns are in bytes too. src/doc.stet has the types. A `Doc` and a `Report` can be written as JSON.

## What it reads

The comment may be a block (`/** */`, `/*! */`), a run of line comments (`//`, `///`, `//!`, `#`, `#'`, `--`, `;;`, `%`), a docstring in triple quotes, or bare text. A gutter may be several stars wide, and a run may mix its markers, as in `///` and `//!`.

| Convention | Dialects | A parameter |
|-|-|-|
| Tags | Javadoc, JSDoc, Doxygen, Epydoc, and PHPDoc's parameters | `@param {int} x text` |
| Sections | Google (`Args:`), NumPy (underlined), Markdown (`# Arguments`) | `x (int): text` |
| Fields | reStructuredText, Sphinx | `:param int x: text` |

Nothing is read as a tag, heading or field in a fence, a doctest, `<pre>`, `{@code}`, `@code`, a `::` block or a code directive, or when it's indented under an example's label. Where an example is neither marked nor indented, its end has to be guessed, and NOTES.md says how. A tag, section or field that isn't known, or can't be read, goes into `unknown` with its text.

### Names

A name may begin with one `.` before a letter, or with `r#`, and may end in apostrophes, as `.data`, `r#type` and `x'` do. These are part of the name, and `.data` is no member of anything.

Empty square brackets that end an otherwise plain name, as in `argv[]`, are a mark, which is dropped in the comment and in the signature. But where the comment also documents `argv`, `argv[]` stays a member of it.

### Optional parameters and defaults

In every convention, a parameter's type may end in notes. Either one makes the parameter optional, and neither stays in the type:
- `optional`
- a default: `default 3`, `default=3`, `default: 3`, `default is 3` or `defaults to 3`

They come in either order and any case. Each follows a comma or stands in round brackets, alone or with the other, and the space after the comma or before the bracket may be left out. A full stop after a final `optional` or bracket of notes is ignored. The default is the value as it's written, with its own position. A default with no type before it, as in `x (default=3)`, is a note too.

| Written | Type | Optional | Default |
|-|-|-|-|
| `int, optional (default=3)`, `int (optional, default 3)` or `int, default 3, optional` | `int` | yes | `3` |
| `dict(optional)` or `dict, optional.` | `dict` | yes | |
| `tuple (x, y), default (0, 1)` | `tuple (x, y)` | yes | `(0, 1)` |
| `float, default 1.` | `float` | yes | `1.` |
| `Optional[int]`, `Optional` or `str or None (default)` | all of it | no | |

Under an underlined heading, a parameter's type whose line ends in a backslash runs on to the next line, if that's indented under the parameter. In every convention, a backslash and line break just before a note count as a space. Elsewhere in a type or a default they stay as written.

JSDoc's `[x]`, `[x=3]` and `{int=}` make a parameter optional too, as does `x?`. Descriptions aren't searched for defaults, and the types of results and errors stay as written.

## Limits

A correct comment can still be misread in these ways, and may then draw a complaint.

| Limit | What to write instead |
|-|-|
| A tag that a tab puts four columns in is text, as ` *<tab>@param x` is under ` * Adds.` | A space after the gutter |
| In a section without bullets, a lone word that's wrapped without indentation passes for a parameter. So does a word with a colon. | Indent the wrapped line |
| `@param dir $HOME` is about `$HOME`, of type `dir`. | `@param dir - $HOME` |
| `@param [out] text` has a direction, and is about `text`. | `@param {T} [out] text` or `@param out? text` |
| A name that begins with `@`, such as `@class`, isn't read. | `class`, both in the comment and in the names for `check` |
| Tildes that are no underline open a fence, which hides all that's below it if it's never closed. They only underline a title that begins with a letter, doesn't end in a colon and is no longer than they are. | Dashes |
| If a docstring's closing quotes have no line of their own, its later lines are under the first only if that's a known heading or an example's label, or ends in `::`. Otherwise they stand at the margin. So an opening `TODO:` hides the parameters below it, and an opening `Side Effects:` begins the summary. | Give the closing quotes a line of their own |
| In bare text, and in a block with no gutter whose `*/` has no line of its own, an opening of any capitalized words and a colon, such as `Get URL:`, has the indented lines under it. | Begin with a line break, and indent the opening like the rest |
| Under an underlined heading for parameters, a line at the items' indentation begins an unread item if it follows a blank line and opens with exactly `Note:`, `Notes:`, `NOTE:`, `Warning:` or `TODO:`. With another word, no blank line or a space before the colon, it's a parameter. | One of those, after a blank line. For a parameter, `Note : str` |

JSON repeats a shared description for each name, as in `@param a,b,c text`, so a hostile comment of 16 KB can make 33 MB. If you don't trust a comment, look at its parameters' sizes before you encode its `Doc`.

## What's proved

**No comment crashes it.** `parse`, `parse_as` and `check` never panic and never loop forever, whatever they're given. That doesn't cover running out of memory, or say how long a call takes.

**The `Report` that `check` returns is right,** for any `Doc` and any names. src/complaints.stet has the exact terms.
- `missing` is just the real names that aren't documented at all, each once, in the order of their first places in the signature.
- `repeated` is just the mentions whose name came earlier, and at least as many times as the signature has it. So for `_, a, _`, `_` may be documented once or twice.
- `stale` is just the first mentions that aren't a real name, a member of one, or a keyword argument while the signature takes any keyword.
- `out_of_order` has only first mentions of names that the signature has just once. Without them the other such mentions are in the signature's order, and no fewer would do.
- Those three lists have the `Doc`'s own excerpts, in its order.
- A `Doc` that lists just the signature's names, in order, gets a clean report, even if some of them are the same.

That proof starts from the `Doc`, so it doesn't say that parsing found the right parameters. Each real name that has only ASCII letters, digits, `_` and `$` is proved to be compared as it's given. Reading any other, as in keeping the dot of `.data`, dropping the brackets from `argv[]`, or dropping the stars from `**kwargs` and seeing that it takes any keyword, is only tested.

## What's only tested

All that parsing returns is only tested, by examples and on generated comments:

| Rule | What it's tried on | In tests/ |
|-|-|-|
| Code keeps the markers that are in it | Jumbles of markers, in six kinds of marked code | examples.tests |
| The same, however the code is opened, closed or labeled | A list of spellings, after several kinds of text | examples.tests |
| A sentence's cross-references are just its links | Links mixed with code | references.tests |
| No word is lost, and each position points at its text | Jumbles | any_comment.tests |
| A span covers its entry and no other, and a word is filed under the entry that it stands in | Jumbles | entry_spans.tests |
| Each entry comes back with just its own words and span | Entries of every kind in any order, in six dialects and six decorations | filing.tests |
| Every convention gives the same parameters, each with its own type, optionality and default | Lists of parameters, in those dialects and decorations | conventions.tests |
| A name is the same in every convention, and keeps its members | Names with each kind of mark, in those dialects | names.tests |
| A backslash and line break before a note are a space | Each kind of note, wherever a type can be written | wrapped_types.tests |

That large and hostile comments don't stall it is only tested too. Each of the one-megabyte comments in test/large.stet was measured at under half a second. Such a comment can take some 300 MB of memory.
