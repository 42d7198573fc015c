# doccomment

A Stet package that parses a documentation comment into one structure, whether it's written with tags, headed sections or a field list, and checks it against the signature that it describes.

Add it with `stet add DIR local/doccomment`, where DIR is this folder. It needs no permissions.

```stet
import local/doccomment

fn main() {
  doc = doccomment.parse("/**\n * Scales it.\n * @param factor by how much\n */")
  for parameter in doc.parameters {
    // 3: factor, by how much
    line = parameter.span.start.line
    Console.print("{line}: {parameter.name.text}, {parameter.description?.text else ""}")
  }

  report = doccomment.check(doc, ["shape", "factor"])
  Console.print("{report.missing}")  // ["shape"]
}
```

demo/main.stet is a longer program.

| Call | What it returns |
|-|-|
| `parse(raw)` | A `Doc`, with its `convention`, `summary`, `description`, `parameters`, `results`, `errors`, `examples`, `references` and `unknown`. It accepts any text. |
| `parse_as(raw, convention)` | The same, read as `:tags`, `:sections` or `:fields`. |
| `check(doc, names)` | A `Report` of the parameters that are `missing`, `repeated`, `out_of_order` or `stale` (no longer there). `is_clean()` says that there are none. |

Each piece of text is an `Excerpt`: its `text` without decoration, and its `span` in the raw comment. Offsets count UTF-8 bytes from 0. Lines and columns count from 1, and columns are in bytes too. src/doc.stet has the types. A `Doc` and a `Report` can be written as JSON.

## What it reads

The comment may be a block (`/** */`, `/*! */`), a run of line comments (`//`, `///`, `//!`, `#`, `#'`, `--`, `;;`, `%`), a docstring in triple quotes, or bare text.

| Convention | Dialects | A parameter |
|-|-|-|
| Tags | Javadoc, JSDoc, Doxygen, Epydoc, and PHPDoc's parameters | `@param {int} x text` |
| Sections | Google (`Args:`), NumPy (underlined), Markdown (`# Arguments`) | `x (int): text` |
| Fields | reStructuredText, Sphinx | `:param int x: text` |

Nothing is read as a tag, heading or field in a fence, a doctest, `<pre>`, `{@code}`, `@code`, a `::` block or a code directive, or when it's indented under an example's label. Where an example is neither marked nor indented, its end has to be guessed, and NOTES.md says how. A tag, section or field that isn't known, or can't be read, goes into `unknown` with its text.

### Optional parameters and defaults

In every convention, a parameter's type may end in notes. Either one makes the parameter optional, and neither stays in the type:
- `optional`
- a default: `default 3`, `default=3`, `default: 3`, `default is 3` or `defaults to 3`

They come in either order and any case. Each follows a comma or stands in round brackets, alone or with the other, and the space after the comma or before the bracket may be left out. A full stop after a final `optional` or bracket of notes is ignored. The default is the value as it's written, with its own position.

| Written | Type | Optional | Default |
|-|-|-|-|
| `int, optional (default=3)`, `int (optional, default 3)` or `int, default 3, optional` | `int` | yes | `3` |
| `dict(optional)` or `dict, optional.` | `dict` | yes | |
| `tuple (x, y), default (0, 1)` | `tuple (x, y)` | yes | `(0, 1)` |
| `float, default 1.` | `float` | yes | `1.` |
| `Optional[int]`, `Optional` or `str or None (default)` | all of it | no | |

JSDoc's `[x]`, `[x=3]` and `{int=}` make a parameter optional too, as does `x?`. Descriptions aren't searched for defaults, and the types of results and errors stay as written.

## What's proved

Given the list of documented names and the list of real ones:
- A real name is found missing exactly when it isn't documented.
- A mention is found repeated exactly when its name came earlier, and a first mention is found stale exactly when it isn't a real name.
- The names that pass are in the signature's order, and none is found out of order unless two really are the wrong way round.
- Distinct names that match the signature get no complaint.

`parse`, `parse_as` and `check` are also proved never to loop forever.

## What's only tested

- All of the parsing. Generated documentation gives the same parameters in six dialects and six decorations, and generated types with notes give back their type, optionality and default. Jumbles of markers lose no word, and have the right positions. Code keeps the markers that are in it.
- The rest of `check`: taking the names from a `Doc`, dropping marks such as `**`, letting off members and keyword arguments, filling in the `Report`, and blaming as few names as possible for the order.
- That no input causes a panic. Indexes are checked at run time.
- That large and hostile comments don't stall it. Each of the one-megabyte comments in test/large.stet was measured at under half a second.
