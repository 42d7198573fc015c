// Renames a parameter in large comments that are full of its mentions, or of things like them.

import doccomment { Rename }
import ./large { mend }

const size = 1_000_000

// Each is an opening, a part that's repeated to fill the comment, and a closing. Each # is the
// name that changes.
const shapes: List<(Text, Text, Text)> = [
  ("@param # ", "`#` ", ""),
  ("/**\n * @param #\n", " * \{@code #} <code>#</code>\n", " */"),
  ("@param # ", "@p # ", ""),
  ("@param # ", "@p ", ""),
  ("@param # @p #", ".", ""),
  ("@param # `#", ".y", "`"),
  ("@param # ", "<code> <a [`y`] `y`_ ", ""),
  ("@param #\n", "Example:\n  `y`\n`#`\n", ""),
  ("@param #\n", "@throws (`#`) <pre>`y`</pre>\n", ""),
  ("@param #\n@see {"a,".repeat(size / 4)}a - ", "`#` ", ""),
]

data WrongRepair {}

fn main() {
  for (open, part, close) in shapes {
    template = open + part.repeat(size / part.size) + close
    made = mend(template.replace("#", "y"), ["new"], [Rename { old_name: "y", new_name: "new" }])
    if made?.text != template.replace("#", "new") { fail WrongRepair {} }
  }

  // Many names are renamed, and share a description that mentions each of them.
  names = List.filled_by(50_000, at => "x{at}")
  renames = names.map(name => Rename { old_name: "old_{name}", new_name: name })
  if mend(entry_for(renames.map(it => it.old_name)), names, renames)?.text != entry_for(names) {
    fail WrongRepair {}
  }
}

fn entry_for(names: [Text]) -> Text { "@param {names.join(",")} - `{names.join("` `")}`" }
