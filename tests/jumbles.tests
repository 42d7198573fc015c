// Makes comments by jumbling every convention's markers with words that each occur once.

import random
import ./decorations { Decoration }

const heads: List<Text> = [
  "",
  "",
  "",
  "@param ",
  "\\param[in] ",
  "@type ",
  "@return ",
  "@retval ",
  "@rtype: ",
  "@throws ",
  "@see ",
  "@example",
  "@brief ",
  "@",
  ":param ",
  ":type ",
  ":param x: ",
  ":keyword x: ",
  ":type x: ",
  ":rtype:",
  ":yields: ",
  ":returns",
  ":raises ",
  ":see also:",
  ":example:",
  ":",
  "Args:",
  "Returns:",
  "Raises:",
  "See Also:",
  "Example:",
  "Odd:",
  "Parameters\n---\n",
  "Returns\n---\n",
  "Examples\n---",
  "See Also\n~~~~~~~~\n",
  "**Yields:** ",
  "# ",
  "# Arguments\n",
  "* ",
  "```",
  "~~~",
  ">>> ",
  "<pre>",
  "</pre>",
  "@code",
  "@endcode",
  `{@code`,
  `{@snippet `,
  "<code>",
  ".. code:: ",
]

const tails: List<Text> = [
  " ",
  " ",
  " ",
  "\t",
  ":",
  ": ",
  "::",
  ",",
  ", ",
  " - ",
  "(",
  ")",
  "[",
  "]",
  "[]",
  "r#",
  `{`,
  "}",
  "<",
  ">",
  "`",
  "\"",
  "*",
  "...",
  "=",
  "$",
  "?",
  "|",
  "é",
  "—",
  "\u{c}",
  "\u{a0}",
  "\u{3000}",
  "：",
  ", optional",
  ", default ",
  ", \\\n  optional",
  " \\\n  ",
  " (optional",
  "(Default=",
  "'",
  ".",
  `{@link `,
  ":func:`",
  "](",
  "</pre>",
]

pub data Jumble { raw: Text, newline: Text, words: List<Text> }

pub fn bare_jumble(edit rng: random.Rng) -> Jumble {
  var text = "", words = List<Text>()
  for _ in 0..rng.below(9) {
    text.add(" ".repeat(rng.below(2) * rng.below(6)) + heads[rng.below(heads.size)])
    for _ in 0..rng.below(2) * rng.below(8) {
      if rng.below(3) == 0 {
        words.push("w{words.size}w")
        text.add(words[words.size - 1])
      } else {
        text.add(tails[rng.below(tails.size)])
      }
    }

    text.push('\n')
  }

  Jumble { raw: text.trim_suffix("\n"), newline: "\n", words }
}

pub fn jumble(edit rng: random.Rng) -> Jumble {
  bare = bare_jumble(edit rng)
  style = Decoration.draw(edit rng, :jumbles)
  Jumble { raw: style.around(bare.raw), newline: style.newline, words: bare.words }
}
