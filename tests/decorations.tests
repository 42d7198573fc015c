// What the tests put around a comment's text.

import random

// Which tests a decoration is for. Most take the `usual` ones.
pub type Purpose = usual | jumbles | rulers | delimiters

// `newline` is a line break with its gutter. Each ¤ stands for a ruler.
pub table Decoration | purpose: Purpose | open: Str           | newline: Str | close: Str {
  stars              | :usual           | "/**\n * "          | "\n * "      | "\n */"
  windows            | :usual           | "\t/** "            | "\r\n\t *  " | " */"
  slashes            | :usual           | "/// "              | "\n  /// "   | "\n"
  hashes             | :usual           | "# "                | "\n# "       | ""
  quotes             | :usual           | "'''"               | "\n    "     | "\n    '''"
  bare               | :usual           | ""                  | "\n"         | ""

  jumbled_bare       | :jumbles         | ""                  | "\n"         | ""
  jumbled_stars      | :jumbles         | "/** "              | "\r\n * "    | " */"
  jumbled_slashes    | :jumbles         | "/// "              | "\n/// "     | ""
  jumbled_quotes     | :jumbles         | "'''"               | "\r    "     | "'''"

  ruled_slashes      | :rulers          | "//¤\n// "          | "\n// "      | "\n//¤"
  ruled_indented     | :rulers          | "\n  /// ¤\n  /// " | "\n  /// "   | "\n  /// ¤\n"
  ruled_hashes       | :rulers          | "#\n# ¤\n#\n# "     | "\n# "       | "\n#¤ \n#"
  ruled_dashes       | :rulers          | "--¤\r\n-- "        | "\r\n-- "    | "\r\n-- ¤"
  ruled_below        | :rulers          | ";; "               | "\n;; "      | "\n;;¤"
  ruled_above        | :rulers          | "% ¤\n% "           | "\n% "       | ""
  ruled_stars        | :rulers          | "/**\n * ¤\n * "    | "\n * "      | "\n * ¤\n */"
  ruled_tightly      | :rulers          | "/*¤\n * "          | "\n * "      | "\n *¤*/"
  ruled_starless     | :rulers          | "/** ¤\n   "        | "\n   "      | "\n¤ */"
  ruled_at_edge      | :rulers          | "/*\n¤\n * "        | "\n * "      | "\n¤\n*/"

  tight_stars        | :delimiters      | "/** "              | "\n * "      | "*/"
  tight_bang         | :delimiters      | "/*!"               | "\r\n"       | "*/"
  tight_quotes       | :delimiters      | `"""`               | "\n  "       | `"""`
  raw_quotes         | :delimiters      | "r'''"              | "\n"         | "'''"
  plain_quote        | :delimiters      | `"`                 | "\n"         | `"`
  prefixed_quote     | :delimiters      | "U'"                | "\n"         | "'"
}

pub fn Decoration.all_for(purpose: Purpose) -> List<Decoration> {
  Decoration.all.filter(it => it.purpose == purpose)
}

pub fn Decoration.draw(edit rng: random.Rng, purpose: Purpose = :usual) -> Decoration {
  choices = Decoration.all_for(purpose)
  choices[rng.below(choices.size)]
}

pub fn Decoration.around(self, text: Str) -> Text { @open + text.replace("\n", @newline) + @close }
