import ./parser { parse }

fn passes(before: Str, after: Str) -> Bool {
  loses_nothing(parse(before), parse(after), Allowance {})
}

test passes {
  "A.\n@param a one\n@param b", "A.\n\n@param b\n@param c\n@param a one" => true
  "A.\n\nB\n\n:param a:\n\nC", "A.\n\nB\n\n\nC\n\n:param a:" => true
  "A.\n\nArgs:", "A.\n\nArgs:\n  a:"                   => true

  "A.\n\nB", "A.\nB"                                   => false
  "A.\n\nB\n\nC", "A.\n\nB\nC"                         => false
  "A.", "A.\n\nB"                                      => false
  "@param a one", ""                                   => false
  "@param a one\n@param b two", "@param a two\n@param b one" => false
  "@param a one", "@param a one\n@param b two"         => false
  "@param a one", "@param a one\n@param a one"         => false
  "@param a", "@param a?"                              => false
  "@param a", "@keyword a"                             => false
  "@param [a=1]", "@param [a=2]"                       => false
  "@param[in] a", "@param[out] a"                      => false
  ":param a:\n:type a: int", ":param a:\n:type a: str" => false
  "@return it", "@yield it"                            => false
  "@return it", "@return that"                         => false
  "@throws Oops", "@throws Oops x"                     => false
  "@example f()", "@example g()"                       => false
  "@see f one", "@see f two"                           => false
  "@since 2", "@since 3"                               => false
  "@since 2", "@since 2\n@since 2"                     => false
}

test "what's gone has to be handed back" {
  before = parse("@param a one\n@param b two")
  removed: List<Excerpt> = [Excerpt { text: "@param a one", span: before.parameters[0].span }]
  expect loses_nothing(before, parse("@param b two"), Allowance { removed })
  expect not loses_nothing(before, parse("@param a one"), Allowance { removed })
}

test "a reworded error may gain or lose its type, but no word" {
  (before, allowance) = (parse("@throws \{Oops} x y"), Allowance { reworded_errors: Set.of([0]) })
  expect loses_nothing(before, parse("@throws Oops x y"), allowance)
  expect not loses_nothing(before, parse("@throws Oops x y"), Allowance {})
  expect not loses_nothing(before, parse(each("@throws x y", "@throws Oops x", "")), allowance)
}
