import doccomment { parse }
import ./helpers { description, errors, parameters, results, unknown }

test "a Sphinx field list" {
  doc = parse("""
    '''Sends a message.

        :param str sender: who sends it
        :type body: str, optional
        :param body: what to say,
            at length

            And more.
        :keyword urgent: whether to
        hurry
        :returns: its id
        :rtype: int
        :raises ValueError: if it's empty
        :meta private:

        Closing words.
        '''
    """)

  expect doc.convention == :fields and doc.summary?.text == "Sends a message."
  expect parameters(doc) == [
    "sender|str|who sends it",
    "body|str|what to say,\nat length\n\nAnd more.",
    "urgent||whether to\nhurry",
  ]

  expect doc.parameters[1].is_optional and doc.parameters[2].kind == :keyword
  expect results(doc) == ["|int|its id"] and errors(doc) == ["ValueError|if it's empty"]
  expect unknown(doc) == ["meta|private:"] and description(doc) == ["Closing words."]
}

test "a type may hold spaces and colons" {
  name = each("Dict[str, int]", "list of int", "std::string", ":py:class:`a.B`", `{a: int}`)
  expect parameters(parse(":param {name} x: note: this")) == ["x|{name}|note: this"]
}

test "the spacing around a closing colon may be off" {
  expect parameters(parse(each(":param x:a b", ":param  x : a b"))) == ["x||a b"]
}

test "a role at the start of a line isn't a field" {
  doc = parse(each(":class:`Path` is used.", ":keyword:`with` works.", ":py:func:`f`: yes"))
  expect doc.convention is none and doc.summary is not none
}

test "a type without an owner is kept" {
  doc = parse(":param int x: a\n:type x: str\n:type y: str\n:ytype: bytes")
  expect parameters(doc) == ["x|int|a"] and unknown(doc) == ["type|x: str", "type|y: str"]
  expect results(doc) == ["|bytes|"] and doc.results[0].is_yielded
}

test "a malformed parameter is kept as unknown" {
  doc = parse(":param a: one\n:param b two\n:param: three")
  expect parameters(doc) == ["a||one"] and unknown(doc) == ["param|b two", "param|three"]
}

test "Epydoc writes the same fields as tags" {
  doc = parse("@param x: a size\n@type x: int\n@rtype: str\n@return: its name\n@raise Oops: never")
  expect parameters(doc) == ["x|int|a size"] and results(doc) == ["|str|its name"]
  expect errors(doc) == ["Oops|never"]
}

test "an error's type may follow the closing colon" {
  doc = parse(":raises: KeyError if absent\n:raises: if it's late")
  expect errors(doc) == ["KeyError|if absent", "|if it's late"]
}

test "a repeated parameter keeps its own type" {
  expect parameters(parse(":param x: a\n:param x: b\n:type x: int")) == ["x||a", "x|int|b"]
}

test "a docstring whose first line ends in a colon keeps its parameters" {
  expect parameters(parse("'''Get URL:\n\n    :param x: one\n    '''")) == ["x||one"]
}
