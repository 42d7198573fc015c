fn code_in(raw: Str) -> List<Text> {
  comment = Comment(raw)
  find(comment).blocks.map(block => comment.excerpt(block.code).text)
}

test "every way of marking code is found, and ends where it should" {
  (open, close) = each(
    ("```", "```"),
    ("````js", "`````"),
    ("~~~", "~~~"),
    ("@example ```", "```"),
    ("Like so: ```", "```"),
    ("As in ```js", "```"),
    ("<pre>", "</pre>"),
    (`Like so: <PRE class="code">`, "</PRE>"),
    ("<pre><code>", "</code></pre>"),
    ("<code>", "</code>"),
    (`<pre>{@code`, "}</pre>"),
    (`{@code`, "}"),
    (`{@snippet :`, "}"),
    ("@code", "@endcode"),
    (`\verbatim`, `\endverbatim`),
    ("Like so::\n", ""),
    (".. code-block:: python\n  :linenos:\n", ""),
  )

  raw = "Before.\n\n{open}\n  @param f() \{\n  }\n{close}\nAfter."
  expect code_in(raw) == ["@param f() \{\n}"]
  comment = Comment(raw)
  is_code = find(comment).is_code
  expect is_code[is_code.size - 4] and not is_code[is_code.size - 1]
}

test "a block's language is kept" {
  comment = Comment(each("```c\nf()\n```", "@code\{.c}\nf()\n@endcode", "\n.. code:: c\n\n  f()"))
  expect find(comment).blocks[0].language?.text == "c"
}

test "a doctest ends at a blank line" {
  expect code_in(">>> f()\n:param x:\n\nAfter.") == [">>> f()\n:param x:"]
}

test "only a fence that's as long closes one" {
  expect code_in("````\n```\n~~~~\n````") == ["```\n~~~~"]
  expect code_in("```\nf()\n@param x") == ["f()\n@param x"]
}

test "a fence that's indented four columns doesn't close one" {
  expect code_in("\n```\na\n    ```\n@param x\n   ```\nAfter.") == ["a\n    ```\n@param x"]
}

test "a sentence about fences doesn't open one" {
  sentence = each("It opens with ```", "So: ``` opens it.")
  expect code_in("{sentence}\n@param x\n```\nf()\n```") == ["f()"]
}

test "talk of code isn't code" {
  raw = each(
    "Wraps it in <pre> tags.\n@param x",
    "Opens with `<pre>`,\nand closes with `</pre>`.",
    "```f()``` is inline.\nSo is this.",
    ":param fence: ```\n:param x:",
    "Notes\n~~~~~\nText.",
    "\n.. note::\n  Text.",
    "Returns \{@code\nnull}.",
    "\{@code a or\nb} is returned.",
    "Use \{@snippet\nf()} here.",
  )

  expect code_in(raw) == []
  expect code_in("Uses <pre> tags.\n<pre>\nf()\n</pre>") == ["f()"]
}

test "inline code hides a tag that's wrapped onto the next line" {
  comment = Comment("Write \{@code\n@Override} here.\n@param x")
  expect find(comment).is_code == [false, true, false]
}

test "other braces hide nothing" {
  expect find(Comment("Opens with \{\n@param x ends with }")).is_code == [false, false]
}
