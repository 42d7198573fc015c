# Notes

## Open questions
- SPEC.md names three conventions and no dialects. They're taken to be Javadoc, JSDoc and Doxygen (tags), Google, NumPy and Markdown (headed sections), and reStructuredText (field lists).
- SPEC.md doesn't say which parameters are "out of order" when one has moved. The fewest that explain the difference are reported.

## Rules that must always hold
1. Whatever looks like a tag inside my code example stays in the example.
2. Nothing that I wrote is lost: a tag or a section that isn't understood is kept with its text.
3. I get the same parameters in the same order, whichever convention I write in.
4. Every position points at the very text that it's given for.
5. I'm told of every parameter that's missing, repeated, out of order or no longer there, and a correct comment gets no complaint.
6. No comment, however broken, crashes or hangs my editor.
