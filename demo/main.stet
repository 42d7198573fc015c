// Prints what a comment says about each parameter, and where it disagrees with the signature, and
// then repairs it.

import doccomment

const comment = """
  /**
   * Sends a message.
   *
   * @param \{string} body - What to say.
   * @param \{User} sender - Who says it.
   * @param \{User} recipient - Who hears it.
   * @param \{number} [retries=3] - How often to try.
   * @returns \{number} The message's id.
   */
  """

fn main() {
  doc = doccomment.parse(comment)
  Console.print(doc.summary?.text else "(no summary)")
  for parameter in doc.parameters {
    Console.print("  {parameter.name.text}: {parameter.description?.text else ""}")
  }

  names: List<Text> = ["sender", "recipient", "body", "timeout"]
  report = doccomment.check(doc, names)
  for name in report.missing { Console.print("{name} isn't documented") }
  complain(report.repeated, "is documented again")
  complain(report.out_of_order, "is out of order")
  complain(report.stale, "is no longer a parameter")

  repaired = doccomment.repair(comment, names)
  Console.print(repaired.text)
  for entry in repaired.removed { Console.print("Removed: {entry.text}") }
}

fn complain(names: [doccomment.Excerpt], problem: Str) {
  for name in names {
    Console.print("{name.span.start.line}:{name.span.start.column}: {name.text} {problem}")
  }
}
