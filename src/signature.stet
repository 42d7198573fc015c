// Checks a Doc against the parameters of the signature that it describes.

import json { Json }
import ./compare
import ./doc { Doc, Parameter }
import ./fragment { Fragment }
import ./source { Excerpt }
import ./syntax { Name }

const member_starts = ascii_set(".[")

// Each Excerpt is a documented name, and is in at most one of the lists.
pub data Report {
  missing: List<Text> = [],          // In the signature, but not documented.
  repeated: List<Excerpt> = [],      // Each mention of a name after its first.
  out_of_order: List<Excerpt> = [],  // The fewest that would have to move.
  stale: List<Excerpt> = [],         // Documented, but no longer in the signature.
}

pub Report is Json

pub fn Report.is_clean(self) -> Bool { self == Report {} }

pub fn check(doc: Doc, parameter_names: [Text]) -> Report {
  real = parameter_names.map(written => {
    whole = Fragment { text: written, start: 0 }
    syntax.read_name(whole) else Name { bare: whole }
  })

  real_names: List<Text> = real.map(name => copy name.bare.text)
  documented = doc.parameters.map(parameter => parameter.name.text)
  owners = Set.of(real_names)
  takes_any_keyword = real.any(name => name.kind is :variadic_keywords)
  var report = Report { missing: compare.missing(documented, real_names) }
  for at, verdict in compare.judge(documented, real_names) {
    parameter = doc.parameters[at]
    match verdict {
      :fine => {}
      :repeated => report.repeated.push(parameter.name)
      :out_of_order => report.out_of_order.push(parameter.name)
      :stale if is_part_of_another(parameter, owners, takes_any_keyword) => {}
      :stale => report.stale.push(parameter.name)
    }
  }

  report
}

// `options.limit` is a part of `options`, and a keyword argument is a part of `**kwargs`.
fn is_part_of_another(parameter: Parameter, owners: Set<Text>, takes_any_keyword: Bool) -> Bool {
  (owner, _) = parameter.name.text.cut_in(member_starts)
  owners.has(owner) or (takes_any_keyword and parameter.kind is :keyword)
}
