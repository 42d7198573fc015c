// Checks a Doc against the parameters of the signature that it describes.

import json { Json }
import ./array_names
import ./compare
import ./complaints {
  blames_fewest, is_repeated, is_stale, names_at, tells_missing, tells_out_of_order, tells_repeated,
  tells_stale,
}
import ./doc { Doc, Parameter }
import ./fragment { Fragment }
import ./source { Excerpt }
import ./syntax { member_starts }

// Each Excerpt is a documented name, and is in at most one of the lists.
pub data Report {
  missing: List<Text> = [],          // In the signature, but not documented.
  repeated: List<Excerpt> = [],      // Documented again, more often than the signature has it.
  out_of_order: List<Excerpt> = [],  // The fewest that would have to move.
  stale: List<Excerpt> = [],         // Documented, but no longer in the signature.
}

pub Report is Json

pub fn Report.is_clean(self) -> Bool {
  claim result == (@missing.size + @repeated.size + @out_of_order.size + @stale.size == 0)

  self == Report {}
}

// A parameter of the signature.
pub data Real { name: Text, takes_any_keyword: Bool }

// Drops the marks from names such as `**kwargs` and `argv[]`.
pub fn read(parameter_names: [Text]) -> List<Real> {
  claim result.size == parameter_names.size
  claim every at, written in parameter_names {
    if written.bytes.all(byte => byte.is_letter() or byte.is_digit() or byte is '_' | '$') {
      result[at].name == written and not result[at].takes_any_keyword
    }
  }

  parameter_names.map(written => read_one(written))
}

pub fn read_one(written: Str) -> Real {
  whole = Fragment { text: written, start: 0 }
  name = syntax.read_name(whole) else return Real { name: written, takes_any_keyword: false }
  bare = array_names.without_mark(name.bare)
  Real { name: bare.text, takes_any_keyword: name.kind is :variadic_keywords }
}

pub fn check(doc: Doc, real: [Real]) -> Report {
  claim tells_missing(result, doc, real)
  claim tells_repeated(result, doc, real)
  claim tells_stale(result, doc, real)
  claim tells_out_of_order(result, doc, real)
  claim blames_fewest(result, doc, real)

  real_names = real.map(parameter => parameter.name)
  documented = doc.parameters.map(parameter => parameter.name.text)
  owners = Set.of(real_names)
  takes_any_keyword = real.any(parameter => parameter.takes_any_keyword)
  verdicts = compare.judge(documented, real_names)
  spec is_moved = verdicts.map(verdict => verdict is :out_of_order)
  prove compare.explains_order(documented, real_names, is_moved)
  var report = Report { missing: compare.missing(documented, real_names) }
  for at, verdict in verdicts {
    spec done = range_list(0, at)

    invariant report.repeated == names_at(doc, done.filter(i => is_repeated(doc, real, i)))
    invariant report.stale == names_at(doc, done.filter(i => is_stale(doc, real, i)))
    invariant report.out_of_order == names_at(doc, done.filter(i => is_moved[i]))
    invariant report.out_of_order.size == verdicts[..at].count_of(:out_of_order)

    parameter = doc.parameters[at]
    prove is_stale(doc, real, at)
      == (verdict is :stale and not is_part_of_another(parameter, owners, takes_any_keyword))
    match verdict {
      :fine => {}
      :repeated => report.repeated.push(parameter.name)
      :out_of_order => report.out_of_order.push(parameter.name)
      :stale if is_part_of_another(parameter, owners, takes_any_keyword) => {}
      :stale => report.stale.push(parameter.name)
    }
  }

  report
}

// `options.limit` is a part of `options`, and a keyword argument is a part of `**kwargs`.
fn is_part_of_another(parameter: Parameter, owners: Set<Text>, takes_any_keyword: Bool) -> Bool {
  owners.has(owner(parameter.name.text)) or (takes_any_keyword and parameter.kind is :keyword)
}

// The dot that begins `.data` is part of its name.
pub fn owner(name: Str) -> Str {
  claim result.bytes == complaints.owner_of(name)

  dots = name.bytes.skip(0, ".")
  name[..dots + name.bytes[dots..].find_in_or_end(member_starts)]
}

// A comment that lists just the signature's parameters, in its order, gets a clean report.
pub proof fn a_correct_comment_is_clean(doc: Doc, real: [Real]) {
  require doc.parameters.size == real.size
  require every at, parameter in real { doc.parameters[at].name.text == parameter.name }

  claim check(doc, real).is_clean()

  names = real.map(parameter => parameter.name)
  prove doc.parameters.map(parameter => parameter.name.text) == names
  prove every at in 0..real.size {
    not is_repeated(doc, real, at) and not is_stale(doc, real, at)
  }

  prove range_list(0, real.size).filter(at => is_repeated(doc, real, at)).is_empty()
  none_moved = real.map(_ => false)
  prove compare.explains_order(names, names, none_moved)
  prove none_moved.count_of(true) == 0
}
