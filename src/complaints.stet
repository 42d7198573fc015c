// What a Report has to say, for `check` to claim. None of this runs.

import ./compare { explains_order }
import ./doc { Doc }
import ./signature { Real, Report }
import ./source { Excerpt }

pub spec fn tells_missing(report: Report, doc: Doc, real: [Real]) -> Bool {
  report.missing == compare.missing_before(documented(doc), real_names(real), real.size)
}

pub spec fn tells_repeated(report: Report, doc: Doc, real: [Real]) -> Bool {
  report.repeated == names_at(doc, places_in(doc).filter(at => is_repeated(doc, real, at)))
}

pub spec fn tells_stale(report: Report, doc: Doc, real: [Real]) -> Bool {
  report.stale == names_at(doc, places_in(doc).filter(at => is_stale(doc, real, at)))
}

// Only names that have an order are blamed, and the rest of those are in the signature's order.
pub spec fn tells_out_of_order(report: Report, doc: Doc, real: [Real]) -> Bool {
  any is_moved: List<Bool> {
    explains_order(documented(doc), real_names(real), is_moved)
      and report.out_of_order == names_at(doc, places_in(doc).filter(at => is_moved[at]))
      and every at, is_blamed in is_moved {
        if is_blamed { compare.has_order(documented(doc), real_names(real), at) }
      }
  }
}

pub spec fn blames_fewest(report: Report, doc: Doc, real: [Real]) -> Bool {
  every is_moved: List<Bool> {
    if explains_order(documented(doc), real_names(real), is_moved) {
      report.out_of_order.size <= is_moved.count_of(true)
    }
  }
}

// The name came earlier, and at least as many times as the signature has it.
pub spec fn is_repeated(doc: Doc, real: [Real], at: Int) -> Bool {
  documented(doc).get(at) is some(name)
    and documented(doc)[..at].has(name)
    and documented(doc)[..at].count_of(name) >= real_names(real).count_of(name)
}

pub spec fn is_stale(doc: Doc, real: [Real], at: Int) -> Bool {
  doc.parameters.get(at) is some(item)
    and not documented(doc)[..at].has(item.name.text)
    and not real_names(real).has(item.name.text)
    and not real_names(real).any(name => name.bytes == owner_of(item.name.text))
    and not (item.kind is :keyword and real.any(parameter => parameter.takes_any_keyword))
}

// This is `options` for `options.limit` or `options[0]`, and `.data` for `.data`.
pub spec fn owner_of(name: [u8]) -> [u8] {
  dots = name.find_where(byte => byte != '.') else name.size
  size = name[dots..].find_where(byte => byte is '.' | '[') else return name
  name[..dots + size]
}

spec fn real_names(real: [Real]) -> [Text] { real.map(parameter => parameter.name) }

spec fn documented(doc: Doc) -> [Text] { doc.parameters.map(parameter => parameter.name.text) }

// A place is an index into a Doc's parameters.
spec fn places_in(doc: Doc) -> [Int] { range_list(0, doc.parameters.size) }

pub spec fn names_at(doc: Doc, places: [Int]) -> [Excerpt] {
  require every at in places { 0 <= at < doc.parameters.size }

  places.map(at => doc.parameters[at].name)
}

// What a repair leaves: no complaint, apart from stale names while any keyword is taken.
pub spec fn has_none_to_mend(report: Report, real: [Real]) -> Bool {
  report.missing.size + report.repeated.size + report.out_of_order.size == 0
    and (report.stale.is_empty() or real.any(parameter => parameter.takes_any_keyword))
}
