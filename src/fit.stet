// What it means for a marriage to fit a search, as rules 1 and 2 of NOTES.md put it. The claims
// hold the index to this. The program never runs it, and it shares only `names.key` with the code.
import ./names
import ./query { Years }
import ./register { Marriage, Partner }

// The beginnings are already folded.
pub spec fn fits(marriage: Marriage, one: [u8], other: [u8], years: Years?) -> Bool {
  [a, b] = marriage.partners
  is_during(marriage.year, years)
    and (has_name(a, one) and has_name(b, other) or has_name(b, one) and has_name(a, other))
}

pub spec fn is_during(year: Int, years: Years?) -> Bool {
  years is none or years is some(range) and range.first <= year and year <= range.last
}

pub spec fn has_name(partner: Partner, beginning: [u8]) -> Bool {
  any surname in surnames(partner) { names.key(surname).bytes.starts_with(beginning) }
}

pub spec fn surnames(partner: Partner) -> [Text] { [partner.surname] + partner.former_surnames }

pub spec fn count_fitting(marriages: [Marriage], one: [u8], other: [u8], years: Years?) -> Int {
  marriages.count(marriage => fits(marriage, one, other, years))
}
