// What it means for a marriage to fit a search, as rules 1 and 2 of NOTES.md put it. The claims
// hold the index to this. The program never runs it, and it shares only `names.key` with the code.
import ./names
import ./query { Years }
import ./register { Marriage, Partner }

// The beginnings are already folded.
pub spec fn fits(marriage: Marriage, one: [u8], other: [u8], years: Years?) -> Bool {
  [a, b] = marriage.partners
  is_during(marriage.year, years)
    and (has_name(a, one) and has_name(b, other) or has_name(b, one) and has_name(a, other))
}

pub spec fn is_during(year: Int, years: Years?) -> Bool {
  years is none or years is some(range) and range.first <= year and year <= range.last
}

pub spec fn has_name(partner: Partner, beginning: [u8]) -> Bool {
  any surname in surnames(partner) { names.key(surname).bytes.starts_with(beginning) }
}

pub spec fn surnames(partner: Partner) -> [Text] { [partner.surname] + partner.former_surnames }

pub spec fn count_fitting(marriages: [Marriage], one: [u8], other: [u8], years: Years?) -> Int {
  marriages.count(marriage => fits(marriage, one, other, years))
}

pub spec fn is_whole(beginning: [u8]) -> Bool { beginning.last() == '$' }

// The marriage still fits once the visitor says that `letter` follows `asked`.
pub spec fn fits_after(
  marriage: Marriage,
  asked: Str,
  letter: Char,
  other: Str,
  years: Years?,
) -> Bool {
  fits(marriage, "{asked}{letter}", other, years)
}

pub spec fn count_after(
  marriages: [Marriage],
  asked: Str,
  letter: Char,
  other: Str,
  years: Years?,
) -> Int {
  count_fitting(marriages, "{asked}{letter}", other, years)
}

pub proof fn swapping_changes_nothing(
  marriages: [Marriage],
  one: [u8],
  other: [u8],
  years: Years?,
) {
  claim every marriage in marriages {
    fits(marriage, one, other, years) == fits(marriage, other, one, years)
  }

  claim count_fitting(marriages, one, other, years) == count_fitting(marriages, other, one, years)
}
