// What a right answer is, for rules 1 to 6 of NOTES.md. It says when a marriage fits a search, by
// surnames, years and given names, which may be unknown or have shortened words. It also says what
// a list has to hold, and which letters a question has to offer, with what counts. Which question
// is the best is left to proofs/search.stet.
//
// The claims hold the index to this. The program never runs it, and it shares only `names.key` and
// `names.given_keys` with the code.
import ./names { GivenKey }
import ./query { Choice, Part, Sought, Years }
import ./register { Marriage, Partner }

pub spec fn fits(marriage: Marriage, one: Sought, other: Sought, years: Years?) -> Bool {
  [a, b] = marriage.partners
  is_during(marriage.year, years)
    and (is_sought(a, one) and is_sought(b, other) or is_sought(b, one) and is_sought(a, other))
}

pub spec fn is_sought(partner: Partner, sought: Sought) -> Bool {
  has_surname(partner, sought.surname) and may_have_given_name(partner, sought.given)
}

// The register can't rule out any beginning of a given name that it doesn't know, nor one that
// goes on from a shortened word.
pub spec fn may_have_given_name(partner: Partner, beginning: [u8]) -> Bool {
  beginning.is_empty()
    or is_unknown(partner)
    or has_given_name(partner, beginning)
    or is_shortened_from(partner, beginning)
}

// This and the other three that fold names are opaque, or the prover can't use them inside an
// `any`.
pub spec fn is_unknown(partner: Partner) -> Bool {
  opaque
  names.given_keys(partner.given_name).is_empty()
}

pub spec fn has_given_name(partner: Partner, beginning: [u8]) -> Bool {
  opaque
  any key in names.given_keys(partner.given_name) { key.text.bytes.starts_with(beginning) }
}

pub spec fn is_shortened_from(partner: Partner, beginning: [u8]) -> Bool {
  opaque
  any key in names.given_keys(partner.given_name) { is_short_for(key, beginning) }
}

// The word is shortened, and the beginning starts with its letters: all of its key but the end
// mark.
pub spec fn is_short_for(key: GivenKey, beginning: [u8]) -> Bool {
  opaque
  key.is_shortened
    and key.text.size > 0
    and beginning.starts_with(key.text.bytes[..key.text.size - 1])
}

pub spec fn count_fitting(marriages: [Marriage], one: Sought, other: Sought, years: Years?) -> Int {
  marriages.count(marriage => fits(marriage, one, other, years))
}

// The list has every marriage that fits and no other, once each and in order.
pub spec fn is_the_list(
  places: [u32],
  marriages: [Marriage],
  one: Sought,
  other: Sought,
  years: Years?,
) -> Bool {
  (every i in 0..places.size, j in 0..i { places[j] < places[i] })
    and (every place in places { place < marriages.size })
    and (every place, marriage in marriages {
      (any listed in places { listed == place }) == fits(marriage, one, other, years)
    })
    and places.size == count_fitting(marriages, one, other, years)
}

// This leaves out the given names, as the grids do. The beginnings are already folded.
pub spec fn surnames_fit(marriage: Marriage, one: [u8], other: [u8], years: Years?) -> Bool {
  [a, b] = marriage.partners
  is_during(marriage.year, years)
    and (has_surname(a, one) and has_surname(b, other)
      or has_surname(b, one) and has_surname(a, other))
}

pub spec fn is_during(year: Int, years: Years?) -> Bool {
  years is none or years is some(range) and range.first <= year and year <= range.last
}

pub spec fn has_surname(partner: Partner, beginning: [u8]) -> Bool {
  opaque
  any surname in surnames(partner) { names.key(surname).bytes.starts_with(beginning) }
}

pub spec fn surnames(partner: Partner) -> [Text] {
  [partner.surname] + partner.former_surnames + partner.unlisted_surnames
}

pub spec fn count_by_surnames(marriages: [Marriage], one: [u8], other: [u8], years: Years?) -> Int {
  marriages.count(marriage => surnames_fit(marriage, one, other, years))
}

pub spec fn is_whole(beginning: [u8]) -> Bool { beginning.last() == '$' }

// No letter can come next in that name.
pub spec fn has_ended(asked: Sought, part: Part) -> Bool {
  is_whole(if part is :surname { asked.surname } else { asked.given })
}

// The marriage still fits once the visitor says that `letter` comes next in a name of `asked`.
pub spec fn fits_after(
  marriage: Marriage,
  part: Part,
  asked: Sought,
  letter: Char,
  other: Sought,
  years: Years?,
) -> Bool {
  [a, b] = marriage.partners
  is_during(marriage.year, years)
    and (is_sought_after(a, part, asked, letter) and is_sought(b, other)
      or is_sought_after(b, part, asked, letter) and is_sought(a, other))
}

pub spec fn is_sought_after(partner: Partner, part: Part, asked: Sought, letter: Char) -> Bool {
  match part {
    :surname =>
      has_surname(partner, "{asked.surname}{letter}") and may_have_given_name(partner, asked.given)
    :given_name =>
      has_surname(partner, asked.surname) and may_have_given_name(partner, "{asked.given}{letter}")
  }
}

pub spec fn count_after(
  marriages: [Marriage],
  part: Part,
  asked: Sought,
  letter: Char,
  other: Sought,
  years: Years?,
) -> Int {
  marriages.count(marriage => fits_after(marriage, part, asked, letter, other, years))
}

// The marriage fits, and the register has `letter` next in that name. An unknown one has none,
// and a shortened word has only its own letters and its end.
pub spec fn records(
  marriage: Marriage,
  part: Part,
  asked: Sought,
  letter: Char,
  other: Sought,
  years: Years?,
) -> Bool {
  [a, b] = marriage.partners
  is_during(marriage.year, years)
    and (is_sought(a, asked) and is_sought(b, other) and has_next(a, part, asked, letter)
      or is_sought(b, asked) and is_sought(a, other) and has_next(b, part, asked, letter))
}

pub spec fn has_next(partner: Partner, part: Part, asked: Sought, letter: Char) -> Bool {
  match part {
    :surname => has_surname(partner, "{asked.surname}{letter}")
    :given_name => has_given_name(partner, "{asked.given}{letter}")
  }
}

// A question has to offer this letter.
pub spec fn is_an_answer(
  marriages: [Marriage],
  part: Part,
  asked: Sought,
  letter: Char,
  other: Sought,
  years: Years?,
) -> Bool {
  match part {
    :surname => count_after(marriages, part, asked, letter, other, years) > 0
    :given_name => any marriage in marriages {
      records(marriage, part, asked, letter, other, years)
    }
  }
}

// The choices are the letters that have to be offered, each with how many marriages it would leave.
pub spec fn are_all_answers(
  choices: [Choice],
  marriages: [Marriage],
  part: Part,
  asked: Sought,
  other: Sought,
  years: Years?,
) -> Bool {
  (every choice in choices {
    is_an_answer(marriages, part, asked, choice.letter, other, years)
      and choice.count == count_after(marriages, part, asked, choice.letter, other, years)
  })
    and every letter: Char {
      if is_an_answer(marriages, part, asked, letter, other, years) {
        any choice in choices { choice.letter == letter }
      }
    }
}

// Each marriage that fits is still there after one of the choices.
pub spec fn lose_nobody(
  choices: [Choice],
  marriages: [Marriage],
  part: Part,
  asked: Sought,
  other: Sought,
  years: Years?,
) -> Bool {
  every marriage in marriages {
    if fits(marriage, asked, other, years) {
      any choice in choices {
        fits_after(marriage, part, asked, choice.letter, other, years)
      }
    }
  }
}

pub proof fn swapping_partners_changes_nothing(
  marriages: [Marriage],
  one: Sought,
  other: Sought,
  years: Years?,
) {
  claim every marriage in marriages {
    fits(marriage, one, other, years) == fits(marriage, other, one, years)
  }

  claim count_fitting(marriages, one, other, years) == count_fitting(marriages, other, one, years)
}

// A search with no given names is one that the grids can answer.
pub proof fn surnames_are_enough(marriages: [Marriage], one: Sought, other: Sought, years: Years?) {
  require one.given.is_empty(), other.given.is_empty()
  claim every marriage in marriages {
    fits(marriage, one, other, years) == surnames_fit(marriage, one.surname, other.surname, years)
  }

  claim count_fitting(marriages, one, other, years)
    == count_by_surnames(marriages, one.surname, other.surname, years)
}

pub proof fn surnames_are_enough_after(
  marriages: [Marriage],
  asked: Sought,
  letter: Char,
  other: Sought,
  years: Years?,
) {
  require asked.given.is_empty(), other.given.is_empty()
  claim count_after(marriages, :surname, asked, letter, other, years)
    == count_by_surnames(marriages, "{asked.surname}{letter}", other.surname, years)
}

pub proof fn a_given_name_never_adds_a_marriage(
  marriage: Marriage,
  one: Sought,
  other: Sought,
  years: Years?,
) {
  claim if fits(marriage, one, other, years) {
    fits(marriage, Sought { ..one, given: "" }, other, years)
      and fits(marriage, one, Sought { ..other, given: "" }, years)
  }
}

// If nobody with that surname could have that given name, it's no help that their spouse has it.
pub proof fn a_given_name_stays_with_its_surname(
  marriage: Marriage,
  one: Sought,
  other: Sought,
  years: Years?,
) {
  require every partner in marriage.partners {
    not has_surname(partner, one.surname) or not may_have_given_name(partner, one.given)
  }

  claim not fits(marriage, one, other, years) and not fits(marriage, other, one, years)
}

// The register has `word` cut short. Whatever would have fitted the word still fits the partner.
pub proof fn cutting_a_word_short_loses_nobody(
  partner: Partner,
  cut: GivenKey,
  word: GivenKey,
  beginning: [u8],
) {
  require names.given_keys(partner.given_name).has(cut), cut.is_shortened, is_whole(cut.text)
  require word.text.size >= cut.text.size
  require word.text.bytes.starts_with(cut.text.bytes[..cut.text.size - 1])
  claim if word.text.bytes.starts_with(beginning) or is_short_for(word, beginning) {
    may_have_given_name(partner, beginning)
  }
}
