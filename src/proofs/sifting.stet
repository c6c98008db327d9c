// Why a partner's folded names give the same answers as the names in the register.
part of index

spec fn Index.stands_for(self, folded: Folded, partner: Partner) -> Bool {
  are_ids_of(folded.surnames, partner, @spellings) and folded.has_keys_of(partner, @given_keys)
}

proof fn couples_stand_for_partners(index: Index, place: u32, side: Side) {
  require place < index.marriages.size

  spec partner = index.marriages[place].partners[side]
  claim index.stands_for(index.couples[place][side], partner)
  claim is_spelled(partner, index.spellings)
}

spec fn Pattern.has_ids_from(self, dictionary: Dictionary) -> Bool {
  dictionary.is_span_of(@surnames, @sought.surname)
}

// The places are those before `end` whose marriages fit, in order.
spec fn lists_up_to(places: [u32], end: Int, marriages: [Marriage], query: Query) -> Bool {
  0 <= end <= marriages.size
    and (every i in 0..places.size, j in 0..i { places[j] < places[i] })
    and (every place in places { place < end })
    and every place in 0..end {
      (any listed in places { listed == place })
        == fit.fits(marriages[place], query.first, query.second, query.years)
    }
}

// Next letters

spec fn fits_any_next_letter(partner: Partner, part: Part, asked: Sought) -> Bool {
  part is :given_name and (fit.is_unknown(partner) or fit.is_shortened_from(partner, asked.given))
}

// One more letter only reaches the end of a shortened word if it's that word's own last letter.
proof fn shortened_word_goes_on(key: GivenKey, beginning: Text, letter: Char) {
  require fit.is_whole(key.text)
  claim if fit.is_short_for(key, beginning) { fit.is_short_for(key, "{beginning}{letter}") }
  claim if fit.is_short_for(key, "{beginning}{letter}") {
    fit.is_short_for(key, beginning) or begins(key.text, "{beginning}{letter}")
  }

  if fit.is_short_for(key, "{beginning}{letter}") and not fit.is_short_for(key, beginning) {
    prove begins(key.text, beginning)
    if next_letter(key.text, beginning) is some(next) { prove next == letter }
  }
}

// A partner is left by a letter just if they fit now, and have that letter or could have any.
proof fn one_letter_more(index: Index, place: u32, side: Side, part: Part, asked: Sought) {
  require place < index.marriages.size

  spec partner = index.marriages[place].partners[side]
  claim every letter: Char {
    fit.is_sought_after(partner, part, asked, letter)
      == (fit.is_sought(partner, asked)
        and (fit.has_next(partner, part, asked, letter)
          or fits_any_next_letter(partner, part, asked)))
  } by {
    prove every key in names.given_keys(partner.given_name) {
      (if fit.is_short_for(key, asked.given) { fit.is_short_for(key, "{asked.given}{letter}") })
        and if fit.is_short_for(key, "{asked.given}{letter}") {
          fit.is_short_for(key, asked.given) or begins(key.text, "{asked.given}{letter}")
        }
    } by {
      shortened_word_goes_on(key, asked.given, letter)
    }
  }
}

spec fn count_left(
  places: [u32],
  marriages: [Marriage],
  part: Part,
  asked: Sought,
  letter: Char,
  other: Sought,
) -> Int {
  places.count(place => {
    place < marriages.size and fit.fits_after(marriages[place], part, asked, letter, other, none)
  })
}

spec fn is_tally_of(
  tally: Tally,
  places: [u32],
  marriages: [Marriage],
  part: Part,
  asked: Sought,
  other: Sought,
) -> Bool {
  (every letter: Char {
    tally.left_by(letter) == count_left(places, marriages, part, asked, letter, other)
  })
    and every letter: Char {
      tally.offers(letter) == any place in places {
        place < marriages.size and fit.records(marriages[place], part, asked, letter, other, none)
      }
    }
}

// A letter only leaves marriages that are in the list, so counting there is counting them all.
proof fn the_list_is_enough(
  places: [u32],
  marriages: [Marriage],
  part: Part,
  asked: Sought,
  letter: Char,
  other: Sought,
  years: Years?,
) {
  require every i in 0..places.size, j in 0..i { places[j] < places[i] }
  require every place in places {
    place < marriages.size and fit.is_during(marriages[place].year, years)
  }

  require every place, marriage in marriages {
    if fit.fits_after(marriage, part, asked, letter, other, years) {
      any listed in places { listed == place }
    }
  }

  claim count_left(places, marriages, part, asked, letter, other)
    == fit.count_after(marriages, part, asked, letter, other, years)
  decreases marriages.size

  if marriages.size > 0 {
    last = marriages.size - 1
    earlier = if places.size > 0 and places[places.size - 1] == last {
      places[..places.size - 1]
    } else {
      places
    }

    the_list_is_enough(earlier, marriages[..last], part, asked, letter, other, years)
  }
}

// A letter never adds a marriage, and leaves each one that records it. Only a given name that's
// unknown or shortened lets it leave another.
proof fn letters_narrow(
  index: Index,
  part: Part,
  asked: Sought,
  letter: Char,
  other: Sought,
  years: Years?,
) {
  claim every place, marriage in index.marriages {
    (if fit.fits_after(marriage, part, asked, letter, other, years) {
      fit.fits(marriage, asked, other, years)
        and (part is :given_name or fit.records(marriage, part, asked, letter, other, years))
    })
      and if fit.records(marriage, part, asked, letter, other, years) {
        fit.fits_after(marriage, part, asked, letter, other, years)
      }
  } by {
    one_letter_more(index, u32(place), 0, part, asked)
  }
}

proof fn tally_tells_letter(
  index: Index,
  tally: Tally,
  places: [u32],
  part: Part,
  asked: Sought,
  letter: Char,
  other: Sought,
  years: Years?,
) {
  spec marriages = index.marriages

  require is_the_list(places, marriages, asked, other, years)
  require is_tally_of(tally, places, marriages, part, asked, other)

  claim tally.left_by(letter) == fit.count_after(marriages, part, asked, letter, other, years)
  claim tally.offers(letter) == fit.is_an_answer(marriages, part, asked, letter, other, years)

  letters_narrow(index, part, asked, letter, other, years)
  the_list_is_enough(places, marriages, part, asked, letter, other, years)
}

proof fn tally_has_all_answers(
  index: Index,
  tally: Tally,
  choices: [Choice],
  places: [u32],
  part: Part,
  asked: Sought,
  other: Sought,
  years: Years?,
) {
  spec marriages = index.marriages

  require is_the_list(places, marriages, asked, other, years)
  require is_tally_of(tally, places, marriages, part, asked, other)
  require every choice in choices {
    tally.offers(choice.letter) and choice.count == tally.left_by(choice.letter)
  }

  require every letter: Char {
    if tally.offers(letter) {
      any choice in choices { choice.letter == letter }
    }
  }

  claim are_all_answers(choices, marriages, part, asked, other, years)

  prove every letter: Char {
    tally.left_by(letter) == fit.count_after(marriages, part, asked, letter, other, years)
      and tally.offers(letter) == fit.is_an_answer(marriages, part, asked, letter, other, years)
  } by {
    tally_tells_letter(index, tally, places, part, asked, letter, other, years)
  }
}

// Every key has an end mark, so one that has a beginning which isn't whole goes on after it.
proof fn key_goes_on(key: Text, beginning: Text) {
  require fit.is_whole(key), not fit.is_whole(beginning), begins(key, beginning)
  claim any letter: Char { begins(key, "{beginning}{letter}") }

  prove next_letter(key, beginning) is some(letter) and begins(key, "{beginning}{letter}")
}

proof fn name_goes_on(index: Index, place: u32, side: Side, part: Part, asked: Sought) {
  require place < index.marriages.size, not fit.has_ended(asked, part)

  spec partner = index.marriages[place].partners[side]
  claim if fit.is_sought(partner, asked) {
    fits_any_next_letter(partner, part, asked)
      or any letter: Char { fit.has_next(partner, part, asked, letter) }
  }

  couples_stand_for_partners(index, place, side)
  if part is :surname {
    prove every surname in fit.surnames(partner) {
      if begins(names.key(surname), asked.surname) {
        any letter: Char { begins(names.key(surname), "{asked.surname}{letter}") }
      }
    } by {
      key_goes_on(names.key(surname), asked.surname)
    }
  } else if fit.is_sought(partner, asked) and not fits_any_next_letter(partner, part, asked) {
    keys = names.given_keys(partner.given_name)
    prove asked.given.is_empty() or any key in keys { begins(key.text, asked.given) }
    prove if asked.given.is_empty() { begins(keys[0].text, asked.given) }
    prove keys.find_where(key => begins(key.text, asked.given)) is not none
    if keys.find_where(key => begins(key.text, asked.given)) is some(k) {
      prove fit.is_whole(keys[k].text)
      prove next_letter(keys[k].text, asked.given) is some(letter)
        and fit.has_next(partner, part, asked, letter)
    }
  }
}

// The partner that's asked about either has a next letter, which is offered, or is left by any.
proof fn one_choice_leaves(
  index: Index,
  choices: [Choice],
  place: u32,
  side: Side,
  part: Part,
  asked: Sought,
  other: Sought,
  years: Years?,
) {
  require place < index.marriages.size, not fit.has_ended(asked, part)
  require are_all_answers(choices, index.marriages, part, asked, other, years)
  require part is :surname or not choices.is_empty()

  spec marriage = index.marriages[place]

  require fit.is_during(marriage.year, years), fit.is_sought(marriage.partners[side], asked)
  require fit.is_sought(marriage.partners[1 - side], other)

  claim any choice in choices {
    fit.fits_after(marriage, part, asked, choice.letter, other, years)
  }

  name_goes_on(index, place, side, part, asked)
  one_letter_more(index, place, 0, part, asked)
  one_letter_more(index, place, 1, part, asked)
}

proof fn answers_lose_nobody(
  index: Index,
  choices: [Choice],
  part: Part,
  asked: Sought,
  other: Sought,
  years: Years?,
) {
  spec marriages = index.marriages

  require are_all_answers(choices, marriages, part, asked, other, years)
  require not fit.has_ended(asked, part)

  claim if part is :surname or not choices.is_empty() {
    lose_nobody(choices, marriages, part, asked, other, years)
  }

  prove every place, marriage in marriages {
    if fit.fits(marriage, asked, other, years) and (part is :surname or not choices.is_empty()) {
      any choice in choices {
        fit.fits_after(marriage, part, asked, choice.letter, other, years)
      }
    }
  } by {
    if fit.is_sought(marriage.partners[0], asked) and fit.is_sought(marriage.partners[1], other) {
      one_choice_leaves(index, choices, u32(place), 0, part, asked, other, years)
    } else {
      one_choice_leaves(index, choices, u32(place), 1, part, asked, other, years)
    }
  }
}
