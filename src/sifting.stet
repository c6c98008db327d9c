// What the grids can't answer, such as what depends on given names. This visits marriages in turn.
part of index

// A partner that's sought, and the ids that fit the surname's beginning. Comparing ids saves
// fetching each surname from the dictionary.
type Pattern { sought: read Sought, surnames: Span }

fn Index.pattern(self, sought: Sought) -> Pattern {
  claim identical(result.sought, sought) and result.has_ids_from(@dictionary)

  Pattern { sought, surnames: @dictionary.starting_with(sought.surname) }
}

// Returns the places in `marriages` of those that fit, by trying each one from the query's years.
// Sifting what the grids list would be quicker for a rare surname, but far slower for none.
pub fn Index.sift(self, query: Query) -> List<u32> {
  claim is_the_list(result, @marriages, query.first, query.second, query.years)

  (one, other) = (@pattern(query.first), @pattern(query.second))
  var places = List<u32>()
  for i, each in @years {
    invariant lists_up_to(places, @start_of(i), @marriages, query)

    if not is_in(each.year, query.years) { continue }
    for place in each.span.start..each.span.end {
      invariant lists_up_to(places, place, @marriages, query)

      if @is_couple(u32(place), one, other) { places.push(u32(place)) }
    }
  }

  proof size_is_count(places, @marriages, query.first, query.second, query.years)
  places
}

fn Index.is_couple(self, place: u32, one: Pattern, other: Pattern) -> Bool {
  proved require place < @marriages.size
    and one.has_ids_from(@dictionary)
    and other.has_ids_from(@dictionary)
  claim result == fit.fits(@marriages[place], one.sought, other.sought, none)

  @is_sought(place, 0, one) and @is_sought(place, 1, other)
    or @is_sought(place, 1, one) and @is_sought(place, 0, other)
}

// Which of a marriage's two partners is meant.
type Side = Int where 0 <= it <= 1

// A call would cost about as much as the work, and this runs up to four times for each marriage.
inline fn Index.is_sought(self, place: u32, side: Side, pattern: Pattern) -> Bool {
  proved require place < @marriages.size and pattern.has_ids_from(@dictionary)
  claim result == fit.is_sought(@marriages[place].partners[side], pattern.sought)

  partner = @couples[place][side]
  spec person = @marriages[place].partners[side]
  proof {
    couples_stand_for_partners(self, place, side)
    ids_tell_spans(partner.surnames, person, @spellings)
    id_tells_name(self, person, pattern.surnames, pattern.sought.surname)
  }

  given_keys = @given_keys[partner.given_name]
  given = pattern.sought.given
  prove given_keys.any(key => key.text.starts_with(given)) == fit.has_given_name(person, given)
  prove given_keys.any(key => fit.is_short_for(key, given)) == fit.is_shortened_from(person, given)
  partner.surnames.any(id => pattern.surnames.start <= id < pattern.surnames.end)
    and (given_keys.is_empty()
      or given_keys.any(key => key.text.starts_with(given) or key.is_short_for(given)))
}

// Returns the letters that can come next in one of the names of `asked`. `places` is the list of
// the marriages that fit it and `other`. Only the claims read `_years`.
pub fn Index.tally_letters(
  self,
  places: [u32],
  part: Part,
  asked: Sought,
  other: Sought,
  _years: Years?,
) -> List<Choice> {
  proved require is_the_list(places, @marriages, asked, other, _years)
  claim if fit.has_ended(asked, part) {
    result.is_empty()
  } else {
    are_all_answers(result, @marriages, part, asked, other, _years)
      and (part is :given_name and result.is_empty()
        or lose_nobody(result, @marriages, part, asked, other, _years))
  }

  if names.is_whole(asked.beginning(part)) { return [] }
  (asked_pattern, other_pattern) = (@pattern(asked), @pattern(other))
  var tally = Tally.new(), letters = List<Char>()
  for i, place in places {
    // The tally has the letters and the counts of the marriages so far.
    invariant is_tally_of(tally, places[..i], @marriages, part, asked, other)

    letters.clear()
    is_unknown = @couple_letters(place, part, asked_pattern, other_pattern, edit letters)
    if is_unknown { tally.add_unknown(letters) } else { tally.add(letters) }
  }

  choices = tally.choices()
  proof {
    tally_has_all_answers(self, tally, choices, places, part, asked, other, _years)
    answers_lose_nobody(self, choices, part, asked, other, _years)
  }

  choices
}

// Adds the next letters of whichever partners could be `asked`, and returns whether the rest of
// that name is unknown for one of them.
fn Index.couple_letters(
  self,
  place: u32,
  part: Part,
  asked: Pattern,
  other: Pattern,
  edit letters: List<Char>,
) -> Bool {
  proved require place < @marriages.size
    and asked.has_ids_from(@dictionary)
    and other.has_ids_from(@dictionary)
  proved require letters.is_empty()
  spec marriage = @marriages[place]
  claim every letter: Char {
    letters.has(letter) == fit.records(marriage, part, asked.sought, letter, other.sought, none)
  }

  claim every letter: Char {
    (result or letters.has(letter))
      == fit.fits_after(marriage, part, asked.sought, letter, other.sought, none)
  }

  may_be_first = @is_sought(place, 0, asked) and @is_sought(place, 1, other)
  may_be_second = @is_sought(place, 1, asked) and @is_sought(place, 0, other)
  if may_be_first { @partner_letters(place, 0, part, asked.sought, edit letters) }
  if may_be_second { @partner_letters(place, 1, part, asked.sought, edit letters) }
  proof {
    one_letter_more(self, place, 0, part, asked.sought)
    one_letter_more(self, place, 1, part, asked.sought)
  }

  may_be_first and @is_rest_unknown(place, 0, part, asked.sought)
    or may_be_second and @is_rest_unknown(place, 1, part, asked.sought)
}

// Any letter could come next, since the given name is unknown or was shortened before that letter.
fn Index.is_rest_unknown(self, place: u32, side: Side, part: Part, asked: Sought) -> Bool {
  proved require place < @marriages.size
  claim result == fits_any_next_letter(@marriages[place].partners[side], part, asked)

  if part is :surname { return false }
  keys = @given_keys[@couples[place][side].given_name]
  keys.is_empty() or keys.any(key => key.is_short_for(asked.given))
}

fn Index.partner_letters(
  self,
  place: u32,
  side: Side,
  part: Part,
  asked: Sought,
  edit letters: List<Char>,
) {
  proved require place < @marriages.size
  spec person = @marriages[place].partners[side]
  claim every letter: Char {
    letters.has(letter) == ((old letters).has(letter) or fit.has_next(person, part, asked, letter))
  }

  proof couples_stand_for_partners(self, place, side)
  partner = @couples[place][side]
  match part {
    :surname => for i, id in partner.surnames {
      invariant every letter: Char {
        letters.has(letter)
          == ((old letters).has(letter) or any k in 0..i {
            begins(names.key(fit.surnames(person)[k]), "{asked.surname}{letter}")
          })
      }

      add_next_letter(@dictionary.key(id), asked.surname, edit letters)
    }
    :given_name => for i, key in @given_keys[partner.given_name] {
      invariant every letter: Char {
        letters.has(letter)
          == ((old letters).has(letter) or any k in 0..i {
            begins(@given_keys[partner.given_name][k].text, "{asked.given}{letter}")
          })
      }

      add_next_letter(key.text, asked.given, edit letters)
    }
  }
}

fn add_next_letter(key: Str, beginning: Str, edit letters: List<Char>) {
  claim every letter: Char {
    letters.has(letter) == ((old letters).has(letter) or begins(key, "{beginning}{letter}"))
  }

  if key.starts_with(beginning) and next_letter(key, beginning) is some(letter) {
    letters.push_unique(letter)
  }
}
