// What the grids can't answer, since it depends on given names. This visits marriages in turn.
part of index

// A partner's names, as ids in the dictionary and a place in the index's `given_keys`. Folding them
// again for each search would take seconds.
type Folded { surnames: List<Id>, given_name: Size }

fn Folded.new(partner: Partner, spellings: Spellings, given_names: Set<Text>) -> Folded {
  given_name = given_names.position(partner.given_name) else panic("a given name was left out")
  Folded { surnames: ids(partner, spellings), given_name }
}

fn distinct_given_names(marriages: [Marriage]) -> Set<Text> {
  var given_names = Set<Text>()
  for marriage in marriages {
    for partner in marriage.partners { given_names.add(partner.given_name) }
  }

  given_names
}

// A partner that's sought, and the ids that fit the surname's beginning. Comparing ids saves
// fetching each surname from the dictionary.
type Pattern { sought: read Sought, surnames: Span }

fn Index.pattern(self, sought: Sought) -> Pattern {
  Pattern { sought, surnames: @dictionary.starting_with(sought.surname) }
}

// Returns the places in `marriages` of those that fit, by trying each one from the query's years.
// Sifting what the grids list would be quicker for a rare surname, but far slower for none.
pub fn Index.sift(self, query: Query) -> List<u32> {
  (one, other) = (@pattern(query.first), @pattern(query.second))
  var places = List<u32>()
  for grids in @years {
    if not is_in(grids.year, query.years) { continue }
    for place in grids.span.start..grids.span.end {
      if @is_couple(u32(place), one, other) { places.push(u32(place)) }
    }
  }

  places
}

fn Index.is_couple(self, place: u32, one: Pattern, other: Pattern) -> Bool {
  [a, b] = @couples[place]
  @is_sought(a, one) and @is_sought(b, other) or @is_sought(b, one) and @is_sought(a, other)
}

fn Index.is_sought(self, partner: Folded, pattern: Pattern) -> Bool {
  given_keys = @given_keys[partner.given_name]
  partner.surnames.any(id => pattern.surnames.start <= id < pattern.surnames.end)
    and (given_keys.is_empty() or given_keys.any(key => key.starts_with(pattern.sought.given)))
}

// Returns the letters that can come next in one of the names of `asked`. `places` is the list of
// the marriages that fit it and `other`.
pub fn Index.tally_letters(
  self,
  places: [u32],
  part: Part,
  asked: Sought,
  other: Sought,
) -> List<Choice> {
  (asked_pattern, other_pattern) = (@pattern(asked), @pattern(other))
  var tally = Tally.new(), letters = List<Char>()
  for place in places {
    letters.clear()
    is_unknown = @couple_letters(place, part, asked_pattern, other_pattern, edit letters)
    if is_unknown { tally.add_unknown(letters) } else { tally.add(letters) }
  }

  tally.choices()
}

// Adds the next letters of whichever partners could be `asked`, and returns whether the name of
// one of them is unknown.
fn Index.couple_letters(
  self,
  place: u32,
  part: Part,
  asked: Pattern,
  other: Pattern,
  edit letters: List<Char>,
) -> Bool {
  [a, b] = @couples[place]
  may_be_a = @is_sought(a, asked) and @is_sought(b, other)
  may_be_b = @is_sought(b, asked) and @is_sought(a, other)
  if may_be_a { @partner_letters(a, part, asked.sought, edit letters) }
  if may_be_b { @partner_letters(b, part, asked.sought, edit letters) }
  may_be_a and @is_unknown(a, part) or may_be_b and @is_unknown(b, part)
}

fn Index.is_unknown(self, partner: Folded, part: Part) -> Bool {
  part is :given_name and @given_keys[partner.given_name].is_empty()
}

fn Index.partner_letters(
  self,
  partner: Folded,
  part: Part,
  asked: Sought,
  edit letters: List<Char>,
) {
  match part {
    :surname => for id in partner.surnames {
      add_next_letter(@dictionary.key(id), asked.surname, edit letters)
    }
    :given_name => for key in @given_keys[partner.given_name] {
      add_next_letter(key, asked.given, edit letters)
    }
  }
}

fn add_next_letter(key: Str, beginning: Str, edit letters: List<Char>) {
  if key.starts_with(beginning) and next_letter(key, beginning) is some(letter) {
    letters.push(letter)
  }
}
