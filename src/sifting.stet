// What the grids can't answer, since it depends on given names. This visits each listed marriage.
part of index

// A partner's names, as ids in the dictionary and a place in the index's `given_keys`. Folding them
// again for each search would take seconds.
type Folded { surnames: List<Id>, given_name: Size }

fn Folded.new(partner: Partner, spellings: Spellings, given_names: Set<Text>) -> Folded {
  given_name = given_names.position(partner.given_name) else panic("a given name was left out")
  Folded { surnames: ids(partner, spellings), given_name }
}

fn distinct_given_names(marriages: [Marriage]) -> Set<Text> {
  var given_names = Set<Text>()
  for marriage in marriages {
    for partner in marriage.partners { given_names.add(partner.given_name) }
  }

  given_names
}

fn Index.is_couple(self, place: u32, one: Sought, other: Sought) -> Bool {
  [a, b] = @couples[place]
  @is_sought(a, one) and @is_sought(b, other) or @is_sought(b, one) and @is_sought(a, other)
}

fn Index.is_sought(self, partner: Folded, sought: Sought) -> Bool {
  given_keys = @given_keys[partner.given_name]
  (given_keys.is_empty() or given_keys.any(key => key.starts_with(sought.given)))
    and partner.surnames.any(id => @dictionary.key(id).starts_with(sought.surname))
}

// Returns the letters that can come next in one of the names of `asked`. `places` is the list of
// the marriages that fit it and `other`.
pub fn Index.tally_letters(
  self,
  places: [u32],
  part: Part,
  asked: Sought,
  other: Sought,
) -> List<Choice> {
  var tally = Tally.new(), letters = List<Char>()
  for place in places {
    letters.clear()
    is_unknown = @couple_letters(place, part, asked, other, edit letters)
    if is_unknown { tally.add_unknown(letters) } else { tally.add(letters) }
  }

  tally.choices()
}

// Adds the next letters of whichever partners could be `asked`, and returns whether the name of
// one of them is unknown.
fn Index.couple_letters(
  self,
  place: u32,
  part: Part,
  asked: Sought,
  other: Sought,
  edit letters: List<Char>,
) -> Bool {
  [a, b] = @couples[place]
  may_be_a = @is_sought(a, asked) and @is_sought(b, other)
  may_be_b = @is_sought(b, asked) and @is_sought(a, other)
  if may_be_a { @partner_letters(a, part, asked, edit letters) }
  if may_be_b { @partner_letters(b, part, asked, edit letters) }
  may_be_a and @is_unknown(a, part) or may_be_b and @is_unknown(b, part)
}

fn Index.is_unknown(self, partner: Folded, part: Part) -> Bool {
  part is :given_name and @given_keys[partner.given_name].is_empty()
}

fn Index.partner_letters(
  self,
  partner: Folded,
  part: Part,
  asked: Sought,
  edit letters: List<Char>,
) {
  match part {
    :surname => for id in partner.surnames {
      add_next_letter(@dictionary.key(id), asked.surname, edit letters)
    }
    :given_name => for key in @given_keys[partner.given_name] {
      add_next_letter(key, asked.given, edit letters)
    }
  }
}

fn add_next_letter(key: Str, beginning: Str, edit letters: List<Char>) {
  if key.starts_with(beginning) and next_letter(key, beginning) is some(letter) {
    letters.push(letter)
  }
}
