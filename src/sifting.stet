// What the grids can't answer, since it depends on given names. This visits each listed marriage.
part of index

// A partner's names, as ids in the dictionary and a place in the index's `given_keys`. Folding them
// again for each search would take seconds.
type Folded { surnames: List<Id>, given_name: Size }

fn Folded.new(partner: Partner, spellings: Spellings, given_names: Set<Text>) -> Folded {
  given_name = given_names.position(partner.given_name) else panic("a given name was left out")
  Folded { surnames: ids(partner, spellings), given_name }
}

fn distinct_given_names(marriages: [Marriage]) -> Set<Text> {
  var given_names = Set<Text>()
  for marriage in marriages {
    for partner in marriage.partners { given_names.add(partner.given_name) }
  }

  given_names
}

fn Index.is_couple(self, place: u32, one: Sought, other: Sought) -> Bool {
  [a, b] = @couples[place]
  @is_sought(a, one) and @is_sought(b, other) or @is_sought(b, one) and @is_sought(a, other)
}

fn Index.is_sought(self, partner: Folded, sought: Sought) -> Bool {
  given_keys = @given_keys[partner.given_name]
  (given_keys.is_empty() or given_keys.any(key => key.starts_with(sought.given)))
    and partner.surnames.any(id => @dictionary.key(id).starts_with(sought.surname))
}

// Returns the letters that can come next in the surname of `asked`. `places` is the list of the
// marriages that fit it and `other`.
pub fn Index.tally_letters(self, places: [u32], asked: Sought, other: Sought) -> List<Choice> {
  var tally = Tally.new(), letters = List<Char>()
  for place in places {
    [a, b] = @couples[place]
    letters.clear()
    if @is_sought(a, asked) and @is_sought(b, other) { @add_next_letters(a, asked, edit letters) }
    if @is_sought(b, asked) and @is_sought(a, other) { @add_next_letters(b, asked, edit letters) }
    tally.add(letters)
  }

  tally.choices()
}

fn Index.add_next_letters(self, partner: Folded, asked: Sought, edit letters: List<Char>) {
  for id in partner.surnames {
    add_next_letter(@dictionary.key(id), asked.surname, edit letters)
  }
}

fn add_next_letter(key: Str, beginning: Str, edit letters: List<Char>) {
  if key.starts_with(beginning) and next_letter(key, beginning) is some(letter) {
    letters.push(letter)
  }
}
