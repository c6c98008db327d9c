// What the grids can't answer, since it depends on given names. This visits each listed marriage.
part of index

// A partner's names, as ids in the dictionary and a place in the index's `given_keys`. Folding them
// again for each search would take seconds.
type Folded { surnames: List<Id>, given_name: Size }

fn Folded.new(partner: Partner, spellings: Spellings, given_names: Set<Text>) -> Folded {
  given_name = given_names.position(partner.given_name) else panic("a given name was left out")
  Folded { surnames: ids(partner, spellings), given_name }
}

fn distinct_given_names(marriages: [Marriage]) -> Set<Text> {
  var given_names = Set<Text>()
  for marriage in marriages {
    for partner in marriage.partners { given_names.add(partner.given_name) }
  }

  given_names
}

fn Index.is_couple(self, place: u32, one: Sought, other: Sought) -> Bool {
  [a, b] = @couples[place]
  @is_sought(a, one) and @is_sought(b, other) or @is_sought(b, one) and @is_sought(a, other)
}

fn Index.is_sought(self, partner: Folded, sought: Sought) -> Bool {
  given_keys = @given_keys[partner.given_name]
  (given_keys.is_empty() or given_keys.any(key => key.starts_with(sought.given)))
    and partner.surnames.any(id => @dictionary.key(id).starts_with(sought.surname))
}
