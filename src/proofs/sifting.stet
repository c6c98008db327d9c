// Why a partner's folded names give the same answers as the names in the register.
part of index

spec fn are_ids_of(ids: [Id], partner: Partner, spellings: Spellings) -> Bool {
  ids.size == fit.surnames(partner).size
    and every k, id in ids { spellings.get(fit.surnames(partner)[k]) == id }
}

spec fn have_ids(couples: [[Folded; 2]], marriages: [Marriage], spellings: Spellings) -> Bool {
  couples.size == marriages.size and every place, marriage in marriages {
    are_ids_of(couples[place][0].surnames, marriage.partners[0], spellings)
      and are_ids_of(couples[place][1].surnames, marriage.partners[1], spellings)
  }
}

spec fn Folded.has_keys_of(self, partner: Partner, given_keys: [List<Text>]) -> Bool {
  @given_name < given_keys.size and given_keys[@given_name] == names.given_keys(partner.given_name)
}

spec fn have_given_keys(
  couples: [[Folded; 2]],
  marriages: [Marriage],
  given_keys: [List<Text>],
) -> Bool {
  couples.size == marriages.size and every place, marriage in marriages {
    couples[place][0].has_keys_of(marriage.partners[0], given_keys)
      and couples[place][1].has_keys_of(marriage.partners[1], given_keys)
  }
}

spec fn Index.stands_for(self, folded: Folded, partner: Partner) -> Bool {
  are_ids_of(folded.surnames, partner, @spellings) and folded.has_keys_of(partner, @given_keys)
}

spec fn Index.is_right(self, pattern: Pattern) -> Bool {
  @dictionary.is_span_of(pattern.surnames, pattern.sought.surname)
}

proof fn ids_tell_spans(ids: [Id], partner: Partner, spellings: Spellings) {
  require are_ids_of(ids, partner, spellings)
  claim is_spelled(partner, spellings)
  claim every span: Span { has_any(span, ids) == has_id_in(partner, span, spellings) }
}

// The places are those before `end` whose marriages fit, in order.
spec fn lists_up_to(places: [u32], end: Int, marriages: [Marriage], query: Query) -> Bool {
  0 <= end <= marriages.size
    and (every i in 0..places.size, j in 0..i { places[j] < places[i] })
    and (every place in places { place < end })
    and every place in 0..end {
      (any listed in places { listed == place })
        == fit.fits(marriages[place], query.first, query.second, query.years)
    }
}

proof fn one_more_place(
  before: [u32],
  after: [u32],
  place: u32,
  marriages: [Marriage],
  query: Query,
) {
  require place < marriages.size, lists_up_to(before, place, marriages, query)
  require after
    == if fit.fits(marriages[place], query.first, query.second, query.years) {
      before + [place]
    } else {
      before
    }

  claim lists_up_to(after, place + 1, marriages, query)
}
