// What a built index holds, and the lemmas that both ways of searching it use.
part of index

spec fn spellings_match_keys(spellings: Spellings, dictionary: Dictionary) -> Bool {
  every surname, id in spellings {
    dictionary.entry(id) == names.key(surname).bytes and fit.is_whole(names.key(surname))
  }
}

spec fn are_spelled(marriages: [Marriage], spellings: Spellings) -> Bool {
  every marriage in marriages {
    is_spelled(marriage.partners[0], spellings) and is_spelled(marriage.partners[1], spellings)
  }
}

spec fn is_spelled(partner: Partner, spellings: Spellings) -> Bool {
  every surname in fit.surnames(partner) { spellings.has(surname) }
}

spec fn are_ids_of(ids: [Id], partner: Partner, spellings: Spellings) -> Bool {
  ids.size == fit.surnames(partner).size
    and every k, id in ids { spellings.get(fit.surnames(partner)[k]) == id }
}

spec fn have_ids(couples: [[Folded; 2]], marriages: [Marriage], spellings: Spellings) -> Bool {
  couples.size == marriages.size and every place, marriage in marriages {
    are_ids_of(couples[place][0].surnames, marriage.partners[0], spellings)
      and are_ids_of(couples[place][1].surnames, marriage.partners[1], spellings)
  }
}

spec fn Folded.has_keys_of(self, partner: Partner, given_keys: [List<GivenKey>]) -> Bool {
  @given_name < given_keys.size and given_keys[@given_name] == names.given_keys(partner.given_name)
}

spec fn have_given_keys(
  couples: [[Folded; 2]],
  marriages: [Marriage],
  given_keys: [List<GivenKey>],
) -> Bool {
  couples.size == marriages.size and every place, marriage in marriages {
    couples[place][0].has_keys_of(marriage.partners[0], given_keys)
      and couples[place][1].has_keys_of(marriage.partners[1], given_keys)
  }
}

spec fn has_id_in(partner: Partner, span: Span, spellings: Spellings) -> Bool {
  any surname in fit.surnames(partner) { spellings.get(surname) is some(id) and span.has(id) }
}

spec fn is_inside(marriage: Marriage, xs: Span, ys: Span, spellings: Spellings) -> Bool {
  [a, b] = marriage.partners
  has_id_in(a, xs, spellings) and has_id_in(b, ys, spellings)
    or has_id_in(b, xs, spellings) and has_id_in(a, ys, spellings)
}

// The spans follow one another from the first marriage to the last, and each has a single year.
spec fn are_years(spans: [Span], marriages: [Marriage]) -> Bool {
  (every i, span in spans {
    span.start == end_of(spans[..i]) and span.start < span.end <= marriages.size
  })
    and (every span in spans {
      every place in span.start..span.end { marriages[place].year == marriages[span.start].year }
    })
}

spec fn end_of(spans: [Span]) -> Int {
  if spans.last() is some(last) { last.end } else { 0 }
}

// The points count and list just the marriages from `start` to `end` that are in a rectangle.
spec fn stand_for(
  plus: [Point],
  minus: [Point],
  marriages: [Marriage],
  start: Int,
  end: Int,
  dictionary: Dictionary,
  spellings: Spellings,
) -> Bool {
  0 <= start <= end <= marriages.size
    and (every xs: Span, ys: Span {
      if dictionary.is_subtree(xs) and dictionary.is_subtree(ys) {
        count_inside(plus, xs, ys.start, ys.end) - count_inside(minus, xs, ys.start, ys.end)
          == marriages[start..end].count(marriage => is_inside(marriage, xs, ys, spellings))
      }
    })
    and every xs: Span, ys: Span, place: u32 {
      if dictionary.is_subtree(xs) and dictionary.is_subtree(ys) {
        has_label_inside(plus, xs, ys, place)
          == (start <= place < end and is_inside(marriages[place], xs, ys, spellings))
      }
    }
}

spec fn YearGrids.is_right(
  self,
  span: Span,
  marriages: [Marriage],
  dictionary: Dictionary,
  spellings: Spellings,
) -> Bool {
  opaque
  stand_for(@plus.points(), @minus.points(), marriages, span.start, span.end, dictionary, spellings)
}

spec fn YearSpan.has_one_year(self, marriages: [Marriage]) -> Bool {
  @span.end <= marriages.size
    and every place in @span.start..@span.end { marriages[place].year == @year }
}

// Where the marriages of the years from this one on start.
spec fn Index.start_of(self, i: Int) -> Int {
  claim 0 <= result <= @marriages.size

  if 0 <= i < @years.size { @years[i].span.start } else { @marriages.size }
}

proof fn order_is_ignored(a: [Point], b: [Point]) {
  require is_permutation(a, b)
  claim every xs: Span, ys: Span {
    count_inside(a, xs, ys.start, ys.end) == count_inside(b, xs, ys.start, ys.end)
  }

  claim every xs: Span, ys: Span, label: u32 {
    has_label_inside(a, xs, ys, label) == has_label_inside(b, xs, ys, label)
  }
}

proof fn ids_tell_spans(ids: [Id], partner: Partner, spellings: Spellings) {
  require are_ids_of(ids, partner, spellings)
  claim is_spelled(partner, spellings)
  claim every span: Span { has_any(span, ids) == has_id_in(partner, span, spellings) }
}

proof fn id_tells_name(index: Index, partner: Partner, span: Span, beginning: [u8]) {
  require is_spelled(partner, index.spellings), index.dictionary.is_span_of(span, beginning)
  claim has_id_in(partner, span, index.spellings) == fit.has_surname(partner, beginning)
}

proof fn size_is_count(
  places: [u32],
  marriages: [Marriage],
  one: Sought,
  other: Sought,
  years: Years?,
) {
  require marriages.size <= 1 << 32, every place in places { place < marriages.size }
  require every i in 0..places.size, j in 0..i { places[j] < places[i] }
  require every place, marriage in marriages {
    places.has(u32(place)) == fit.fits(marriage, one, other, years)
  }

  claim places.size == fit.count_fitting(marriages, one, other, years)
  decreases marriages.size

  if marriages.last() is some(last) {
    earlier = if fit.fits(last, one, other, years) { places[..places.size - 1] } else { places }

    size_is_count(earlier, marriages[..marriages.size - 1], one, other, years)
  }
}
