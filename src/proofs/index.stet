// Why a marriage fits two beginnings just when it's in their rectangle.
part of index

spec fn are_right(spellings: Spellings, dictionary: Dictionary) -> Bool {
  every surname, id in spellings {
    dictionary.entry(id) == names.key(surname).bytes and fit.is_whole(names.key(surname))
  }
}

spec fn are_spelled(marriages: [Marriage], spellings: Spellings) -> Bool {
  every marriage in marriages {
    is_spelled(marriage.partners[0], spellings) and is_spelled(marriage.partners[1], spellings)
  }
}

spec fn is_spelled(partner: Partner, spellings: Spellings) -> Bool {
  every surname in fit.surnames(partner) { spellings.has(surname) }
}

spec fn has_id_in(partner: Partner, span: Span, spellings: Spellings) -> Bool {
  any surname in fit.surnames(partner) { spellings.get(surname) is some(id) and span.has(id) }
}

spec fn is_inside(marriage: Marriage, xs: Span, ys: Span, spellings: Spellings) -> Bool {
  [a, b] = marriage.partners
  has_id_in(a, xs, spellings) and has_id_in(b, ys, spellings)
    or has_id_in(b, xs, spellings) and has_id_in(a, ys, spellings)
}

// The spans follow one another from the first marriage to the last, and each has a single year.
spec fn are_years(spans: [Span], marriages: [Marriage]) -> Bool {
  (every i, span in spans {
    span.start == end_of(spans[..i]) and span.start < span.end <= marriages.size
  })
    and (every span in spans {
      every place in span.start..span.end { marriages[place].year == marriages[span.start].year }
    })
}

spec fn end_of(spans: [Span]) -> Int {
  if spans.last() is some(last) { last.end } else { 0 }
}

// The points count and list just the marriages from `start` to `end` that are in a rectangle.
spec fn stand_for(
  plus: [Point],
  minus: [Point],
  marriages: [Marriage],
  start: Int,
  end: Int,
  dictionary: Dictionary,
  spellings: Spellings,
) -> Bool {
  0 <= start <= end <= marriages.size
    and (every xs: Span, ys: Span {
      if dictionary.is_subtree(xs) and dictionary.is_subtree(ys) {
        count_inside(plus, xs, ys.start, ys.end) - count_inside(minus, xs, ys.start, ys.end)
          == marriages[start..end].count(marriage => is_inside(marriage, xs, ys, spellings))
      }
    })
    and every xs: Span, ys: Span, place: u32 {
      if dictionary.is_subtree(xs) and dictionary.is_subtree(ys) {
        has_label_inside(plus, xs, ys, place)
          == (start <= place < end and is_inside(marriages[place], xs, ys, spellings))
      }
    }
}

spec fn YearGrids.is_right(
  self,
  marriages: [Marriage],
  dictionary: Dictionary,
  spellings: Spellings,
) -> Bool {
  opaque
  stand_for(
    @plus.points(),
    @minus.points(),
    marriages,
    @span.start,
    @span.end,
    dictionary,
    spellings,
  ) and @has_one_year(marriages)
}

spec fn YearGrids.has_one_year(self, marriages: [Marriage]) -> Bool {
  @span.end <= marriages.size
    and every place in @span.start..@span.end { marriages[place].year == @year }
}

// Where the marriages of the years from this one on start.
spec fn Index.start_of(self, i: Int) -> Int {
  claim 0 <= result <= @marriages.size

  if 0 <= i < @years.size { @years[i].span.start } else { @marriages.size }
}

spec fn Index.is_found(self, marriage: Marriage, xs: Span, ys: Span, years: Years?) -> Bool {
  fit.is_during(marriage.year, years) and is_inside(marriage, xs, ys, @spellings)
}

spec fn Index.count_found(self, end: Int, xs: Span, ys: Span, years: Years?) -> Int {
  require 0 <= end <= @marriages.size

  @marriages[..end].count(marriage => @is_found(marriage, xs, ys, years))
}

proof fn order_is_ignored(a: [Point], b: [Point]) {
  require is_permutation(a, b)
  claim every xs: Span, ys: Span {
    count_inside(a, xs, ys.start, ys.end) == count_inside(b, xs, ys.start, ys.end)
  }

  claim every xs: Span, ys: Span, label: u32 {
    has_label_inside(a, xs, ys, label) == has_label_inside(b, xs, ys, label)
  }
}

proof fn one_more_year(index: Index, i: Int, xs: Span, ys: Span, years: Years?) {
  require index.has_grids,
    0 <= i < index.years.size,
    index.dictionary.is_subtree(xs),
    index.dictionary.is_subtree(ys)

  spec grids = index.years[i]
  claim index.count_found(index.start_of(i + 1), xs, ys, years)
    == index.count_found(index.start_of(i), xs, ys, years)
      + if fit.is_during(grids.year, years) {
        count_inside(grids.plus.points(), xs, ys.start, ys.end)
          - count_inside(grids.minus.points(), xs, ys.start, ys.end)
      } else {
        0
      }

  claim every place: u32 {
    (fit.is_during(grids.year, years) and has_label_inside(grids.plus.points(), xs, ys, place))
      == (index.start_of(i) <= place < index.start_of(i + 1)
        and index.is_found(index.marriages[place], xs, ys, years))
  }

  claim index.start_of(i) <= index.start_of(i + 1)

  unfold grids.is_right(index.marriages, index.dictionary, index.spellings)
  of_year = index.marriages[grids.span.start..grids.span.end]
  prove index.marriages[..grids.span.end] == index.marriages[..grids.span.start] + of_year
  prove of_year.count(marriage => index.is_found(marriage, xs, ys, years))
    == if fit.is_during(grids.year, years) {
      of_year.count(marriage => is_inside(marriage, xs, ys, index.spellings))
    } else {
      0
    }
}

proof fn id_tells_name(index: Index, partner: Partner, span: Span, beginning: [u8]) {
  require is_spelled(partner, index.spellings), index.dictionary.is_span_of(span, beginning)
  claim has_id_in(partner, span, index.spellings) == fit.has_surname(partner, beginning)
}

proof fn found_means_fits(index: Index, xs: Span, ys: Span, one: [u8], other: [u8], years: Years?) {
  require index.dictionary.is_span_of(xs, one), index.dictionary.is_span_of(ys, other)
  claim every marriage in index.marriages {
    index.is_found(marriage, xs, ys, years) == fit.surnames_fit(marriage, one, other, years)
  } by {
    id_tells_name(index, marriage.partners[0], xs, one)
  }

  claim index.count_found(index.marriages.size, xs, ys, years)
    == fit.count_by_surnames(index.marriages, one, other, years)
}

spec fn band_at(edges: [Size], i: Int) -> Span {
  require 0 <= i < edges.size - 1, edges[i] <= edges[i + 1]

  Span { start: edges[i], end: edges[i + 1] }
}

proof fn size_is_count(
  places: [u32],
  marriages: [Marriage],
  one: Sought,
  other: Sought,
  years: Years?,
) {
  require marriages.size <= 1 << 32, every place in places { place < marriages.size }
  require every i in 0..places.size, j in 0..i { places[j] < places[i] }
  require every place, marriage in marriages {
    places.has(u32(place)) == fit.fits(marriage, one, other, years)
  }

  claim places.size == fit.count_fitting(marriages, one, other, years)
  decreases marriages.size

  if marriages.last() is some(last) {
    earlier = if fit.fits(last, one, other, years) { places[..places.size - 1] } else { places }

    size_is_count(earlier, marriages[..marriages.size - 1], one, other, years)
  }
}

// Next letters

// Every entry that goes on after the beginning has its next letter among the branches.
spec fn Index.has_all_branches(self, branches: [Branch], beginning: Str) -> Bool {
  (every branch in branches {
    @dictionary.is_span_of(branch.ids, "{beginning}{branch.letter}")
  })
    and every id: Id {
      if @dictionary.entry(id) is some(entry)
          and begins(entry, beginning)
          and entry != beginning.bytes {
        any branch in branches { branch.ids.has(id) }
      }
    }
}

proof fn key_has_a_branch(index: Index, branches: [Branch], beginning: Str, surname: Text) {
  require index.has_all_branches(branches, beginning), not fit.is_whole(beginning)
  require index.spellings.has(surname), begins(names.key(surname), beginning)
  claim any branch in branches { begins(names.key(surname), "{beginning}{branch.letter}") }
}

proof fn name_has_a_branch(index: Index, branches: [Branch], beginning: Str, partner: Partner) {
  require index.has_all_branches(branches, beginning), not fit.is_whole(beginning)
  require is_spelled(partner, index.spellings)
  claim if fit.has_surname(partner, beginning) {
    any branch in branches { fit.has_surname(partner, "{beginning}{branch.letter}") }
  }

  claim every letter: Char {
    if fit.has_surname(partner, "{beginning}{letter}") {
      any branch in branches { branch.letter == letter }
    }
  } by {
    prove every surname in fit.surnames(partner) {
      if begins(names.key(surname), "{beginning}{letter}") {
        any branch in branches { branch.letter == letter }
      }
    } by {
      prove every branch in branches {
        if begins(names.key(surname), "{beginning}{branch.letter}") { branch.letter == letter }
      } by {
        one_next_letter(names.key(surname), beginning, letter, branch.letter)
      }
    }
  }

  prove every surname in fit.surnames(partner) {
    if begins(names.key(surname), beginning) {
      any branch in branches { begins(names.key(surname), "{beginning}{branch.letter}") }
    }
  } by {
    key_has_a_branch(index, branches, beginning, surname)
  }
}

proof fn branches_are_enough(
  index: Index,
  branches: [Branch],
  choices: [Choice],
  asked: Sought,
  other: Sought,
  years: Years?,
) {
  spec marriages = index.marriages

  require index.has_all_branches(branches, asked.surname), not fit.is_whole(asked.surname)
  require asked.given.is_empty(), other.given.is_empty()
  require every branch in branches {
    if fit.count_after(marriages, :surname, asked, branch.letter, other, years) > 0 {
      any choice in choices { choice.letter == branch.letter }
    }
  }

  claim lose_nobody(choices, marriages, :surname, asked, other, years)
  claim every letter: Char {
    if fit.count_after(marriages, :surname, asked, letter, other, years) > 0 {
      any choice in choices { choice.letter == letter }
    }
  }

  prove every marriage in marriages {
    (if fit.fits(marriage, asked, other, years) {
      any branch in branches {
        fit.fits_after(marriage, :surname, asked, branch.letter, other, years)
      }
    })
      and every letter: Char {
        if fit.fits_after(marriage, :surname, asked, letter, other, years) {
          any branch in branches { branch.letter == letter }
        }
      }
  } by {
    name_has_a_branch(index, branches, asked.surname, marriage.partners[0])
    name_has_a_branch(index, branches, asked.surname, marriage.partners[1])
  }

  // A branch that leaves a marriage has a count above 0, so it's among the choices.
  prove every marriage in marriages {
    every branch in branches {
      if fit.fits_after(marriage, :surname, asked, branch.letter, other, years) {
        any choice in choices { choice.letter == branch.letter }
      }
    }
  }
}
