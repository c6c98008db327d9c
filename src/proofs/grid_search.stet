// Why a marriage fits two beginnings just when it's in their rectangle.
part of index

spec fn Index.is_found(self, marriage: Marriage, xs: Span, ys: Span, years: Years?) -> Bool {
  fit.is_during(marriage.year, years) and is_inside(marriage, xs, ys, @spellings)
}

spec fn Index.count_found(self, end: Int, xs: Span, ys: Span, years: Years?) -> Int {
  require 0 <= end <= @marriages.size

  @marriages[..end].count(marriage => @is_found(marriage, xs, ys, years))
}

proof fn one_more_year(index: Index, i: Int, xs: Span, ys: Span, years: Years?) {
  require index.has_grids(),
    0 <= i < index.years.size,
    index.dictionary.is_subtree(xs),
    index.dictionary.is_subtree(ys)

  spec grids = index.year_grids()[i]
  spec year = index.years[i].year
  claim index.count_found(index.start_of(i + 1), xs, ys, years)
    == index.count_found(index.start_of(i), xs, ys, years)
      + if fit.is_during(year, years) {
        count_inside(grids.plus.points(), xs, ys.start, ys.end)
          - count_inside(grids.minus.points(), xs, ys.start, ys.end)
      } else {
        0
      }

  claim every place: u32 {
    (fit.is_during(year, years) and has_label_inside(grids.plus.points(), xs, ys, place))
      == (index.start_of(i) <= place < index.start_of(i + 1)
        and index.is_found(index.marriages[place], xs, ys, years))
  }

  claim index.start_of(i) <= index.start_of(i + 1)

  span = index.years[i].span
  unfold grids.is_right(span, index.marriages, index.dictionary, index.spellings)
  of_year = index.marriages[span.start..span.end]

  // The count splits into the earlier years' and this one's.
  prove index.marriages[..span.end] == index.marriages[..span.start] + of_year
  prove of_year.count(marriage => index.is_found(marriage, xs, ys, years))
    == if fit.is_during(year, years) {
      of_year.count(marriage => is_inside(marriage, xs, ys, index.spellings))
    } else {
      0
    }
}

proof fn found_means_fits(index: Index, xs: Span, ys: Span, one: [u8], other: [u8], years: Years?) {
  require index.dictionary.is_span_of(xs, one), index.dictionary.is_span_of(ys, other)
  claim every marriage in index.marriages {
    index.is_found(marriage, xs, ys, years) == fit.surnames_fit(marriage, one, other, years)
  } by {
    id_tells_name(index, marriage.partners[0], xs, one)
  }

  claim index.count_found(index.marriages.size, xs, ys, years)
    == fit.count_by_surnames(index.marriages, one, other, years)
}

spec fn band_at(edges: [Size], i: Int) -> Span {
  require 0 <= i < edges.size - 1, edges[i] <= edges[i + 1]

  Span { start: edges[i], end: edges[i + 1] }
}

// Next letters

// Every entry that goes on after the beginning has its next letter among the branches.
spec fn Index.has_all_branches(self, branches: [Branch], beginning: Str) -> Bool {
  (every branch in branches {
    @dictionary.is_span_of(branch.ids, "{beginning}{branch.letter}")
  })
    and every id: Id {
      if @dictionary.entry(id) is some(entry)
          and begins(entry, beginning)
          and entry != beginning.bytes {
        any branch in branches { branch.ids.has(id) }
      }
    }
}

proof fn key_has_a_branch(index: Index, branches: [Branch], beginning: Str, surname: Text) {
  require index.has_all_branches(branches, beginning), not fit.is_whole(beginning)
  require index.spellings.has(surname), begins(names.key(surname), beginning)
  claim any branch in branches { begins(names.key(surname), "{beginning}{branch.letter}") }
}

proof fn name_has_a_branch(index: Index, branches: [Branch], beginning: Str, partner: Partner) {
  require index.has_all_branches(branches, beginning), not fit.is_whole(beginning)
  require is_spelled(partner, index.spellings)
  claim if fit.has_surname(partner, beginning) {
    any branch in branches { fit.has_surname(partner, "{beginning}{branch.letter}") }
  }

  claim every letter: Char {
    if fit.has_surname(partner, "{beginning}{letter}") {
      any branch in branches { branch.letter == letter }
    }
  } by {
    prove every surname in fit.surnames(partner) {
      if begins(names.key(surname), "{beginning}{letter}") {
        any branch in branches { branch.letter == letter }
      }
    } by {
      prove every branch in branches {
        if begins(names.key(surname), "{beginning}{branch.letter}") { branch.letter == letter }
      } by {
        one_next_letter(names.key(surname), beginning, letter, branch.letter)
      }
    }
  }

  prove every surname in fit.surnames(partner) {
    if begins(names.key(surname), beginning) {
      any branch in branches { begins(names.key(surname), "{beginning}{branch.letter}") }
    }
  } by {
    key_has_a_branch(index, branches, beginning, surname)
  }
}

proof fn branches_are_enough(
  index: Index,
  branches: [Branch],
  choices: [Choice],
  asked: Sought,
  other: Sought,
  years: Years?,
) {
  spec marriages = index.marriages

  require index.has_all_branches(branches, asked.surname), not fit.is_whole(asked.surname)
  require asked.given.is_empty(), other.given.is_empty()
  require every branch in branches {
    if fit.count_after(marriages, :surname, asked, branch.letter, other, years) > 0 {
      any choice in choices { choice.letter == branch.letter }
    }
  }

  claim lose_nobody(choices, marriages, :surname, asked, other, years)
  claim every letter: Char {
    if fit.count_after(marriages, :surname, asked, letter, other, years) > 0 {
      any choice in choices { choice.letter == letter }
    }
  }

  prove every marriage in marriages {
    (if fit.fits(marriage, asked, other, years) {
      any branch in branches {
        fit.fits_after(marriage, :surname, asked, branch.letter, other, years)
      }
    })
      and every letter: Char {
        if fit.fits_after(marriage, :surname, asked, letter, other, years) {
          any branch in branches { branch.letter == letter }
        }
      }
  } by {
    name_has_a_branch(index, branches, asked.surname, marriage.partners[0])
    name_has_a_branch(index, branches, asked.surname, marriage.partners[1])
  }

  // A branch that leaves a marriage has a count above 0, so it's among the choices.
  prove every marriage in marriages {
    every branch in branches {
      if fit.fits_after(marriage, :surname, asked, branch.letter, other, years) {
        any choice in choices { choice.letter == branch.letter }
      }
    }
  }
}
