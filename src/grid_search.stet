// What the grids can answer: counts, lists and next letters, by surnames alone.
part of index

// Counts the marriages that fit, without visiting them. That can only be done by surnames.
pub fn Index.count(self, query: Query) -> Size {
  require @has_grids(), not query.has_given_name()

  // Each marriage that fits is counted once, and no other is.
  claim result == fit.count_fitting(@marriages, query.first, query.second, query.years)

  xs = @dictionary.starting_with(query.first.surname)
  ys = @dictionary.starting_with(query.second.surname)
  proof found_means_fits(self, xs, ys, query.first.surname, query.second.surname, query.years)
  @count_bands(xs, [ys.start, ys.end], query.years)[0]
}

fn Index.year_grids(self) -> [YearGrids] { @grids else panic("the grids weren't built") }

// The minus points only cancel properly in a band that's the span of some beginning.
fn Index.count_bands(self, xs: Span, edges: [Size], years: Years?) -> List<Size> {
  proved require @has_grids() and @dictionary.is_subtree(xs)
  proved require every i in 1..edges.size {
    edges[i - 1] <= edges[i] and @dictionary.is_subtree(band_at(edges, i - 1))
  }

  claim result.size == edges.size - 1
  claim every band, count in result {
    count == @count_found(@marriages.size, xs, band_at(edges, band), years)
  }

  var counts = List<Size>.filled(edges.size - 1, 0)
  for i, grids in @year_grids() {
    invariant every band, count in counts {
      count == @count_found(@start_of(i), xs, band_at(edges, band), years)
    }

    prove every band in 0..counts.size {
      @count_found(@start_of(i + 1), xs, band_at(edges, band), years)
        == counts[band]
          + if fit.is_during(@years[i].year, years) {
            count_inside(grids.plus.points(), xs, edges[band], edges[band + 1])
              - count_inside(grids.minus.points(), xs, edges[band], edges[band + 1])
          } else {
            0
          }
    } by {
      one_more_year(self, i, xs, band_at(edges, band), years)
    }

    if not is_in(@years[i].year, years) { continue }
    plus = grids.plus.count_bands(xs, edges)
    minus = grids.minus.count_bands(xs, edges)
    for band in 0..counts.size { counts[band] += plus[band] - minus[band] }
  }

  counts
}

// Returns the places in `marriages` of those that fit, without visiting any others.
pub fn Index.list(self, query: Query) -> List<u32> {
  require @has_grids(), not query.has_given_name()
  claim is_the_list(result, @marriages, query.first, query.second, query.years)

  xs = @dictionary.starting_with(query.first.surname)
  ys = @dictionary.starting_with(query.second.surname)
  var places = List<u32>()
  for i, grids in @year_grids() {
    invariant every place: u32 {
      places.has(place)
        == (place < @start_of(i) and @is_found(@marriages[place], xs, ys, query.years))
    }

    proof one_more_year(self, i, xs, ys, query.years)
    if is_in(@years[i].year, query.years) { grids.plus.list(xs, ys, edit places) }
  }

  places.sort()
  places.dedup()
  proof {
    found_means_fits(self, xs, ys, query.first.surname, query.second.surname, query.years)

    // With no given names, fitting by surnames is all there is to fitting.
    fit.surnames_are_enough(@marriages, query.first, query.second, query.years)
    size_is_count(places, @marriages, query.first, query.second, query.years)
  }

  places
}

// Returns the letters that can come next in the surname of `asked`, without visiting any marriages.
pub fn Index.next_letters(self, asked: Sought, other: Sought, years: Years?) -> List<Choice> {
  require @has_grids(), asked.given.is_empty(), other.given.is_empty()
  claim if fit.is_whole(asked.surname) {
    result.is_empty()
  } else {
    are_all_answers(result, @marriages, :surname, asked, other, years)
      and lose_nobody(result, @marriages, :surname, asked, other, years)
  }

  if names.is_whole(asked.surname) { return [] }
  branches = @dictionary.branches(asked.surname)
  counts = @count_branches(branches, asked.surname, other.surname, years)
  prove every i, count in counts {
    count == fit.count_after(@marriages, :surname, asked, branches[i].letter, other, years)
  } by {
    fit.surnames_are_enough_after(@marriages, asked, branches[i].letter, other, years)
  }

  all = List.filled_by(branches.size, i => Choice { letter: branches[i].letter, count: counts[i] })
  choices = all.filter(choice => choice.count > 0)
  proof branches_are_enough(self, branches, choices, asked, other, years)
  choices
}

// Returns how many marriages each branch would leave. Only the claims read `_beginning`.
fn Index.count_branches(
  self,
  branches: [Branch],
  _beginning: Str,
  other: Str,
  years: Years?,
) -> List<Size> {
  proved require @has_grids()
  proved require every branch in branches {
    @dictionary.is_span_of(branch.ids, "{_beginning}{branch.letter}")
  }

  proved require every i in 1..branches.size { branches[i - 1].ids.end == branches[i].ids.start }
  claim result.size == branches.size
  claim every i, count in result {
    count == fit.count_by_surnames(@marriages, "{_beginning}{branches[i].letter}", other, years)
  }

  last = branches.last() else return []

  // Each branch ends where the next one starts.
  var edges = branches.map(branch => branch.ids.start)
  edges.push(last.ids.end)
  xs = @dictionary.starting_with(other)
  prove every branch in branches {
    @count_found(@marriages.size, xs, branch.ids, years)
      == fit.count_by_surnames(@marriages, "{_beginning}{branch.letter}", other, years)
  } by {
    found_means_fits(self, xs, branch.ids, other, "{_beginning}{branch.letter}", years)
  }

  @count_bands(xs, edges, years)
}
