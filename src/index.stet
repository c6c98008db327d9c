// A register that's ready to be searched. Each year has its own pair of grids, which only know
// surnames. Given names are left to sifting.stet.
import parallel
import ./dictionary { Branch, Dictionary, Id, begins, longer_begins, next_letter, one_next_letter }
import ./fit { are_all_answers, is_the_list, lose_nobody }
import ./grid { Grid, Point, count_inside, has_label_inside }
import ./names { GivenKey }
import ./points { Points, has_any }
import ./query { Choice, Part, Query, Sought, Years, is_in }
import ./register { Marriage, Partner, Year }
import ./span { Span }
import ./tally { Tally }

part sifting, proofs/index, proofs/sifting

pub type Index {
  // By year, volume and page. A point's label is a place here.
  pub readonly marriages: List<Marriage>,
  pub readonly has_grids: Bool,  // If not, they're empty, and every search has to sift.
  dictionary: Dictionary,
  years: List<YearGrids>,
  couples: List<[Folded; 2]>,        // The partners of each marriage.
  given_keys: List<List<GivenKey>>,  // The keys of each given name that's in the register.
  spellings: ProofOnly<Spellings>,
}
  // Every surname has its key's id, and the years' grids stand for all the marriages in turn.
  claim are_right(@spellings, @dictionary) and are_spelled(@marriages, @spellings)
  claim have_ids(@couples, @marriages, @spellings)
  claim have_given_keys(@couples, @marriages, @given_keys)
  claim every grids in @years { grids.has_one_year(@marriages) }
  claim if @has_grids {
    every grids in @years { grids.is_right(@marriages, @dictionary, @spellings) }
  }
  claim every i, grids in @years {
    grids.span.start == if i == 0 { 0 } else { @years[i - 1].span.end }
  }
  claim @marriages.size == if @years.last() is some(last) { last.span.end } else { 0 }
  claim @marriages.size <= 1 << 32 and every grids in @years { grids.span.end <= @marriages.size }

type YearGrids { year: Year, plus: Grid, minus: Grid, span: Span }

// The dictionary's id for each surname, as the register spells it.
type Spellings = Map<Text, Id>

pub fn Index.new(take marriages: List<Marriage>) -> Index {
  // No marriage is lost, repeated or changed, so each keeps its volume and page.
  claim is_permutation(result.marriages, marriages)

  // They're in order of year, volume and page, and then as they were given.
  claim result.marriages.sorted((a, b) => (a.year, a.volume, a.page) < (b.year, b.volume, b.page))
  claim keeps_ties(
    result.marriages,
    marriages,
    (a, b) => (a.year, a.volume, a.page) < (b.year, b.volume, b.page),
  )

  marriages.sort_by(marriage => (marriage.year, marriage.volume, marriage.page))

  // Most surnames are repeated, so each spelling is only folded once.
  surnames = distinct_surnames(marriages)
  keys = parallel.map(surnames, surname => names.key(surname))
  dictionary = Dictionary.new(keys)
  var spellings = Spellings()
  for i, surname in surnames {
    invariant are_right(spellings, dictionary)

    spellings[surname] = dictionary.id(keys[i])
  }

  (couples, given_keys) = folded_couples(marriages, spellings)
  spans = year_spans(marriages)
  has_grids = not would_flood_grids(marriages)
  years = parallel.map(spans, span => if has_grids {
    YearGrids.new(marriages, couples, span, dictionary, spellings)
  } else {
    YearGrids.empty(marriages[span.start].year, span)
  })

  prove every i, grids in years {
    grids.span == spans[i]
      and grids.has_one_year(marriages)
      and if has_grids { grids.is_right(marriages, dictionary, spellings) }
  }

  Index {
    marriages,
    has_grids,
    dictionary,
    years,
    couples,
    given_keys,
    spellings: proof_only(spellings),
  }
}

// A couple has points for each pair of their surnames, so n repeats with new ones for both partners
// make n × n pairs. The grids are only built if those stay in proportion to the file.
fn would_flood_grids(marriages: [Marriage]) -> Bool {
  var pairs = 0, written = 0
  for marriage in marriages {
    [a, b] = marriage.partners
    (listed_a, listed_b) = (1 + a.former_surnames.size, 1 + b.former_surnames.size)
    pairs += (listed_a + a.unlisted_surnames.size) * (listed_b + b.unlisted_surnames.size)
    written += listed_a * listed_b + a.unlisted_surnames.size + b.unlisted_surnames.size
  }

  pairs > 2 * written
}

fn distinct_surnames(marriages: [Marriage]) -> List<Text> {
  var surnames = Set<Text>()
  for marriage in marriages {
    for partner in marriage.partners {
      surnames.add(partner.surname)
      for former in partner.former_surnames { surnames.add(former) }
      for former in partner.unlisted_surnames { surnames.add(former) }
    }
  }

  surnames.keys()
}

fn year_spans(sorted: [Marriage]) -> List<Span> {
  claim are_years(result, sorted) and end_of(result) == sorted.size

  var spans = List<Span>(), start = 0
  while start < sorted.size {
    invariant are_years(spans, sorted) and start == end_of(spans) <= sorted.size

    year = sorted[start].year
    size = sorted[start..].find_where(marriage => marriage.year != year) else sorted.size - start
    spans.push(Span { start, end: start + size })
    start += size
  }

  spans
}

fn YearGrids.new(
  marriages: [Marriage],
  couples: [[Folded; 2]],
  span: Span,
  dictionary: Dictionary,
  spellings: Spellings,
) -> YearGrids {
  require span.start < span.end <= marriages.size
  proved require have_ids(couples, marriages, spellings)
  claim result.span == span and span.end <= 1 << 32
  claim if every place in span.start..span.end {
    marriages[place].year == marriages[span.start].year
  } {
    result.is_right(marriages, dictionary, spellings)
  }

  var points = Points {}
  for place in span.start..span.end {
    invariant stand_for(
      points.plus, points.minus, marriages, span.start, place, dictionary, spellings,
    )
    invariant place == span.start or place <= 1 << 32

    [first, second] = couples[place]
    proof {
      ids_tell_spans(first.surnames, marriages[place].partners[0], spellings)
      ids_tell_spans(second.surnames, marriages[place].partners[1], spellings)
    }

    points.add_marriage(dictionary, first.surnames, second.surnames, u32(place))
  }

  spec added = points
  plus = Grid.new(take points.plus)
  minus = Grid.new(take points.minus)
  proof {
    order_is_ignored(plus.points(), added.plus)
    order_is_ignored(minus.points(), added.minus)
  }

  YearGrids { year: marriages[span.start].year, plus, minus, span }
}

fn YearGrids.empty(year: Year, span: Span) -> YearGrids {
  require span.end <= 1 << 32  // A place is a u32.
  claim result.year == year and result.span == span

  YearGrids { year, plus: Grid.new([]), minus: Grid.new([]), span }
}

fn ids(partner: Partner, spellings: Spellings) -> List<Id> {
  claim is_spelled(partner, spellings)
  claim are_ids_of(result, partner, spellings)

  var found: List<Id> = [spellings[partner.surname]]
  for former in partner.former_surnames { found.push(spellings[former]) }
  for former in partner.unlisted_surnames { found.push(spellings[former]) }

  found
}

// Counts the marriages that fit, without visiting them. That can only be done by surnames.
pub fn Index.count(self, query: Query) -> Size {
  require @has_grids, not query.has_given_name()

  // Each marriage that fits is counted once, and no other is.
  claim result == fit.count_fitting(@marriages, query.first, query.second, query.years)

  xs = @dictionary.starting_with(query.first.surname)
  ys = @dictionary.starting_with(query.second.surname)
  proof found_means_fits(self, xs, ys, query.first.surname, query.second.surname, query.years)
  @count_bands(xs, [ys.start, ys.end], query.years)[0]
}

// The minus points only cancel properly in a band that's the span of some beginning.
fn Index.count_bands(self, xs: Span, edges: [Size], years: Years?) -> List<Size> {
  proved require @has_grids and @dictionary.is_subtree(xs)
  proved require every i in 1..edges.size {
    edges[i - 1] <= edges[i] and @dictionary.is_subtree(band_at(edges, i - 1))
  }

  claim result.size == edges.size - 1
  claim every band, count in result {
    count == @count_found(@marriages.size, xs, band_at(edges, band), years)
  }

  var counts = List<Size>.filled(edges.size - 1, 0)
  for i, grids in @years {
    invariant every band, count in counts {
      count == @count_found(@start_of(i), xs, band_at(edges, band), years)
    }

    prove every band in 0..counts.size {
      @count_found(@start_of(i + 1), xs, band_at(edges, band), years)
        == counts[band]
          + if fit.is_during(grids.year, years) {
            count_inside(grids.plus.points(), xs, edges[band], edges[band + 1])
              - count_inside(grids.minus.points(), xs, edges[band], edges[band + 1])
          } else {
            0
          }
    } by {
      one_more_year(self, i, xs, band_at(edges, band), years)
    }

    if not is_in(grids.year, years) { continue }
    plus = grids.plus.count_bands(xs, edges)
    minus = grids.minus.count_bands(xs, edges)
    for band in 0..counts.size { counts[band] += plus[band] - minus[band] }
  }

  counts
}

// Returns the places in `marriages` of those that fit, without visiting any others.
pub fn Index.list(self, query: Query) -> List<u32> {
  require @has_grids, not query.has_given_name()

  // A marriage is listed if it fits, and only then.
  claim every place in result { place < @marriages.size }
  claim every place, marriage in @marriages {
    result.has(u32(place)) == fit.fits(marriage, query.first, query.second, query.years)
  }

  // No marriage is listed twice, so the list is as long as `count` says.
  claim every i in 0..result.size, j in 0..i { result[j] < result[i] }
  claim result.size == fit.count_fitting(@marriages, query.first, query.second, query.years)

  xs = @dictionary.starting_with(query.first.surname)
  ys = @dictionary.starting_with(query.second.surname)
  var places = List<u32>()
  for i, grids in @years {
    invariant every place: u32 {
      places.has(place)
        == (place < @start_of(i) and @is_found(@marriages[place], xs, ys, query.years))
    }

    proof one_more_year(self, i, xs, ys, query.years)
    if is_in(grids.year, query.years) { grids.plus.list(xs, ys, edit places) }
  }

  places.sort()
  places.dedup()
  proof {
    found_means_fits(self, xs, ys, query.first.surname, query.second.surname, query.years)
    fit.surnames_are_enough(@marriages, query.first, query.second, query.years)
    size_is_count(places, @marriages, query.first, query.second, query.years)
  }

  places
}

// Returns the letters that can come next in the surname of `asked`, without visiting any marriages.
pub fn Index.next_letters(self, asked: Sought, other: Sought, years: Years?) -> List<Choice> {
  require @has_grids, asked.given.is_empty(), other.given.is_empty()
  claim if fit.is_whole(asked.surname) {
    result.is_empty()
  } else {
    are_all_answers(result, @marriages, :surname, asked, other, years)
      and lose_nobody(result, @marriages, :surname, asked, other, years)
  }

  if names.is_whole(asked.surname) { return [] }
  branches = @dictionary.branches(asked.surname)
  counts = @count_branches(branches, asked.surname, other.surname, years)
  prove every i, count in counts {
    count == fit.count_after(@marriages, :surname, asked, branches[i].letter, other, years)
  } by {
    fit.surnames_are_enough_after(@marriages, asked, branches[i].letter, other, years)
  }

  all = List.filled_by(branches.size, i => Choice { letter: branches[i].letter, count: counts[i] })
  choices = all.filter(choice => choice.count > 0)
  proof branches_are_enough(self, branches, choices, asked, other, years)
  choices
}

// Returns how many marriages each branch would leave. Only the claims read `_beginning`.
fn Index.count_branches(
  self,
  branches: [Branch],
  _beginning: Str,
  other: Str,
  years: Years?,
) -> List<Size> {
  proved require @has_grids
  proved require every branch in branches {
    @dictionary.is_span_of(branch.ids, "{_beginning}{branch.letter}")
  }

  proved require every i in 1..branches.size { branches[i - 1].ids.end == branches[i].ids.start }
  claim result.size == branches.size
  claim every i, count in result {
    count == fit.count_by_surnames(@marriages, "{_beginning}{branches[i].letter}", other, years)
  }

  last = branches.last() else return []

  // Each branch ends where the next one starts.
  var edges = branches.map(branch => branch.ids.start)
  edges.push(last.ids.end)
  xs = @dictionary.starting_with(other)
  prove every branch in branches {
    @count_found(@marriages.size, xs, branch.ids, years)
      == fit.count_by_surnames(@marriages, "{_beginning}{branch.letter}", other, years)
  } by {
    found_means_fits(self, xs, branch.ids, other, "{_beginning}{branch.letter}", years)
  }

  @count_bands(xs, edges, years)
}
