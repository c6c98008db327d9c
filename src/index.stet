// A register that's ready to be searched, and how it's built. Each year has its own pair of grids,
// which only know surnames. grid_search.stet searches those, and sifting.stet does without them.
import parallel
import ./dictionary { Branch, Dictionary, Id, begins, longer_begins, next_letter, one_next_letter }
import ./fit { are_all_answers, is_the_list, lose_nobody }
import ./grid { Grid, Point, count_inside, has_label_inside }
import ./names { GivenKey }
import ./points { Points, has_any }
import ./query { Choice, Part, Query, Sought, Years, is_in }
import ./register { Marriage, Partner, Year }
import ./span { Span }
import ./tally { Tally }

part grid_search, sifting, proofs/index, proofs/grid_search, proofs/sifting

// The slack that `would_flood_grids` allows. With none, the grids would be given up as soon as one
// repeat added a surname to someone whose spouse has two. It only trades memory for speed, and
// changes no answer.
const flood_factor = 2

pub type Index {
  // By year, volume and page. A point's label is a place here.
  pub readonly marriages: List<Marriage>,
  dictionary: Dictionary,
  years: List<YearSpan>,
  grids: List<YearGrids>?,           // For each of the years. With none, every search has to sift.
  couples: List<[Folded; 2]>,        // The partners of each marriage.
  given_keys: List<List<GivenKey>>,  // The keys of each given name that's in the register.
  spellings: ProofOnly<Spellings>,
}
  // Every surname has its key's id, and every partner has their own folded names.
  claim spellings_match_keys(@spellings, @dictionary) and are_spelled(@marriages, @spellings)
  claim have_ids(@couples, @marriages, @spellings)
  claim have_given_keys(@couples, @marriages, @given_keys)

  // The years cover all the marriages in turn.
  claim every each in @years { each.has_one_year(@marriages) }
  claim every i, each in @years {
    each.span.start == if i == 0 { 0 } else { @years[i - 1].span.end }
  }
  claim @marriages.size == if @years.last() is some(last) { last.span.end } else { 0 }
  claim @marriages.size <= 1 << 32 and every each in @years { each.span.end <= @marriages.size }

  // Each year's grids stand for its marriages.
  claim if @grids is some(all) {
    all.size == @years.size and every i, grids in all {
      grids.is_right(@years[i].span, @marriages, @dictionary, @spellings)
    }
  }

// The places of one year's marriages.
type YearSpan { year: Year, span: Span }

type YearGrids { plus: Grid, minus: Grid }

// A partner's names, as ids in the dictionary and a place in the index's `given_keys`. Folding them
// again for each search would take seconds.
type Folded { surnames: List<Id>, given_name: Size }

// The dictionary's id for each surname, as the register spells it.
type Spellings = Map<Text, Id>

pub fn Index.new(take marriages: List<Marriage>) -> Index {
  require marriages.size <= 1 << 32  // A place is a u32.

  // No marriage is lost, repeated or changed, so each keeps its volume and page.
  claim is_permutation(result.marriages, marriages)

  // They're in order of year, volume and page, and then as they were given.
  claim result.marriages.sorted((a, b) => (a.year, a.volume, a.page) < (b.year, b.volume, b.page))
  claim keeps_ties(
    result.marriages,
    marriages,
    (a, b) => (a.year, a.volume, a.page) < (b.year, b.volume, b.page),
  )

  marriages.sort_by(marriage => (marriage.year, marriage.volume, marriage.page))

  // Most surnames are repeated, so each spelling is only folded once.
  surnames = distinct_surnames(marriages)
  keys = parallel.map(surnames, surname => names.key(surname))
  dictionary = Dictionary.new(keys)
  var spellings = Spellings()
  for i, surname in surnames {
    invariant spellings_match_keys(spellings, dictionary)

    spellings[surname] = dictionary.id(keys[i])
  }

  (couples, given_keys) = folded_couples(marriages, spellings)
  spans = year_spans(marriages)
  years = spans.map(span => YearSpan { year: marriages[span.start].year, span })
  grids = if would_flood_grids(marriages) {
    none
  } else {
    parallel.map(spans, span => YearGrids.new(marriages, couples, span, dictionary, spellings))
  }

  Index {
    marriages,
    dictionary,
    years,
    grids,
    couples,
    given_keys,
    spellings: proof_only(spellings),
  }
}

pub fn Index.has_grids(self) -> Bool { @grids is not none }

// A couple has points for each pair of their surnames, so n repeats with new ones for both partners
// make n × n pairs, which could use up the memory. What's in proportion to the file is the pairs of
// each entry's first line, and one more for each surname that its repeats add.
fn would_flood_grids(marriages: [Marriage]) -> Bool {
  var pairs = 0, in_proportion = 0
  for marriage in marriages {
    [a, b] = marriage.partners
    (listed_a, listed_b) = (1 + a.former_surnames.size, 1 + b.former_surnames.size)
    (added_a, added_b) = (a.unlisted_surnames.size, b.unlisted_surnames.size)
    pairs += (listed_a + added_a) * (listed_b + added_b)
    in_proportion += listed_a * listed_b + added_a + added_b
  }

  pairs > flood_factor * in_proportion
}

fn distinct_surnames(marriages: [Marriage]) -> List<Text> {
  var surnames = Set<Text>()
  for marriage in marriages {
    for partner in marriage.partners {
      partner.each_surname(surname => { surnames.add(surname) })
    }
  }

  surnames.keys()
}

// Returns each marriage's partners, and the keys of each given name.
fn folded_couples(
  marriages: [Marriage],
  spellings: Spellings,
) -> (List<[Folded; 2]>, List<List<GivenKey>>) {
  claim are_spelled(marriages, spellings) and have_ids(result.0, marriages, spellings)
  claim have_given_keys(result.0, marriages, result.1)

  given_names = distinct_given_names(marriages)
  given_keys = parallel.map(given_names.keys(), given_name => names.given_keys(given_name))
  couples = parallel.map(marriages, marriage => [
    Folded.new(marriage.partners[0], spellings, given_names),
    Folded.new(marriage.partners[1], spellings, given_names),
  ])

  (couples, given_keys)
}

fn Folded.new(partner: Partner, spellings: Spellings, given_names: Set<Text>) -> Folded {
  claim is_spelled(partner, spellings) and are_ids_of(result.surnames, partner, spellings)
  claim given_names.keys().get(result.given_name) == partner.given_name

  given_name = given_names.position(partner.given_name) else panic("a given name was left out")
  Folded { surnames: ids(partner, spellings), given_name }
}

fn ids(partner: Partner, spellings: Spellings) -> List<Id> {
  claim is_spelled(partner, spellings)
  claim are_ids_of(result, partner, spellings)

  var found = List<Id>()
  partner.each_surname(surname => found.push(spellings[surname]))
  found
}

fn distinct_given_names(marriages: [Marriage]) -> Set<Text> {
  var given_names = Set<Text>()
  for marriage in marriages {
    for partner in marriage.partners { given_names.add(partner.given_name) }
  }

  given_names
}

fn year_spans(sorted: [Marriage]) -> List<Span> {
  claim are_years(result, sorted) and end_of(result) == sorted.size

  var spans = List<Span>(), start = 0
  while start < sorted.size {
    invariant are_years(spans, sorted) and start == end_of(spans) <= sorted.size

    year = sorted[start].year
    size = sorted[start..].find_where(marriage => marriage.year != year) else sorted.size - start
    spans.push(Span { start, end: start + size })
    start += size
  }

  spans
}

fn YearGrids.new(
  marriages: [Marriage],
  couples: [[Folded; 2]],
  span: Span,
  dictionary: Dictionary,
  spellings: Spellings,
) -> YearGrids {
  require span.start < span.end <= marriages.size
  proved require have_ids(couples, marriages, spellings)
  claim result.is_right(span, marriages, dictionary, spellings)

  var points = Points {}
  for place in span.start..span.end {
    invariant stand_for(
      points.plus, points.minus, marriages, span.start, place, dictionary, spellings,
    )

    [first, second] = couples[place]
    proof {
      ids_tell_spans(first.surnames, marriages[place].partners[0], spellings)
      ids_tell_spans(second.surnames, marriages[place].partners[1], spellings)
    }

    points.add_marriage(dictionary, first.surnames, second.surnames, u32(place))
  }

  spec added = points
  plus = Grid.new(take points.plus)
  minus = Grid.new(take points.minus)
  proof {
    order_is_ignored(plus.points(), added.plus)
    order_is_ignored(minus.points(), added.minus)
  }

  YearGrids { plus, minus }
}
