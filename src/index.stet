// A register that's ready to be searched. Each year has its own pair of grids.
import parallel
import ./dictionary { Dictionary, Id }
import ./grid { Grid }
import ./names
import ./points { Points }
import ./query { Query, Years, is_in }
import ./register { Marriage, Partner, Year }
import ./span { Span }

pub type Index {
  // By year, volume and page. A point's label is a place here.
  pub readonly marriages: List<Marriage>,
  dictionary: Dictionary,
  years: List<YearGrids>,
}

type YearGrids { year: Year, plus: Grid, minus: Grid }

// The dictionary's id for each surname, as the register spells it.
type Spellings = Map<Text, Id>

pub fn Index.new(take marriages: List<Marriage>) -> Index {
  marriages.sort_by(marriage => (marriage.year, marriage.volume, marriage.page))

  // Most surnames are repeated, so each spelling is only folded once.
  surnames = distinct_surnames(marriages)
  keys = parallel.map(surnames, surname => names.key(surname))
  dictionary = Dictionary.new(keys)
  var spellings = Spellings()
  for i, surname in surnames { spellings[surname] = dictionary.id(keys[i]) }

  years = parallel.map(year_spans(marriages), span => {
    YearGrids.new(marriages, span, dictionary, spellings)
  })

  Index { marriages, dictionary, years }
}

fn distinct_surnames(marriages: [Marriage]) -> List<Text> {
  var surnames = Set<Text>()
  for marriage in marriages {
    for partner in marriage.partners {
      surnames.add(partner.surname)
      for former in partner.former_surnames { surnames.add(former) }
    }
  }

  surnames.keys()
}

fn year_spans(sorted: [Marriage]) -> List<Span> {
  var spans = List<Span>(), start = 0
  for of_one_year in sorted.chunks_by(marriage => marriage.year) {
    spans.push(Span { start, end: start + of_one_year.size })
    start += of_one_year.size
  }

  spans
}

fn YearGrids.new(
  marriages: [Marriage],
  span: Span,
  dictionary: Dictionary,
  spellings: Spellings,
) -> YearGrids {
  var points = Points {}
  for place in span.start..span.end {
    [first, second] = marriages[place].partners
    points.add_marriage(dictionary, ids(first, spellings), ids(second, spellings), u32(place))
  }

  Points { plus, minus } = take points
  YearGrids { year: marriages[span.start].year, plus: Grid.new(plus), minus: Grid.new(minus) }
}

fn ids(partner: Partner, spellings: Spellings) -> List<Id> {
  var found: List<Id> = [spellings[partner.surname]]
  for former in partner.former_surnames { found.push(spellings[former]) }
  found
}

// Counts the marriages that fit, without visiting them.
pub fn Index.count(self, query: Query) -> Size {
  ys = @dictionary.starting_with(query.second)
  @count_bands(@dictionary.starting_with(query.first), [ys.start, ys.end], query.years)[0]
}

// The minus points only cancel properly in a band that's the span of some beginning.
fn Index.count_bands(self, xs: Span, edges: [Size], years: Years?) -> List<Size> {
  var counts = List<Size>.filled(edges.size - 1, 0)
  for grids in @years {
    if not is_in(grids.year, years) { continue }
    plus = grids.plus.count_bands(xs, edges)
    minus = grids.minus.count_bands(xs, edges)
    for band in 0..counts.size { counts[band] += plus[band] - minus[band] }
  }

  counts
}

// Returns the places in `marriages` of those that fit.
pub fn Index.list(self, query: Query) -> List<u32> {
  // No marriage is listed twice.
  claim every i in 0..result.size, j in 0..i { result[j] < result[i] }

  xs = @dictionary.starting_with(query.first)
  ys = @dictionary.starting_with(query.second)
  var places = List<u32>()
  for grids in @years {
    if is_in(grids.year, query.years) { grids.plus.list(xs, ys, edit places) }
  }

  places.sort()
  places.dedup()
  places
}

// A letter that can come next in a name, and how many marriages would then fit.
pub data Choice { letter: Char, count: Size }

// Returns the letters that can follow `beginning` in a marriage that fits it and `other`.
pub fn Index.next_letters(self, beginning: Str, other: Str, years: Years?) -> List<Choice> {
  branches = @dictionary.branches(beginning)
  last = branches.last() else return []

  // Each branch ends where the next one starts.
  var edges = branches.map(branch => branch.ids.start)
  edges.push(last.ids.end)
  counts = @count_bands(@dictionary.starting_with(other), edges, years)
  List
    .filled_by(branches.size, i => Choice { letter: branches[i].letter, count: counts[i] })
    .filter(choice => choice.count > 0)
}
