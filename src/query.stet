// What a visitor remembers: how two partners' names began, and perhaps roughly the year.
import ./names
import ./register { Year }

const years_either_way = 2

pub data Years { first: Year, last: Year } where first <= last

// One partner's beginnings, which are folded. An empty one fits any name.
pub data Sought { surname: Text, given: Text = "" }

// Which of a partner's names a question is about.
pub type Part = surname | given_name

// A letter that can come next in a name, and how many marriages would then fit.
pub data Choice { letter: Char, count: Size }

pub fn Sought.beginning(self, part: Part) -> Str {
  match part {
    :surname => @surname
    :given_name => @given
  }
}

// The partners are kept in alphabetical order, so nothing that's worked out from a Query can
// depend on the order in which they were typed.
pub type Query {
  pub readonly first: Sought,
  pub readonly second: Sought,
  pub readonly years: Years?,
}

pub fn Query.new(one: Str, other: Str, years: Years?) -> Query {
  // Only a second + is refused, and neither partner is lost or changed.
  claim fails == (has_second_plus(one) or has_second_plus(other))
  claim if succeeds {
    (result.first, result.second) == (parse_name(one), parse_name(other))
      or (result.first, result.second) == (parse_name(other), parse_name(one))
  }

  claim if succeeds { result.years == years }

  Query.of_folded(parse_name(one), parse_name(other), years)
}

pub fn Query.of_folded(a: Sought, b: Sought, years: Years?) -> Query {
  if a.surname < b.surname or a.surname == b.surname and a.given <= b.given {
    Query { first: a, second: b, years }
  } else {
    Query { first: b, second: a, years }
  }
}

pub fn Query.has_given_name(self) -> Bool {
  not @first.given.is_empty() or not @second.given.is_empty()
}

pub data SecondPlus { typed: Text }

SecondPlus is Shown {
  fn text(self) -> Text {
    "\"{@typed}\" has a second +, but a name takes one given name, as in mu+ada"
  }
}

// Reads a surname's beginning, which may be followed by + and a given name's.
pub fn parse_name(typed: Str) -> Sought {
  claim fails == has_second_plus(typed)

  // What's before the + is the surname's, and what's after it is the given name's.
  claim if succeeds and not typed.has('+') { result == Sought { surname: names.beginning(typed) } }
  claim if succeeds and typed.find('+') is some(at) {
    result.surname == names.beginning(typed[..at])
      and result.given == names.beginning(typed[at + 1..])
  }

  (surname, after_plus) = typed.cut('+')
  given = after_plus else return Sought { surname: names.beginning(surname) }
  if given.has('+') { fail SecondPlus { typed } }
  Sought { surname: names.beginning(surname), given: names.beginning(given) }
}

spec fn has_second_plus(typed: [u8]) -> Bool {
  any j in 0..typed.size, i in 0..j { typed[i] == '+' and typed[j] == '+' }
}

pub proof fn swapping_gives_the_same_query(one: Str, other: Str, years: Years?) {
  require not has_second_plus(one), not has_second_plus(other)
  claim Query.new(one, other, years) == Query.new(other, one, years)
}

pub fn is_in(year: Year, years: Years?) -> Bool {
  if years is some(range) { range.first <= year <= range.last } else { true }
}

pub data BadYears { typed: Text }

BadYears is Shown {
  fn text(self) -> Text {
    "\"{@typed}\" isn't a year such as 1950, or a range such as 1945-1955"
  }
}

// A single year is taken as rough, and a range as exact.
pub fn parse_years(typed: Str) -> Years {
  // Nothing is searched for unless the century was typed, at both ends of a range.
  claim if succeeds { has_century(typed.cut('-').0) }
  claim if succeeds and typed.cut('-').1 is some(second) { has_century(second) }

  (start, end) = typed.cut('-')
  first = parse_year(start) else fail BadYears { typed }
  last_typed = end else return around(first)
  last = parse_year(last_typed) else fail BadYears { typed }
  if first > last { fail BadYears { typed } }
  Years { first, last }
}

spec fn has_century(typed: Str) -> Bool { typed.size >= 4 and typed.parse_digits(10) is not none }

// Whoever types 50 probably means 1950, but the century isn't guessed. The year 50 is 0050.
fn parse_year(digits: Str) -> Year? {
  if digits.size < 4 { return none }
  Year.of(try digits.parse_digits(10))
}

fn around(year: Year) -> Years {
  claim every other: Year {
    (result.first <= other <= result.last) == ((other - year).abs() <= 2)
  }

  Years { first: max(year - years_either_way, 1), last: min(year + years_either_way, 9999) }
}
