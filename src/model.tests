// A plain version of the search, written from the spec's words, and small registers to try it on.
// It only knows ASCII names, and calls nothing of the program's.
import ./query { Years }
import ./register { Marriage, Partner }

fn starts(surname: Str, typed: Str) -> Bool {
  if typed.strip_suffix("$") is some(whole) { return surname.equals_no_case_ascii(whole) }
  surname.lower_ascii().starts_with(typed)
}

fn fits(partner: Partner, typed: Str) -> Bool {
  starts(partner.surname, typed) or partner.former_surnames.any(former => starts(former, typed))
}

pub fn plain_search(marriages: [Marriage], a: Str, b: Str, years: Years?) -> List<Marriage> {
  found = marriages.filter(marriage => {
    [one, other] = marriage.partners
    if years is some(range) and not range.first <= marriage.year <= range.last { return false }
    fits(one, a) and fits(other, b) or fits(one, b) and fits(other, a)
  })

  found.sorted_by(marriage => (marriage.year, marriage.volume, marriage.page))
}

// With only three letters, names often share a beginning or are the same.
pub type Letter = a | b | c
pub type Surname = List<Letter> where 1 <= it.size <= 3
pub type Surnames = List<Surname> where 1 <= it.size <= 3
pub type FewYears = Int where 1950 <= it <= 1953
pub type FewNumbers = Int where 1 <= it <= 3
pub data Entry { year: FewYears, volume: FewNumbers, page: FewNumbers, partners: [Surnames; 2] }
pub type Entries = List<Entry> where it.size <= 30

// Each marriage gets its own given names, so that no two are equal.
pub fn marriages_of(entries: [Entry]) -> List<Marriage> {
  List.filled_by(entries.size, i => {
    entry = entries[i]
    partners = [partner("P{i}", entry.partners[0]), partner("Q{i}", entry.partners[1])]
    Marriage { volume: entry.volume, page: entry.page, year: entry.year, partners }
  })
}

fn partner(given_name: Str, surnames: Surnames) -> Partner {
  spelled = surnames.map(letters => letters.map(letter => letter.name).join("").upper_ascii())
  Partner { given_name, surname: spelled[0], former_surnames: spelled[1..] }
}

pub const beginnings: List<Text> = ["", "a", "b", "c", "a$", "aa", "ab", "ab$", "ba", "abc", "d"]

pub fn year_choices() -> List<Years?> {
  [none, Years { first: 1951, last: 1952 }, Years { first: 1950, last: 1950 }]
}

// Returns each answer to "what follows `asked`?" that leaves any marriages, and how many it leaves.
pub fn plain_choices(
  marriages: [Marriage],
  asked: Str,
  other: Str,
  years: Years?,
) -> List<(Char, Int)> {
  if asked.ends_with("$") { return [] }
  "$abcdefghijklmnopqrstuvwxyz".char_list()
    .map(letter => (letter, plain_search(marriages, "{asked}{letter}", other, years).size))
    .filter(((_, count)) => count > 0)
}
