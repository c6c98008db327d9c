// A plain version of the search, written from the spec's words, and small registers to try it on.
// It calls nothing of the program's, and only knows how to fold the letters that are listed here.
import ./query { Part, Sought, Years }
import ./register { Marriage, Partner }

table folded_letter(c: Char) -> Text {
  'A' or 'Á' => "a"
  'B'        => "b"
  'C'        => "c"
  'P'        => "p"
  'Q'        => "q"
  'Ś'        => "s"
  'ß'        => "ss"
  'Б'        => "б"
  'В'        => "в"
  'ς'        => "σ"
  '\u{301}' or '-' or '’' or ' ' or ',' or '.' => ""
  else       => "{c}"
}

pub fn folded(name: Str) -> Text { name.char_list().map(c => folded_letter(c)).join("") }

fn starts(name: Str, typed: Str) -> Bool {
  if typed.strip_suffix("$") is some(whole) { return folded(name) == folded(whole) }
  folded(name).starts_with(folded(typed))
}

// Each word that has letters, and all the words run together if that has any.
fn given_spellings(partner: Partner) -> List<Text> {
  words = partner.given_name.split_in(ascii_set(" -,.")).map(word => Text(word))
  (words + [words.join("")]).filter(word => not folded(word).is_empty())
}

// The words that have letters, and a full stop right after them.
fn shortened_words(partner: Partner) -> List<Text> {
  var words = List<Text>(), word = ""
  for c in partner.given_name.chars {
    if c == '.' and not folded(word).is_empty() { words.push(word) }
    if c is ' ' | '-' | ',' | '.' { word = "" } else { word.push_char(c) }
  }

  words
}

fn fits(partner: Partner, typed: Str) -> Bool {
  (surname, given) = typed.cut('+')
  formers = partner.former_surnames + partner.unlisted_surnames
  (starts(partner.surname, surname) or formers.any(each => starts(each, surname)))
    and (if given is some(beginning) { may_be_called(partner, beginning) } else { true })
}

fn may_be_called(partner: Partner, typed: Str) -> Bool {
  spellings = given_spellings(partner)
  spellings.is_empty()
    or spellings.any(spelling => starts(spelling, typed))
    or shortened_words(partner).any(word => folded(typed).starts_with(folded(word)))
}

pub fn plain_search(marriages: [Marriage], a: Str, b: Str, years: Years?) -> List<Marriage> {
  found = marriages.filter(marriage => {
    [one, other] = marriage.partners
    if years is some(range) and not range.first <= marriage.year <= range.last { return false }
    fits(one, a) and fits(other, b) or fits(one, b) and fits(other, a)
  })

  found.sorted_by(marriage => (marriage.year, marriage.volume, marriage.page))
}

pub fn is_same_partner(a: Partner, b: Partner) -> Bool {
  a.given_name == b.given_name and a.surname == b.surname
}

pub fn is_repeat(one: Marriage, other: Marriage) -> Bool {
  ([a, b], [c, d]) = (one.partners, other.partners)
  (one.volume, one.page, one.year) == (other.volume, other.page, other.year)
    and (is_same_partner(a, c) and is_same_partner(b, d)
      or is_same_partner(a, d) and is_same_partner(b, c))
}

// The lines that don't repeat an earlier one.
pub fn first_lines(lines: [Marriage]) -> List<Marriage> {
  var firsts = List<Marriage>()
  for line in lines {
    if not firsts.any(first => is_repeat(first, line)) { firsts.push(line) }
  }

  firsts
}

// Gives each partner the former surnames of their namesakes on all the entry's lines.
pub fn with_every_surname(take marriage: Marriage, lines: [Marriage]) -> Marriage {
  people = lines.filter(line => is_repeat(line, marriage)).flat_map(line => line.partners)
  for edit partner in marriage.partners {
    namesakes = people.filter(each => is_same_partner(each, partner))
    partner.former_surnames = namesakes.flat_map(each => each.former_surnames)
  }

  marriage
}

// With only three letters, names often share a beginning or are the same.
pub type Letter = a | b | c

// How the three are written. In UTF-8, the Cyrillic letters start with the same byte, and the
// Korean ones with the same two. With punctuation, a name may have no letters at all.
pub table Alphabet | a: Str     | b: Str | c: Str {
  ascii            | "A"        | "B"    | "C"
  accents          | "A\u{301}" | "Ś"    | "ß"
  punctuation      | "Á"        | "’"    | "B -"
  two_bytes        | "Б"        | "В"    | "ς"
  more_bytes       | "김"       | "길"   | "𠮷"
}

// Replaces each a, b and c with that letter of the alphabet.
pub fn Alphabet.written(self, text: Str) -> Text {
  text.replace("a", @a).replace("b", @b).replace("c", @c)
}

pub type Surname = List<Letter> where 1 <= it.size <= 3
pub type Surnames = List<Surname> where 1 <= it.size <= 3
pub type FewYears = Int where 1950 <= it <= 1953
pub type FewNumbers = Int where 1 <= it <= 3
pub data Entry { year: FewYears, volume: FewNumbers, page: FewNumbers, partners: [Surnames; 2] }
pub type Entries = List<Entry> where it.size <= 30

// Each marriage gets its own given names, so that no two are equal.
pub fn marriages_of(entries: [Entry], alphabet: Alphabet) -> List<Marriage> {
  List.filled_by(entries.size, i => {
    entry = entries[i]
    partners = [
      partner("P{i}", entry.partners[0], alphabet),
      partner("Q{i}", entry.partners[1], alphabet),
    ]

    Marriage { volume: entry.volume, page: entry.page, year: entry.year, partners }
  })
}

fn partner(given_name: Str, surnames: Surnames, alphabet: Alphabet) -> Partner {
  spelled = surnames.map(letters => alphabet.written(letters.map(letter => letter.name).join("")))
  Partner { given_name, surname: spelled[0], former_surnames: spelled[1..] }
}

// A given name has up to three words, and may be blank.
pub type Letters = List<Letter> where it.size <= 2
pub data Word { letters: Letters, has_full_stop: Bool }
pub type GivenName = List<Word> where it.size <= 3
pub data NamedEntry { entry: Entry, given_names: [GivenName; 2], separator: Separator }
pub type NamedEntries = List<NamedEntry> where it.size <= 12

pub table Separator | text: Str {
  space             | " "
  hyphen            | "-"
  comma             | ","
  full_stop         | "."
}

fn Word.text(self) -> Text {
  @letters.map(letter => letter.name).join("") + if @has_full_stop { "." } else { "" }
}

// These have the given names that were drawn. Each gets its own page, so that no two are equal.
pub fn named_marriages_of(entries: [NamedEntry], alphabet: Alphabet) -> List<Marriage> {
  var marriages = marriages_of(entries.map(each => each.entry), alphabet)
  for i, each in entries {
    marriages[i].page = i + 1
    for side, words in each.given_names {
      spelled = words.map(word => word.text())
      marriages[i].partners[side].given_name = alphabet.written(spelled.join(each.separator.text))
    }
  }

  marriages
}

// These are as a visitor would type them, and not yet folded.
pub fn Alphabet.names_with_given(self) -> List<Text> {
  ["", "+a", "+b$", "+ab", "+$", "a", "a+a", "a+b", "a$", "a$+c", "b$+a$"].map(
    text => @written(text)
  )
}

// Folds what a visitor typed for one partner.
pub fn sought(typed: Str) -> Sought {
  (surname, given) = typed.cut('+')
  Sought { surname: folded(surname), given: folded(given else "") }
}

// These are as a visitor would type them, and not yet folded.
pub fn Alphabet.beginnings(self) -> List<Text> {
  ["", "a", "b", "c", "a$", "aa", "ab", "ab$", "ba", "abc", "d"].map(text => @written(text))
}

pub type YearsIndex = Int where 0 <= it < 3

pub fn year_choices() -> List<Years?> {
  [none, Years { first: 1951, last: 1952 }, Years { first: 1950, last: 1950 }]
}

const all_letters = "$abcdefghijklmnopqrstuvwxyzσбв길김𠮷"

// Returns each letter that a listed marriage has next in a name of `asked`, and how many marriages
// that letter leaves.
pub fn plain_choices(
  listed: [Marriage],
  part: Part,
  asked: Sought,
  other: Sought,
) -> List<(Char, Int)> {
  if (if part is :surname { asked.surname } else { asked.given }).ends_with("$") { return [] }
  all_letters.char_list()
    .filter(letter => part is :surname or is_recorded(listed, asked, letter, other))
    .map(letter => (letter, left_after(listed, part, asked, letter, other).size))
    .filter(((_, count)) => count > 0)
}

fn is_recorded(listed: [Marriage], asked: Sought, letter: Char, other: Sought) -> Bool {
  listed.any(marriage => [0, 1].any(side => {
    partner = marriage.partners[side]
    given_spellings(partner).any(spelling => starts(spelling, "{asked.given}{letter}"))
      and fits(partner, asked.surname)
      and fits(marriage.partners[1 - side], typed_as(other))
  }))
}

pub fn left_after(
  listed: [Marriage],
  part: Part,
  asked: Sought,
  letter: Char,
  other: Sought,
) -> List<Marriage> {
  typed = match part {
    :surname => "{asked.surname}{letter}+{asked.given}"
    :given_name => "{asked.surname}+{asked.given}{letter}"
  }

  plain_search(listed, typed, typed_as(other), none)
}

pub fn typed_as(partner: Sought) -> Text { "{partner.surname}+{partner.given}" }
