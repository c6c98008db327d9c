import ./fixtures { index_of }
import ./model

fn pages(lines: Str, one: Str, other: Str) -> List<Int> {
  index = index_of(lines)
  query = Query.new(one, other, none)
  found = index.list(query).map(place => Int(index.marriages[place].page))
  expect index.count(query) == found.size
  found
}

test "either partner may have either beginning" {
  lines = "1,1,1950,A,Müller,,B,Schmidt,\n1,2,1950,C,Schulz,,D,Murphy,\n1,3,1950,E,Munk,,F,Li,\n"
  expect pages(lines, "mu", "sch") == [1, 2]
  expect pages(lines, "mu", "-") == [1, 2, 3]
  expect pages(lines, "mux", "sch") == []
}

test "a marriage is found once, though both partners fit both beginnings" {
  expect pages("1,1,1950,A,Martin,Marx;Mann,B,Martin,Maier\n", "m", "ma") == [1]
}

test "a former surname matches, but one partner can't stand for both beginnings" {
  lines = "1,1,1950,A,Roth,Weiß,B,Li,\n"
  expect pages(lines, "weiss", "li") == [1]
  expect pages(lines, "weiss", "roth") == []
  expect pages(lines, "li", "li") == []
}

test "two marriages of people with the same names are both found" {
  expect pages("1,1,1950,A,Li,,B,Kim,\n2,1,1950,A,Li,,B,Kim,\n", "li", "kim") == [1, 1]
}

test "an empty register has no marriages" { expect pages("", "-", "-") == [] }

test "the index agrees with a plain search" (entries: model.Entries) {
  set_time_limit(120s)
  alphabet = each(model.Alphabet.all)
  marriages = model.marriages_of(entries, alphabet)
  index = Index.new(marriages)
  for years in model.year_choices() {
    for a in alphabet.beginnings() {
      for b in alphabet.beginnings() {
        expected = model.plain_search(marriages, a, b, years)
        query = Query.new(a, b, years)
        expect index.count(query) == expected.size
        expect index.list(query).map(place => index.marriages[place]) == expected
        expect index.sift(query) == index.list(query)
      }
    }
  }
}

fn pages_by_given_name(lines: Str, one: Str, other: Str) -> List<Int> {
  index = index_of(lines)
  index.sift(Query.new(one, other, none)).map(place => Int(index.marriages[place].page))
}

test "a given name goes with its own partner's surnames, present and former" {
  lines = "1,1,1950,Ada,Roth,,Ben,Kim,\n1,2,1950,Ben,Roth,,Ada,Kim,\n1,3,1950,Ed,Kim,,Ada,Li,Roth\n"
  expect pages_by_given_name(lines, "roth+ada", "kim") == [1, 3]
  expect pages_by_given_name(lines, "roth", "kim+ada") == [2]
  expect pages_by_given_name(lines, "+ada", "kim") == [1, 3]
  expect pages_by_given_name(lines, "+ada", "+ada") == []
}

test "a given beginning fits any word or all the words, and a name that's unknown" {
  lines = "1,1,1950,Anna Maria,Roth,,Ben,Kim,\n1,2,1950,?,Roth,,Ben,Kim,\n1,3,1950,,Roth,,B,Kim,\n"
  fitting = each("maria", "anna$", "annam", "annamaria$")
  expect pages_by_given_name(lines, "roth+{fitting}", "kim") == [1, 2, 3]
  expect pages_by_given_name(lines, "roth+{each("ria", "ann$", "mariaa", "$")}", "kim") == [2, 3]
}

test "with given names, the index agrees with a plain search" (
  entries: model.NamedEntries,
  which: model.YearsIndex,
) {
  set_time_limit(120s)
  alphabet = each(model.Alphabet.all)
  marriages = model.named_marriages_of(entries, alphabet)
  index = Index.new(marriages)
  years = model.year_choices()[which]
  for a in alphabet.names_with_given() {
    for b in alphabet.names_with_given() {
      places = index.sift(Query.new(a, b, years))
      expect places.map(place => index.marriages[place])
        == model.plain_search(marriages, a, b, years)

      // Adding a given name never adds a marriage.
      without = index.sift(Query.new(a.cut('+').0, b, years))
      expect places.all(place => without.has(place))
    }
  }
}

type Spelling = List<model.Letter> where 1 <= it.size <= 4

test "whatever finds a word of a given name still does if it's cut short with a full stop" (
  spelling: Spelling,
) {
  alphabet = each(model.Alphabet.all)
  (before, after) = each(("", ""), ("Eva ", "-Ida"), ("Joh.", " M."))
  word = spelling.map(letter => letter.name).join("")
  beginnings = List.filled_by(word.size, i => alphabet.written(word[..i + 1]))
  for cut in beginnings {
    // A word that's left with no letters is no word, and one with a dash is two.
    if model.folded(cut).is_empty() or cut.has('-') { continue }
    lines = "1,1,1950,{before}{cut}.{after},Roth,,Ben,Kim,\n"
    for typed in beginnings + [alphabet.written("{word}$")] {
      expect pages_by_given_name(lines, "roth+{typed}", "kim") == [1]
    }
  }
}
