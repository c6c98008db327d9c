import ./fixtures { read_lines }
import ./index { Index }
import ./model
import ./query { Query }
import ./search

// There's so little to choose from that lines often repeat. The first two have the same hash.
table Person | given_name: Str | surname: Str {
  first      | "Ab"            | "A"
  run_on     | "b"             | "AA"
  accented   | "Ab"            | "Á"
  blank      | ""              | "A"
}

table Place   | volume: Number | page: Number | year: Year {
  first       | 1              | 1            | 1950
  next_volume | 2              | 1            | 1950
  next_page   | 1              | 2            | 1950
  next_year   | 1              | 1            | 1951
}

type Formers = List<model.Letter> where it.size <= 2
data Line { place: Place, people: [Person; 2], formers: [Formers; 2] }
type Lines = List<Line> where it.size <= 30

fn Line.partner(self, side: Int) -> Partner {
  Partner {
    given_name: @people[side].given_name,
    surname: @people[side].surname,
    former_surnames: @formers[side].map(letter => "B{letter.name}"),
  }
}

fn Line.marriage(self) -> Marriage {
  partners = [@partner(0), @partner(1)]
  Marriage { volume: @place.volume, page: @place.page, year: @place.year, partners }
}

fn as_listed(take marriage: Marriage) -> Marriage {
  for edit partner in marriage.partners { partner.unlisted_surnames = [] }
  marriage
}

const beginnings: List<Text> = ["", "a$", "aa", "b", "ba", "bb", "bc", "ba+a", "bb+b"]

test "the first line of each entry is kept as it's written, in the file's order" (drawn: Lines) {
  lines = drawn.map(line => line.marriage())
  expect merge(lines).map(each => as_listed(each)) == model.first_lines(lines)
}

test "whatever found a line finds its marriage, once" (drawn: Lines) {
  set_time_limit(120s)
  lines = drawn.map(line => line.marriage())
  marriages = merge(lines)
  for a in beginnings {
    for b in beginnings {
      found = model.plain_search(marriages, a, b, none)
      for line in model.plain_search(lines, a, b, none) {
        expect found.count(each => model.is_repeat(each, line)) == 1
      }
    }
  }
}

// The plain version can't tell two partners apart if they have the same name.
test "a search agrees with a plain one that has every line's surnames" (drawn: Lines) {
  set_time_limit(120s)
  lines = drawn.filter(line => line.people[0] != line.people[1]).map(line => line.marriage())
  plain = model.first_lines(lines).map(first => model.with_every_surname(first, lines))
  index = Index.new(merge(lines))
  for a in beginnings {
    for b in beginnings {
      :listed(places) = search.answer(index, Query.new(a, b, none), none) else panic("no limit")
      expect places.map(place => model.with_every_surname(as_listed(index.marriages[place]), lines))
        == model.plain_search(plain, a, b, none)
    }
  }
}

test "entries with the same hash stay apart, and their own repeats are still merged" {
  lines = read_lines("1,1,1950,Ab,A,,C,D,\n1,1,1950,b,AA,,C,D,\n".repeat(3))
  expect hash(entry(lines[0])) == hash(entry(lines[1]))
  expect merge(lines) == lines[..2]
}

test "a former surname is only added once, and not if the first line has it" {
  lines = read_lines("1,1,1950,A,Li,Roth,B,Kim,\n" + "1,1,1950,B,Kim,,A,Li,Ott;Roth\n".repeat(3))
  expect merge(lines).map(each => each.partners[0].unlisted_surnames) == [["Ott"]]
}

test "any spaces around a name are ignored, but not those inside it or how an accent is encoded" {
  first = "1,1,1950,Zoë Ada,Li,,,Kim,\n"
  expect merge(read_lines("{first}1.0,1,1950,\u{a0},Kim\t,,\u{3000}Zoë Ada,Li,\n")).size == 1
  expect merge(read_lines("{first}1,1,1950,{each("Zoë  Ada", "Zoe\u{308} Ada")},Li,,,Kim,\n")).size
    == 2
}

// Each line is the two partners' former surnames, with a | between them.
fn namesakes_are_found(formers: [Str], one: Str, other: Str) -> Bool {
  lines = formers.map(cells => "1,1,1950,Sam,Li,{cells.replace("|", ",Sam,Li,")}\n")
  Index.new(merge(read_lines(lines.join("")))).count(Query.new(one, other, none)) == 1
}

test "partners with the same name are told apart by their former surnames" {
  formers = ["Roth|Weiß", each("Weiß|Ott;Roth", "Ott;Roth|Weiß", "|Roth;Ott")]
  expect namesakes_are_found(formers, "roth", "weiss")
  expect namesakes_are_found(formers, "ott", "weiss")
  expect not namesakes_are_found(formers, "roth", each("roth", "ott"))
  expect not namesakes_are_found(formers, "weiss", "weiss")
}

test "if nothing says that both namesakes had another surname, only one is given any" {
  formers = ["Roth|", each("|Weiß", "Weiß|"), "|Roth"]
  expect namesakes_are_found(formers, each("roth", "weiss"), "li")
  expect not namesakes_are_found(formers, "roth", each("roth", "weiss"))
}

test "if either way round would do for namesakes, a repeat is taken as it's written" {
  expect namesakes_are_found(["Roth|Weiß", "Ott|Berg"], "roth", "berg")
  expect not namesakes_are_found(["Roth|Weiß", "Ott|Berg"], "roth", "ott")
}

type Cell = List<model.Letter> where it.size <= 3
type Cells = List<[Cell; 2]> where 2 <= it.size <= 4

// Returns each partner's former surnames, from an entry whose partners have the same name.
fn namesakes_formers(cells: [[List<model.Letter>; 2]]) -> List<Set<Text>> {
  lines = cells.map(pair => {
    written = pair.map(cell => cell.map(letter => letter.name).join(";"))
    "1,1,1950,Sam,Li,{written[0]},Sam,Li,{written[1]}\n"
  })

  marriage = merge(read_lines(lines.join("")))[0]
  marriage.partners.map(each => Set.of(each.former_surnames + each.unlisted_surnames))
}

test "writing any former surname twice in its cell never changes who has which" (drawn: Cells) {
  cells: List<[List<model.Letter>; 2]> = drawn.map(pair => [pair[0], pair[1]])
  for line, pair in cells {
    for side, cell in pair {
      for letter in cell {
        var doubled = copy cells
        doubled[line][side].push(letter)
        expect namesakes_formers(doubled) == namesakes_formers(cells)
      }
    }
  }
}

test "a list shows a former surname as often as the first line has it" {
  lines = read_lines("1,1,1950,Sam,Li,Ott;Ott,Sam,Li,\n1,1,1950,Sam,Li,Ott,Sam,Li,\n")
  expect merge(lines)[0].partners[0].former_surnames == ["Ott", "Ott"]
}

test "typing a line again, either way round, changes nothing" (line: Line, swaps: List<Bool>) {
  first = line.marriage()
  swapped = Marriage { ..first, partners: [first.partners[1], first.partners[0]] }
  expect merge([first] + swaps.map(is_swapped => if is_swapped { swapped } else { first }))
    == [first]
}

test "the grids are only given up if many repeats have new surnames for both partners" {
  (count, cell, has_grids) = each((1000, "", true), (3, "G", true), (1000, "G", false))
  text = List
    .filled_by(count, i => "1,1,1950,A,Li,F{i},B,Kim,{if cell.is_empty() { "" } else { "G{i}" }}\n")
    .join("")
  index = Index.new(merge(read_lines(text)))
  expect index.has_grids() == has_grids
  expect search.answer(index, Query.new("f{count - 1}", cell, none), none) == :listed([0])
}

test "a register without repeats keeps its grids, however many surnames it has" {
  cell = List.filled_by(50, i => "F{i}").join(";")
  expect Index.new(merge(read_lines("1,1,1950,A,Li,{cell},B,Kim,{cell}\n"))).has_grids()
}
