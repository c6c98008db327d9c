import ./fixtures { index_of }
import ./query { parse_years }
import ./register { Marriage, Year }

const entries = """
  2,7,1951,Ada,Lind,Roth;Weiß,Ben,Kim,
  1,310,1950,,Kim,,Mei,Li,
  1,310,1950,Sam,Li,,Noor,Kim,
  9,1,1990,Eva\u{1b}[2J,Zorn,,Ida,Zorn,
  """

fn reported(one: Str, other: Str, years: Str?, limit: Size, rows: Str = entries) -> Text {
  index = index_of(rows)
  query = Query.new(one, other, if years is some(typed) { parse_years(typed) } else { none })
  text(index, query, search.answer(index, query, limit))
}

test "a list gives each marriage's volume and page" {
  expect reported("Li", "K", "1950", 3) == """
    3 marriages between k… and li… from 1948 to 1952:
    Volume  Page  Year  Partners
         1   310  1950  Kim and Mei Li
         1   310  1950  Sam Li and Noor Kim
         2     7  1951  Ada Lind (formerly Roth, Weiß) and Ben Kim

    """
}

test "an empty list says what was looked for" {
  expect reported("Li$", "-", "1960-1960", 3) == "No marriages between anyone and li$ in 1960.\n"
}

test "a name can't send control codes to the terminal" {
  expect reported("z", "z", none, 3) == """
    1 marriage between z… and z… in any year:
    Volume  Page  Year  Partners
         9     1  1990  Eva\u{fffd}[2J Zorn and Ida Zorn

    """
}

test "a long list gets a question, and what each answer would leave" {
  expect reported("li", "k", none, 2) == """
    3 marriages between k… and li… in any year. That's too many to list.
    Ask: which letter comes after "li"? That leaves at most 2.
      li$ 2  lin 1
    A $ means that the name ends there.

    """
}

test "a name that's unknown is asked for by its first letter" {
  expect reported("-", "-", none, 1).lines()[1]
    == "Ask: which letter does either surname start with? That leaves at most 3."
  expect reported("kim$", "-", none, 1).lines()[1]
    == "Ask: which letter does the other surname start with? That leaves at most 3."
}

test "when a letter may not help, the clerk is told what else to try" {
  expect reported("l", "k", none, 2) == """
    3 marriages between k… and l… in any year. That's too many to list.
    Ask: which letter comes after "k"? That leaves at most 3.
      ki 3
    One more letter may not shorten the list. Ask roughly which year it was, or {listing_all}
    Or ask: which letter comes next in the given name of l…? That leaves at most 1.
      +a 1  +m 1  +s 1

    """
}

const listing_all = "list them with --all (at the desk, type all)."

test "with both names whole, only the year and the given names are left to ask about" {
  (years, expected) = each(
    (none, "Ask roughly which year it was, or"),
    (some("1950"), "Ask for the exact year, or"),
    (some("1950-1950"), "You can"),
  )

  expect reported("kim$", "li$", years, 1).lines()[1..] == [
    "Both names are whole. {expected} {listing_all}",
    "Or ask: which letter comes next in the given name of li$? That leaves at most 1.",
    "  +m 1  +s 1",
  ]
}

test "an unknown given name is counted in each answer, and offers none of its own" {
  rows = "1,1,1950,Ada,Li,,Ben,Kim,\n1,2,1950,?,Li,,Ben,Kim,\n1,3,1950,Eva,Li,,Ben,Kim,\n"
  expect reported("li$", "kim$", none, 0, rows).lines()[2..] == [
    "Or ask: which letter comes next in the given name of li$? That leaves at most 2.",
    "  +a 2  +e 2",
  ]
}

test "a partner with no letter to offer isn't asked about, and if neither has one, nobody is" {
  rows = "1,1,1950,Ada,Li,,?,Kim,\n"
  expect reported("li$", "kim$", none, 0, rows).lines()[2].contains("given name of li$?")
  expect reported("li$+ada$", each("kim$", "kim$+b"), none, 0, rows).lines()[2..] == []
}

test "whatever the names hold, each marriage is one line that starts with its numbers" (
  marriages: List<Marriage>,
) {
  index = Index.new(marriages)
  query = Query.new("", "", none)
  lines = text(index, query, search.answer(index, query, none)).lines()
  expected = marriages.sorted_by(each => (each.year, each.volume, each.page))
  expect lines.size == if marriages.is_empty() { 1 } else { marriages.size + 2 }
  for i, each in expected {
    expect lines[i + 2].words().list()[..3].join(" ") == "{each.volume} {each.page} {each.year}"
  }
}

const year_warning =
  "The digits were taken as a name. Give the year after two names, with - for one that's forgotten."

test "a year that's given after just one name doesn't pass for a search that found nothing" {
  expect reported("Li", "1950", none, 3).lines()
    == ["No marriages between 1950… and li… in any year.", year_warning]
}

test "however a year is written, and whichever name it displaces, there's a warning" (year: Year) {
  typed = each("{year}", "{year}-{year + 5}", "{year}s", "c.{year}", "~{year}", "１９５０", "١٩٥٠")
  name = each("li", "-", "kim$")
  years = each(none, some("1950"))
  expect reported(name, typed, years, 3).lines().last() == year_warning
  expect reported(typed, name, years, 3).lines().last() == year_warning
}

test "there's a warning for a year that's typed as a given name" {
  expect reported(each("li+1950", "+1950"), each("kim", "zorn"), none, 3).lines().last()
    == year_warning
}

test "with a given name, the surname question says whose surname it means" {
  expect reported("li+s", "kim$", none, 0).lines()[1]
    == "Ask: which letter comes next in the surname of li… (given s…)? That leaves at most 1."
  expect reported("-", "kim$+ben$", none, 0).lines()[..2] == [
    "2 marriages between anyone and kim$ (given ben$) in any year. That's too many to list.",
    "Ask: which letter comes next in the surname of the other partner? That leaves at most 2.",
  ]
}

test "an unlisted surname finds its marriage and is asked about, but isn't shown" {
  partners = [
    Partner { given_name: "Ada", surname: "Lind", unlisted_surnames: ["Roth"] },
    Partner { given_name: "Ben", surname: "Kim" },
  ]

  index = Index.new([Marriage { volume: 1, page: 1, year: 1950, partners }])
  query = Query.new(each("ro", "ro+ada"), "kim$", none)
  expect text(index, query, search.answer(index, query, 1)).ends_with("Ada Lind and Ben Kim\n")
  expect text(index, query, search.answer(index, query, 0)).lines()[2] == "  rot 1"
}
