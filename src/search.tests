import ./model
import ./query { Years }
import ./register

// Each couple is two surnames with a space between them.
fn index_of(couples: [Str]) -> Index {
  lines = couples.map(couple => "1,1,1950,A,{couple.replace(" ", ",,B,")},\n")
  Index.new(register.parse(register.header_line() + lines.join("")))
}

fn asked(index: Index, one: Str, other: Str) -> Question? {
  :too_many(_, question) = answer(index, Query.new(one, other, none), 1) else panic("it's short")
  question
}

test "a list is only too long when it's over the limit" {
  index = index_of(["Li Kim", "Li Kim", "Li Kim"])
  query = Query.new("l", "k", none)
  expect answer(index, query, 3) == :listed([0, 1, 2])
  expect answer(index, query, none) == :listed([0, 1, 2])
  expect answer(index, query, 2) is :too_many(3, _)
}

test "the smallest worst case wins, and not the most answers" {
  // After "a" there are three answers, which leave 4, 1 and 1. After "z" they leave 3 and 3.
  index = index_of(["Ab Za", "Ab Za", "Ab Za", "Ab Zb", "Ac Zb", "Ad Zb"])
  choices = [Choice { letter: 'a', count: 3 }, Choice { letter: 'b', count: 3 }]
  expect asked(index, "a", "z")
    == Question { asked: Sought { surname: "z" }, other: Sought { surname: "a" }, choices }
}

test "a tie goes to the beginning that's first in the alphabet" {
  expect asked(index_of(["Za Aa", "Zb Ab"]), "z", "a")?.asked.surname == "a"
}

test "that the name ends there is an answer" {
  choices = [Choice { letter: '$', count: 1 }, Choice { letter: 'n', count: 1 }]
  expect asked(index_of(["Li Kim", "Lin Kim"]), "li", "ki")?.choices == choices
}

test "nothing is asked about a whole name" {
  index = index_of(["Li Kim", "Li Kim"])
  expect asked(index, "kim$", "l")?.asked.surname == "l"
  expect asked(index, "kim$", "li$") is none
}

fn worst(choices: [(Char, Int)]) -> Int? { choices.map(choice => choice.1).max() }

test "the question agrees with a plain search" (entries: model.Entries, which: model.YearsIndex) {
  set_time_limit(120s)
  alphabet = each(model.Alphabet.all)
  marriages = model.marriages_of(entries, alphabet)
  index = Index.new(marriages)
  years = model.year_choices()[which]
  for a in alphabet.beginnings() {
    for b in alphabet.beginnings() {
      found = answer(index, Query.new(a, b, years), 0)
      expect found == answer(index, Query.new(b, a, years), 0)
      if model.plain_search(marriages, a, b, years).is_empty() {
        expect found == :listed([])
      } else {
        :too_many(_, question) = found else panic("more than 0 marriages were listed")
        expect_best(question, marriages, model.folded(a), model.folded(b), years)
      }
    }
  }
}

fn expect_best(best: Question?, marriages: [register.Marriage], a: Str, b: Str, years: Years?) {
  question = best else {
    expect a.ends_with("$") and b.ends_with("$")
    return
  }

  (beginning, other, choices) = (question.asked.surname, question.other.surname, question.choices)
  expect beginning == a and other == b or beginning == b and other == a

  plain = model.plain_choices(marriages, beginning, other, years)
  expect choices.map(choice => (choice.letter, Int(choice.count))) == plain
  expect question.worst_case() == worst(plain)
  if worst(model.plain_choices(marriages, other, beginning, years)) is some(other_worst) {
    expect question.worst_case() <= other_worst
  }

  // Narrowing loses nobody: each marriage is still there after one of the answers.
  kept = choices.flat_map(choice => {
    model.plain_search(marriages, "{beginning}{choice.letter}", other, years)
  })

  expect model.plain_search(marriages, a, b, years).all(marriage => kept.has(marriage))
}
