import ./fixtures { index_of }
import ./model
import ./query { Years }
import ./register { Marriage, Partner }

// Each couple is two surnames with a space between them.
fn index_of_couples(couples: [Str]) -> Index {
  lines = couples.map(couple => "1,1,1950,A,{couple.replace(" ", ",,B,")},\n")
  index_of(lines.join(""))
}

fn question_for(index: Index, one: Str, other: Str) -> Question? {
  :too_many(_, questions) = answer(index, Query.new(one, other, none), 1) else panic("it's short")
  questions.surname
}

test "a list is only too long when it's over the limit" {
  index = index_of_couples(["Li Kim", "Li Kim", "Li Kim"])
  query = Query.new("l", "k", none)
  expect answer(index, query, 3) == :listed([0, 1, 2])
  expect answer(index, query, none) == :listed([0, 1, 2])
  expect answer(index, query, 2) is :too_many(3, _)
}

test "the smallest worst case wins, and not the most answers" {
  // After "a" there are three answers, which leave 4, 1 and 1. After "z" they leave 3 and 3.
  index = index_of_couples(["Ab Za", "Ab Za", "Ab Za", "Ab Zb", "Ac Zb", "Ad Zb"])
  choices = [Choice { letter: 'a', count: 3 }, Choice { letter: 'b', count: 3 }]
  expect question_for(index, "a", "z") == Question {
    part: :surname,
    asked: Sought { surname: "z" },
    other: Sought { surname: "a" },
    choices,
  }
}

test "a tie goes to the beginning that's first in the alphabet" {
  expect question_for(index_of_couples(["Za Aa", "Zb Ab"]), "z", "a")?.asked.surname == "a"
}

test "that the name ends there is an answer" {
  choices = [Choice { letter: '$', count: 1 }, Choice { letter: 'n', count: 1 }]
  expect question_for(index_of_couples(["Li Kim", "Lin Kim"]), "li", "ki")?.choices == choices
}

test "nothing is asked about a whole name" {
  index = index_of_couples(["Li Kim", "Li Kim"])
  expect question_for(index, "kim$", "l")?.asked.surname == "l"
  expect question_for(index, "kim$", "li$") is none
}

fn worst(choices: [(Char, Int)]) -> Int? { choices.map(choice => choice.1).max() }

test "by surnames alone, the questions agree with a plain search" (
  entries: model.Entries,
  which: model.YearsIndex,
) {
  set_time_limit(120s)
  alphabet = each(model.Alphabet.all)
  marriages = model.marriages_of(entries, alphabet)
  expect_plain_answers(marriages, alphabet.beginnings(), model.year_choices()[which])
}

test "with given names, the questions agree with a plain search" (
  entries: model.NamedEntries,
  which: model.YearsIndex,
) {
  set_time_limit(120s)
  alphabet = each(model.Alphabet.all)
  marriages = model.named_marriages_of(entries, alphabet)
  expect_plain_answers(marriages, alphabet.names_with_given(), model.year_choices()[which])
}

// One marriage has so many surnames from its repeats that the others are left without grids too.
test "without the grids, the questions agree with a plain search" (
  entries: model.Entries,
  which: model.YearsIndex,
) {
  set_time_limit(120s)
  var marriages = model.marriages_of(entries, :ascii)
  unlisted_surnames = List.filled_by(40, i => "B{"C".repeat(i % 3)}")
  partner = Partner { given_name: "C", surname: "A", unlisted_surnames }
  marriages.push(Marriage { volume: 1, page: 1, year: 1951, partners: [partner, partner] })
  expect not Index.new(marriages).has_grids()
  expect_plain_answers(marriages, model.Alphabet.ascii.beginnings(), model.year_choices()[which])
}

fn expect_plain_answers(marriages: [Marriage], typed_names: [Text], years: Years?) {
  index = Index.new(marriages)
  for a in typed_names {
    for b in typed_names {
      query = Query.new(a, b, years)
      found = answer(index, query, 0)
      expect found == answer(index, Query.new(b, a, years), 0)
      listed = model.plain_search(marriages, a, b, years)
      if listed.is_empty() {
        expect found == :listed([])
      } else {
        :too_many(count, questions) = found else panic("more than 0 marriages were listed")
        expect count == listed.size
        expect (questions.surname is none)
          == (query.first.surname.ends_with("$") and query.second.surname.ends_with("$"))
        expect_best(questions.surname, listed, :surname, model.sought(a), model.sought(b))
        if questions.surname is some(question) and question.worst_case() < count {
          expect questions.given_name is none
        } else {
          expect_best(questions.given_name, listed, :given_name, model.sought(a), model.sought(b))
        }
      }
    }
  }
}

fn expect_best(best: Question?, listed: [Marriage], part: Part, a: Sought, b: Sought) {
  question = best else {
    expect model.plain_choices(listed, part, a, b) == []
    expect model.plain_choices(listed, part, b, a) == []
    return
  }

  Question { part: _, asked, other, choices } = question
  expect question.part == part
  expect asked == a and other == b or asked == b and other == a

  plain = model.plain_choices(listed, part, asked, other)
  expect choices.map(choice => (choice.letter, Int(choice.count))) == plain
  expect question.worst_case() == worst(plain)
  if worst(model.plain_choices(listed, part, other, asked)) is some(other_worst) {
    // A tie goes to the heading's first partner.
    expect (question.worst_case(), asked.surname, asked.given)
      <= (other_worst, other.surname, other.given)
  }

  // Narrowing loses nobody: each marriage is still there after one of the answers.
  kept = choices.flat_map(choice => model.left_after(listed, part, asked, choice.letter, other))
  expect listed.all(marriage => kept.has(marriage))
}
