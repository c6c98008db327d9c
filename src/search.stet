// Answers a query with a list of marriages, or with the best question for narrowing a long one.
import parallel
import ./fit
import ./index { Choice, Index, are_all_answers, is_the_list, lose_nobody }
import ./query { Part, Query, Sought, Years }
import ./register

// Asks for the next letter in one of the names of `asked`. `other` is the query's other partner.
pub data Question { part: Part, asked: Sought, other: Sought, choices: List<Choice> }

// There's no surname question if both are whole. The one about a given name is a last resort.
pub data Questions { surname: Question? = none, given_name: Question? = none }

pub type Answer = listed(places: List<u32>) | too_many(count: Size, questions: Questions)

// Lists the marriages unless there are more than `limit`. With no limit, it always lists them.
pub fn answer(index: Index, query: Query, limit: Size?) -> Answer {
  spec marriages = index.marriages
  spec fitting = fit.count_fitting(marriages, query.first, query.second, query.years)
  claim (result is :too_many(_, _)) == (limit is some(most) and fitting > most)
  claim if result is :too_many(shown, _) { shown == fitting }

  // The list has every marriage that fits and no other, once each and in the index's order.
  claim if result is :listed(places) {
    is_the_list(places, marriages, query.first, query.second, query.years)
  }

  // A long list gets a question unless both surnames are whole.
  claim if result is :too_many(_, questions) {
    (questions.surname is none)
      == (fit.is_whole(query.first.surname) and fit.is_whole(query.second.surname))
  }

  // Its counts are what the answers really leave, and each marriage is left by some answer.
  claim if result is :too_many(_, questions) and questions.surname is some(question) {
    (question.asked, question.other) == (query.first, query.second)
      or (question.asked, question.other) == (query.second, query.first)
  }

  claim if result is :too_many(_, questions) and questions.surname is some(question) {
    not question.choices.is_empty()
      and are_all_answers(question.choices, marriages, question.asked, question.other, query.years)
      and lose_nobody(question.choices, marriages, question.asked, question.other, query.years)
  }

  // If the other name could be asked about, some answer to that would leave at least as many.
  claim if result is :too_many(_, questions)
      and questions.surname is some(question)
      and not fit.is_whole(question.other.surname) {
    any letter: Char {
      every choice in question.choices {
        choice.count
          <= fit.count_after(marriages, question.other, letter, question.asked, query.years)
      }
    }
  }

  if query.has_given_name() { return answer_from_list(index, query, limit) }

  count = index.count(query)
  if limit is some(most) and count > most {
    surname = best_question([
      question_about(index, query.first, query.second, query),
      question_about(index, query.second, query.first, query),
    ])

    if must_shorten(surname, count) { return :too_many(count, Questions { surname }) }
    given_name = best_tallied(index, index.sift(query), :given_name, query)
    return :too_many(count, Questions { surname, given_name })
  }

  :listed(index.list(query))
}

// The grids can't count by given names, so all the counts come from the list.
fn answer_from_list(index: Index, query: Query, limit: Size?) -> Answer {
  places = index.sift(query)
  if limit is some(most) and places.size > most {
    surname = best_tallied(index, places, :surname, query)
    if must_shorten(surname, places.size) { return :too_many(places.size, Questions { surname }) }
    given_name = best_tallied(index, places, :given_name, query)
    return :too_many(places.size, Questions { surname, given_name })
  }

  :listed(places)
}

// There's a question, and every answer to it leaves fewer marriages than there are now.
pub fn must_shorten(question: Question?, count: Size) -> Bool {
  question is some(asked) and asked.worst_case() < count
}

fn question_about(index: Index, asked: Sought, other: Sought, query: Query) -> Question {
  Question { part: :surname, asked, other, choices: index.next_letters(asked, other, query.years) }
}

fn best_tallied(index: Index, places: [u32], part: Part, query: Query) -> Question? {
  (first, second) = parallel.both_complete(
    () => tallied_question(index, places, part, query.first, query.second),
    () => tallied_question(index, places, part, query.second, query.first),
  )

  best_question([first, second])
}

fn tallied_question(
  index: Index,
  places: [u32],
  part: Part,
  asked: Sought,
  other: Sought,
) -> Question {
  Question { part, asked, other, choices: index.tally_letters(places, part, asked, other) }
}

// Returns the search that's left once the visitor has named a surname's next letter, folded.
pub fn Question.answered(self, letter: Str, years: Years?) -> Query {
  claim result.years == years
  claim every marriage: register.Marriage {
    fit.surnames_fit(marriage, result.first.surname, result.second.surname, years)
      == fit.surnames_fit(marriage, "{@asked.surname}{letter}", @other.surname, years)
  }

  Query.of_folded(Sought { ..@asked, surname: @asked.surname + letter }, @other, years)
}

// The most marriages that can be left once the question is answered.
pub fn Question.worst_case(self) -> Size {
  claim every choice in @choices { choice.count <= result }
  claim if not @choices.is_empty() {
    any choice in @choices { choice.count == result }
  }

  @choices.max_by(choice => choice.count)?.count else 0
}

// A tie goes to the earlier question.
fn best_question(questions: [Question]) -> Question? {
  claim (result is none) == questions.all(each => each.choices.is_empty())
  claim if result is some(best) {
    every each in questions {
      each.choices.is_empty() or best.worst_case() <= each.worst_case()
    }
  }

  // A visitor is never asked something that has no answer, as the letter after a whole name is.
  claim if result is some(best) { questions.has(best) and not best.choices.is_empty() }

  questions.filter(each => not each.choices.is_empty()).min_by(each => each.worst_case())
}
