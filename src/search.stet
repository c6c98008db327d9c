// Answers a query with a list of marriages, or with the best question for narrowing a long one.
import ./index { Choice, Index }
import ./query { Query }

// Asks for the letter that follows `beginning`. `other` is the query's other beginning.
pub data Question { beginning: Text, other: Text, choices: List<Choice> }

pub type Answer =
  | listed(places: List<u32>)
  | too_many(count: Size, question: Question?)  // There's no question if both names are whole.

// Lists the marriages unless there are more than `limit`. With no limit, it always lists them.
pub fn answer(index: Index, query: Query, limit: Size?) -> Answer {
  claim (result is :too_many(_, _)) == (limit is some(most) and index.count(query) > most)

  // No marriage is listed twice.
  claim if result is :listed(places) {
    places == index.list(query) and every i in 0..places.size, j in 0..i { places[i] != places[j] }
  }

  // A long list gets a question if either name can go on, and neither has a smaller worst case.
  spec after_first = index.next_letters(query.first, query.second, query.years)
  spec after_second = index.next_letters(query.second, query.first, query.years)
  claim if result is :too_many(_, none) { after_first.is_empty() and after_second.is_empty() }
  claim if result is :too_many(_, some(asked)) {
    not asked.choices.is_empty()
      and (asks(asked, query.first, query.second, after_first)
        or asks(asked, query.second, query.first, after_second))
      and is_no_worse(asked, after_first)
      and is_no_worse(asked, after_second)
  }

  count = index.count(query)
  if limit is some(most) and count > most {
    return :too_many(count, best_question([
      question_about(index, query.first, query.second, query),
      question_about(index, query.second, query.first, query),
    ]))
  }

  :listed(index.list(query))
}

spec fn asks(question: Question, beginning: Str, other: Str, choices: [Choice]) -> Bool {
  question.beginning == beginning and question.other == other and question.choices == choices
}

spec fn is_no_worse(asked: Question, others: [Choice]) -> Bool {
  others.size == 0 or any other in others {
    every choice in asked.choices { choice.count <= other.count }
  }
}

fn question_about(index: Index, beginning: Str, other: Str, query: Query) -> Question {
  Question { beginning, other, choices: index.next_letters(beginning, other, query.years) }
}

// The most marriages that can be left once the question is answered.
pub fn Question.worst_case(self) -> Size {
  claim every choice in @choices { choice.count <= result }
  claim if not @choices.is_empty() {
    any choice in @choices { choice.count == result }
  }

  @choices.max_by(choice => choice.count)?.count else 0
}

// A tie goes to the earlier question.
fn best_question(questions: [Question]) -> Question? {
  claim (result is none) == questions.all(each => each.choices.is_empty())
  claim if result is some(best) {
    every each in questions {
      each.choices.is_empty() or best.worst_case() <= each.worst_case()
    }
  }

  // A visitor is never asked something that has no answer, as the letter after a whole name is.
  claim if result is some(best) { questions.has(best) and not best.choices.is_empty() }

  questions.filter(each => not each.choices.is_empty()).min_by(each => each.worst_case())
}
