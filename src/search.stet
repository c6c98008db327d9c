// Answers a query with a list of marriages, or with the best question for narrowing a long one.
import parallel
import ./fit { are_all_answers, is_the_list, lose_nobody }
import ./index { Index }
import ./query { Choice, Part, Query, Sought, Years }
import ./register { Marriage }

part proofs/search

// Asks for the next letter in one of the names of `asked`. `other` is the query's other partner.
pub data Question { part: Part, asked: Sought, other: Sought, choices: List<Choice> }

// There's no surname question if both are whole. The one about a given name is a last resort.
pub data Questions { surname: Question? = none, given_name: Question? = none }

pub type Answer = listed(places: List<u32>) | too_many(count: Size, questions: Questions)

// Lists the marriages unless there are more than `limit`. With no limit, it always lists them.
pub fn answer(index: Index, query: Query, limit: Size?) -> Answer {
  spec marriages = index.marriages
  spec fitting = fit.count_fitting(marriages, query.first, query.second, query.years)
  claim (result is :too_many(_, _)) == (limit is some(most) and fitting > most)
  claim if result is :too_many(shown, _) { shown == fitting }

  // The list has every marriage that fits and no other, once each and in the index's order.
  claim if result is :listed(places) {
    is_the_list(places, marriages, query.first, query.second, query.years)
  }

  // A long list gets the best question about a surname. If that may not shorten it, and only then,
  // it gets the best about a given name too.
  claim if result is :too_many(shown, questions) { questions.are_right(shown, marriages, query) }

  // So there's a question unless both surnames are whole.
  claim if result is :too_many(_, questions) {
    (questions.surname is none)
      == (fit.is_whole(query.first.surname) and fit.is_whole(query.second.surname))
  }

  matches = Matches.new(index, query)
  count = matches.count()
  if limit is some(most) and count > most {
    surname = matches.best_about(:surname, index, query)
    if must_shorten(surname, count) { return :too_many(count, Questions { surname }) }
    given_name = matches.best_about(:given_name, index, query)
    return :too_many(count, Questions { surname, given_name })
  }

  :listed(matches.into_list(index, query))
}

// The marriages that fit a query. The grids can count them without making a list.
type Matches = in_grids(count: Size) | in_list(places: List<u32>)

// The grids know no given names, and some registers have no grids.
fn Matches.new(index: Index, query: Query) -> Matches {
  claim result.are_for(index, query)

  if index.has_grids() and not query.has_given_name() {
    :in_grids(index.count(query))
  } else {
    :in_list(index.sift(query))
  }
}

fn Matches.count(self) -> Size {
  match self {
    :in_grids(count) => count
    :in_list(places) => places.size
  }
}

fn Matches.into_list(take self, index: Index, query: Query) -> List<u32> {
  proved require @are_for(index, query)
  claim is_the_list(result, index.marriages, query.first, query.second, query.years)

  match take self {
    :in_grids(_) => index.list(query)
    :in_list(places) => places
  }
}

fn Matches.best_about(self, part: Part, index: Index, query: Query) -> Question? {
  proved require @are_for(index, query) and @count() > 0
  claim is_best(result, index.marriages, part, query)

  match self {
    :in_grids(_) if part is :surname => best_from_grids(index, query)
    :in_grids(_) => best_from_list(index, index.sift(query), part, query)
    :in_list(places) => best_from_list(index, places, part, query)
  }
}

// There's a question, and every answer to it leaves fewer marriages than there are now.
pub fn must_shorten(question: Question?, count: Size) -> Bool {
  question is some(asked) and asked.worst_case() < count
}

// The grids can only ask about a surname.
fn best_from_grids(index: Index, query: Query) -> Question? {
  require index.has_grids(), not query.has_given_name()
  proved require fit.count_fitting(index.marriages, query.first, query.second, query.years) > 0
  claim is_best(result, index.marriages, :surname, query)

  first = question_from_grids(index, query.first, query.second, query.years)
  second = question_from_grids(index, query.second, query.first, query.years)
  both = [first, second]
  best = best_question(both)
  proof the_better_is_best(best, both[0], both[1], index.marriages, query)
  best
}

fn question_from_grids(index: Index, asked: Sought, other: Sought, years: Years?) -> Question {
  require index.has_grids(), asked.given.is_empty(), other.given.is_empty()
  proved require fit.count_fitting(index.marriages, asked, other, years) > 0
  claim result.part == :surname and result.asked == asked and result.other == other
  claim result.is_right(index.marriages, years)

  Question { part: :surname, asked, other, choices: index.next_letters(asked, other, years) }
}

fn best_from_list(index: Index, places: [u32], part: Part, query: Query) -> Question? {
  proved require places.size > 0
  proved require is_the_list(places, index.marriages, query.first, query.second, query.years)
  claim is_best(result, index.marriages, part, query)

  (first, second) = parallel.both_complete(
    () => question_from_list(index, places, part, query.first, query.second, query.years),
    () => question_from_list(index, places, part, query.second, query.first, query.years),
  )

  best_question([first, second])
}

fn question_from_list(
  index: Index,
  places: [u32],
  part: Part,
  asked: Sought,
  other: Sought,
  years: Years?,
) -> Question {
  proved require places.size > 0 and is_the_list(places, index.marriages, asked, other, years)
  claim result.part == part and result.asked == asked and result.other == other
  claim result.is_right(index.marriages, years)

  Question { part, asked, other, choices: index.tally_letters(places, part, asked, other, years) }
}

// Returns the search that's left once the visitor has named a surname's next letter, folded.
pub fn Question.answered(self, letter: Str, years: Years?) -> Query {
  claim result.years == years
  claim every marriage: Marriage {
    fit.surnames_fit(marriage, result.first.surname, result.second.surname, years)
      == fit.surnames_fit(marriage, "{@asked.surname}{letter}", @other.surname, years)
  }

  // The given names stay with their partners.
  claim (result.first.given, result.second) == (@asked.given, @other)
      and result.first.surname == "{@asked.surname}{letter}"
    or (result.second.given, result.first) == (@asked.given, @other)
      and result.second.surname == "{@asked.surname}{letter}"

  Query.of_folded(Sought { ..@asked, surname: @asked.surname + letter }, @other, years)
}

// The most marriages that can be left once the question is answered.
pub fn Question.worst_case(self) -> Size {
  claim every choice in @choices { choice.count <= result }
  claim if not @choices.is_empty() {
    any choice in @choices { choice.count == result }
  }

  @choices.max_by(choice => choice.count)?.count else 0
}

// A tie goes to the earlier question.
fn best_question(questions: [Question]) -> Question? {
  claim (result is none) == questions.all(each => each.choices.is_empty())
  claim if result is some(best) {
    every each in questions {
      each.choices.is_empty() or best.worst_case() <= each.worst_case()
    }
  }

  // A visitor is never asked something that has no answer, as the letter after a whole name is.
  claim if result is some(best) { questions.has(best) and not best.choices.is_empty() }

  questions.filter(each => not each.choices.is_empty()).min_by(each => each.worst_case())
}
