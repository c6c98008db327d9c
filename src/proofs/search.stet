// What makes a question the best one, and why the better of two is.
part of search

// They're just the marriages that fit, and are only left in the grids if those can answer the
// query.
spec fn Matches.are_for(self, index: Index, query: Query) -> Bool {
  match self {
    :in_grids(count) => index.has_grids()
      and not query.has_given_name()
      and count == fit.count_fitting(index.marriages, query.first, query.second, query.years)
    :in_list(places) => is_the_list(places, index.marriages, query.first, query.second, query.years)
  }
}

spec fn Questions.are_right(self, count: Size, marriages: [Marriage], query: Query) -> Bool {
  is_best(@surname, marriages, :surname, query)
    and if @surname is some(question)
        and every choice in question.choices { choice.count < count } {
          @given_name is none
        } else {
          is_best(@given_name, marriages, :given_name, query)
        }
}

// There's a question if either partner can be asked about. If both can, some answer about the other
// would leave at least as many marriages as any answer to this one.
spec fn is_best(best: Question?, marriages: [Marriage], part: Part, query: Query) -> Bool {
  question = best
    else return not can_ask(marriages, part, query.first, query.second, query.years)
      and not can_ask(marriages, part, query.second, query.first, query.years)

  Question { part: _, asked, other, choices } = question
  question.part == part
    and (asked == query.first and other == query.second
      or asked == query.second and other == query.first)
    and not choices.is_empty()
    and question.is_right(marriages, query.years)
    and if can_ask(marriages, part, other, asked, query.years) {
      any letter: Char {
        fit.is_an_answer(marriages, part, other, letter, asked, query.years)
          and every choice in choices {
            choice.count <= fit.count_after(marriages, part, other, letter, asked, query.years)
          }
      }
    }
}

// A surname that isn't whole always goes on, but a given name may be unknown all through the list.
spec fn can_ask(
  marriages: [Marriage],
  part: Part,
  asked: Sought,
  other: Sought,
  years: Years?,
) -> Bool {
  not fit.has_ended(asked, part)
    and (part is :surname or any letter: Char {
      fit.is_an_answer(marriages, part, asked, letter, other, years)
    })
}

// Its counts are what the answers really leave, and each marriage is left by some answer.
spec fn Question.is_right(self, marriages: [Marriage], years: Years?) -> Bool {
  if can_ask(marriages, @part, @asked, @other, years) {
    not @choices.is_empty()
      and are_all_answers(@choices, marriages, @part, @asked, @other, years)
      and lose_nobody(@choices, marriages, @part, @asked, @other, years)
  } else {
    @choices.is_empty()
  }
}

proof fn the_better_is_best(
  best: Question?,
  first: Question,
  second: Question,
  marriages: [Marriage],
  query: Query,
) {
  require first.asked == query.first, first.other == query.second, first.part == second.part
  require second.asked == query.second, second.other == query.first
  require first.is_right(marriages, query.years), second.is_right(marriages, query.years)
  require (best is none) == (first.choices.is_empty() and second.choices.is_empty())
  require if best is some(question) {
    (question == first or question == second)
      and not question.choices.is_empty()
      and (first.choices.is_empty() or question.worst_case() <= first.worst_case())
      and (second.choices.is_empty() or question.worst_case() <= second.worst_case())
  }

  claim is_best(best, marriages, first.part, query)
}
