// A clerk's run of searches, one to a line, in which a question can be answered with just a letter.
import unicode
import ./index { Index }
import ./names
import ./query { Query, Sought, parse_name, parse_years }
import ./report
import ./search { Questions }

pub const instructions = """
  Type two beginnings and perhaps a year, as in: mu sch 1950
  Add + and the beginning of a given name to either, as in: mu+ada sch 1950
  Then type a letter to answer a question, or + and a beginning if it's about a given name: +ad
  Type "all" for the whole list. Ctrl-D leaves.
  """

pub type Desk { limit: Size, last_query: Query? = none, open_questions: Questions = Questions {} }

pub table Mistake   | message: Str {
  not_utf8          | "the line isn't UTF-8"
  no_search_yet     | "there's no search to list yet"
  no_question       | "there's no question to answer, so type two beginnings"
  no_given_question | "there's no question about a given name, so type two names, as in: mu+ada sch"
  not_understood    | "type two beginnings and perhaps a year, with no spaces inside a name"
}

Mistake is Shown {
  fn text(self) -> Text { @message }
}

pub fn Desk.new(limit: Size) -> Desk { Desk { limit } }

// Returns what to print for a line.
pub fn Desk.reply(edit self, index: Index, line: [u8]) -> Text {
  // After a mistake, the open questions can still be answered.
  claim if fails { identical(self, old self) }

  // A reply is always the answer to the search that the desk then remembers.
  claim if succeeds and not result.is_empty() {
    @has_answered(index, @limit, result) or @has_answered(index, none, result)
  }

  // A letter adds to the name that was asked about, and keeps the other name and the years.
  claim if line.utf8() is some(text)
      and unicode.words(unicode.nfc(text)) is [word]
      and is_one_letter(word)
      and (old @open_questions).surname is some(asked)
      and (old @last_query) is some(earlier)
      and not word.equals_no_case_ascii("all") {
    succeeds and @last_query == asked.answered(names.beginning(word), earlier.years)
  }

  // A + word replaces the given beginning that was asked about, and the rest of the search stays.
  // With no such question, it's refused.
  claim if line.utf8() is some(text)
      and unicode.words(unicode.nfc(text)) is [word]
      and word.starts_with("+")
      and not is_one_letter(word)
      and succeeds {
    (old @open_questions).given_name is some(question)
      and @last_query == Query.of_folded(
        Sought { ..question.asked, given: parse_name(word).given },
        question.other,
        (old @last_query)?.years,
      )
  }

  typed = unicode.nfc(line.utf8() else fail Mistake.not_utf8)
  match unicode.words(typed) {
    [] => ""
    [word] if word.equals_no_case_ascii("all") => {
      @search(index, @last_query else fail Mistake.no_search_yet, none)
    }
    [letter] if is_one_letter(letter) => @search(index, @narrowed(letter), @limit)
    [word] if word.starts_with("+") => @search(index, @with_given(parse_name(word).given), @limit)
    [one, other] => @search(index, Query.new(one, other, none), @limit)
    [one, other, years] => @search(index, Query.new(one, other, parse_years(years)), @limit)
    else => fail Mistake.not_understood
  }
}

fn is_one_letter(word: Str) -> Bool {
  word.char_count() == 1 and not names.beginning(word).is_empty()
}

fn Desk.narrowed(self, letter: Str) -> Query {
  question = @open_questions.surname else fail Mistake.no_question
  question.answered(names.beginning(letter), @last_query?.years)
}

fn Desk.with_given(self, given: Str) -> Query {
  question = @open_questions.given_name else fail Mistake.no_given_question
  Query.of_folded(Sought { ..question.asked, given }, question.other, @last_query?.years)
}

fn Desk.search(edit self, index: Index, query: Query, limit: Size?) -> Text {
  claim @last_query == query and @limit == old @limit and @has_answered(index, limit, result)

  answer = search.answer(index, query, limit)
  @last_query = query
  @open_questions = if answer is :too_many(_, questions) { questions } else { Questions {} }
  report.text(index, query, answer) + "\n"
}

spec fn Desk.has_answered(self, index: Index, limit: Size?, reply: Str) -> Bool {
  query = @last_query else return false
  answer = search.answer(index, query, limit)
  reply == "{report.text(index, query, answer)}\n"
    and @open_questions == if answer is :too_many(_, questions) { questions } else { Questions {} }
}
