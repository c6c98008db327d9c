// Words an answer for the clerk.
import unicode
import ./index { Index }
import ./names { end_mark }
import ./query { Query, Sought }
import ./register { Marriage, Partner }
import ./search { Answer, Question, Questions, must_shorten }

const choices_per_line = 6
const alignments: List<unicode.Align> = [:right, :right, :right, :left]

pub fn text(index: Index, query: Query, answer: Answer) -> Text {
  // A list is printed as its heading and then its table.
  claim if answer is :listed(places) and not places.is_empty() {
    result
      == "{heading(places.size, query)}:\n{unicode.format_table(table_rows(index, places), alignments)}"
  }

  match answer {
    :listed(places) => {
      if places.is_empty() { return nothing_found(query) }
      "{heading(places.size, query)}:\n{listing(index, places)}"
    }
    :too_many(count, questions) => {
      "{heading(count, query)}. That's too many to list.\n{advice(query, count, questions)}"
    }
  }
}

// A name with digits is probably a misplaced year. It isn't refused, since a surname may have some.
fn nothing_found(query: Query) -> Text {
  line = "No marriages {subject(query)}.\n"
  typed = query.first.surname + query.first.given + query.second.surname + query.second.given
  if not typed.chars.any(unicode.is_digit) { return line }
  "{line}The digits were taken as a name. Give the year after two names, with - for one that's forgotten.\n"
}

fn heading(count: Size, query: Query) -> Text {
  "{count.with_commas()} {if count == 1 { "marriage" } else { "marriages" }} {subject(query)}"
}

fn subject(query: Query) -> Text {
  period = match query.years {
    none => "in any year"
    some(years) if years.first == years.last => "in {years.first}"
    some(years) => "from {years.first} to {years.last}"
  }

  "between {shown_partner(query.first)} and {shown_partner(query.second)} {period}"
}

fn shown_partner(partner: Sought) -> Text {
  surname = shown_beginning(partner.surname)
  if partner.given.is_empty() {
    surname
  } else {
    "{surname} (given {shown_beginning(partner.given)})"
  }
}

fn shown_in_question(partner: Sought) -> Text {
  if partner == Sought { surname: "" } { "the other partner" } else { shown_partner(partner) }
}

fn shown_beginning(beginning: Str) -> Text {
  if beginning.is_empty() { return "anyone" }
  if names.is_whole(beginning) { beginning } else { "{beginning}…" }
}

// format_table also makes any control characters in the register's names harmless.
fn listing(index: Index, places: [u32]) -> Text {
  unicode.format_table(table_rows(index, places), alignments)
}

fn table_rows(index: Index, places: [u32]) -> List<List<Text>> {
  // Under their headings, each row has the volume, page and year of the marriage at its place.
  claim result.size == places.size + 1 and result[0] == ["Volume", "Page", "Year", "Partners"]
  claim every i, place in places {
    index.marriages.get(place) is some(marriage) and shows(result[i + 1], marriage)
  }

  var rows: List<List<Text>> = [["Volume", "Page", "Year", "Partners"]]
  for place in places {
    marriage = index.marriages[place]
    couple = "{full_name(marriage.partners[0])} and {full_name(marriage.partners[1])}"
    rows.push(["{marriage.volume}", "{marriage.page}", "{marriage.year}", couple])
  }

  rows
}

spec fn shows(row: [Text], marriage: Marriage) -> Bool {
  row.size == 4
    and parsed_int(row[0]) == marriage.volume
    and parsed_int(row[1]) == marriage.page
    and parsed_int(row[2]) == marriage.year
}

fn full_name(partner: Partner) -> Text {
  var name = if partner.given_name.is_empty() { "" } else { "{partner.given_name} " }
  name.add(partner.surname)
  if not partner.former_surnames.is_empty() {
    name.add(" (formerly {partner.former_surnames.join(", ")})")
  }

  name
}

fn advice(query: Query, count: Size, questions: Questions) -> Text {
  lines = surname_advice(query, count, questions.surname)
  question = questions.given_name else return lines
  partner = shown_in_question(question.asked)
  lines + asking("Or ask: which letter comes next in the given name of {partner}?", question)
}

fn surname_advice(query: Query, count: Size, question: Question?) -> Text {
  asked = question else return "Both names are whole. {other_ways(query)}\n"
  lines = asking(surname_wording(query, asked), asked)
  if must_shorten(question, count) { return lines }
  "{lines}One more letter may not shorten the list. {other_ways(query)}\n"
}

fn surname_wording(query: Query, question: Question) -> Text {
  if query.has_given_name() {
    "Ask: which letter comes next in the surname of {shown_in_question(question.asked)}?"
  } else if not question.asked.surname.is_empty() {
    "Ask: which letter comes after \"{question.asked.surname}\"?"
  } else if question.other.surname.is_empty() {
    "Ask: which letter does either surname start with?"
  } else {
    "Ask: which letter does the other surname start with?"
  }
}

fn asking(wording: Str, question: Question) -> Text {
  so_far = match question.part {
    :surname => question.asked.surname
    :given_name => "+{question.asked.given}"
  }

  cells = question.choices.map(choice => "{so_far}{choice.letter} {choice.count.with_commas()}")
  var lines = "{wording} That leaves at most {question.worst_case().with_commas()}.\n"
  rows = cells.chunks(choices_per_line).map(row => copy row)
  for line in unicode.format_table(rows, []).lines() { lines.add("  {line}\n") }
  if question.choices.any(choice => "{choice.letter}" == end_mark) {
    lines.add("A {end_mark} means that the name ends there.\n")
  }

  lines
}

fn other_ways(query: Query) -> Text {
  listing_all = "list them with --all (at the desk, type all)."
  match query.years {
    none => "Ask roughly which year it was, or {listing_all}"
    some(years) if years.first < years.last => "Ask for the exact year, or {listing_all}"
    some(_) => "You can {listing_all}"
  }
}
