import ./fixtures { index_of }
import ./model
import ./register { Marriage, Partner }
import ./search { Question }

const entries = """
  1,1,1950,A,Li,,B,Kim,
  1,2,1950,C,Lind,,D,Kim,
  1,3,1950,E,Link,,F,Kim,
  1,4,1990,G,Lind,,H,Kim,
  """

// Returns the first line of the reply to the last of the lines, which have commas between them.
fn after(lines: Str, rows: Str = entries) -> Text {
  index = index_of(rows)
  var desk = Desk.new(1), reply = ""
  for line in lines.split(',') {
    reply = desk.reply(index, line) catch e { "{e}" }
  }

  reply.cut('\n').0
}

test after {
  "li k 1950"          => "3 marriages between k… and li… from 1948 to 1952. That's too many to list."
  "li k 1950,N"        => "2 marriages between k… and lin… from 1948 to 1952. That's too many to list."
  "lin kim$ 1950,d"    => "1 marriage between kim$ and lind… from 1948 to 1952:"
  "li k,$"             => "1 marriage between k… and li$ in any year:"
  "li k,x"             => "No marriages between k… and lix… in any year."
  "li k 1950,all"      => "3 marriages between k… and li… from 1948 to 1952:"
  "li k 1950,li k,all" => "4 marriages between k… and li… in any year:"
  "li k, ,oops,$"      => "1 marriage between k… and li$ in any year:"
  " "                  => ""
}

const namesakes = """
  1,1,1950,Ada,Li,,Ben,Kim,
  1,2,1950,Adam,Li,,Ben,Kim,
  1,3,1950,Eva,Li,,Ben,Kim,
  1,4,1990,Ada,Li,,Ben,Kim,
  """

test "+ replaces the given beginning that was asked about, and the rest of the search stays" {
  (lines, heading) = each(
    ("li$ kim$+b 1950,+E", "1 marriage between kim$ (given b…) and li$ (given e…) from 1948"),
    ("li$+ada kim$ 1950,+e", "1 marriage between kim$ and li$ (given e…) from 1948"),
    ("li$+ada kim$ 1950,+", "3 marriages between kim$ and li$ from 1948"),
    ("li$ kim$,+ada$", "2 marriages between kim$ and li$ (given ada$) in any year"),
    ("li$ kim$,n,oops,+a+b,+e", "1 marriage between kim$ and li$ (given e…) in any year"),
    ("l kim$,+ada,i", "3 marriages between kim$ and li… (given ada…) in any year"),
    ("l kim$,+e k", "1 marriage between anyone (given e…) and k… in any year"),
  )

  expect after(lines, namesakes).starts_with(heading)
}

test "+ is refused unless the last reply asked about a given name" {
  lines = each("+a", "+", "li$ kim$,all,+a", "li$ kim$,+e,+a", "li$+ada$ kim$+ben$,+a")
  expect after(lines, namesakes) == Mistake.no_given_question.message
  expect after("li k,+a") == Mistake.no_given_question.message
  expect after(each("+a+b", "li$ kim$,+a+b"), namesakes).starts_with("\"+a+b\" has a second +")
}

test "a line that makes no sense is refused" {
  expect after("all") == Mistake.no_search_yet.message
  expect after(each("n", "li k,$,n", "li k,all,n")) == Mistake.no_question.message
  expect after(each("lind", "li k,-", "van der berg k")) == Mistake.not_understood.message
  expect after("li k soon").contains("isn't a year")

  var desk = Desk.new(1)
  expect desk.reply(index_of(entries), [0xfc, ' ', 'k']) fails Mistake.not_utf8
}

// Plays a visitor who has one marriage in mind, but starts by remembering nothing of the names.
// `pick` chooses among the truthful answers.
fn expect_found_by_answering(
  marriages: [Marriage],
  wanted: Marriage,
  limit: Size,
  typed_year: Str,
  pick: Size,
) {
  index = Index.new(marriages)
  years = if typed_year.is_empty() { none } else { parse_years(typed_year) }
  var desk = Desk.new(limit), reply = desk.reply(index, "- - {typed_year}")
  var left = model.plain_search(marriages, "", "", years), answers = 0
  while desk.open_questions.surname is some(question) {
    (beginning, other, choices) = (question.asked.surname, question.other.surname, question.choices)
    offered = reply.lines().filter(line => line.starts_with("  ")).join(" ").words().list()
    var cells = choices.map(each => "{beginning}{each.letter} {each.count}")
    if desk.open_questions.given_name is some(also) {
      cells += also.choices.map(each => "+{each.letter} {each.count}")
    }

    expect offered.join(" ") == cells.join(" ")

    truthful = choices.filter(choice => {
      model.plain_search(left, "{beginning}{choice.letter}", other, years).has(wanted)
    })

    expect not truthful.is_empty()
    choice = truthful[pick % truthful.size]
    left = model.plain_search(marriages, "{beginning}{choice.letter}", other, years)
    reply = desk.reply(index, "{choice.letter}")
    expect left.size == choice.count and reply.starts_with("{choice.count} marriage")

    // A name has at most six letters once it's folded, and then its end.
    answers += 1
    expect answers <= 14
  }

  if left.size > limit {
    expect reply.contains("Both names are whole")
    reply = desk.reply(index, "all")
  }

  expect left.has(wanted)
  expect reply.trim().lines()[2..].map(line => line.words().list()[..4].join(" "))
    == left.map(each => {
      "{each.volume} {each.page} {each.year} {each.partners[0].given_name}"
    })
}

type Limit = Int where 0 <= it <= 3

test "truthful answers about surnames lead to any marriage" (
  drawn: model.Entries,
  limit: Limit,
  pick: u8,
) {
  set_time_limit(120s)
  marriages = model.marriages_of(drawn, each(model.Alphabet.all))
  for wanted in marriages {
    typed_year = if wanted.page == 1 { "" } else { "{wanted.year + 1}" }
    expect_found_by_answering(marriages, wanted, limit, typed_year, pick)
  }
}

// This visitor answers about a given name whenever there's the chance, until nothing is asked.
fn expect_kept_by_answering(marriages: [Marriage], wanted: Marriage, pick: Size) {
  index = Index.new(marriages)
  var desk = Desk.new(0), reply = desk.reply(index, "- -"), left = copy marriages, answers = 0
  while (desk.open_questions.given_name else desk.open_questions.surname) is some(question) {
    Question { part, asked, other, choices } = copy question
    truthful = choices.filter(each => {
      model.left_after(left, part, asked, each.letter, other).has(wanted)
    })

    expect not truthful.is_empty()
    choice = truthful[pick % truthful.size]
    typed = if part is :surname { "{choice.letter}" } else { "+{asked.given}{choice.letter}" }
    expect reply.contains("{typed} {choice.count}")

    left = model.left_after(left, part, asked, choice.letter, other)
    reply = desk.reply(index, typed)
    expect left.size == choice.count and reply.starts_with("{choice.count} marriage")

    // Once they're folded, a surname has at most six letters and a given name twelve.
    answers += 1
    expect answers <= 2 * (7 + 13)
  }

  expect desk.reply(index, "all").trim().lines()[2..].map(line => Text(line.words().list()[1]))
    == left.map(each => "{each.page}")
}

test "truthful answers about given names lead to any marriage" (
  drawn: model.NamedEntries,
  pick: u8,
) {
  set_time_limit(120s)
  marriages = model.named_marriages_of(drawn, each(model.Alphabet.all))
  for wanted in marriages { expect_kept_by_answering(marriages, wanted, pick) }
}

// With a limit of 0, the desk asks for every letter of both names.
fn expect_can_be_spelled_out(surname: Str) {
  partners = [Partner { given_name: "", surname }, Partner { given_name: "", surname: "?" }]
  index = Index.new([Marriage { volume: 1, page: 1, year: 1950, partners }])
  var desk = Desk.new(0), reply = desk.reply(index, "- $")
  while desk.open_questions.surname is some(question) {
    reply = desk.reply(index, "{question.choices[0].letter}")
    expect reply.starts_with("1 marriage")
  }

  expect reply.contains("Both names are whole")
}

test "any surname can be spelled out at the desk" (surname: Text) {
  expect_can_be_spelled_out(surname)
}

test "a surname can be spelled out, though dropping an accent lets two of its letters join" {
  expect_can_be_spelled_out(each("\u{1100}\u{301}\u{1161}", "ক\u{9c7}\u{301}\u{9be}"))
}

test "any given name can be spelled out at the desk" (given_name: Text, pick: u8) {
  partners = [Partner { given_name, surname: "Li" }, Partner { given_name: "", surname: "Kim" }]
  index = Index.new([Marriage { volume: 1, page: 1, year: 1950, partners }])
  var desk = Desk.new(0), spelled = ""
  _ = desk.reply(index, "li$ kim$")
  while desk.open_questions.given_name is some(question) {
    spelled.push_char(question.choices[Int(pick) % question.choices.size].letter)
    expect desk.reply(index, "+{spelled}").starts_with("1 marriage")
  }

  keys = names.given_keys(given_name)
  expect keys.is_empty() or keys.any(key => key.text == spelled)
}
