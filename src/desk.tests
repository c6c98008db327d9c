import ./register

const entries = """
  1,1,1950,A,Li,,B,Kim,
  1,2,1950,C,Lind,,D,Kim,
  1,3,1950,E,Link,,F,Kim,
  1,4,1990,G,Lind,,H,Kim,
  """

fn sample() -> Index { Index.new(register.parse(register.header_line() + entries)) }

// Returns the first line of the reply to the last of the lines, which have commas between them.
fn after(lines: Str) -> Text {
  index = sample()
  var desk = Desk.new(1), reply = ""
  for line in lines.split(',') {
    reply = desk.reply(index, line) catch e { "{e}" }
  }

  reply.cut('\n').0
}

test after {
  "li k 1950"          => "3 marriages between k… and li… from 1948 to 1952. That's too many to list."
  "li k 1950,N"        => "2 marriages between k… and lin… from 1948 to 1952. That's too many to list."
  "lin kim$ 1950,d"    => "1 marriage between kim$ and lind… from 1948 to 1952:"
  "li k,$"             => "1 marriage between k… and li$ in any year:"
  "li k,x"             => "No marriages between k… and lix… in any year."
  "li k 1950,all"      => "3 marriages between k… and li… from 1948 to 1952:"
  "li k 1950,li k,all" => "4 marriages between k… and li… in any year:"
  "li k, ,oops,$"      => "1 marriage between k… and li$ in any year:"
  " "                  => ""
}

test "a line that makes no sense is refused" {
  expect after("all") == Mistake.no_search_yet.message
  expect after(each("n", "li k,$,n", "li k,all,n")) == Mistake.no_question.message
  expect after(each("lind", "li k,-", "van der berg k")) == Mistake.not_understood.message
  expect after("li k soon").contains("isn't a year")

  var desk = Desk.new(1)
  expect desk.reply(sample(), [0xfc, ' ', 'k']) fails Mistake.not_utf8
}
