// The command line, and all input and output.
import cli
import io
import system
import ./desk { Desk }
import ./index { Index }
import ./invent
import ./query { Query, parse_years }
import ./register
import ./repeats
import ./report
import ./search

const default_limit = 20

// Finds marriages in a register from the beginnings of both partners' surnames.
// A NAME is a surname's first letters. Give - if it's unknown, or end it with $ if it's whole.
// Add + and the first letters of that partner's given name, as in mu+ada, li$+ada$ or +ada.
// YEARS is a rough year, such as 1950 for 1948 to 1952, or an exact range, such as 1945-1955.
type Command =
  | find(register: cli.File, name: Name, other_name: Name, years: Text?, FindOptions)  // search
  | desk(register: cli.File, DeskOptions)  // load once, and answer a search on each line of input
  | invent(count: Size, InventOptions)  // print a made-up register of COUNT marriages

type Name = Text where system.raw_name_bytes(it).utf8() is not none, "isn't UTF-8"

data FindOptions {
  limit: Size = default_limit,  // list at most N marriages, and ask a question if there are more
  all: Bool,                    // list them all, however many there are
}

data DeskOptions {
  limit: Size = default_limit,  // list at most N marriages, and ask a question if there are more
}

data InventOptions {
  seed: Int = 1,  // another seed gives another register
}

Command is cli.Cli
FindOptions is cli.Cli
DeskOptions is cli.Cli
InventOptions is cli.Cli

// No command searches anything but an index of all that was read from a register, with its
// repeats merged.
claim before Index.new(marriages) {
  last repeats.merge(_) returned merged and identical(merged, marriages)
}

claim before repeats.merge(lines) {
  last register.parse(text) returned parsed
    and identical(parsed, lines)
    and any io.read_text(_, _) returned contents { contents == text }
}

fn load(path: Path) -> Index {
  claim before io.read_text(from, _) { from == path }
  claim if succeeds {
    any Index.new(_) returned index { identical(index, result) }
  }

  lines = register.parse(io.read_text(path))
  Index.new(repeats.merge(lines))
}

// Returns 1 if no marriage fits, as grep does.
fn find(path: Path, query: Query, limit: Size?) -> u8 {
  // It prints the answer for the register in that file, and nothing else.
  claim if succeeds {
    any load(from) returned index {
      from == path and io.printed() == report.text(index, query, search.answer(index, query, limit))
    }
  }

  index = load(path)
  answer = search.answer(index, query, limit)
  io.with_stdout(add => add(report.text(index, query, answer)))
  if answer is :listed([]) { 1 } else { 0 }
}

// Carries on after a line that it doesn't understand, and returns 2 if there was one.
fn serve_desk(path: Path, limit: Size) -> u8 {
  index = load(path)
  if Terminal.is_terminal(:input) { io.print_error(desk.instructions) }

  var clerk = Desk.new(limit), exit_code = u8(0)
  io.with_stdout(add => io.each_stdin_line(line => {
    add(clerk.reply(index, line) catch e {
      exit_code = report_failure("{e}")
      ""
    })
  }))

  exit_code
}

fn print_invented(count: Size, seed: Int) {
  io.with_stdout(add => {
    add(register.header_line())
    invent.each_marriage(count, seed, marriage => add(marriage.line()))
  })
}

fn run(command: Command) -> u8 {
  match command {
    :find(file, one, other, typed_years, options) => {
      years = if typed_years is some(typed) { parse_years(typed) } else { none }
      limit = if options.all { none } else { options.limit }
      return find(file.path(), Query.new(one, other, years), limit)
    }
    :desk(file, options) => return serve_desk(file.path(), options.limit)
    :invent(count, options) => print_invented(count, options.seed)
  }

  0
}

fn report_failure(message: Str) -> u8 { io.report(2, "marriages: {system.unquoted_line(message)}") }

fn main() -> u8 {
  command = cli.read<Command>("marriages") catch e { return cli.report(e) }
  run(command) catch e { report_failure("{e}") }
}
