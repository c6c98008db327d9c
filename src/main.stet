// The command line, and all input and output.
import cli
import io
import system
import ./invent
import ./register

// Finds marriages in a register from the beginnings of both partners' surnames.
type Command =
  | invent(count: Size, Invent)  // print a made-up register of COUNT marriages

data Invent {
  seed: Int = 1,  // another seed gives another register
}

Command is cli.Cli
Invent is cli.Cli

fn print_invented(count: Size, seed: Int) {
  io.with_stdout(add => {
    add(register.header_line())
    invent.each_marriage(count, seed, marriage => add(marriage.line()))
  })
}

fn run(command: Command) -> u8 {
  match command {
    :invent(count, options) => print_invented(count, options.seed)
  }

  0
}

fn main() -> u8 {
  command = cli.read<Command>("marriages") catch e { return cli.report(e) }
  run(command) catch e { io.report(2, "marriages: {system.unquoted_line("{e}")}") }
}
