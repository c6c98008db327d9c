// These tests run the real main on a simulated machine.
import server/scenarios { CommandResult, becomes_true, run_command, start_command, write_file }
import ./fixtures { header, header_with_note }
import ./register { Year }

// Helpers

const sample = """
  volume,page,year,given_1,surname_1,former_1,given_2,surname_2,former_2
  7,15,1961,Eva,Schulz,,"Ida, Jr.",Schulz,Murphy;Roth
  3,204,1950,Ada,Müller,,Ben,Schmidt,
  3,205,1950,Carl,Li,,Dora,Kim,

  """

const roth_and_weiss = "1,1,1950,Ada,Lind,\"Roth, Weiß\",Ben,Kim,\n"

fn with_tool(scene: fn()) {
  scenarios.run(main, autostart: false, files: [("r", sample)], scene)
}

// Runs a command on a register r.csv that has these lines below its header.
fn run_on(lines: Str, command: Str, input: Str = "") -> CommandResult {
  write_file("r.csv", header + lines)
  run_command(command, input: input)
}

fn refusal(message: Str) -> CommandResult {
  CommandResult { exit_code: 2, stderr: "marriages: {message}\n" }
}

fn bad_year(typed: Str) -> CommandResult {
  refusal("\"{typed}\" isn't a year such as 1950, or a range such as 1945-1955")
}

fn expect_refused(outcome: CommandResult, words: [Str]) {
  expect outcome.exit_code == 2 and outcome.stdout.is_empty()
  for word in words { expect outcome.stderr.contains(word) }
}

// The commands

const both_listed = """
  2 marriages between mu… and sch… in any year:
  Volume  Page  Year  Partners
       3   204  1950  Ada Müller and Ben Schmidt
       7    15  1961  Eva Schulz and Ida, Jr. Schulz (formerly Murphy, Roth)

  """

const one_listed = """
  1 marriage between mu… and sch… from 1950 to 1954:
  Volume  Page  Year  Partners
       3   204  1950  Ada Müller and Ben Schmidt

  """

const question = """
  2 marriages between mu… and sch… in any year. That's too many to list.
  Ask: which letter comes after "mu"? That leaves at most 1.
    mul 1  mur 1

  """

test "find lists volumes and pages, whichever name is first" with scenarios {
  with_tool(() => {
    expect run_command("find r Mü Sch") == CommandResult { stdout: both_listed }
    expect run_command("find r sch mu") == CommandResult { stdout: both_listed }
    expect run_command("find r mu sch 1952") == CommandResult { stdout: one_listed }
    expect run_command("find r - kim$").stdout.contains("Carl Li and Dora Kim")
    expect run_command("find r mu sch 1953") == CommandResult {
      exit_code: 1,
      stdout: "No marriages between mu… and sch… from 1951 to 1955.\n",
    }
  })
}

test "find asks a question about a list that's over the limit" with scenarios {
  with_tool(() => {
    expect run_command("find r mu sch --limit 1") == CommandResult { stdout: question }
    expect run_command("find r mu sch --limit 1 --all") == CommandResult { stdout: both_listed }
  })
}

test "the limit is 20 unless it's given" with scenarios {
  with_tool(() => {
    write_file("20", run_command("invent 20").stdout)
    write_file("21", run_command("invent 21").stdout)
    expect run_command("find 20 - -").stdout.lines().size == 22
    expect run_command("find 21 - -").stdout.contains("too many")
  })
}

test "find reads a spreadsheet's file, and lists a marriage once however many names fit"
    with scenarios {
  file = "\u{feff}note,year,page,volume,given_2,surname_2,former_2,given_1,surname_1,former_1\r\n"
    + "torn,1951,3,1,Ben,Martin,Maier,Ada,Martin,Marx;Mann\r\n"
    + ",1950,9,2,Carl,Mohr,,Eva,Mai,\r\n"
    + ",1950,10,2,Dan,Kim,,Ina,Mai,Mohr"
  reply = """
    2 marriages between m… and ma… in any year:
    Volume  Page  Year  Partners
         2     9  1950  Eva Mai and Carl Mohr
         1     3  1951  Ada Martin (formerly Marx, Mann) and Ben Martin (formerly Maier)

    """

  with_tool(() => {
    write_file("r.csv", file)
    expect run_command("find r.csv m ma --limit 1 --all") == CommandResult { stdout: reply }
  })
}

test "find refuses what it can't read, and prints no results" with scenarios {
  with_tool(() => {
    write_file("damaged", sample + "3,206,195O,Emil,Munk,,Vera,Schell,\n")
    expect run_command("find damaged mu sch") == refusal("year: must be a whole number, on line 5")
    expect run_command("find x mu sch") == refusal("\"x\": no such file or folder")
    expect run_command("find r van der berg")
      == refusal("\"berg\" isn't a year such as 1950, or a range such as 1945-1955")
    expect run_command("find r mu").exit_code == 2
  })
}

test "the desk answers each line, and carries on after a mistake" with scenarios {
  with_tool(() => {
    expect run_command("desk r", input: "sch mu\nmu sch 1952\n")
      == CommandResult { stdout: "{both_listed}\n{one_listed}\n" }
    expect run_command("desk r --limit 1", input: "all\nmu sch\nall") == CommandResult {
      exit_code: 2,
      stdout: "{question}\n{both_listed}\n",
      stderr: "marriages: there's no search to list yet\n",
    }
  })
}

test "at a terminal, the desk explains itself and answers without waiting for more" with scenarios {
  with_tool(() => {
    process = start_command("desk r", has_terminal: true)
    expect becomes_true(1s, () => process.terminal_output().contains("Type two beginnings"))
    expect becomes_true(1s, () => process.terminal_output().contains("mu+ada"))
    process.type_text("mu sch\n")
    expect becomes_true(1s, () => process.terminal_output().contains("Ada Müller"))
  })
}

test "invent prints a register" with scenarios {
  with_tool(() => {
    invented = run_command("invent 30")
    expect invented.exit_code == 0 and register.parse(invented.stdout).size == 30
    expect run_command("invent 30 --seed 2").stdout != invented.stdout
    expect run_command("invent 0").stdout == register.header_line()
    expect run_command("invent -1").exit_code == 2
  })
}

test "invent always prints the same register for a seed" with scenarios {
  lines = """
    1,1,1900,Eva,Talberg,,Ida,Cohen,
    1,1,1931,Jonas,Brananez,,Mei,Brananez,Schneider
    1,2,1962,José,García,,Sofia,Valwood,
    1,2,1993,Leila,Schmidt,,Paul,Schongren,

    """

  with_tool(() => {
    expect run_command("invent 4 --seed 7") == CommandResult { stdout: header + lines }
  })
}

test "a reader that goes away ends the tool with 141" with scenarios {
  with_tool(() => {
    process = start_command("invent 10")
    process.close_output()
    expect process.wait_for_exit(1m) == 141
  })
}

// Former surnames

test "a former surname after a comma is found" with scenarios {
  listed = """
    1 marriage between kim… and wei… in any year:
    Volume  Page  Year  Partners
         1     1  1950  Ada Lind (formerly Roth, Weiß) and Ben Kim

    """

  with_tool(() => {
    expect run_on(roth_and_weiss, "find r.csv wei kim") == CommandResult { stdout: listed }
  })
}

test "a former surname is found after a line break, or any mix of separators" with scenarios {
  lines = "2,1,1951,Carl,Kim,,Eva,Lind,\"Roth\nWeiß\"\n"
    + "2,2,1951,Dan,Kim,,Ina,Lind,\"Ott,Roth; ,\r\nWeber ,Weiß,\"\n"
    + "2,3,1951,Ed,Kim,,Jo,Lind,Roth;Weiß\n"
  listed = """
    3 marriages between kim… and we… from 1948 to 1952:
    Volume  Page  Year  Partners
         2     1  1951  Carl Kim and Eva Lind (formerly Roth, Weiß)
         2     2  1951  Dan Kim and Ina Lind (formerly Ott, Roth, Weber, Weiß)
         2     3  1951  Ed Kim and Jo Lind (formerly Roth, Weiß)

    """

  with_tool(() => {
    expect run_on(lines, "find r.csv kim we 1950") == CommandResult { stdout: listed }
  })
}

test "Chinese and Arabic commas and semicolons separate former surnames" with scenarios {
  lines = """
    1,1,1950,Mei,王,李，张,Ben,Kim,
    1,2,1950,Lan,王,刘、陈；张,Carl,Kim,
    1,3,1950,Eva,Lind,Roth، Ott؛张,Dan,Kim,

    """
  reply = """
    3 marriages between kim… and 张… in any year:
    Volume  Page  Year  Partners
         1     1  1950  Mei 王 (formerly 李, 张) and Ben Kim
         1     2  1950  Lan 王 (formerly 刘, 陈, 张) and Carl Kim
         1     3  1950  Eva Lind (formerly Roth, Ott, 张) and Dan Kim

    """

  with_tool(() => {
    expect run_on(lines, "find r.csv 张 kim") == CommandResult { stdout: reply }
  })
}

test "a present surname is never split, nor a former one at a slash, hyphen or space"
    with scenarios {
  lines = """
    4,1,1950,"Ada, Wilma","Roth, Weiß",,Ben,Kim,
    4,2,1950,Eva,Lind,Roth/Weiß;Ott-Weiß;von Weiß,Carl,Kim,
    4,3,1950,Ina,Lind,"Vries, de",Dan,Kim,

    """
  replies = """
    No marriages between kim… and wei… in any year.

    1 marriage between kim… and vries$ in any year:
    Volume  Page  Year  Partners
         4     3  1950  Ina Lind (formerly Vries, de) and Dan Kim

    1 marriage between de$ and kim… in any year:
    Volume  Page  Year  Partners
         4     3  1950  Ina Lind (formerly Vries, de) and Dan Kim


    """

  with_tool(() => {
    expect run_on(lines, "desk r.csv", input: "wei kim\nvries$ kim\nde$ kim\n")
      == CommandResult { stdout: replies }
  })
}

test "a former surname of one letter is found" with scenarios {
  listed = """
    1 marriage between kim… and 李… in any year:
    Volume  Page  Year  Partners
         3     7  1960  Mei Wang (formerly 李) and Ben Kim

    """

  with_tool(() => {
    expect run_on("3,7,1960,Mei,Wang,李,Ben,Kim,\n", "find r.csv 李 kim")
      == CommandResult { stdout: listed }
  })
}

// Years

test "find refuses a short year" with scenarios {
  with_tool(() => {
    expect run_on(roth_and_weiss, "find r.csv roth kim 50") == bad_year("50")
    expect run_on(roth_and_weiss, "find r.csv roth kim 950-1955") == bad_year("950-1955")
  })
}

test "the desk refuses a short year, and its question stays open" with scenarios {
  lines = roth_and_weiss + "1,2,1951,Eva,Weber,,Carl,Kim,\n"
  replies = """
    2 marriages between kim… and we… from 1948 to 1952. That's too many to list.
    Ask: which letter comes after "we"? That leaves at most 1.
      web 1  wei 1

    1 marriage between kim… and wei… from 1948 to 1952:
    Volume  Page  Year  Partners
         1     1  1950  Ada Lind (formerly Roth, Weiß) and Ben Kim


    """

  with_tool(() => {
    expect run_on(lines, "desk r.csv --limit 1", input: "we kim 1950\nroth kim 48-52\ni\n")
      == CommandResult { ..bad_year("48-52"), stdout: replies }
  })
}

test "a year after just one name is taken as a name, with a warning" with scenarios {
  lines = "1,1,1950,Ada,Roth,,Ben,Kim,\n"
  reply = """
    No marriages between 1950… and roth… in any year.
    The digits were taken as a name. Give the year after two names, with - for one that's forgotten.

    """

  with_tool(() => {
    expect run_on(lines, "find r.csv roth 1950") == CommandResult { exit_code: 1, stdout: reply }
  })
}

test "an early year is searched for with zeros in front" with scenarios {
  lines = "1,1,50,Ada,Roth,,Ben,Kim,\n9,1,1950,Eva,Roth,,Carl,Kim,\n"
  listed = """
    1 marriage between kim… and roth… from 48 to 52:
    Volume  Page  Year  Partners
         1     1    50  Ada Roth and Ben Kim

    """

  with_tool(() => {
    expect run_on(lines, "find r.csv roth kim 0050") == CommandResult { stdout: listed }
  })
}

// The visitor gives the year's last few digits, or all four, or those with a zero in front.
test "a marriage's year finds it if it's typed in full, and is otherwise refused" (year: Year)
    with scenarios {
  with_tool(() => {
    line = "1,1,{year},Ada,Roth,,Ben,Kim,\n"
    for digit_count in 1..=5 {
      digits = Text(year.zero_pad(5).last_bytes(digit_count))
      for typed in [digits, "{digits}-9999", "0001-{digits}", "{digits}-{digits}"] {
        found = run_on(line, "find r.csv roth kim {typed}")
        replied = run_on(line, "desk r.csv", input: "roth kim {typed}\n")
        for outcome in [found, replied] {
          if digit_count < 4 {
            expect outcome == bad_year(typed)
          } else {
            expect outcome.exit_code == 0 and outcome.stdout.contains("Ada Roth and Ben Kim")
          }
        }
      }
    }
  })
}

// Given names

const two_adas = """
  1,1,1950,Ada,Müller,,Ben,Schmidt,
  1,2,1950,Ben,Müller,,Ada,Schmidt,
  1,3,1951,Carl,Schmidt,,Adèle,Schmidt,Müller
  1,4,1960,Ada,Müller,,Dan,Schmidt,

  """

test "a given name narrows a search, by present or former surname" with scenarios {
  reply = """
    2 marriages between mu… (given ad…) and sch… from 1948 to 1952:
    Volume  Page  Year  Partners
         1     1  1950  Ada Müller and Ben Schmidt
         1     3  1951  Carl Schmidt and Adèle Schmidt (formerly Müller)

    """

  with_tool(() => {
    expect run_on(two_adas, "find r.csv sch Mü+AD 1950") == CommandResult { stdout: reply }
  })
}

test "one partner's given name doesn't count for the other" with scenarios {
  reply = """
    No marriages between mu… (given ad…) and sch… (given ad…) in any year.

    """

  with_tool(() => {
    expect run_on(two_adas, "find r.csv mu+ad sch+ad")
      == CommandResult { exit_code: 1, stdout: reply }
  })
}

test "a given beginning fits any word, all the words or an unknown name" with scenarios {
  lines = """
    2,1,1950,Anna Maria,Roth,,Hans-Peter,Kim,
    2,2,1950,Marianne,Roth,,Peter,Kim,
    2,3,1950,Annamaria,Roth,,Hans,Kim,
    2,4,1950,?,Roth,,Otto,Kim,

    """
  replies = """
    3 marriages between kim… and roth… (given maria…) in any year:
    Volume  Page  Year  Partners
         2     1  1950  Anna Maria Roth and Hans-Peter Kim
         2     2  1950  Marianne Roth and Peter Kim
         2     4  1950  ? Roth and Otto Kim

    1 marriage between kim… (given peter…) and roth… (given maria$) in any year:
    Volume  Page  Year  Partners
         2     1  1950  Anna Maria Roth and Hans-Peter Kim

    3 marriages between kim… and roth… (given annam…) in any year:
    Volume  Page  Year  Partners
         2     1  1950  Anna Maria Roth and Hans-Peter Kim
         2     3  1950  Annamaria Roth and Hans Kim
         2     4  1950  ? Roth and Otto Kim

    No marriages between anyone (given ria…) and kim… (given h…) in any year.


    """

  with_tool(() => {
    expect run_on(
      lines,
      "desk r.csv",
      input: "roth+maria kim\nroth+maria$ kim+peter\nroth+annam kim+\n+ria kim+h\n",
    ) == CommandResult { stdout: replies }
  })
}

test "a shortened given name fits the names that it could stand for" with scenarios {
  lines = """
    1,1,1950,A.,Roth,,Ben,Kim,
    1,2,1950,A,Roth,,Ben,Kim,
    1,3,1950,Joh.Friedrich,Roth,,Ben,Kim,
    1,4,1950,Eva M.,Roth,,A.,Kim,

    """
  input = "roth+ada$ kim\nroth+johann kim\nroth+josef kim\nroth+fried kim\nroth+maria kim+adam\n"
  replies = """
    1 marriage between kim… and roth… (given ada$) in any year:
    Volume  Page  Year  Partners
         1     1  1950  A. Roth and Ben Kim

    1 marriage between kim… and roth… (given johann…) in any year:
    Volume  Page  Year  Partners
         1     3  1950  Joh.Friedrich Roth and Ben Kim

    No marriages between kim… and roth… (given josef…) in any year.

    1 marriage between kim… and roth… (given fried…) in any year:
    Volume  Page  Year  Partners
         1     3  1950  Joh.Friedrich Roth and Ben Kim

    1 marriage between kim… (given adam…) and roth… (given maria…) in any year:
    Volume  Page  Year  Partners
         1     4  1950  Eva M. Roth and A. Kim


    """

  with_tool(() => {
    expect run_on(lines, "desk r.csv", input: input) == CommandResult { stdout: replies }
  })
}

test "a name with a second + is refused" with scenarios {
  refused =
    refusal("\"mu+anna+maria\" has a second +, but a name takes one given name, as in mu+ada")
  with_tool(() => {
    expect run_on(two_adas, "find r.csv mu+anna+maria sch") == refused
    expect run_on(two_adas, "desk r.csv", input: "sch mu+anna+maria 1950\n") == refused
  })
}

// The given-name question

const lis_and_linds = """
  4,1,1950,Ada,Li,,Ben,Li,
  4,2,1950,Carl,Lind,,Ada,Li,
  4,3,1950,Ada,Lind,,Adam,Lisk,
  4,4,1950,Eva,Li,,Ben,Lind,

  """

test "with both surnames whole, the clerk can ask about a given name" with scenarios {
  lines = """
    3,1,1950,Ada,Müller,,Ben,Schmidt,
    3,2,1950,Adam,Müller,,Bea,Schmidt,
    3,3,1951,Eva,Müller,,Bob,Schmidt,
    3,4,1951,,Müller,,Bruno,Schmidt,
    3,5,1960,Ada,Müller,,Carl,Schmidt,

    """
  reply = """
    4 marriages between muller$ and schmidt$ from 1948 to 1952. That's too many to list.
    Both names are whole. Ask for the exact year, or list them with --all (at the desk, type all).
    Or ask: which letter comes next in the given name of muller$? That leaves at most 3.
      +a 3  +e 2

    """

  with_tool(() => {
    expect run_on(lines, "find r.csv muller$ schmidt$ 1950 --limit 2")
      == CommandResult { stdout: reply }
  })
}

test "an initial is counted in each answer that would leave it" with scenarios {
  lines = """
    1,1,1950,A.,Roth,,,Kim,
    1,2,1950,Ada,Roth,,,Kim,
    1,3,1950,Anna,Roth,,,Kim,
    1,4,1950,Eva,Roth,,,Kim,

    """
  replies = """
    4 marriages between kim$ and roth$ in any year. That's too many to list.
    Both names are whole. Ask roughly which year it was, or list them with --all (at the desk, type all).
    Or ask: which letter comes next in the given name of roth$? That leaves at most 3.
      +a 3  +e 1

    3 marriages between kim$ and roth$ (given a…) in any year. That's too many to list.
    Both names are whole. Ask roughly which year it was, or list them with --all (at the desk, type all).
    Or ask: which letter comes next in the given name of roth$ (given a…)? That leaves at most 2.
      +a$ 1  +ad 2  +an 2
    A $ means that the name ends there.

    2 marriages between kim$ and roth$ (given ad…) in any year:
    Volume  Page  Year  Partners
         1     1  1950  A. Roth and Kim
         1     2  1950  Ada Roth and Kim


    """

  with_tool(() => {
    expect run_on(lines, "desk r.csv --limit 2", input: "roth$ kim$\n+a\n+ad\n")
      == CommandResult { stdout: replies }
  })
}

test "if every given name is unknown, nothing is asked, and ALL lists the marriages"
    with scenarios {
  lines = """
    1,1,1950,,Li,,?,Kim,
    1,2,1950,?,Kim,,,Li,
    1,3,1951,Ada,Li,,Ben,Kim,

    """
  replies = """
    2 marriages between kim$ and li$ in 1950. That's too many to list.
    Both names are whole. You can list them with --all (at the desk, type all).

    2 marriages between kim$ and li$ in 1950:
    Volume  Page  Year  Partners
         1     1  1950  Li and ? Kim
         1     2  1950  ? Kim and Li


    """

  with_tool(() => {
    expect run_on(lines, "desk r.csv --limit 1", input: "li$ kim$ 1950-1950\nALL\n")
      == CommandResult { stdout: replies }
  })
}

test "a partner with nothing typed is the other partner in both questions" with scenarios {
  reply = """
    3 marriages between anyone and anyone (given ada…) in any year. That's too many to list.
    Ask: which letter comes next in the surname of the other partner? That leaves at most 3.
      l 3
    One more letter may not shorten the list. Ask roughly which year it was, or list them with --all (at the desk, type all).
    Or ask: which letter comes next in the given name of the other partner? That leaves at most 1.
      +a 1  +b 1  +c 1

    """

  with_tool(() => {
    expect run_on(lis_and_linds, "find r.csv +ada - --limit 2") == CommandResult { stdout: reply }
  })
}

test "at the desk, + answers about a given name, and a letter about a surname" with scenarios {
  lines = """
    5,1,1950,Ada,Roth,,Ben,Kim,
    5,2,1950,Adam,Roth,,Ben,Kim,
    5,3,1950,Eva,Roth,,Ben,Kim,

    """
  replies = """
    3 marriages between ki… and ro… from 1948 to 1952. That's too many to list.
    Ask: which letter comes after "ki"? That leaves at most 3.
      kim 3
    One more letter may not shorten the list. Ask for the exact year, or list them with --all (at the desk, type all).
    Or ask: which letter comes next in the given name of ro…? That leaves at most 2.
      +a 2  +e 1

    2 marriages between ki… and ro… (given ada…) from 1948 to 1952. That's too many to list.
    Ask: which letter comes next in the surname of ki…? That leaves at most 2.
      kim 2
    One more letter may not shorten the list. Ask for the exact year, or list them with --all (at the desk, type all).
    Or ask: which letter comes next in the given name of ro… (given ada…)? That leaves at most 1.
      +ada$ 1  +adam 1
    A $ means that the name ends there.

    2 marriages between kim… and ro… (given ada…) from 1948 to 1952. That's too many to list.
    Ask: which letter comes next in the surname of kim…? That leaves at most 2.
      kim$ 2
    A $ means that the name ends there.
    One more letter may not shorten the list. Ask for the exact year, or list them with --all (at the desk, type all).
    Or ask: which letter comes next in the given name of ro… (given ada…)? That leaves at most 1.
      +ada$ 1  +adam 1
    A $ means that the name ends there.

    1 marriage between kim… and ro… (given ada$) from 1948 to 1952:
    Volume  Page  Year  Partners
         5     1  1950  Ada Roth and Ben Kim


    """

  with_tool(() => {
    expect run_on(lines, "desk r.csv --limit 1", input: "ro ki 1950\n+ada\nm\n+ada$\n")
      == CommandResult { stdout: replies }
  })
}

test "with no given-name question, + is refused and the surname question stays open"
    with scenarios {
  replies = """
    3 marriages between li… and li… (given ada…) in any year. That's too many to list.
    Ask: which letter comes next in the surname of li…? That leaves at most 2.
      li$ 1  lin 2  lis 1
    A $ means that the name ends there.

    2 marriages between li… (given ada…) and lin… in any year:
    Volume  Page  Year  Partners
         4     2  1950  Carl Lind and Ada Li
         4     3  1950  Ada Lind and Adam Lisk


    """

  with_tool(() => {
    expect run_on(lis_and_linds, "desk r.csv --limit 2", input: "li li+ada\n+b\nn\n")
      == CommandResult { ..refusal(desk.Mistake.no_given_question.message), stdout: replies }
  })
}

// Repeated entries

test "an entry that's typed three times is listed once" with scenarios {
  lines = """
    1,1,1950,Ada,Roth,Weiß,Ben,Kim,
    1,1,1950,Ada,Roth,Weiß,Ben,Kim,
    1,1,1950,Ada,Roth,Weiß,Ben,Kim,

    """
  reply = """
    1 marriage between kim… and roth… in any year:
    Volume  Page  Year  Partners
         1     1  1950  Ada Roth (formerly Weiß) and Ben Kim

    """

  with_tool(() => {
    expect run_on(lines, "find r.csv roth kim") == CommandResult { stdout: reply }
  })
}

test "repeats in either order count once against the limit, and the first line is shown"
    with scenarios {
  lines = """
    2,5,1950,Ben,Kim,,Ada,Roth,
    2,5,1950,Eva,Roth,,Carl,Kim,
    2,4,1950,Ina,Rossi,,Dan,Kim,
    2,5,1950,Carl,Kim,,Eva,Roth,
    2,4,1950,Dan,Kim,,Ina,Rossi,
    2,5,1950,Ada,Roth,,Ben,Kim,

    """
  reply = """
    3 marriages between ki… and ro… from 1948 to 1952:
    Volume  Page  Year  Partners
         2     4  1950  Ina Rossi and Dan Kim
         2     5  1950  Ben Kim and Ada Roth
         2     5  1950  Eva Roth and Carl Kim

    """

  with_tool(() => {
    expect run_on(lines, "find r.csv ro ki 1950 --limit 3") == CommandResult { stdout: reply }
  })
}

test "names that aren't written exactly alike are different marriages" with scenarios {
  lines = """
    3,1,1950,Ada,Müller,,Ben,Kim,
    3,1,1950,Ada,Muller,,Ben,Kim,
    3,1,1950,Ada,MÜLLER,,Ben,Kim,
    3,1,1950,Ben,Müller,,Ada,Kim,
    3,1,1950,,Müller,,Ben,Kim,
    3,1,1950,?,Müller,,Ben,Kim,
    3,1,1950,Ben,Kim,,,Müller,

    """
  reply = """
    6 marriages between kim… and mu… in any year:
    Volume  Page  Year  Partners
         3     1  1950  Ada Müller and Ben Kim
         3     1  1950  Ada Muller and Ben Kim
         3     1  1950  Ada MÜLLER and Ben Kim
         3     1  1950  Ben Müller and Ada Kim
         3     1  1950  Müller and Ben Kim
         3     1  1950  ? Müller and Ben Kim

    """

  with_tool(() => {
    expect run_on(lines, "find r.csv mu kim") == CommandResult { stdout: reply }
  })
}

test "the same couple in another volume, page or year is another marriage" with scenarios {
  lines = """
    4,1,1950,Ada,Roth,,Ben,Kim,
    4,2,1950,Ada,Roth,,Ben,Kim,
    5,1,1950,Ada,Roth,,Ben,Kim,
    4,1,1951,Ada,Roth,,Ben,Kim,
    4,1,1950,Ben,Kim,,Ada,Roth,

    """
  reply = """
    4 marriages between kim… and roth… in any year:
    Volume  Page  Year  Partners
         4     1  1950  Ada Roth and Ben Kim
         4     2  1950  Ada Roth and Ben Kim
         5     1  1950  Ada Roth and Ben Kim
         4     1  1951  Ada Roth and Ben Kim

    """

  with_tool(() => {
    expect run_on(lines, "find r.csv roth kim") == CommandResult { stdout: reply }
  })
}

test "a repeat's zeros, spaces, former surnames and other columns may differ" with scenarios {
  file = """
    volume,page,year,given_1,surname_1,former_1,given_2,surname_2,former_2,card
    7,12,1950,Ada,Lind,Weiß,Ben,Kim,,L 301
    007,012,1950, Ben , Kim ,,Ada,Lind ,,K 88

    """
  reply = """
    1 marriage between kim… and li… (given ada…) in any year:
    Volume  Page  Year  Partners
         7    12  1950  Ada Lind (formerly Weiß) and Ben Kim

    """

  with_tool(() => {
    write_file("r.csv", file)
    expect run_command("find r.csv li+ada kim") == CommandResult { stdout: reply }
  })
}

test "a repeat counts once in both questions at the desk" with scenarios {
  lines = """
    8,1,1950,Ada,Roth,,Ben,Kim,
    8,2,1950,Eva,Roth,,Ben,Kim,
    8,3,1950,Ina,Rossi,,Dan,Kim,
    8,1,1950,Ben,Kim,,Ada,Roth,
    8,1,1950,Ada,Roth,,Ben,Kim,
    8,3,1950,Dan,Kim,,Ina,Rossi,

    """
  reply = """
    3 marriages between kim$ and ro… in any year. That's too many to list.
    Ask: which letter comes after "ro"? That leaves at most 2.
      ros 1  rot 2

    2 marriages between kim$ and rot… in any year. That's too many to list.
    Ask: which letter comes after "rot"? That leaves at most 2.
      roth 2
    One more letter may not shorten the list. Ask roughly which year it was, or list them with --all (at the desk, type all).
    Or ask: which letter comes next in the given name of rot…? That leaves at most 1.
      +a 1  +e 1

    1 marriage between kim$ and rot… (given a…) in any year:
    Volume  Page  Year  Partners
         8     1  1950  Ada Roth and Ben Kim


    """

  with_tool(() => {
    expect run_on(lines, "desk r.csv --limit 1", input: "ro kim$\nt\n+a\n")
      == CommandResult { stdout: reply }
  })
}

test "a bad line after some repeats has its number in the file" with scenarios {
  lines = """
    9,1,1950,Ada,Roth,,Ben,Kim,
    9,1,1950,Ben,Kim,,Ada,Roth,
    9,1,1950,Ada,Roth,,Ben,Kim,
    9,1,1950,Ada,Roth,,Ben,,

    """

  with_tool(() => {
    expect run_on(lines, "find r.csv roth kim")
      == refusal("surname_2: can't be blank (write ? if it's unknown), on line 5")
  })
}

test "a former surname that only a repeat has finds the marriage, for its own partner"
    with scenarios {
  lines = "1,1,1950,Ada,Lind,Weiß,Ben,Kim,\n1,1,1950,Ben,Kim,Ott,Ada,Lind,Roth\n"
  listed = "     1     1  1950  Ada Lind (formerly Weiß) and Ben Kim"
  with_tool(() => {
    for names in ["weiss kim", "roth kim", "ott lind", "weiss ott", "roth+ada ott+ben"] {
      expect run_on(lines, "find r.csv {names}").stdout.lines()[2..] == [listed]
    }

    for names in ["roth weiss", "roth lind", "ott kim", "ott+ada -"] {
      expect run_on(lines, "find r.csv {names}").exit_code == 1
    }

    expect run_on(lines, "find r.csv - kim$ --limit 0").stdout.lines()[2] == "  l 1  r 1  w 1"
  })
}

test "the desk pairs two partners' former surnames from a repeat, but not one partner's"
    with scenarios {
  lines = """
    1,1,1950,Ada,Lind,Weiß,Ben,Kim,
    1,1,1950,Ben,Kim,Ott,Ada,Lind,Roth

    """
  replies = """
    1 marriage between ott… and roth… in any year:
    Volume  Page  Year  Partners
         1     1  1950  Ada Lind (formerly Weiß) and Ben Kim

    No marriages between roth… and weiss… in any year.


    """

  with_tool(() => {
    expect run_on(lines, "desk r.csv", input: "roth ott\nweiss roth\n")
      == CommandResult { stdout: replies }
  })
}

test "a former surname that's written twice stays with its own partner" with scenarios {
  lines = "1,1,1950,,Müller,Roth,,Müller,Lind\n1,1,1950,,Müller,Roth;Lind;Lind,,Müller,\n"
  replies = """
    1 marriage between lind… and lind… in any year:
    Volume  Page  Year  Partners
         1     1  1950  Müller (formerly Roth) and Müller (formerly Lind)

    No marriages between roth… and roth… in any year.


    """

  with_tool(() => {
    expect run_on(lines, "desk r.csv", input: "lind lind\nroth roth\n")
      == CommandResult { stdout: replies }
  })
}

test "the desk asks and narrows, though repeats add too many surnames for the grids"
    with scenarios {
  lines = """
    1,1,1950,Ada,Roth,Fa,Ben,Kim,Ga
    1,1,1950,Ada,Roth,Fb,Ben,Kim,Gb
    1,1,1950,Ada,Roth,Fc,Ben,Kim,Gc
    1,1,1950,Ada,Roth,Fd,Ben,Kim,Gd
    1,1,1950,Ada,Roth,Fe,Ben,Kim,Ge
    1,1,1950,Ada,Roth,Ff,Ben,Kim,Gf
    1,2,1950,Eva,Fa,,Carl,Ga,
    1,3,1950,Ina,Fa,,Dan,Gb,

    """
  replies = """
    3 marriages between f… and g… in any year. That's too many to list.
    Ask: which letter comes after "g"? That leaves at most 2.
      ga 2  gb 2  gc 1  gd 1  ge 1  gf 1

    1 marriage between f… and ge… in any year:
    Volume  Page  Year  Partners
         1     1  1950  Ada Roth (formerly Fa) and Ben Kim (formerly Ga)


    """

  with_tool(() => {
    expect run_on(lines, "desk r.csv --limit 1", input: "g f\ne\n")
      == CommandResult { stdout: replies }
  })
}

// Ditto marks

test "ditto marks that swallow a line are refused" with scenarios {
  lines = "1,2,1950,\",Berg,,Otto,Nowak,\n1,3,1950,\",Lind,\"Weiß\nVries\",Carl,Li,\n"
  with_tool(() => {
    expect_refused(run_on(lines, "find r.csv berg nowak"), ["quote", "line 2"])
    expect_refused(run_on(lines, "desk r.csv", input: "lind li\n"), ["quote", "line 2"])
  })
}

test "dittos in notes are refused, even if the swallowed line is incomplete or follows a CR"
    with scenarios {
  lines = each(
    "1,1,1950,Ada,Roth,,Ben,Kim,,\"\n1,2,1950,Eva,Lind,,Carl,Li,\"\n",
    "1,1,1950,Ada,Roth,,Ben,Kim,,\"\n,2,,Eva,Lind,,Carl,Li,,\"\n",
    "1,1,1950,Ada,Roth,,Ben,Kim,,\" \r,2,,Eva,Lind,,Carl,Li,\"\n",
    "1,1,1950,Ada,Roth,\"Ott\nWeiß\",Ben,Kim,,\"\n1,2,1950,Eva,Lind,,Carl,Li,,\"\n",
  )

  with_tool(() => {
    write_file("r.csv", header_with_note + lines)
    expect_refused(run_command("find r.csv lind li"), ["quote", "line 2"])
  })
}

test "a ditto mark is refused as a surname" with scenarios {
  lines = "1,1,1950,Ada,Roth,,Ben,Kim,\n1,2,1950,Eva,\"\"\"\",,Carl,Li,\n"
  with_tool(() => {
    expect_refused(run_on(lines, "find r.csv roth li"), ["ditto", "surname_1", "line 3"])
  })
}

test "joined entries are reported ahead of an earlier ditto surname and a later bad line"
    with scenarios {
  lines = """
    1,1,1950,Ada,\u{3003},,Ben,Kim,
    1,2,1950," Maria,Roth,,Ben,Kim,
    1,3,1950,",Lind,,Carl,Li,
    1,x,1950,Eva,Ott,,Dan,Li,

    """

  with_tool(() => {
    expect run_on(lines, "find r.csv roth kim")
      == refusal("a quote joins lines 3 to 4, which look like separate rows")
  })
}

test "a bad line is reported ahead of an earlier bare ditto and ditto surname" with scenarios {
  lines = """
    1,1,1950,"
    Ada",Roth,,Ben,Kim,
    1,2,1950,Eva,\u{3003},,Carl,Li,
    1,x,1950,Ina,Ott,,Dan,Li,

    """

  with_tool(() => {
    expect run_on(lines, "find r.csv roth kim")
      == refusal("page: must be a whole number, on line 5")
  })
}

test "a quoted ditto is read as a given name or a note, as other quoted cells are" with scenarios {
  lines = "1,1,1950,Ada,Roth,\", Ott\",Ben,Kim,,\"torn,\nand burnt,\n\"\n"
    + "1,2,1950,\"\"\"\",Roth,\"Ott\nWeiß\",Carl,Kim,,\"\"\"\"\n"
  reply = """
    2 marriages between kim… and ott… (given ada…) in any year:
    Volume  Page  Year  Partners
         1     1  1950  Ada Roth (formerly Ott) and Ben Kim
         1     2  1950  " Roth (formerly Ott, Weiß) and Carl Kim

    """

  with_tool(() => {
    write_file("r.csv", header_with_note + lines)
    expect run_command("find r.csv ott+ada kim") == CommandResult { stdout: reply }
  })
}
