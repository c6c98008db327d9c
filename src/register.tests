import random
import ./dittos { Ditto, JoinedLines }
import ./fixtures { header, header_with_note, read_lines }
import ./index { Index }
import ./names
import ./query { Query }
import ./search

fn sample() -> Marriage {
  partners = [
    Partner { given_name: "Ada", surname: "Müller", former_surnames: ["Roth", "de Vries"] },
    Partner { given_name: "Ben, Jr.", surname: "O'Brien" },
  ]

  Marriage { volume: 12, page: 340, year: 1951, partners }
}

fn problem(text: Str) -> Text {
  _ = parse(text) catch e { return "{e}" }
  "none"
}

// Columns and numbers

test "a line is written and read back" {
  expect header_line() == header
  expect sample().line() == "12,340,1951,Ada,Müller,Roth;de Vries,\"Ben, Jr.\",O'Brien,\n"
  expect read_lines(sample().line()) == [sample()]
  expect parse(header).is_empty()
}

test "a spreadsheet's file is read, with other columns and stray spaces" {
  text = "\u{feff}note,year,page,volume,given_2,surname_2,former_2,given_1,surname_1,former_1\r\n"
    + "torn,1951,340,12,\"Ben, Jr.\",O'Brien, , Ada , Müller ,Roth; de Vries;\r\n\r\n"
  expect parse(text) == [sample()]
}

test "a missing column is refused, even if there are no entries" {
  expect problem("") == "the first line has no column named volume"
  expect problem(header.replace("former_2", "fromer_2"))
    == "the first line has no column named former_2"
}

test "one bad line refuses the whole register" {
  (line, message) = each(
    ("0,1,1950,A,B,,C,D,", "volume: has to be 1 or more"),
    ("1,x,1950,A,B,,C,D,", "page: must be a whole number"),
    ("1,1,19500,A,B,,C,D,", "year: has to be from 1 to 9999"),
    ("1,1,,A,B,,C,D,", "year: is empty, but must be a whole number"),
    ("1,1,1950,A,B,,C, ,", "surname_2: can't be blank (write ? if it's unknown)"),
    ("1,1,1950,A,,,C,D,", "surname_1: can't be blank (write ? if it's unknown)"),
    ("1,1,1950,A,B,,C,D", "a row has a different number of cells than the header"),
    ("1,1,1950,\"A,B,,C,D,", "a quote isn't closed"),
  )

  expect problem("{header}{sample().line()}{line}\n") == "{message}, on line 3"
}

fn volume_in(cell: Str) -> Int? {
  marriages = parse("{header}\"{cell}\",1,1950,A,B,,C,D,\n") catch _ { return none }
  marriages[0].volume
}

// A number is never rounded, cut short or guessed at.
test volume_in {
  "007"                 => 7
  " 12 "                => 12
  "12.0"                => 12
  "9007199254740993"    => 9_007_199_254_740_993
  "9223372036854775808" => none
  "12.5"                => none
  "12a"                 => none
  "12 13"               => none
  "1,200"               => none
  "1.200"               => none
  "1.000"               => none
  "1e3"                 => none
  "-12"                 => none
}

test "a column that's named twice is refused, since either could be meant" {
  expect problem("{header.trim()},page\n1,2,1950,A,B,,C,D,,3\n").contains("line 1")
}

// Any names, in any order of columns

fn quoted_line(cells: [Text], order: [Int]) -> Text {
  order.map(i => "\"{cells[i].replace("\"", "\"\"")}\"").join(",") + "\r\n"
}

// The names are wrapped in letters, so that trimming leaves them as they are.
fn wrapped(partner: Partner) -> Partner {
  Partner {
    given_name: "G{partner.given_name}g",
    surname: "S{partner.surname}s",
    former_surnames: partner.former_surnames.map(former => "F{without_separators(former)}f"),
  }
}

fn without_separators(name: Str) -> Text {
  var kept = Text(name)
  for separator in Separator.all { kept = kept.replace(separator.text, "") }
  kept
}

// The rule about stray quotes, from the words of README.md and NOTES.md, for a row of ten cells.
fn joins_two_entries(row: Str) -> Bool {
  entries = row.lines().count(line => {
    numbers_or_quotes = line.split(',').filter(cell => {
      unquoted = cell.split('"').list().join("")
      unquoted.trim().to_float() is not none or unquoted != cell and unquoted.is_blank()
    })

    line.count(",") >= 9 and numbers_or_quotes.size >= 3
  })

  entries >= 2
}

// The file is refused if that rule says so, and otherwise has to be read exactly.
fn expect_read_as_written(marriages: [Marriage], seed: Int) {
  var order = List.filled_by(10, i => i), rng = random.new(seed)
  rng.shuffle(edit order)

  rows = marriages.map(each => {
    [a, b] = each.partners
    quoted_line(
      [
        "{each.volume}",
        "{each.page}",
        "{each.year}",
        a.given_name,
        a.surname,
        a.former_surnames.join(";"),
        b.given_name,
        b.surname,
        b.former_surnames.join(";"),
        "7",
      ],
      order,
    )
  })

  columns = header_with_note.trim().split(',').map(name => Text(name))
  text = quoted_line(columns, order) + rows.join("")
  if rows.any(row => joins_two_entries(row)) {
    expect parse(text) fails JoinedLines { .. }
  } else {
    expect parse(text) == marriages
  }
}

test "any entries are read as written, with the columns in any order" (
  drawn: List<Marriage>,
  seed: Int,
) {
  marriages = drawn.map(each => Marriage {
    ..each,
    partners: [wrapped(each.partners[0]), wrapped(each.partners[1])],
  })

  expect_read_as_written(marriages, seed)
}

// Drawn names seldom come near the rule, so these have two lines that are on either side of it.
test "a name with many commas is read, unless two of its lines look like entries" (seed: Int) {
  set_time_limit(120s)
  cell = each("7", " 1.5 ", "\"", "")
  for commas in 0..=10 {
    for numbers in 0..=min(commas, 3) {
      line = "{",{cell}".repeat(numbers)}{",x".repeat(commas - numbers)}"
      for name in ["A{line}\nB{line},x", "A\nB{line},x\r\nC{line},x\nD"] {
        var marriage = sample()
        marriage.partners[0].given_name = name
        expect_read_as_written([sample(), marriage], seed)
      }
    }
  }
}

// Former surnames

table Separator    | text: Str {
  semicolon        | ";"
  comma            | ","
  lf               | "\n"
  crlf             | "\r\n"
  cr               | "\r"
  wide_comma       | "，"
  list_comma       | "、"
  arabic_comma     | "،"
  wide_semicolon   | "；"
  arabic_semicolon | "؛"
}

table Spacing | text: Str {
  tight       | ""
  space       | " "
  mixed       | "\t\u{a0}\u{3000}"
}

// A surname as a clerk might enter it. With no letters, it's an empty part of the cell.
data Entered { before: Spacing, letters: Letters, after: Spacing, separator: Separator }
type Letters = List<Letter> where it.size <= 3
type EnteredNames = List<Entered> where it.size <= 6

table Letter | text: Str {
  ascii      | "A"
  accented   | "ß"
  chinese    | "李"
  korean     | "김"
  spaced     | "de V"
  hyphenated | "t-W"
  slashed    | "h/W"
}

fn Entered.surname(self) -> Text { @letters.map(letter => letter.text).join("") }

// The other rule about stray quotes, from the words of README.md.
fn begins_like_a_ditto(cell: Str) -> Bool {
  first = cell.char_list().first_where(c => c is '\n' | '\r' or not c.is_space())
  (cell.has('\n') or cell.has('\r')) and first is some(',' | '\n' | '\r')
}

test "every former surname finds its marriage, however they're separated" (entered: EnteredNames) {
  var cell = ""
  for i, name in entered {
    if i > 0 { cell += name.separator.text }
    cell += "{name.before.text}{name.surname()}{name.after.text}"
  }

  (side, line, spouse) = each(
    (0, "1,1,1950,Ada,Lind,\"{cell}\",Ben,Kim,\n", "kim"),
    (1, "1,1,1950,Ada,Lind,,Ben,Kim,\"{cell}\"\n", "lind"),
  )

  // The check for stray quotes comes first.
  if begins_like_a_ditto(cell) {
    expect read_lines(line) fails Ditto.opens_a_cell(2)
    return
  }

  marriages = read_lines(line)
  index = Index.new(marriages)
  surnames = entered.map(name => name.surname()).filter(surname => not surname.is_empty())
  for surname in surnames {
    expect search.answer(index, Query.new("{surname}$", spouse, none), none) is :listed([0])
  }

  // What's read has no trace of the separators, so no answer can depend on them.
  var partners = [
    Partner { given_name: "Ada", surname: "Lind" },
    Partner { given_name: "Ben", surname: "Kim" },
  ]

  partners[side].former_surnames = surnames
  expect marriages == [Marriage { volume: 1, page: 1, year: 1950, partners }]
}

test "any one character is a former surname, unless it's a separator or a space" {
  set_time_limit(120s)
  for code in 0..0x4_0000 {
    c = Char.of(u32(code)) else continue
    if Separator.all.any(separator => separator.text == "{c}") {
      expect partner("", "", "A{c}B").former_surnames == ["A", "B"]
      continue
    }

    alone = partner("", "", "{c}").former_surnames
    expect if c.is_space() { alone.is_empty() } else { alone == ["{c}"] }
    expect partner("", "", "A{c}B").former_surnames == ["A{c}B"]
  }
}

// Stray quotes

test "two ditto marks don't make one marriage of two lines" {
  lines = "1,1,1950,\",Roth,,Ben,Kim,\n1,2,1950,\",Lind,,Carl,Li,\n"
  expect problem(header + lines) == "a quote joins lines 2 to 3, which look like separate rows"
}

type Damage =
  | ditto
  | quote_before
  | quote_after
  | broken_cell
  | blank_cell
  | missing_cell
  | ends_in_cr
  | ends_in_crlf

// A line of the file and a column, which both wrap around, and what went wrong there.
data Slip { line: u8, column: u8, damage: Damage }

// Line 0 is the header, and each of three entries has its line as its page. There's an ignored
// column at each end.
fn damaged_register(slips: [Slip], ditto: Str = "\"", usual_line_end: Str = "\n") -> Text {
  var text = ""
  for i in 0..=3 {
    line = if i == 0 { "note,{header.trim()},remark" } else { "n,1,{i},1950,A,B,C,D,E,F,r" }
    var cells = line.split(',').map(cell => Text(cell)), line_end = Text(usual_line_end)
    for slip in slips.filter(each => Int(each.line) % 4 == i) {
      at = Int(slip.column) % cells.size
      match slip.damage {
        :ditto => cells[at] = ditto
        :quote_before => cells[at] = "\"{cells[at]}"
        :quote_after => cells[at] = "{cells[at]}\""
        :broken_cell => cells[at] = "\"G\nH\""
        :blank_cell => cells[at] = ""
        :missing_cell => _ = cells.remove(at)
        :ends_in_cr => line_end = "\r"
        :ends_in_crlf => line_end = "\r\n"
      }
    }

    text += cells.join(",") + line_end
  }

  text
}

type StrayQuote = Slip where it.damage is :ditto | :quote_before | :quote_after
type StrayQuotes = List<StrayQuote> where it.size <= 4

fn expect_no_line_is_lost(slips: [Slip]) {
  marriages = parse(damaged_register(slips, usual_line_end: each("\n", "\r\n"))) catch _ {
    expect not slips.is_empty()
    return
  }

  expect marriages.map(marriage => Int(marriage.page)) == [1, 2, 3]
}

test "stray quotes never lose a line, in whichever column they meet" (
  first: StrayQuote,
  second: StrayQuote,
  others: StrayQuotes,
) {
  expect_no_line_is_lost([first, Slip { ..second, column: first.column }])
  expect_no_line_is_lost(others)
}

// A quote with more in its cell can swallow a line that's damaged too, as README.md's limits say.
type Oddity = Slip where it.damage is not :quote_before | :quote_after
type Oddities = List<Oddity> where it.size <= 3

test "ditto marks never hide a marriage or give it another's page, whatever the lines are like" (
  oddities: Oddities,
  spacing: Spacing,
) {
  choices: List<List<u8>> = [[], [0, 1], [0, 3], [1, 2], [1, 3], [2, 3]]
  for lines in choices {
    for column in 0..=10 {
      dittos = lines.map(line => Slip { line, column: u8(column), damage: :ditto })
      text = damaged_register(dittos + oddities, ditto: "\"{spacing.text}")
      marriages = parse(text) catch _ { continue }
      expect marriages.map(marriage => Int(marriage.page)) == [1, 2, 3]
    }
  }
}

table Piece | text: Str {
  letter    | "x"
  space     | " "
  wide      | "\u{3000}"
  comma     | ","
  chinese   | "，"
  semicolon | ";"
  lf        | "\n"
  cr        | "\r"
}

type Pieces = List<Piece> where it.size <= 5

test "a cell is refused just if it has a line break, and begins with one or a comma" (
  pieces: Pieces,
) {
  cell = pieces.map(piece => piece.text).join("")
  (text, line) = each(
    ("\n{header.trim()},\"{cell}\"\n", 2),
    ("{header_with_note}\n1,1,1950,A,B,\"C\nD\",E,F,,\"{cell}\"\n", 3),
    ("{header}1,1,1950,A,B,\"C\nD\",E,F,\n1,2,1950,\"{cell}\",B,,E,F,\n", 4),
  )

  expect problem(text)
    == if begins_like_a_ditto(cell) {
      "a quote that may be a ditto mark joins lines, in the row on line {line}"
    } else {
      "none"
    }
}

test "the first cell that a ditto may open is reported, unless something else is wrong in the file" {
  text = header + "1,1,1950,\"\nA\",B,,C,D,\n".repeat(2)
  expect parse(text) fails Ditto.opens_a_cell(2)
  expect problem("{text}1,x,1950,A,B,,C,D,\n") == "page: must be a whole number, on line 6"
  expect problem("\"\n\",volume\n") == "the first line has no column named page"
}

test "a quoted cell may have several lines" {
  note = "\"torn, stained,\nand, in part, burnt\""
  entry = sample().line().trim()
  expect parse("note,{header}{note},{entry}\n") == [sample()]
  expect parse("{header_with_note}{entry},{note}\n") == [sample()]
}

test "a note of several lines may have many commas, or be among many columns of numbers" {
  entry = sample().line().trim()
  expect parse("{header_with_note}{entry},\"torn\n{"and, ".repeat(20)}\"\n") == [sample()]
  expect parse("{header.trim()},note{",".repeat(12)}\n{entry},\"a\nb\"{",7".repeat(12)}\n")
    == [sample()]
}

test "a joined line is noticed even if its numbers are dittos" {
  lines = "\",1,\"\",1950,A,B,,C,D,\n\",1,2,1950,A,B,,C,D,\n"
  expect problem("note,{header}{lines}").contains("a quote joins lines 2 to 3")
}

test "joined lines are numbered as in the file, after blank lines and long notes" {
  text = "\u{feff}\r\n{header.trim()},\"a\nnote\"\n\n1,1,1950,A,B,,C,D,,\"a\r\nb\"\n"
    + "1,2,1950,A,B,,C,D,,\"\n\n1,3,1950,A,B,,C,D,,\""
  expect problem(text) == "a quote joins lines 7 to 9, which look like separate rows"
  expect problem("\n\n{header.trim()},\"\n1,1,1950,A,B,,C,D,,\"\n").contains("lines 3 to 4")
}

test "names that make two lines look like entries can't be told from stray quotes" {
  entry = "1,1,1950,\"A,,,,,\n7,7,7,A\",B,,C,D,\n"
  expect problem(header + entry).contains("a quote joins lines 2 to 3")
}

test "former surnames that look like two entries are refused, but are read with a semicolon" {
  entry = "1,1,1950,Ada,Lind,\"A,B,C,D,E\nF,G,H,I,J,K,\",\"\",Kim,\"\"\n"
  expect problem(header + entry).contains("a quote joins lines 2 to 3")
  expect problem(header + entry.replace("E\nF", "E;F")) == "none"
}

// Ditto marks as surnames

table Mark | text: Str  | is_ditto: Bool {
  plain    | "\""       | true
  opening  | "“"        | true
  closing  | "”"        | true
  low      | "„"        | true
  chinese  | "\u{3003}" | true
  space    | " "        | false
  wide     | "\u{3000}" | false
  letter   | "A"        | false
  unknown  | "?"        | false
  single   | "'"        | false
}

type Marks = List<Mark> where 1 <= it.size <= 4

// The second entry starts on line 4, and has that cell in place of its own.
fn register_with(column: Str, cell: Str) -> Text {
  columns = header_with_note.trim().split(',').list()
  var cells = "1,2,1950,A,B,C,D,E,F,G".split(',').map(each => Text(each))
  cells[columns.find(column) else panic("no such column")] = cell
  "{columns.join(",")}\n1,1,1950,A,B,C,D,E,F,\"G\nH\"\n{csv_line(cells)}"
}

test "a surname is refused just if it has ditto marks and nothing else, in any place" (
  marks: Marks,
) {
  name = marks.map(mark => mark.text).join("")
  visible = marks.filter(mark => mark is not :space | :wide)
  is_ditto = not visible.is_empty() and visible.all(mark => mark.is_ditto)
  side = each(1, 2)
  separator = each(Separator.all).text
  for (column, cell) in [
    ("surname_{side}", name),
    ("former_{side}", name),
    ("former_{side}", "Ott{separator}{name}{separator}Roth"),
  ] {
    expect problem(register_with(column, cell))
      == if is_ditto {
        "{column}: can't be a ditto mark (write the surname out), on line 4"
      } else if visible.is_empty() and column.starts_with("surname") {
        "{column}: can't be blank (write ? if it's unknown), on line 4"
      } else {
        "none"
      }
  }

  expect problem(register_with("note", name)) == "none"
  given_name = parse(register_with("given_{side}", name))[1].partners[side - 1].given_name
  expect names.given_keys(given_name).is_empty() == not marks.has(:letter)
}

test "the first ditto is reported, even in a repeat, unless something else is wrong in the file" {
  text = "{header}1,1,1950,A,B,,C,D,\n1,1,1950,A,B,,C,D,„\n1,2,1950,A,“,,C,D,\n"
  expect parse(text) fails Ditto.is_a_surname("former_2", 3)
  expect problem("{text}1,x,1950,A,B,,C,D,\n") == "page: must be a whole number, on line 5"
}
