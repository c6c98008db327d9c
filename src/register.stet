// The register's entries, and the CSV file that holds them.
import csv
import unicode

pub type Year = Int where 1 <= it <= 9999, "has to be from 1 to 9999"
pub type Number = Int where it >= 1, "has to be 1 or more"

pub data Partner {
  given_name: Text,
  surname: Text,
  former_surnames: List<Text> = [],
  unlisted_surnames: List<Text> = [],  // More former ones, which are searched but never shown.
}

pub data Marriage { volume: Number, page: Number, year: Year, partners: [Partner; 2] }

type Surname = Text
  where not unicode.trim(it).is_empty(), "can't be blank (write ? if it's unknown)"

// One line of the file.
data Row {
  volume: Number,
  page: Number,
  year: Year,
  given_1: Text,
  surname_1: Surname,
  former_1: Text,
  given_2: Text,
  surname_2: Surname,
  former_2: Text,
}

Row is csv.Csv

pub data MissingColumn { name: Text }

MissingColumn is Shown {
  fn text(self) -> Text { "the first line has no column named {@name}" }
}

pub data JoinedLines { first: Int, last: Int }

JoinedLines is Shown {
  fn text(self) -> Text {
    "a quote joins lines {@first} to {@last}, which look like separate rows"
  }
}

// A ditto mark in a row that can otherwise be read. `line` is the row's first.
pub type Ditto = opens_a_cell(line: Int) | is_a_surname(column: Text, line: Int)

Ditto is Shown {
  fn text(self) -> Text {
    match self {
      :opens_a_cell(line) =>
        "a quote that may be a ditto mark joins lines, in the row on line {line}"
      :is_a_surname(column, line) =>
        "{column}: can't be a ditto mark (write the surname out), on line {line}"
    }
  }
}

// Returns the marriages in the file's order, or fails at the first line that's wrong. The first
// Ditto is only reported if nothing else is wrong with the file.
pub fn parse(text: Str) -> List<Marriage> {
  // The file is never read in part: there's a marriage for each row after the first.
  spec table = csv.table_of(csv.without_bom(text, true), ',')
  claim if succeeds { result.size == table.size - 1 }

  // Each has the volume, page and year that were decoded from its own row.
  claim if succeeds { are_decoded_rows(result) }

  var reader = csv.named_reader(text, ',')
  lines = text.lines()
  refuse_joined_lines(lines, reader.line, reader.names, csv.column_names<Row>().size, allowed: 0)
  for name in csv.column_names<Row>() {
    if not reader.names.has(name) { fail MissingColumn { name } }
  }

  var marriages = List<Marriage>(), ditto = ditto_in_cells(reader.names, reader.line)
  while reader.next() {
    invariant reader.separator_byte() == ',' and not reader.is_exact()
    invariant table.size == 1 + marriages.size + csv.table_of(reader.remaining(), ',').size
    invariant are_decoded_rows(marriages)

    refuse_joined_lines(lines, reader.line, reader.row, reader.names.size, allowed: 1)
    row = reader.decode<Row>()
    partners = [
      partner(row.given_1, row.surname_1, row.former_1),
      partner(row.given_2, row.surname_2, row.former_2),
    ]

    if ditto is none {
      ditto = ditto_in_cells(reader.row, reader.line) else ditto_in_surnames(partners, reader.line)
    }

    marriages.push(Marriage { volume: row.volume, page: row.page, year: row.year, partners })
  }

  if ditto is some(first) { fail first }
  marriages
}

// Two stray quotes, such as ditto marks, can be valid CSV for a cell that holds all that's between
// them. A real note may have several lines too, so this counts the lines that look like entries.
fn refuse_joined_lines(lines: [Str], first: Size, cells: [Text], columns: Size, allowed: Size) {
  last = first + cells.sum(cell => cell.bytes.count(byte => byte == '\n'))
  if last == first { return }

  entries = lines[first - 1..last].count(line => looks_like_an_entry(line, columns))
  if entries > allowed { fail JoinedLines { first, last } }
}

// The line has a cell for each column, and three that could be a volume, a page and a year.
fn looks_like_an_entry(line: Str, columns: Size) -> Bool {
  cells = line.split(',').list()
  cells.size >= columns and cells.count(is_number_or_ditto) >= 3
}

fn is_number_or_ditto(cell: Str) -> Bool {
  bare = cell.replace("\"", "")
  if bare.is_blank() { cell.has('"') } else { bare.trim().to_float() is not none }
}

// CSV takes a bare ditto mark for an opening quote. The cell then begins with the comma or the line
// break that followed the mark, and can swallow the lines after it, whatever they look like.
fn ditto_in_cells(cells: [Text], line: Int) -> Ditto? {
  if cells.any(cell => may_swallow_a_line(cell)) { :opens_a_cell(line) } else { none }
}

fn may_swallow_a_line(cell: Str) -> Bool {
  for c in cell.chars {
    if c is '\r' | '\n' { return true }
    if not c.is_space() { return c == ',' and (cell.has('\r') or cell.has('\n')) }
  }

  false
}

// A spreadsheet quotes a ditto mark properly, so that it's read as a surname with no letters.
fn ditto_in_surnames(partners: [Partner; 2], line: Int) -> Ditto? {
  for i, each in partners {
    if is_ditto(each.surname) { return :is_a_surname("surname_{i + 1}", line) }
    if each.former_surnames.any(former => is_ditto(former)) {
      return :is_a_surname("former_{i + 1}", line)
    }
  }

  none
}

// No surname is blank, so this needn't look for a mark.
fn is_ditto(surname: Str) -> Bool {
  surname.chars.all(c => c is '"' | '“' | '”' | '„' | '\u{3003}' or c.is_space())
}

spec fn are_decoded_rows(marriages: [Marriage]) -> Bool {
  csv.Reader.decode<Row>.calls.size == marriages.size and every i, marriage in marriages {
    csv.Reader.decode<Row>.calls[i].result is some(row) and is_from(marriage, row)
  }
}

spec fn is_from(marriage: Marriage, row: Row) -> Bool {
  marriage.volume == row.volume
    and marriage.page == row.page
    and marriage.year == row.year
    and marriage.partners[0].surname == unicode.trim(row.surname_1)
    and marriage.partners[1].surname == unicode.trim(row.surname_2)
    and marriage.partners[0].unlisted_surnames.is_empty()
    and marriage.partners[1].unlisted_surnames.is_empty()
}

fn partner(given_name: Str, surname: Str, former_cell: Str) -> Partner {
  former_surnames = surnames_in(former_cell)
  Partner { given_name: unicode.trim(given_name), surname: unicode.trim(surname), former_surnames }
}

fn surnames_in(cell: Str) -> List<Text> {
  if cell.is_empty() { return [] }  // Most are, and splitting one would allocate.

  var surnames = List<Text>()
  for part in unicode.split_where(cell, separates_surnames) {
    surname = unicode.trim(part)
    if not surname.is_empty() { surnames.push(surname) }
  }

  surnames
}

// A partner's former surnames share a cell, with any of these between them. The other commas and
// semicolons are Chinese and Arabic.
fn separates_surnames(c: Char) -> Bool {
  c is ';' | ',' | '\r' | '\n' | '，' | '、' | '،' | '；' | '؛'
}

pub fn header_line() -> Text { csv_line(csv.column_names<Row>()) }

pub fn Marriage.line(self) -> Text {
  var cells: List<Text> = ["{@volume}", "{@page}", "{@year}"]
  for each in @partners {
    cells.extend([each.given_name, each.surname, each.former_surnames.join(";")])
  }

  csv_line(cells)
}

fn csv_line(cells: [Text]) -> Text {
  var line = ""
  csv.add_exact_row(edit line, cells, ',', :lf)
  line
}
