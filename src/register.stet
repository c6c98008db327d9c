// The register's entries, and the CSV file that holds them.
import csv
import unicode
import ./dittos { DittoCheck }

pub type Year = Int where 1 <= it <= 9999, "has to be from 1 to 9999"
pub type Number = Int where it >= 1, "has to be 1 or more"

pub data Partner {
  given_name: Text,
  surname: Text,
  former_surnames: List<Text> = [],
  unlisted_surnames: List<Text> = [],  // More former ones, which are searched but never shown.
}

// Visits every surname that a search can find: the present one, the former and then the unlisted.
pub fn Partner.each_surname(self, visit: fn(Text)) {
  visit(@surname)
  for former in @former_surnames { visit(former) }
  for unlisted in @unlisted_surnames { visit(unlisted) }
}

pub data Marriage { volume: Number, page: Number, year: Year, partners: [Partner; 2] }

type Surname = Text
  where not unicode.trim(it).is_empty(), "can't be blank (write ? if it's unknown)"

// One line of the file.
data Row {
  volume: Number,
  page: Number,
  year: Year,
  given_1: Text,
  surname_1: Surname,
  former_1: Text,
  given_2: Text,
  surname_2: Surname,
  former_2: Text,
}

Row is csv.Csv

pub data MissingColumn { name: Text }

MissingColumn is Shown {
  fn text(self) -> Text { "the first line has no column named {@name}" }
}

// Returns the marriages in the file's order, or fails at the first line that's wrong. Some ditto
// marks are only reported if nothing else is, as dittos.stet explains.
pub fn parse(text: Str) -> List<Marriage> {
  // The file is never read in part: there's a marriage for each row after the first.
  spec table = csv.table_of(csv.without_bom(text, true), ',')
  claim if succeeds { result.size == table.size - 1 }

  // Each has the volume, page and year that were decoded from its own row.
  claim if succeeds { are_decoded_rows(result) }

  var reader = csv.named_reader(text, ','), ditto_check = DittoCheck.new(text)
  ditto_check.add_header(reader.line, reader.names, csv.column_names<Row>().size)
  for name in csv.column_names<Row>() {
    if not reader.names.has(name) { fail MissingColumn { name } }
  }

  var marriages = List<Marriage>()
  while reader.next() {
    invariant reader.separator_byte() == ',' and not reader.is_exact()
    invariant table.size == 1 + marriages.size + csv.table_of(reader.remaining(), ',').size
    invariant are_decoded_rows(marriages)

    ditto_check.add_row(reader.line, reader.row, reader.names.size)
    row = reader.decode<Row>()
    partners = [
      partner(row.given_1, row.surname_1, row.former_1),
      partner(row.given_2, row.surname_2, row.former_2),
    ]

    ditto_check.add_surnames(reader.line, partners)
    marriages.push(Marriage { volume: row.volume, page: row.page, year: row.year, partners })
  }

  ditto_check.finish()
  marriages
}

spec fn are_decoded_rows(marriages: [Marriage]) -> Bool {
  csv.Reader.decode<Row>.calls.size == marriages.size and every i, marriage in marriages {
    csv.Reader.decode<Row>.calls[i].result is some(row) and is_from(marriage, row)
  }
}

spec fn is_from(marriage: Marriage, row: Row) -> Bool {
  marriage.volume == row.volume
    and marriage.page == row.page
    and marriage.year == row.year
    and marriage.partners[0].surname == unicode.trim(row.surname_1)
    and marriage.partners[1].surname == unicode.trim(row.surname_2)
    and marriage.partners[0].unlisted_surnames.is_empty()
    and marriage.partners[1].unlisted_surnames.is_empty()
}

fn partner(given_name: Str, surname: Str, former_cell: Str) -> Partner {
  former_surnames = surnames_in(former_cell)
  Partner { given_name: unicode.trim(given_name), surname: unicode.trim(surname), former_surnames }
}

fn surnames_in(cell: Str) -> List<Text> {
  if cell.is_empty() { return [] }  // Most are, and splitting one would allocate.

  var surnames = List<Text>()
  for part in unicode.split_where(cell, separates_surnames) {
    surname = unicode.trim(part)
    if not surname.is_empty() { surnames.push(surname) }
  }

  surnames
}

// A partner's former surnames share a cell, with any of these between them. The other commas and
// semicolons are Chinese and Arabic.
fn separates_surnames(c: Char) -> Bool {
  c is ';' | ',' | '\r' | '\n' | '，' | '、' | '،' | '；' | '؛'
}

pub fn header_line() -> Text { csv_line(csv.column_names<Row>()) }

pub fn Marriage.line(self) -> Text {
  var cells: List<Text> = ["{@volume}", "{@page}", "{@year}"]
  for each in @partners {
    cells.extend([each.given_name, each.surname, each.former_surnames.join(";")])
  }

  csv_line(cells)
}

fn csv_line(cells: [Text]) -> Text {
  var line = ""
  csv.add_exact_row(edit line, cells, ',', :lf)
  line
}
