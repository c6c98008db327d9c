// Refuses a register in which a ditto mark would hide a marriage.
//
// CSV takes a bare " for an opening quote, so two of them make one cell of all that's between them,
// even whole lines. A real cell may have several lines too, so there are two signs to look for, and
// each catches what the other misses:
// - The joined lines look like entries. This sees a quote with more after it, as in `" Maria`, but
//   not a swallowed line that lacks a cell or its numbers.
// - The cell begins with the comma or line break that follows a lone quote. This doesn't depend on
//   the swallowed lines, but only sees a quote that's alone in its cell.
//
// The third check is for a mark that CSV reads properly, but that stands in place of a surname.
//
// Joined entries fail at once, since their row is garbled, and a message about one of its cells
// would mislead. The other two wait for the end of the file, so that they never change the message
// for a register that's refused anyway.
import ./register { Partner }

pub data JoinedLines { first: Int, last: Int }

JoinedLines is Shown {
  fn text(self) -> Text {
    "a quote joins lines {@first} to {@last}, which look like separate rows"
  }
}

// A ditto mark in a row that can otherwise be read. `line` is the row's first.
pub type Ditto = opens_a_cell(line: Int) | is_a_surname(column: Text, line: Int)

Ditto is Shown {
  fn text(self) -> Text {
    match self {
      :opens_a_cell(line) =>
        "a quote that may be a ditto mark joins lines, in the row on line {line}"
      :is_a_surname(column, line) =>
        "{column}: can't be a ditto mark (write the surname out), on line {line}"
    }
  }
}

// Takes a file's rows in order, each with the number of its first line. Call `finish` after them.
pub type DittoCheck { lines: List<Str>, first_ditto: Ditto? = none }

pub fn DittoCheck.new(file: Str) -> DittoCheck { DittoCheck { lines: file.lines() } }

// `columns` is the fewest cells that an entry can have.
pub fn DittoCheck.add_header(edit self, line: Size, cells: [Text], columns: Size) {
  @add_cells(line, cells, columns, expected_entries: 0)
}

pub fn DittoCheck.add_row(edit self, line: Size, cells: [Text], columns: Size) {
  @add_cells(line, cells, columns, expected_entries: 1)
}

// A row holds one entry, and the header none. Any more than that have been swallowed.
fn DittoCheck.add_cells(
  edit self,
  line: Size,
  cells: [Text],
  columns: Size,
  expected_entries: Size,
) {
  if not cells.any(cell => has_line_break(cell)) { return }

  last = line + cells.sum(cell => cell.bytes.count(byte => byte == '\n'))
  if last > line {
    entries = @lines[line - 1..last].count(each => looks_like_an_entry(each, columns))
    if entries > expected_entries { fail JoinedLines { first: line, last } }
  }

  if @first_ditto is none and cells.any(cell => may_swallow_a_line(cell)) {
    @first_ditto = :opens_a_cell(line)
  }
}

pub fn DittoCheck.add_surnames(edit self, line: Size, partners: [Partner; 2]) {
  if @first_ditto is none { @first_ditto = ditto_in_surnames(partners, line) }
}

pub fn DittoCheck.finish(self) {
  if @first_ditto is some(ditto) { fail ditto }
}

fn has_line_break(cell: Str) -> Bool { cell.bytes.any(byte => byte is '\r' | '\n') }

// The line has a cell for each column, and three that could be a volume, a page and a year.
fn looks_like_an_entry(line: Str, columns: Size) -> Bool {
  cells = line.split(',').list()
  cells.size >= columns and cells.count(is_number_or_quotes) >= 3
}

// The cell is as it's written in the file, where a number may be quoted or a " may stand for one.
fn is_number_or_quotes(cell: Str) -> Bool {
  bare = cell.replace("\"", "")
  if bare.is_blank() { cell.has('"') } else { bare.trim().to_float() is not none }
}

// The cell has a line break, and begins with one or with a comma, spaces aside.
fn may_swallow_a_line(cell: Str) -> Bool {
  for c in cell.chars {
    if c is '\r' | '\n' { return true }
    if not c.is_space() { return c == ',' and has_line_break(cell) }
  }

  false
}

fn ditto_in_surnames(partners: [Partner; 2], line: Int) -> Ditto? {
  for i, each in partners {
    if has_only_ditto_marks(each.surname) { return :is_a_surname("surname_{i + 1}", line) }
    if each.former_surnames.any(former => has_only_ditto_marks(former)) {
      return :is_a_surname("former_{i + 1}", line)
    }
  }

  none
}

// No surname is blank, so one that passes has at least one mark.
fn has_only_ditto_marks(surname: Str) -> Bool {
  surname.chars.all(c => c is '"' | '“' | '”' | '„' | '\u{3003}' or c.is_space())
}
