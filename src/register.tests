const header = "volume,page,year,given_1,surname_1,former_1,given_2,surname_2,former_2\n"

fn sample() -> Marriage {
  partners = [
    Partner { given_name: "Ada", surname: "Müller", former_surnames: ["Roth", "de Vries"] },
    Partner { given_name: "Ben, Jr.", surname: "O'Brien" },
  ]

  Marriage { volume: 12, page: 340, year: 1951, partners }
}

fn problem(text: Str) -> Text {
  _ = parse(text) catch e { return "{e}" }
  "none"
}

test "a line is written and read back" {
  expect header_line() == header
  expect sample().line() == "12,340,1951,Ada,Müller,Roth;de Vries,\"Ben, Jr.\",O'Brien,\n"
  expect parse(header + sample().line()) == [sample()]
  expect parse(header).is_empty()
}

test "a spreadsheet's file, with other columns and stray spaces" {
  text = "\u{feff}note,year,page,volume,given_2,surname_2,former_2,given_1,surname_1,former_1\r\n"
    + "torn,1951,340,12,\"Ben, Jr.\",O'Brien, , Ada , Müller ,Roth; de Vries;\r\n\r\n"
  expect parse(text) == [sample()]
}

test "a missing column is refused, even if there are no entries" {
  expect problem("") == "the first line has no column named volume"
  expect problem(header.replace("former_2", "fromer_2"))
    == "the first line has no column named former_2"
}

test "one bad line refuses the whole register" {
  (line, message) = each(
    ("0,1,1950,A,B,,C,D,", "volume: has to be 1 or more"),
    ("1,x,1950,A,B,,C,D,", "page: must be a whole number"),
    ("1,1,19500,A,B,,C,D,", "year: has to be from 1 to 9999"),
    ("1,1,,A,B,,C,D,", "year: is empty, but must be a whole number"),
    ("1,1,1950,A,B,,C, ,", "surname_2: can't be blank (write ? if it's unknown)"),
    ("1,1,1950,A,,,C,D,", "surname_1: can't be blank (write ? if it's unknown)"),
    ("1,1,1950,A,B,,C,D", "a row has a different number of cells than the header"),
    ("1,1,1950,\"A,B,,C,D,", "a quote isn't closed"),
  )

  expect problem("{header}{sample().line()}{line}\n") == "{message}, on line 3"
}
