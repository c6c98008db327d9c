test parse_years {
  "1950"      => Years { first: 1948, last: 1952 }
  "1945-1955" => Years { first: 1945, last: 1955 }
  "1950-1950" => Years { first: 1950, last: 1950 }
  "0001"      => Years { first: 1, last: 3 }
  "9999"      => Years { first: 9997, last: 9999 }
}

test "what isn't a year or a range is refused" {
  typed =
    each("", "0", "10000", "-1950", "1950-", "1950-55", "1-2-3", "+1950", "berg", "9".repeat(30))
  expect parse_years(typed) fails BadYears { .. }
}

test "the year 0, or a range that runs backward, is refused even with all four digits" {
  expect parse_years(each("0000", "0000-1950", "1950-0055")) fails BadYears { .. }
}

test "the beginnings are folded, and then put in order" {
  query = Query.new("Sch", "mü", none)
  expect query.first == Sought { surname: "mu" } and query.second == Sought { surname: "sch" }
}

test parse_name {
  "Mü+ADÈ"   => Sought { surname: "mu", given: "ade" }
  "li$+ada$" => Sought { surname: "li$", given: "ada$" }
  "li+ada$"  => Sought { surname: "li", given: "ada$" }
  "+ada"     => Sought { surname: "", given: "ada" }
  "-+ada"    => Sought { surname: "", given: "ada" }
  "li$+"     => Sought { surname: "li$", given: "" }
  "li+-"     => Sought { surname: "li", given: "" }
  "+"        => Sought { surname: "", given: "" }
}

test "a second + is refused, wherever it is" {
  typed = each("mu+anna+maria", "mu+ada+", "mu++", "++ada", "++")
  expect parse_name(typed) fails SecondPlus { .. }
}

test "partners with the same surname beginning are in order of given beginning, none first" {
  (first, second) = each(("li", "li+a"), ("li+a", "li+b"), ("li+z", "lin+a"), ("+z", "a"))
  query = Query.new(second, first, none)
  expect query.first == parse_name(first) and query.second == parse_name(second)
}

test "a range covers both of its ends, and no years means any year" {
  years = parse_years("1945-1955")
  expect [1944, 1945, 1955, 1956].filter(year => is_in(year, years)) == [1945, 1955]
  expect is_in(each(1, 1950, 9999), none)
}
