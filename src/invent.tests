fn invented(count: Size, seed: Int) -> List<Marriage> {
  var marriages = List<Marriage>()
  each_marriage(count, seed, marriage => marriages.push(marriage))
  marriages
}

test "an invented register reads back as it was made" (count: u8, seed: Int) {
  marriages = invented(count, seed)
  expect marriages.size == count

  text = register.header_line() + marriages.map(marriage => marriage.line()).join("")
  expect register.parse(text) == marriages
}

test "the seed decides the register" {
  expect invented(20, 7) == invented(20, 7)
  expect invented(20, 7) != invented(20, 8)
}

test "the volumes fill in order, over all the years" {
  places = invented(1000, 1).map(marriage => (marriage.year, marriage.volume, marriage.page))
  expect places.is_sorted()
  expect places[0] == (1900, 1, 1) and places[799] == (1999, 1, 400)
  expect places[800] == (2000, 2, 1) and places[999] == (2024, 2, 100)
}
