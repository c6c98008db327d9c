test "each letter counts a marriage once, and the letters are in order" {
  var tally = Tally.new()
  for letters in ["nn", "б$n", "", "a"] { tally.add(letters.char_list()) }
  expect tally.choices().map(choice => "{choice.letter}{choice.count}").join(" ") == "$1 a1 n2 б1"
}

test "a marriage with an unknown name counts once for every letter, and may offer its own" {
  var tally = Tally.new()
  tally.add_unknown([])
  expect tally.choices() == []

  tally.add(['a'])
  tally.add_unknown(['a', 'b'])
  expect tally.choices() == [Choice { letter: 'a', count: 3 }, Choice { letter: 'b', count: 2 }]
}
