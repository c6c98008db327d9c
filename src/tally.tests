test "each letter counts a marriage once, and the letters are in order" {
  var tally = Tally.new()
  for letters in ["nn", "б$n", "", "a"] { tally.add(letters.char_list()) }
  expect tally.choices().map(choice => "{choice.letter}{choice.count}").join(" ") == "$1 a1 n2 б1"
}
