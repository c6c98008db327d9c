// In UTF-8, the two Cyrillic letters start with the same byte.
table Letter | char: Char {
  a          | 'a'
  be         | 'б'
  ve         | 'в'
}

type Word = List<Letter> where it.size <= 4
type Words = List<Word> where it.size <= 12

fn spelled(word: [Letter]) -> Text { word.map(letter => "{letter.char}").join("") }

test "a dictionary's entries match those worked out by hand" {
  dictionary = Dictionary.new(["lind$", "meyer$", "li$", "link$", "li$"])
  expect dictionary.entries == ["", "li", "li$", "lin", "lind$", "link$", "meyer$"]
  expect dictionary.parents == [0, 0, 1, 1, 3, 3, 0]
  expect dictionary.starting_with("l") == Span { start: 1, end: 6 }
  expect dictionary.starting_with("lo").is_empty()
  expect dictionary.branches("li").map(branch => branch.letter) == ['$', 'n']
  expect dictionary.branches("li$").is_empty()
}

test "a span has just the entries that start with the beginning" (words: Words, typed: Word) {
  dictionary = Dictionary.new(words.map(word => spelled(word)))
  span = dictionary.starting_with(spelled(typed))
  for id, entry in dictionary.entries {
    expect (span.start <= id < span.end) == entry.starts_with(spelled(typed))
  }
}

test "any two keys' shared beginning is found" (words: Words) {
  dictionary = Dictionary.new(words.map(word => spelled(word)))
  for a in words {
    for b in words {
      size = [1, 2, 3, 4].count(n => n <= min(a.size, b.size) and a[..n] == b[..n])
      shared = dictionary.shared(dictionary.id(spelled(a)), dictionary.id(spelled(b)))
      expect dictionary.entries[shared] == spelled(a[..size])
    }
  }
}

test "the branches are the letters that can come next" (words: Words, typed: Word) {
  dictionary = Dictionary.new(words.map(word => spelled(word)))
  expected = Letter.all.filter(letter => words.any(word => {
    spelled(word).starts_with("{spelled(typed)}{letter.char}")
  }))

  expect dictionary.branches(spelled(typed)) == expected.map(letter => {
    Branch { letter: letter.char, ids: dictionary.starting_with("{spelled(typed)}{letter.char}") }
  })
}
