// Counts how many marriages each next letter would leave, in one pass over a list.
import ./index { Choice }

pub type Tally { counts: Map<Char, Size> }

pub fn Tally.new() -> Tally { Tally { counts: Map() } }

// Adds a marriage that any of the letters would leave. It counts once for a letter that's repeated.
pub fn Tally.add(edit self, letters: [Char]) {
  for i, letter in letters {
    if not letters[..i].has(letter) { @counts.get_or_insert(letter, 0) += 1 }
  }
}

// They're in the dictionary's order.
pub fn Tally.choices(self) -> List<Choice> {
  @counts.keys().sorted().map(letter => Choice { letter, count: @counts[letter] })
}
