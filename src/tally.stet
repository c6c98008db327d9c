// Counts how many marriages each next letter would leave, in one pass over a list.
import ./index { Choice }

pub type Tally {
  counts: Map<Char, Size>,  // For each letter that's recorded, leaving out the unknown.
  unknown: Size = 0,        // The marriages that every letter would leave.
}

pub fn Tally.new() -> Tally { Tally { counts: Map() } }

// Adds a marriage that any of the letters would leave. It counts once for a letter that's repeated.
pub fn Tally.add(edit self, letters: [Char]) {
  for i, letter in letters {
    if not letters[..i].has(letter) { @counts.get_or_insert(letter, 0) += 1 }
  }
}

// Adds a marriage that no letter can rule out. The letters that it records are still offered.
pub fn Tally.add_unknown(edit self, letters: [Char]) {
  for letter in letters {
    if not @counts.has(letter) { @counts[letter] = 0 }
  }

  @unknown += 1
}

// They're in the dictionary's order.
pub fn Tally.choices(self) -> List<Choice> {
  @counts.keys().sorted().map(letter => Choice { letter, count: @counts[letter] + @unknown })
}
