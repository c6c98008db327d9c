// Counts how many marriages each next letter would leave, in one pass over a list.
import ./query { Choice }

pub type Tally {
  counts: Map<Char, Size>,  // For each letter that's recorded, leaving out the unknown.
  unknown: Size = 0,        // The marriages that every letter would leave.
}

pub spec fn Tally.offers(self, letter: Char) -> Bool { @counts.has(letter) }

pub spec fn Tally.left_by(self, letter: Char) -> Int { (@counts.get(letter) else 0) + @unknown }

pub fn Tally.new() -> Tally { Tally { counts: Map() } }

// Adds a marriage that any of the letters would leave. It counts once for a letter that's repeated.
pub fn Tally.add(edit self, letters: [Char]) {
  claim every letter: Char {
    @offers(letter) == ((old self).offers(letter) or letters.has(letter))
      and @left_by(letter) == (old self).left_by(letter) + Int(letters.has(letter))
  }

  for i, letter in letters {
    invariant every each: Char {
      @offers(each) == ((old self).offers(each) or letters[..i].has(each))
        and @left_by(each) == (old self).left_by(each) + Int(letters[..i].has(each))
    }

    if not letters[..i].has(letter) { @counts.get_or_insert(letter, 0) += 1 }
  }
}

// Adds a marriage that no letter can rule out. The letters that it records are still offered.
pub fn Tally.add_unknown(edit self, letters: [Char]) {
  claim every letter: Char {
    @offers(letter) == ((old self).offers(letter) or letters.has(letter))
      and @left_by(letter) == (old self).left_by(letter) + 1
  }

  for letter in letters {
    if not @counts.has(letter) { @counts[letter] = 0 }
  }

  @unknown += 1
}

// They're in the dictionary's order.
pub fn Tally.choices(self) -> List<Choice> {
  claim every choice in result {
    @offers(choice.letter) and choice.count == @left_by(choice.letter)
  }

  claim every letter: Char {
    if @offers(letter) {
      any choice in result { choice.letter == letter }
    }
  }

  @counts.keys().sorted().map(letter => Choice { letter, count: @counts[letter] + @unknown })
}
