// What it means for a line to repeat another, in the words of NOTES.md, and why merging is right.
part of repeats

spec fn have_same_name(a: Partner, b: Partner) -> Bool {
  a.given_name == b.given_name and a.surname == b.surname
}

spec fn is_repeat(one: Marriage, other: Marriage) -> Bool {
  ([a, b], [c, d]) = (one.partners, other.partners)
  one.volume == other.volume
    and one.page == other.page
    and one.year == other.year
    and (have_same_name(a, c) and have_same_name(b, d)
      or have_same_name(a, d) and have_same_name(b, c))
}

spec fn are_firsts(firsts: [Size], lines: [Marriage]) -> Bool {
  firsts.size == lines.size
    and (every i, first in firsts { first <= i and is_repeat(lines[first], lines[i]) })
    and every i in 0..lines.size, j in 0..i {
      if is_repeat(lines[j], lines[i]) { firsts[j] == firsts[i] }
    }
}

// The places, before `end`, of the lines that don't repeat an earlier one.
spec fn kept_places(lines: [Marriage], end: Int) -> [Int] {
  require 0 <= end <= lines.size
  claim every place in result { 0 <= place < end and is_first(lines, place) }
  claim every i in 0..result.size, j in 0..i { result[j] < result[i] }
  claim every place in 0..end {
    if is_first(lines, place) { result.has(place) }
  }

  decreases end

  if end == 0 { return [] }
  kept_places(lines, end - 1) + if is_first(lines, end - 1) { [end - 1] } else { [] }
}

spec fn is_first(lines: [Marriage], place: Int) -> Bool {
  0 <= place < lines.size
    and every earlier in 0..place { not is_repeat(lines[earlier], lines[place]) }
}

// All that a list shows of the marriage is as the line has it.
spec fn is_listed_as(marriage: Marriage, line: Marriage) -> Bool {
  marriage.volume == line.volume
    and marriage.page == line.page
    and marriage.year == line.year
    and is_shown_as(marriage.partners[0], line.partners[0])
    and is_shown_as(marriage.partners[1], line.partners[1])
}

spec fn is_shown_as(a: Partner, b: Partner) -> Bool {
  have_same_name(a, b) and a.former_surnames == b.former_surnames
}
