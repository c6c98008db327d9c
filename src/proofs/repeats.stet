// What it means for a line to repeat another, in the words of README.md, and why merging is right.
part of repeats

spec fn have_same_name(a: Partner, b: Partner) -> Bool {
  a.given_name == b.given_name and a.surname == b.surname
}

spec fn is_repeat(one: Marriage, other: Marriage) -> Bool {
  ([a, b], [c, d]) = (one.partners, other.partners)
  one.volume == other.volume
    and one.page == other.page
    and one.year == other.year
    and (have_same_name(a, c) and have_same_name(b, d)
      or have_same_name(a, d) and have_same_name(b, c))
}

spec fn are_firsts(firsts: [Size], lines: [Marriage]) -> Bool {
  firsts.size == lines.size
    and (every i, first in firsts { first <= i and is_repeat(lines[first], lines[i]) })
    and every i in 0..lines.size, j in 0..i {
      if is_repeat(lines[j], lines[i]) { firsts[j] == firsts[i] }
    }
}

// The places, before `end`, of the lines that don't repeat an earlier one.
spec fn kept_places(lines: [Marriage], end: Int) -> [Int] {
  require 0 <= end <= lines.size
  claim every place in result { 0 <= place < end and is_first(lines, place) }
  claim every i in 0..result.size, j in 0..i { result[j] < result[i] }
  claim every place in 0..end {
    if is_first(lines, place) { result.has(place) }
  }

  decreases end

  if end == 0 { return [] }
  kept_places(lines, end - 1) + if is_first(lines, end - 1) { [end - 1] } else { [] }
}

spec fn is_first(lines: [Marriage], place: Int) -> Bool {
  0 <= place < lines.size
    and every earlier in 0..place { not is_repeat(lines[earlier], lines[place]) }
}

// All that a list shows of the marriage is as the line has it.
spec fn is_listed_as(marriage: Marriage, line: Marriage) -> Bool {
  marriage.volume == line.volume
    and marriage.page == line.page
    and marriage.year == line.year
    and is_shown_as(marriage.partners[0], line.partners[0])
    and is_shown_as(marriage.partners[1], line.partners[1])
}

spec fn is_shown_as(a: Partner, b: Partner) -> Bool {
  have_same_name(a, b) and a.former_surnames == b.former_surnames
}

// Former surnames

spec fn has_none_unlisted(line: Marriage) -> Bool {
  line.partners[0].unlisted_surnames.is_empty() and line.partners[1].unlisted_surnames.is_empty()
}

// Each partner has the former surnames that any of the entry's lines gives them, and no others.
spec fn has_right_surnames(marriage: Marriage, lines: [Marriage]) -> Bool {
  [a, b] = marriage.partners
  are_right_to_add(a.unlisted_surnames, b.unlisted_surnames, marriage, lines)
}

spec fn are_right_to_add(
  one: [Text],
  other: [Text],
  marriage: Marriage,
  lines: [Marriage],
) -> Bool {
  (every line in lines {
    if is_repeat(marriage, line) { takes_in(marriage, one, other, line) }
  })
    and (every surname in one { is_recorded(surname, marriage, 0, lines) })
    and every surname in other { is_recorded(surname, marriage, 1, lines) }
}

// With `one` and `other` added, each partner has all the surnames of a different one of the line's.
spec fn takes_in(marriage: Marriage, one: [Text], other: [Text], line: Marriage) -> Bool {
  ([a, b], [c, d]) = (marriage.partners, line.partners)
  covers(a, one, c) and covers(b, other, d) or covers(a, one, d) and covers(b, other, c)
}

spec fn covers(partner: Partner, added: [Text], written: Partner) -> Bool {
  have_same_name(partner, written) and every surname in written.former_surnames {
    partner.former_surnames.has(surname) or added.has(surname)
  }
}

spec fn is_recorded(surname: Text, marriage: Marriage, side: Int, lines: [Marriage]) -> Bool {
  require 0 <= side <= 1

  any line in lines {
    is_repeat(marriage, line) and any written in line.partners {
      have_same_name(marriage.partners[side], written) and written.former_surnames.has(surname)
    }
  }
}

spec fn has_formers(line: Marriage) -> Bool {
  not line.partners[0].former_surnames.is_empty() or not line.partners[1].former_surnames.is_empty()
}

// They repeat the line at `first`, and no other repeat of it has a former surname.
spec fn are_repeats_of(repeats: [Size], first: Size, lines: [Marriage]) -> Bool {
  first < lines.size
    and (every i in repeats { i < lines.size and is_repeat(lines[first], lines[i]) })
    and every i, line in lines {
      if i != first and is_repeat(lines[first], line) and has_formers(line) { repeats.has(i) }
    }
}

spec fn Gathered.is_of(self, partner: Partner) -> Bool {
  every surname: Text {
    @all.has(surname) == (partner.former_surnames.has(surname) or @added.has(surname))
  }
}

// A visitor who'd have been given a line's volume and page is still given them.
pub proof fn whatever_fits_a_line_fits_its_marriage(
  marriage: Marriage,
  lines: [Marriage],
  place: Size,
  one: Sought,
  other: Sought,
  years: Years?,
) {
  require place < lines.size, has_none_unlisted(lines[place])
  require is_repeat(marriage, lines[place]), has_right_surnames(marriage, lines)
  claim if fit.fits(lines[place], one, other, years) { fit.fits(marriage, one, other, years) }

  ([a, b], [c, d]) = (marriage.partners, lines[place].partners)

  // Either of the marriage's partners may stand for either of the line's.
  keeps_fitting(a, c, one, other)
  keeps_fitting(a, d, one, other)
  keeps_fitting(b, c, one, other)
  keeps_fitting(b, d, one, other)
}

proof fn keeps_fitting(partner: Partner, written: Partner, one: Sought, other: Sought) {
  require written.unlisted_surnames.is_empty()
  claim if covers(partner, partner.unlisted_surnames, written) {
    (if fit.is_sought(written, one) { fit.is_sought(partner, one) })
      and if fit.is_sought(written, other) { fit.is_sought(partner, other) }
  }
}
