// Makes one marriage of the lines that repeat an entry.
import fnv
import parallel
import ./fit
import ./query { Sought, Years }
import ./register { Marriage, Number, Partner, Year }

part proofs/repeats

// Lines repeat each other if they have the same Entry. Its names are in order.
type Entry { volume: Number, page: Number, year: Year, names: [Name; 2] }
type Name = (Str, Str)

// Returns the first line of each entry, in the file's order. Former surnames that only its repeats
// have are added to it as unlisted ones, so that they still find the marriage.
pub fn merge(take lines: List<Marriage>) -> List<Marriage> {
  proved require every line in lines { has_none_unlisted(line) }
  spec written = old lines
  spec places = kept_places(written, written.size)

  // There's a marriage for each line that doesn't repeat an earlier one, shown as that line has it.
  claim result.size == places.size
  claim every k, marriage in result { is_listed_as(marriage, written[places[k]]) }

  // So no entry is there twice, and no couple is lost to another on the same page.
  claim every i in 0..result.size, j in 0..i { not is_repeat(result[j], result[i]) }
  claim every line in written {
    any marriage in result { is_repeat(marriage, line) }
  }

  // No line's former surname is lost, or goes to a partner with another name.
  claim every marriage in result { has_right_surnames(marriage, written) }

  firsts = first_places(lines)
  add_unlisted_surnames(edit lines, firsts)
  spec completed = lines

  // This is done in place, since filling a second list would take much longer.
  var kept = 0
  for i, first in firsts {
    invariant lines.size == completed.size and kept == kept_places(written, i).size <= i
    invariant every k in 0..kept { lines[k] == completed[kept_places(written, i)[k]] }
    invariant every k in i..lines.size { lines[k] == completed[k] }

    prove (first == i) == is_first(written, i)
    if first != i { continue }
    if kept < i { lines.swap(kept, i) }
    kept += 1
  }

  lines.truncate(kept)
  lines
}

// Returns the place where each line's entry is first written. A map of all the entries would be
// slow, so this goes by their hashes, and only keeps those whose hash was taken by another.
fn first_places(lines: [Marriage]) -> List<Size> {
  claim are_firsts(result, lines)

  by_hash = first_places_by_hash(parallel.map(lines, line => hash(entry(line))))
  is_same_entry = parallel.filled_by(lines.size, i => {
    by_hash[i] == i or entry(lines[by_hash[i]]) == entry(lines[i])
  })

  var collided = Map<Entry, Size>(), firsts = List<Size>()
  for i, line in lines {
    invariant firsts.size == i
    invariant every key, j in collided { j < i and entry(lines[j]) == key }
    invariant every j, first in firsts {
      first <= j
        and entry(lines[first]) == entry(lines[j])
        and if is_same_entry[j] {
          first == by_hash[j]
        } else {
          collided.get(entry(lines[j])) == first
        }
    }

    firsts.push(if is_same_entry[i] { by_hash[i] } else { collided.get_or_insert(entry(line), i) })
  }

  firsts
}

fn first_places_by_hash(hashes: [u64]) -> List<Size> {
  claim result.size == hashes.size
  claim every i, place in result { place <= i }
  claim every i in 0..hashes.size, j in 0..i {
    if hashes[j] == hashes[i] { result[j] == result[i] }
  }

  var seen = Map<u64, Size>(), places = List<Size>()
  seen.reserve(hashes.size)
  for i, each in hashes {
    invariant places.size == i and every _, place in seen { place < i }
    invariant every j, place in places { place <= j and seen.get(hashes[j]) == place }

    places.push(seen.get_or_insert(each, i))
  }

  places
}

fn entry(line: Marriage) -> Entry {
  (a, b) = (name(line.partners[0]), name(line.partners[1]))
  names = if a <= b { [a, b] } else { [b, a] }
  Entry { volume: line.volume, page: line.page, year: line.year, names }
}

fn name(partner: Partner) -> Name { (partner.surname, partner.given_name) }

fn hash(entry: Entry) -> u64 {
  var mixed = fnv.hash_64([])
  for number in [entry.volume, entry.page, entry.year] {
    mixed = fnv.hash_64(u64(number).le_bytes(), mixed)
  }

  for (surname, given) in entry.names { mixed = fnv.hash_64(given, fnv.hash_64(surname, mixed)) }
  mixed
}

fn add_unlisted_surnames(edit lines: [Marriage], firsts: [Size]) {
  proved require are_firsts(firsts, lines) and every line in lines { has_none_unlisted(line) }
  claim every i, line in lines { is_listed_as(line, (old lines)[i]) }
  claim every i, line in lines {
    if firsts[i] == i { has_right_surnames(line, old lines) }
  }

  spec written = lines
  repeats = repeats_with_formers(lines, firsts)
  found = parallel.filled_by(
    repeats.size,
    k => more_surnames(lines, repeats.key_at(k), repeats.value_at(k)),
  )

  spec all_found = found
  prove every k, (one, other) in found {
    are_right_to_add(one, other, written[repeats.key_at(k)], written)
  }

  for k, (one, other) in take found {
    invariant every i, line in lines { is_listed_as(line, written[i]) }
    invariant every i, line in lines {
      if repeats.position(i) is some(at) and at < k {
        line.partners[0].unlisted_surnames == all_found[at].0
          and line.partners[1].unlisted_surnames == all_found[at].1
      } else {
        has_none_unlisted(line)
      }
    }

    edit marriage = lines[repeats.key_at(k)]
    marriage.partners[0].unlisted_surnames = one
    marriage.partners[1].unlisted_surnames = other
  }
}

// Returns the repeats that have any former surnames, by the place of their entry's first line.
fn repeats_with_formers(lines: [Marriage], firsts: [Size]) -> Map<Size, List<Size>> {
  proved require are_firsts(firsts, lines)
  claim every first, repeats in result { are_repeats_of(repeats, first, lines) }
  claim every first in 0..lines.size {
    if firsts[first] == first and not result.has(first) { are_repeats_of([], first, lines) }
  }

  var repeats = Map<Size, List<Size>>()
  for i, first in firsts {
    invariant every key, places in repeats {
      key < lines.size and firsts[key] == key and every j in places { j < i and firsts[j] == key }
    }

    invariant every j in 0..i {
      if firsts[j] != j and has_formers(lines[j]) {
        repeats.get(firsts[j]) is some(places) and places.has(j)
      }
    }

    if first != i and lines[i].partners.any(partner => not partner.former_surnames.is_empty()) {
      repeats.get_or_insert(first, []).push(i)
    }
  }

  repeats
}

// Returns the former surnames that the repeats add to each partner of the first line.
fn more_surnames(lines: [Marriage], first: Size, repeats: [Size]) -> (List<Text>, List<Text>) {
  proved require are_repeats_of(repeats, first, lines)
  claim are_right_to_add(result.0, result.1, lines[first], lines)

  partners = lines[first].partners
  var left = Gathered.new(partners[0]), right = Gathered.new(partners[1])
  for k, place in repeats {
    invariant left.is_of(partners[0]) and right.is_of(partners[1])
    invariant every j in repeats[..k] { takes_in(lines[first], left.added, right.added, lines[j]) }
    invariant every surname in left.added { is_recorded(surname, lines[first], 0, lines) }
    invariant every surname in right.added { is_recorded(surname, lines[first], 1, lines) }

    repeat = lines[place].partners
    is_swapped = if name(partners[0]) == name(partners[1]) {
      guess_is_swapped(left, right, repeat)
    } else {
      name(partners[0]) != name(repeat[0])
    }

    left.add(if is_swapped { repeat[1] } else { repeat[0] })
    right.add(if is_swapped { repeat[0] } else { repeat[1] })
  }

  (left.added, right.added)
}

// The guess in NOTES.md, for two partners of the same name, whom only their former surnames can
// tell apart. A repeat is taken the way round that makes the fewest surnames, and then the fewest
// pairs, lest one stand for both. On a tie, it's taken as it's written.
fn guess_is_swapped(left: Gathered, right: Gathered, repeat: [Partner; 2]) -> Bool {
  as_written = surnames_and_pairs(left.size_with(repeat[0]), right.size_with(repeat[1]))
  swapped = surnames_and_pairs(left.size_with(repeat[1]), right.size_with(repeat[0]))
  swapped < as_written
}

fn surnames_and_pairs(left: Int, right: Int) -> (Int, Int) { (left + right, left * right) }

// One partner's former surnames from the lines so far, and those that the first line lacks.
type Gathered { all: Set<Text>, added: List<Text> = [] }

fn Gathered.new(partner: Partner) -> Gathered { Gathered { all: Set.of(partner.former_surnames) } }

fn Gathered.add(edit self, partner: Partner) {
  claim every surname: Text {
    @all.has(surname) == ((old @all).has(surname) or partner.former_surnames.has(surname))
      and @added.has(surname)
        == ((old @added).has(surname) or @all.has(surname) and not (old @all).has(surname))
  }

  for former in partner.former_surnames {
    if @all.add(former) { @added.push(former) }
  }
}

// A surname counts once, however often it's written in the partner's cell.
fn Gathered.size_with(self, partner: Partner) -> Int {
  formers = partner.former_surnames
  missing = formers.count(former => not @all.has(former))
  if missing < 2 { return @all.size + missing }  // That's usual, and saves making a set.
  @all.size + Set.of(formers).count(former => not @all.has(former))
}
