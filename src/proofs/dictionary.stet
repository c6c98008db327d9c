// Why a beginning is a span of ids, and why `shared` is in it just when both of its entries are.
part of dictionary

spec fn is_in_order(entries: [Text]) -> Bool {
  entries.size > 0
    and entries[0] == ""
    and every j in 0..entries.size, i in 0..j { entries[i] < entries[j] }
}

// The first entry that has a beginning is a beginning of all the others that have it.
spec fn has_shared_beginnings(entries: [Text]) -> Bool {
  opaque
  every beginning: Text {
    every first in 0..entries.size, id in 0..entries.size {
      if is_first_with(entries, first, beginning) and begins(entries[id], beginning) {
        begins(entries[id], entries[first])
      }
    }
  }
}

spec fn is_first_with(entries: [Text], first: Int, beginning: [u8]) -> Bool {
  0 <= first < entries.size
    and begins(entries[first], beginning)
    and every id in 0..first { not begins(entries[id], beginning) }
}

spec fn are_parents(parents: [Id], entries: [Text]) -> Bool {
  parents.size <= entries.size
    and every id in 1..parents.size { is_parent(parents[id], id, entries) }
}

spec fn is_parent(parent: Int, id: Int, entries: [Text]) -> Bool {
  0 <= parent < id < entries.size
    and begins(entries[id], entries[parent])
    and every k in parent + 1..id { not begins(entries[id], entries[k]) }
}

// It's the longest beginning, in whole letters, that both have.
spec fn is_shared(shared: [u8], a: [u8], b: [u8]) -> Bool {
  opaque
  begins(a, shared) and begins(b, shared) and every beginning: Text {
    if begins(a, beginning) and begins(b, beginning) { begins(shared, beginning) }
  }
}

// Beginnings and alphabetical order

proof fn between(beginning: [u8], middle: [u8], text: [u8]) {
  claim if begins(text, beginning) and not middle.less(beginning) and not text.less(middle) {
    begins(middle, beginning)
  }

  decreases beginning.size

  if beginning.size > 0 and middle.size > 0 and text.size > 0 {
    between(beginning[1..], middle[1..], text[1..])
  }
}

pub proof fn begins_in_turn(text: [u8], longer: [u8], shorter: [u8]) {
  claim if begins(text, longer) and begins(longer, shorter) { begins(text, shorter) }
}

// Letters

pub proof fn longer_begins(text: [u8], beginning: Str, letter: Char) {
  claim if begins(text, "{beginning}{letter}") { begins(text, beginning) }
}

pub proof fn one_next_letter(text: [u8], beginning: Str, a: Char, b: Char) {
  claim if begins(text, "{beginning}{a}") and begins(text, "{beginning}{b}") { a == b }
}

// The entries

// `shared` has what each key shares with the next, and the entries are those, the keys and "".
spec fn is_made_from(entries: [Text], keys: [Text], shared: [Text]) -> Bool {
  is_in_order(entries)
    and (every j in 0..keys.size, i in 0..j { keys[i] <= keys[j] })
    and shared.size == max(keys.size - 1, 0)
    and (every k in 0..shared.size { is_shared(shared[k], keys[k], keys[k + 1]) })
    and (every each in shared { entries.has(each) })
    and every entry in entries { entry == "" or keys.has(entry) or shared.has(entry) }
}

// From one key that has the beginning to the next, the first entry that has it is never left.
proof fn keys_agree(
  entries: [Text],
  keys: [Text],
  shared: [Text],
  beginning: Text,
  first: Int,
  i: Int,
  j: Int,
) {
  require is_made_from(entries, keys, shared), is_first_with(entries, first, beginning)
  require 0 <= i <= j < keys.size, begins(keys[i], beginning), begins(keys[j], beginning)
  claim begins(keys[i], entries[first]) == begins(keys[j], entries[first])
  decreases j - i

  if i < j {
    between(beginning, keys[i + 1], keys[j])
    keys_agree(entries, keys, shared, beginning, first, i + 1, j)
    unfold is_shared(shared[i], keys[i], keys[i + 1])
    prove begins(shared[i], beginning)
    prove entries[first] <= shared[i]
  }
}

spec fn key_under(entry: Text, keys: [Text], shared: [Text]) -> Int {
  keys.find(entry) else shared.find(entry) else 0
}

proof fn has_a_key_under(entries: [Text], keys: [Text], shared: [Text], id: Int) {
  require is_made_from(entries, keys, shared), 0 < id < entries.size

  spec k = key_under(entries[id], keys, shared)
  claim 0 <= k < keys.size and begins(keys[k], entries[id])
}

proof fn first_begins_the_rest(
  entries: [Text],
  keys: [Text],
  shared: [Text],
  beginning: Text,
  first: Int,
  id: Int,
) {
  require is_made_from(entries, keys, shared), is_first_with(entries, first, beginning)
  require 0 <= id < entries.size, begins(entries[id], beginning)
  claim begins(entries[id], entries[first])

  if first > 0 {
    has_a_key_under(entries, keys, shared, first)
    has_a_key_under(entries, keys, shared, id)
    a = key_under(entries[first], keys, shared)
    b = key_under(entries[id], keys, shared)
    keys_agree(entries, keys, shared, beginning, first, min(a, b), max(a, b))
  }
}

proof fn neighbors_are_enough(entries: [Text], keys: [Text], shared: [Text]) {
  require is_made_from(entries, keys, shared)
  claim has_shared_beginnings(entries)

  prove every beginning: Text {
    every first in 0..entries.size, id in 0..entries.size {
      if is_first_with(entries, first, beginning) and begins(entries[id], beginning) {
        begins(entries[id], entries[first])
      }
    }
  } by {
    first_begins_the_rest(entries, keys, shared, beginning, first, id)
  }
}

proof fn spans_are_subtrees(dictionary: Dictionary, span: Span, beginning: Str) {
  spec entries = dictionary.entries

  require span.end <= entries.size,
    every id, entry in entries { span.has(id) == begins(entry, beginning) }

  claim dictionary.is_subtree(span)

  prove every id in span.start + 1..entries.size {
    span.has(dictionary.parents[id]) == span.has(id)
  } by {
    if span.has(id) { prove is_first_with(entries, span.start, beginning) }
  }
}
