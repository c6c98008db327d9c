// The sorted list of names that runs along each side of the grid.
//
// Besides the keys that it's given, it holds the empty text and the longest beginning that any two
// of the keys share. An entry's id is its place in the list, so the entries that start with any
// one beginning are a span of ids.
import ./span { Span }

part proofs/dictionary

pub type Id = u32

pub type Dictionary {
  entries: List<Text>,
  parents: List<Id>,  // The longest other entry that each one starts with. The empty text has 0.
}
  claim is_in_order(@entries) and has_shared_beginnings(@entries)
  claim @parents.size == @entries.size and are_parents(@parents, @entries)

pub spec fn Dictionary.entry(self, id: Int) -> [u8]? {
  if 0 <= id < @entries.size { @entries[id].bytes } else { none }
}

// The span has just the entries that start with the beginning.
pub spec fn Dictionary.is_span_of(self, span: Span, beginning: [u8]) -> Bool {
  @is_subtree(span)
    and span.end <= @entries.size
    and every id, entry in @entries { span.has(id) == begins(entry, beginning) }
}

// Every entry in the span but the first has its parent there, and no entry after the span has.
pub spec fn Dictionary.is_subtree(self, span: Span) -> Bool {
  opaque
  every id, parent in @parents {
    if id > span.start { span.has(parent) == span.has(id) }
  }
}

pub spec fn begins(text: [u8], beginning: [u8]) -> Bool {
  opaque
  text.starts_with(beginning)
}

// A letter that can follow some beginning, and the entries in which it does.
pub data Branch { letter: Char, ids: Span }

pub fn Dictionary.new(keys: [Text]) -> Dictionary {
  entries = with_shared_beginnings(keys)
  Dictionary { parents: parents_of(entries), entries }
}

fn with_shared_beginnings(keys: [Text]) -> List<Text> {
  claim is_in_order(result) and has_shared_beginnings(result)
  claim every key in keys { result.has(key) }

  // In a sorted list, what any two keys share is also what some two neighbors share.
  var entries = keys.sorted()
  spec sorted_keys = entries
  for i in 1..keys.size {
    invariant entries.size == max(keys.size + i - 1, 0) and entries[..keys.size] == sorted_keys
    invariant every k in 1..min(i, keys.size) {
      is_shared(entries[keys.size + k - 1], sorted_keys[k - 1], sorted_keys[k])
    }

    shared = Text(shared_beginning(entries[i - 1], entries[i]))
    entries.push(shared)
  }

  spec unsorted = entries
  entries.push("")
  entries.sort()
  entries.dedup()
  prove every entry in unsorted { entries.has(entry) }
  prove every entry in entries { entry == "" or unsorted.has(entry) }
  prove entries.has("")
  proof neighbors_are_enough(entries, sorted_keys, unsorted[keys.size..])
  entries
}

fn parents_of(entries: [Text]) -> List<Id> {
  proved require is_in_order(entries)
  claim result.size == entries.size and are_parents(result, entries)

  var parents: List<Id> = [0]
  for id in 1..entries.size {
    invariant parents.size == id and are_parents(parents, entries)

    var parent = Id(id - 1)
    while not entries[id].starts_with(entries[parent]) {
      invariant parent < id and every k in parent + 1..id { not begins(entries[id], entries[k]) }

      prove every k in parents[parent] + 1..parent { not begins(entries[id], entries[k]) } by {
        between(entries[k], entries[parent], entries[id])
      }

      parent = parents[parent]
    }

    parents.push(parent)
  }

  parents
}

fn shared_beginning(a: Str, b: Str) -> Str {
  claim is_shared(result, a, b)

  var size = 0
  while size < a.size and size < b.size and a[size] == b[size] { size += 1 }
  while not a.is_boundary(size) { size -= 1 }  // Two letters can share their first bytes.
  a[..size]
}

pub fn Dictionary.id(self, key: Str) -> Id {
  claim @entry(result) == key.bytes

  id = @entries.partition_point(entry => entry < key)
  if @entries[id] != key { panic("the key wasn't given to the dictionary") }
  Id(id)
}

pub fn Dictionary.key(self, id: Id) -> Str {
  claim @entry(id) == result.bytes

  @entries[id]
}

pub fn Dictionary.starting_with(self, beginning: Str) -> Span {
  claim @is_span_of(result, beginning)

  start = @entries.partition_point(entry => entry < beginning)
  prove every j in start..@entries.size, i in start..j {
    if begins(@entries[j], beginning) { begins(@entries[i], beginning) }
  } by {
    between(beginning, @entries[i], @entries[j])
  }

  size = @entries[start..].partition_point(entry => entry.starts_with(beginning))
  proof spans_are_subtrees(self, Span { start, end: start + size }, beginning)
  Span { start, end: start + size }
}

// Returns the longest beginning that two entries share. An entry is followed at once by all that
// start with it, so that's the later entry's first ancestor that isn't after the earlier one.
pub fn Dictionary.shared(self, a: Id, b: Id) -> Id {
  claim every span: Span {
    if @is_subtree(span) { span.has(result) == (span.has(a) and span.has(b)) }
  }

  var id = max(a, b)
  while id > min(a, b) {
    // Going up neither leaves nor enters a subtree that starts at or before the earlier entry.
    invariant every span: Span {
      if @is_subtree(span) and span.start <= min(a, b) { span.has(id) == span.has(max(a, b)) }
    }

    id = @parents[id]
  }

  id
}

// Returns the letters that follow the beginning in any entry, in order.
pub fn Dictionary.branches(self, beginning: Str) -> List<Branch> {
  claim every branch in result { @is_span_of(branch.ids, "{beginning}{branch.letter}") }
  claim every i in 1..result.size { result[i - 1].ids.end == result[i].ids.start }
  claim every id: Id {
    if @entry(id) is some(entry) and begins(entry, beginning) and entry != beginning.bytes {
      any branch in result { branch.ids.has(id) }
    }
  }

  all = @starting_with(beginning)
  var branches = List<Branch>(), id = all.start
  while id < all.end {
    invariant every branch in branches { @is_span_of(branch.ids, "{beginning}{branch.letter}") }
    invariant if branches.last() is some(last) { last.ids.start < last.ids.end == id }
    invariant every k in all.start..min(id, all.end) {
      @entries[k] == beginning or any branch in branches { branch.ids.has(k) }
    }

    if next_letter(@entries[id], beginning) is some(letter) {
      ids = @starting_with("{beginning}{letter}")
      proof if branches.last() is some(last) {
        one_next_letter(@entries[id - 1], beginning, last.letter, letter)
      }

      branches.push(Branch { letter, ids })
      id = ids.end
    } else {
      proof if branches.last() is some(last) {
        longer_begins(@entries[id - 1], beginning, last.letter)
      }

      id += 1  // This entry is the beginning itself.
    }
  }

  branches
}

pub fn next_letter(entry: Str, beginning: Str) -> Char? {
  proved require begins(entry, beginning)
  claim if result is some(letter) {
    begins(entry, "{beginning}{letter}")
  } else {
    entry == beginning
  }

  var rest = entry[beginning.size..]
  rest.next_char()
}
