// The sorted list of names that runs along each side of the grid.
//
// Besides the keys that it's given, it holds the empty text and the longest beginning that any two
// of the keys share. An entry's id is its place in the list, so the entries that start with any
// one beginning are a span of ids.
import ./span { Span }

pub type Id = u32

pub type Dictionary {
  entries: List<Text>,
  parents: List<Id>,  // The longest other entry that each one starts with. The empty text has 0.
}

// A letter that can follow some beginning, and the entries in which it does.
pub data Branch { letter: Char, ids: Span }

pub fn Dictionary.new(keys: [Text]) -> Dictionary {
  // In a sorted list, what any two keys share is also what some two neighbors share.
  var entries = keys.sorted()
  for i in 1..keys.size {
    shared = Text(shared_beginning(entries[i - 1], entries[i]))
    entries.push(shared)
  }

  entries.push("")
  entries.sort()
  entries.dedup()

  var parents: List<Id> = [0]
  for id in 1..entries.size {
    var parent = Id(id - 1)
    while not entries[id].starts_with(entries[parent]) { parent = parents[parent] }
    parents.push(parent)
  }

  Dictionary { entries, parents }
}

fn shared_beginning(a: Str, b: Str) -> Str {
  var size = 0
  while size < a.size and size < b.size and a[size] == b[size] { size += 1 }
  a.first_bytes(size)
}

pub fn Dictionary.id(self, key: Str) -> Id {
  id = @entries.partition_point(entry => entry < key)
  if @entries[id] != key { panic("the key wasn't given to the dictionary") }
  Id(id)
}

pub fn Dictionary.starting_with(self, beginning: Str) -> Span {
  start = @entries.partition_point(entry => entry < beginning)
  size = @entries[start..].partition_point(entry => entry.starts_with(beginning))
  Span { start, end: start + size }
}

// Returns the longest beginning that two entries share. An entry is followed at once by all that
// start with it, so that's the later entry's first ancestor that isn't after the earlier one.
pub fn Dictionary.shared(self, a: Id, b: Id) -> Id {
  var id = max(a, b)
  while id > min(a, b) { id = @parents[id] }
  id
}

// Returns the letters that follow the beginning in any entry, in order.
pub fn Dictionary.branches(self, beginning: Str) -> List<Branch> {
  all = @starting_with(beginning)
  var branches = List<Branch>(), id = all.start
  while id < all.end {
    if @entries[id].bytes.decode_char(beginning.size) is some((letter, _)) {
      ids = @starting_with("{beginning}{letter}")
      branches.push(Branch { letter, ids })
      id = ids.end
    } else {
      id += 1  // This entry is the beginning itself.
    }
  }

  branches
}
