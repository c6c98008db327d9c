// These share beginnings of every length, and "b" and "c" share none.
const keys: List<Text> = ["a$", "aa$", "aab$", "aac$", "ab$", "b$", "c$"]
const beginnings: List<Text> = ["", "a", "a$", "aa", "aa$", "aab", "aac$", "ab", "b", "c$", "d"]

// Returns the keys whose bits are set in the mask.
fn chosen(mask: Size) -> List<Text> {
  var names = List<Text>()
  for i, key in keys {
    if (mask >> i) & 1 == 1 { names.push(key) }
  }

  names
}

fn expect_counted_once(dictionary: Dictionary, first: [Text], second: [Text]) {
  var points = Points {}
  first_ids = first.map(key => dictionary.id(key))
  points.add_marriage(dictionary, first_ids, second.map(key => dictionary.id(key)), 0)

  for a in beginnings {
    xs = dictionary.starting_with(a)
    for b in beginnings {
      ys = dictionary.starting_with(b)
      plus = points.plus.count(at => xs.start <= at.x < xs.end and ys.start <= at.y < ys.end)
      minus = points.minus.count(at => xs.start <= at.x < xs.end and ys.start <= at.y < ys.end)
      if fits(first, a) and fits(second, b) or fits(first, b) and fits(second, a) {
        expect plus == minus + 1
      } else {
        expect plus == 0 and minus == 0
      }
    }
  }
}

fn fits(names: [Text], beginning: Str) -> Bool { names.any(name => name.starts_with(beginning)) }

test "a plain marriage is a point, its mirror image, and a minus point for what the names share" {
  dictionary = Dictionary.new(["meier$", "meyer$"])  // The entries are "", "me" and those two.
  var points = Points {}
  points.add_marriage(dictionary, [2], [3], 9)
  expect points.plus == [Point { x: 2, y: 3, label: 9 }, Point { x: 3, y: 2, label: 9 }]
  expect points.minus == [Point { x: 1, y: 1, label: 9 }]
}

test "every couple with up to three of the surnames each is counted once" {
  set_time_limit(120s)
  dictionary = Dictionary.new(keys)
  partners =
    List.filled_by(1 << keys.size, mask => chosen(mask)).filter(names => 1 <= names.size <= 3)
  for first in partners {
    for second in partners { expect_counted_once(dictionary, first, second) }
  }
}

type KeyIndex = Int where 0 <= it < 7
type Surnames = List<KeyIndex> where 1 <= it.size <= 9

test "a couple with many surnames, repeated and in any order, is counted once" (
  first: Surnames,
  second: Surnames,
) {
  expect_counted_once(Dictionary.new(keys), first.map(i => keys[i]), second.map(i => keys[i]))
}
