// Turns a marriage into points, so that counting points counts the marriage exactly once.
//
// Each pair of the partners' surnames is a point, and so is its mirror image, since nobody says
// which partner is which. Several of those can lie in one rectangle, so there are minus points
// too, placed where they cancel the extra ones. In any rectangle that two beginnings mark out,
// a marriage's plus points outnumber its minus points by one if it fits, and otherwise it has none.
import ./dictionary { Dictionary, Id }
import ./grid { Point }

pub data Points { plus: List<Point> = [], minus: List<Point> = [] }

data Term { id: Id, is_plus: Bool }

// `first` and `second` are each partner's surnames, present and former.
pub fn Points.add_marriage(
  edit self,
  dictionary: Dictionary,
  first: [Id],
  second: [Id],
  label: u32,
) {
  second_terms = terms(dictionary, second)
  for a in terms(dictionary, first) {
    for b in second_terms {
      @add(Point { x: a.id, y: b.id, label }, is_plus: a.is_plus == b.is_plus)
      @add(Point { x: b.id, y: a.id, label }, is_plus: a.is_plus == b.is_plus)
    }
  }

  // If both partners fit both beginnings, that counted the marriage twice, so take it off once.
  // Both fit a beginning when it starts something that a surname of each shares.
  var shared = List<Id>()
  for a in first {
    for b in second { shared.push(dictionary.shared(a, b)) }
  }

  shared_terms = terms(dictionary, shared)
  for a in shared_terms {
    for b in shared_terms {
      @add(Point { x: a.id, y: b.id, label }, is_plus: a.is_plus != b.is_plus)
    }
  }
}

fn Points.add(edit self, point: Point, is_plus: Bool) {
  if is_plus { @plus.push(point) } else { @minus.push(point) }
}

// Returns entries with signs. Those that start with a beginning add up to 1 if any of the names
// does, and otherwise there are none.
//
// In sorted order, the names that fit are neighbors. So if n of them fit, so do n - 1 of the
// beginnings that neighbors share, and those are the minus terms.
fn terms(dictionary: Dictionary, take names: List<Id>) -> List<Term> {
  names.sort()

  var signed = List<Term>()
  for i, name in names {
    if names.get(i + 1) is some(next) {
      shared = dictionary.shared(name, next)
      if shared == name { continue }  // The two terms would cancel each other.
      signed.push(Term { id: shared, is_plus: false })
    }

    signed.push(Term { id: name, is_plus: true })
  }

  signed
}
