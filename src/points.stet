// Turns a marriage into points, so that counting points counts the marriage exactly once.
//
// Each pair of the partners' surnames is a point, and so is its mirror image, since nobody says
// which partner is which. Several of those can lie in one rectangle, so there are minus points
// too, placed where they cancel the extra ones. In any rectangle that two beginnings mark out,
// a marriage's plus points outnumber its minus points by one if it fits, and otherwise it has none.
import ./dictionary { Dictionary, Id }
import ./grid { Point, count_inside, has_label_inside }
import ./span { Span }

part proofs/points

pub data Points { plus: List<Point> = [], minus: List<Point> = [] }

data Term { id: Id, is_plus: Bool }

pub spec fn Points.net_count(self, xs: Span, ys: Span) -> Int {
  count_inside(@plus, xs, ys.start, ys.end) - count_inside(@minus, xs, ys.start, ys.end)
}

pub spec fn has_any(span: Span, names: [Id]) -> Bool {
  any name in names { span.has(name) }
}

// One partner has a surname in `xs`, and the other has one in `ys`.
pub spec fn couple_is_in(first: [Id], second: [Id], xs: Span, ys: Span) -> Bool {
  has_any(xs, first) and has_any(ys, second) or has_any(xs, second) and has_any(ys, first)
}

// `first` and `second` are each partner's surnames, present and former.
pub fn Points.add_marriage(
  edit self,
  dictionary: Dictionary,
  first: [Id],
  second: [Id],
  label: u32,
) {
  // The marriage is counted once in a rectangle that it fits, and not at all in any other.
  claim every xs: Span, ys: Span {
    if dictionary.is_subtree(xs) and dictionary.is_subtree(ys) {
      @net_count(xs, ys) == (old self).net_count(xs, ys) + Int(couple_is_in(first, second, xs, ys))
    }
  }

  // It has a plus point in just those rectangles too.
  claim every xs: Span, ys: Span, sought: u32 {
    if dictionary.is_subtree(xs) and dictionary.is_subtree(ys) {
      has_label_inside(@plus, xs, ys, sought)
        == (has_label_inside(old @plus, xs, ys, sought)
          or sought == label and couple_is_in(first, second, xs, ys))
    }
  }

  first_terms = terms(dictionary, first)
  second_terms = terms(dictionary, second)
  @add_pairs(first_terms, second_terms, label, is_plus: true)
  @add_pairs(second_terms, first_terms, label, is_plus: true)

  // If both partners fit both beginnings, that counted the marriage twice, so take it off once.
  shared_terms = terms(dictionary, shared_by(dictionary, first, second))
  @add_pairs(shared_terms, shared_terms, label, is_plus: false)
}

// Both partners fit a beginning when it starts something that a surname of each shares.
fn shared_by(dictionary: Dictionary, first: [Id], second: [Id]) -> List<Id> {
  claim every span: Span {
    if dictionary.is_subtree(span) {
      has_any(span, result) == (has_any(span, first) and has_any(span, second))
    }
  }

  var shared = List<Id>()
  for a in first {
    spec before = shared
    for j, b in second {
      invariant every span: Span {
        if dictionary.is_subtree(span) {
          has_any(span, shared)
            == (has_any(span, before) or span.has(a) and has_any(span, second[..j]))
        }
      }

      shared.push(dictionary.shared(a, b))
    }
  }

  shared
}

// Adds a point for each pair of terms, whose sign is the product of theirs and `is_plus`.
fn Points.add_pairs(edit self, across: [Term], up: [Term], label: u32, is_plus: Bool) {
  claim every xs: Span, ys: Span {
    @net_count(xs, ys)
      == (old self).net_count(xs, ys) + signed(weight(across, xs) * weight(up, ys), is_plus)
  }

  claim every xs: Span, ys: Span, sought: u32 {
    has_label_inside(@plus, xs, ys, sought)
      == (has_label_inside(old @plus, xs, ys, sought)
        or sought == label and makes_a_plus(across, up, xs, ys, is_plus))
  }

  for i, a in across {
    invariant every xs: Span, ys: Span {
      @net_count(xs, ys)
        == (old self).net_count(xs, ys) + signed(weight(across[..i], xs) * weight(up, ys), is_plus)
    }

    invariant every xs: Span, ys: Span, sought: u32 {
      has_label_inside(@plus, xs, ys, sought)
        == (has_label_inside(old @plus, xs, ys, sought)
          or sought == label and makes_a_plus(across[..i], up, xs, ys, is_plus))
    }

    @add_column(a.id, up, label, is_plus: a.is_plus == is_plus)
  }
}

fn Points.add_column(edit self, x: Id, up: [Term], label: u32, is_plus: Bool) {
  claim every xs: Span, ys: Span {
    @net_count(xs, ys)
      == (old self).net_count(xs, ys) + if xs.has(x) { signed(weight(up, ys), is_plus) } else { 0 }
  }

  claim every xs: Span, ys: Span, sought: u32 {
    has_label_inside(@plus, xs, ys, sought)
      == (has_label_inside(old @plus, xs, ys, sought)
        or sought == label and xs.has(x) and has_term(up, ys, is_plus))
  }

  for term in up {
    point = Point { x, y: term.id, label }
    if term.is_plus == is_plus { @plus.push(point) } else { @minus.push(point) }
  }
}

// Returns entries with signs. Those that start with a beginning add up to 1 if any of the names
// does, and otherwise there are none.
//
// In sorted order, the names that fit are neighbors. So if n of them fit, so do n - 1 of the
// beginnings that neighbors share, and those are the minus terms.
fn terms(dictionary: Dictionary, take names: List<Id>) -> List<Term> {
  claim every span: Span {
    if dictionary.is_subtree(span) { stand_for(result, span, has_any(span, names)) }
  }

  names.sort()

  var found = List<Term>()
  for i, name in names {
    // The terms in a span cancel out until the last of its names has been added.
    invariant every span: Span {
      if dictionary.is_subtree(span) {
        weight(found, span)
          == Int(has_any(span, names[..i]) and not (i < names.size and span.has(names[i])))
      }
    }

    invariant every span: Span {
      if dictionary.is_subtree(span) and not has_any(span, names) {
        every term in found { not span.has(term.id) }
      }
    }

    if names.get(i + 1) is some(next) {
      shared = dictionary.shared(name, next)
      if shared == name { continue }  // The two terms would cancel each other.
      found.push(Term { id: shared, is_plus: false })
    }

    found.push(Term { id: name, is_plus: true })
  }

  found
}
