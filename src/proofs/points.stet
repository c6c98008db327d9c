// The terms in which the claims of a marriage's points are worked out.
part of points

spec fn signed(n: Int, is_plus: Bool) -> Int {
  if is_plus { n } else { -n }
}

spec fn weight(list: [Term], span: Span) -> Int {
  list.sum(term => if span.has(term.id) { signed(1, term.is_plus) } else { 0 })
}

spec fn has_term(list: [Term], span: Span, is_plus: Bool) -> Bool {
  any term in list { span.has(term.id) and term.is_plus == is_plus }
}

spec fn makes_a_plus(across: [Term], up: [Term], xs: Span, ys: Span, is_plus: Bool) -> Bool {
  has_term(across, xs, true) and has_term(up, ys, is_plus)
    or has_term(across, xs, false) and has_term(up, ys, not is_plus)
}

// The terms in the span add up to 1 if a name fits, and otherwise there are none.
spec fn stand_for(list: [Term], span: Span, fits: Bool) -> Bool {
  weight(list, span) == Int(fits)
    and has_term(list, span, true) == fits
    and (fits or not has_term(list, span, false))
}
