// Why the wavelet tree is right: a span of a level holds just the points of one node.
part of grid

spec fn is_high(y: Int, bit: Int) -> Bool { bit >= 0 and (y >> bit) & 1 == 1 }

spec fn lows(points: [Point], bit: Int) -> [Point] {
  points.filter(point => not is_high(point.y, bit))
}

spec fn highs(points: [Point], bit: Int) -> [Point] {
  points.filter(point => is_high(point.y, bit))
}

// The level records one bit of the points in `before`, and leaves them in the order of `after`.
spec fn Level.splits(self, before: [Point], after: [Point], bit: Int) -> Bool {
  opaque
  after == lows(before, bit) + highs(before, bit)
    and @zeros == lows(before, bit).size
    and every n in 0..=before.size { @bits.rank(n) == highs(before[..n], bit).size }
}

spec fn Grid.is_node(self, depth: Int, span: Span) -> Bool {
  0 <= depth <= @levels.size and span.end <= @orders[depth].size
}

spec fn Grid.node(self, depth: Int, span: Span) -> [Point] {
  require @is_node(depth, span)

  @orders[depth][span.start..span.end]
}

proof fn sizes_add_up(points: [Point], bit: Int) {
  claim lows(points, bit).size + highs(points, bit).size == points.size
}

proof fn halves_of_join(a: [Point], b: [Point], bit: Int) {
  claim lows(a + b, bit) == lows(a, bit) + lows(b, bit)
  claim highs(a + b, bit) == highs(a, bit) + highs(b, bit)
}

// `Level.halves` finds a node's two children.
proof fn children(grid: Grid, depth: Int, span: Span, low: Span, high: Span) {
  require grid.is_node(depth, span), depth < grid.levels.size

  spec level = grid.levels[depth]
  spec bit = grid.levels.size - 1 - depth

  require low.start == span.start - level.bits.rank(span.start)
  require low.end == span.end - level.bits.rank(span.end)
  require high.start == level.zeros + level.bits.rank(span.start)
  require high.end == level.zeros + level.bits.rank(span.end)

  claim grid.is_node(depth + 1, low)
    and grid.node(depth + 1, low) == lows(grid.node(depth, span), bit)
  claim grid.is_node(depth + 1, high)
    and grid.node(depth + 1, high) == highs(grid.node(depth, span), bit)

  halves_of_slice(grid.orders[depth], span.start, span.end, bit)
}

proof fn halves_of_slice(points: [Point], start: Int, end: Int, bit: Int) {
  require 0 <= start <= end <= points.size

  spec after = lows(points, bit) + highs(points, bit)
  spec zeros = lows(points, bit).size
  spec before_start = highs(points[..start], bit).size
  spec before_end = highs(points[..end], bit).size
  claim 0 <= start - before_start <= end - before_end <= zeros
  claim before_start <= before_end and zeros + before_end <= after.size
  claim after[start - before_start..end - before_end] == lows(points[start..end], bit)
  claim after[zeros + before_start..zeros + before_end] == highs(points[start..end], bit)

  halves_of_join(points[..start], points[start..end], bit)
  halves_of_join(points[..end], points[end..], bit)
  sizes_add_up(points[..start], bit)
}

// Counting

spec fn count_under(points: [Point], edge: Int) -> Int { points.count(point => point.y < edge) }

// The points and the edges only differ in this many of their lowest bits.
spec fn go_together(points: [Point], edges: [Size], bits: Int) -> Bool {
  bits >= 0
    and edges.size > 0
    and (every edge in edges { edge >> bits == edges[0] >> bits })
    and every point in points { Int(point.y) >> bits == edges[0] >> bits }
}

proof fn masked(y: Size, bit: Int) {
  require 0 <= bit < 32
  claim (y & (1 << bit) == 0) == not is_high(y, bit)
}

// Of two numbers that agree above a bit, that bit decides which is less, or else they agree on it.
proof fn next_bit(a: Size, b: Size, bit: Int) {
  require 0 <= bit < 32, a >> (bit + 1) == b >> (bit + 1)
  claim if is_high(a, bit) == is_high(b, bit) {
    a >> bit == b >> bit
  } else {
    (a < b) == is_high(b, bit) and a != b
  }
}

proof fn edges_part(points: [Point], edges: [Size], first: Int, bit: Int) {
  require 0 <= bit < 32, 0 <= first < edges.size, edges.sorted((a, b) => a < b)
  require go_together(points, edges[first..], bit + 1)
  claim every j in first..edges.size, i in first..j {
    is_high(edges[j], bit) or not is_high(edges[i], bit)
  } by {
    next_bit(edges[j], edges[i], bit)
  }
}

proof fn under_an_edge(points: [Point], edge: Size, bit: Int) {
  require 0 <= bit < 32, every point in points { Int(point.y) >> (bit + 1) == edge >> (bit + 1) }
  claim count_under(points, edge)
    == if is_high(edge, bit) {
      lows(points, bit).size + count_under(highs(points, bit), edge)
    } else {
      count_under(lows(points, bit), edge)
    }

  claim every point in points {
    if is_high(point.y, bit) == is_high(edge, bit) { Int(point.y) >> bit == edge >> bit }
  }

  if points.last() is some(last) {
    under_an_edge(points[..points.size - 1], edge, bit)
    next_bit(last.y, edge, bit)
  }
}

proof fn all_go_low(points: [Point], edges: [Size], first: Int, end: Int, bit: Int) {
  require 0 <= bit < 32,
    0 <= first < end <= edges.size,
    go_together(points, edges[first..], bit + 1)
  require every i in first..end { not is_high(edges[i], bit) }
  claim go_together(lows(points, bit), edges[first..end], bit)
  claim every i in first..end {
    count_under(points, edges[i]) == count_under(lows(points, bit), edges[i])
  }

  under_an_edge(points, edges[first], bit)
  prove every i in first..end { edges[i] >> bit == edges[first] >> bit } by {
    next_bit(edges[i], edges[first], bit)
  }
}

proof fn all_go_high(points: [Point], edges: [Size], first: Int, bit: Int) {
  require 0 <= bit < 32, 0 <= first < edges.size, go_together(points, edges[first..], bit + 1)
  require every i in first..edges.size { is_high(edges[i], bit) }
  claim go_together(highs(points, bit), edges[first..], bit)
  claim every i in first..edges.size {
    count_under(points, edges[i])
      == lows(points, bit).size + count_under(highs(points, bit), edges[i])
  } by {
    under_an_edge(points, edges[i], bit)
  }

  under_an_edge(points, edges[first], bit)
  prove every i in first..edges.size { edges[i] >> bit == edges[first] >> bit } by {
    next_bit(edges[i], edges[first], bit)
  }
}

proof fn band_of_column(points: [Point], xs: Span, positions: Span, bottom: Int, top: Int) {
  require bottom <= top, positions.end <= points.size
  require every i, point in points { positions.has(i) == xs.has(point.x) }

  spec column = points[positions.start..positions.end]
  claim count_inside(points, xs, bottom, top)
    == count_under(column, top) - count_under(column, bottom)

  prove count_inside(points[..positions.start], xs, bottom, top) == 0
  prove count_inside(points[positions.end..], xs, bottom, top) == 0
}

// Listing

spec fn has_label(points: [Point], ys: Span, label: Int) -> Bool {
  any point in points { ys.has(point.y) and point.label == label }
}

// The points' ys are `lowest_y` apart from this many of their lowest bits, which are 0 in it.
spec fn covers(points: [Point], lowest_y: Int, bits: Int) -> Bool {
  bits >= 0 and every point in points { (Int(point.y) >> bits) << bits == lowest_y }
}

proof fn halves_cover(points: [Point], lowest_y: Int, bit: Int) {
  require 0 <= bit < 32, covers(points, lowest_y, bit + 1)
  claim covers(lows(points, bit), lowest_y, bit)
  claim covers(highs(points, bit), lowest_y + (1 << bit), bit)

  prove every point in points {
    (Int(point.y) >> bit) << bit == lowest_y + if is_high(point.y, bit) { 1 << bit } else { 0 }
  }
}
