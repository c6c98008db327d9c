// Points on a grid, kept in a wavelet tree that counts and lists those inside a rectangle.
//
// The points start in order of x, so a range of x is a span of positions. Each level of the tree
// records one bit of every point's y, highest first, and then moves the points that have a 0 ahead
// of those that have a 1, keeping their order. That halves the grid, and counting the ones before
// a span's two ends says where the span went in each half. All the nodes of a level share one row
// of bits (the layout that's known as a wavelet matrix), so there are no pointers to follow.
import ./bit_row { BitRow }
import ./span { Span }

part proofs/grid

pub data Point { x: u32, y: u32, label: u32 }

type Level { bits: BitRow, zeros: Size }

pub type Grid {
  xs: List<u32>,  // Sorted, which is the order of the first level.
  levels: List<Level>,
  labels: List<u32>,                     // In the order that the last level leaves the points in.
  orders: ProofOnly<List<List<Point>>>,  // The points before each level, and after the last.
}
  // Each level splits the points by one bit, and the xs and labels are theirs.
  claim @levels.size <= 32 and @orders.size == @levels.size + 1
  claim every point in @orders[0] { point.y < 1 << @levels.size }
  claim @xs == @orders[0].map(point => point.x) and @xs.sorted((a, b) => a < b)
  claim every depth, level in @levels {
    level.splits(@orders[depth], @orders[depth + 1], @levels.size - 1 - depth)
  }
  claim @labels == @orders[@levels.size].map(point => point.label)

pub spec fn Grid.points(self) -> [Point] { @orders[0] }

// The number of points in a rectangle, which leaves out its top edge.
pub spec fn count_inside(points: [Point], xs: Span, bottom: Int, top: Int) -> Int {
  points.count(point => xs.has(point.x) and bottom <= point.y < top)
}

pub spec fn has_label_inside(points: [Point], xs: Span, ys: Span, label: Int) -> Bool {
  any point in points { xs.has(point.x) and ys.has(point.y) and point.label == label }
}

pub fn Grid.new(take points: List<Point>) -> Grid {
  claim is_permutation(result.points(), points)

  points.sort_by_int(point => point.x)
  xs = points.map(point => point.x)
  highest_y = points.max_by(point => point.y)?.y else 0

  var levels = List<Level>(), next = copy points
  spec var orders: List<List<Point>> = [points]
  spec by_x = points
  height = u64(highest_y).bit_width()
  for bit in reverse 0..height {
    invariant levels.size == height - bit and orders.size == levels.size + 1
    invariant orders[0] == by_x and orders[levels.size] == points and next.size == points.size
    invariant every depth, level in levels {
      level.splits(orders[depth], orders[depth + 1], height - 1 - depth)
    }

    mask = u32(1) << bit
    bits = BitRow.of(points, point => point.y & mask != 0)
    zeros = points.size - bits.ones_before(points.size)
    prove every n in 0..=points.size { bits.rank(n) == highs(points[..n], bit).size }
    proof sizes_add_up(points, bit)
    partition(points, bit, zeros, edit next)
    level = Level { bits, zeros }
    swap(edit points, edit next)
    levels.push(level)
    spec orders = orders + [points]
  }

  Grid { xs, levels, labels: points.map(point => point.label), orders: proof_only(orders) }
}

// The bits are as good as random, so this picks each point's place by arithmetic and not a branch.
fn partition(points: [Point], bit: Size, zeros: Size, edit out: [Point]) {
  require bit < 32
  proved require out.size == points.size and zeros == lows(points, bit).size
  claim out == lows(points, bit) + highs(points, bit)

  var ones = 0
  for i, point in points {
    invariant out[..i - ones] == lows(points[..i], bit)
    invariant out[zeros..zeros + ones] == highs(points[..i], bit)

    is_one = Int((point.y >> bit) & 1)
    out[is_one * (zeros + ones) + (1 - is_one) * (i - ones)] = point
    ones += is_one
  }
}

// Returns where the points of a span are in the next level: those with a 0, and those with a 1.
inline fn Level.halves(self, span: Span) -> (Span, Span) {
  claim result.0.start == span.start - @bits.rank(span.start)
  claim result.0.end == span.end - @bits.rank(span.end)
  claim result.1.start == @zeros + @bits.rank(span.start)
  claim result.1.end == @zeros + @bits.rank(span.end)

  start = @bits.ones_before(span.start)
  end = @bits.ones_before(span.end)
  (
    Span { start: span.start - start, end: span.end - end },
    Span { start: @zeros + start, end: @zeros + end },
  )
}

fn Grid.positions(self, xs: Span) -> Span {
  claim result.end <= @points().size
  claim every i, point in @points() { result.has(i) == xs.has(point.x) }

  Span { start: @xs.partition_point(x => x < xs.start), end: @xs.partition_point(x => x < xs.end) }
}

// Cuts the grid at each of the ys in `edges`, and counts the points between each cut and the next
// whose x is in `xs`. The time that it takes doesn't depend on how many points there are.
pub fn Grid.count_bands(self, xs: Span, edges: [Size]) -> List<Size> {
  require edges.size >= 1, edges.is_sorted()
  claim result.size == edges.size - 1
  claim every i, count in result { count == count_inside(@points(), xs, edges[i], edges[i + 1]) }

  // Every point is below an edge that's past the top of the tree.
  positions = @positions(xs)
  var below = List.filled(edges.size, positions.size())
  inside = edges.partition_point(y => y < 1 << @levels.size)
  prove every i, edge in edges { (i < inside) == (edge < 1 << @levels.size) }
  if inside > 0 {
    @count_below(0, positions, 0, edges[..inside], edit below[..inside])
  }

  for i in 1..below.size { below[i - 1] = below[i] - below[i - 1] }

  prove every i in 0..edges.size - 1 {
    below[i] == count_inside(@points(), xs, edges[i], edges[i + 1])
  } by {
    band_of_column(@points(), xs, positions, edges[i], edges[i + 1])
  }

  below.truncate(edges.size - 1)
  below
}

// Sets the number of points below each edge that passes through a node, given how many are below
// the node itself. The edges go down the tree together for as long as their bits agree.
fn Grid.count_below(
  self,
  node_depth: Size,
  node_span: Span,
  below_node: Size,
  edges: [Size],
  edit counts: [Size],
) {
  proved require @is_node(node_depth, node_span)
  proved require counts.size == edges.size > 0 and edges.sorted((a, b) => a < b)
  proved require go_together(@node(node_depth, node_span), edges, @levels.size - node_depth)
  claim every i, edge in edges {
    counts[i] == below_node + count_under(@node(node_depth, node_span), edge)
  }

  spec whole = @node(node_depth, node_span)
  var span = node_span, below = below_node, first = 0
  for depth in node_depth..@levels.size {
    invariant 0 <= first < edges.size and @is_node(depth, span)
    invariant go_together(@node(depth, span), edges[first..], @levels.size - depth)
    invariant every i in 0..first { counts[i] == below_node + count_under(whole, edges[i]) }
    invariant every i in first..edges.size {
      below + count_under(@node(depth, span), edges[i]) == below_node + count_under(whole, edges[i])
    }

    if span.is_empty() { break }
    (low, high) = @levels[depth].halves(span)
    bit = 1 << (@levels.size - 1 - depth)
    spec place = @levels.size - 1 - depth
    spec points = @node(depth, span)
    proof {
      children(self, depth, span, low, high)
      edges_part(points, edges, first, place)
    }

    prove every edge in edges { (edge & bit == 0) == not is_high(edge, place) } by {
      masked(edge, place)
    }

    if edges[edges.size - 1] & bit == 0 {
      proof all_go_low(points, edges, first, edges.size, place)
      span = low
      continue
    }

    if edges[first] & bit == 0 {
      end = first + edges[first..].partition_point(y => y & bit == 0)
      prove edges[first..].is_partitioned(y => y & bit == 0)
      prove every i in first..edges.size { is_high(edges[i], place) == (i >= end) }
      proof all_go_low(points, edges, first, end, place)
      @count_below(depth + 1, low, below, edges[first..end], edit counts[first..end])
      first = end
    }

    proof all_go_high(points, edges, first, place)
    below += low.size()
    span = high
  }

  counts[first..].fill(below)
}

// Adds the label of each point in a rectangle to `found`.
pub fn Grid.list(self, xs: Span, ys: Span, edit found: List<u32>) {
  claim every label: u32 {
    found.has(label) == ((old found).has(label) or has_label_inside(@points(), xs, ys, label))
  }

  @list_node(0, 0, @positions(xs), ys, edit found)
}

// A node covers the ys from lowest_y, and half as many of them as its parent does.
fn Grid.list_node(self, depth: Size, lowest_y: Size, span: Span, ys: Span, edit found: List<u32>) {
  proved require @is_node(depth, span)
  proved require covers(@node(depth, span), lowest_y, @levels.size - depth)
  claim every label: u32 {
    found.has(label) == ((old found).has(label) or has_label(@node(depth, span), ys, label))
  }

  height = 1 << (@levels.size - depth)
  if span.is_empty() or lowest_y >= ys.end or lowest_y + height <= ys.start { return }

  if depth == @levels.size {
    found.extend(@labels[span.start..span.end])
  } else {
    (low, high) = @levels[depth].halves(span)
    proof {
      children(self, depth, span, low, high)
      halves_cover(@node(depth, span), lowest_y, @levels.size - 1 - depth)
    }

    @list_node(depth + 1, lowest_y, low, ys, edit found)
    @list_node(depth + 1, lowest_y + height / 2, high, ys, edit found)
  }
}
