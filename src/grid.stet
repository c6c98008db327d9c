// Points on a grid, kept in a wavelet tree that counts and lists those inside a rectangle.
//
// The points start in order of x, so a range of x is a span of positions. Each level of the tree
// records one bit of every point's y, highest first, and then moves the points that have a 0 ahead
// of those that have a 1, keeping their order. That halves the grid, and counting the ones before
// a span's two ends says where the span went in each half. All the nodes of a level share one row
// of bits (the layout that's known as a wavelet matrix), so there are no pointers to follow.
import ./bit_row { BitRow }
import ./span { Span }

pub data Point { x: u32, y: u32, label: u32 }

type Level { bits: BitRow, zeros: Size }

pub type Grid {
  xs: List<u32>,  // Sorted, which is the order of the first level.
  levels: List<Level>,
  labels: List<u32>,  // In the order that the last level leaves the points in.
}

pub fn Grid.new(take points: List<Point>) -> Grid {
  points.sort_by_int(point => point.x)
  xs = points.map(point => point.x)
  highest_y = points.max_by(point => point.y)?.y else 0

  var levels = List<Level>(), next = copy points
  for bit in reverse 0..u64(highest_y).bit_width() {
    bits = BitRow.of(points, point => (point.y >> bit) & 1 == 1)
    zeros = points.size - bits.ones_before(points.size)
    partition(points, bit, zeros, edit next)
    swap(edit points, edit next)
    levels.push(Level { bits, zeros })
  }

  Grid { xs, levels, labels: points.map(point => point.label) }
}

// The bits are as good as random, so this picks each point's place by arithmetic and not a branch.
fn partition(points: [Point], bit: Size, zeros: Size, edit out: [Point]) {
  require bit < 32

  var ones = 0
  for i, point in points {
    is_one = Int((point.y >> bit) & 1)
    out[is_one * (zeros + ones) + (1 - is_one) * (i - ones)] = point
    ones += is_one
  }
}

// Returns where the points of a span are in the next level: those with a 0, and those with a 1.
inline fn Level.halves(self, span: Span) -> (Span, Span) {
  start = @bits.ones_before(span.start)
  end = @bits.ones_before(span.end)
  (
    Span { start: span.start - start, end: span.end - end },
    Span { start: @zeros + start, end: @zeros + end },
  )
}

fn Grid.positions(self, xs: Span) -> Span {
  Span { start: @xs.partition_point(x => x < xs.start), end: @xs.partition_point(x => x < xs.end) }
}

// Cuts the grid at each of the ys in `edges`, and counts the points between each cut and the next
// whose x is in `xs`. The time that it takes doesn't depend on how many points there are.
pub fn Grid.count_bands(self, xs: Span, edges: [Size]) -> List<Size> {
  require edges.size >= 1, edges.is_sorted()

  // Every point is below an edge that's past the top of the tree.
  positions = @positions(xs)
  var below = List.filled(edges.size, positions.size())
  inside = edges.partition_point(y => y < 1 << @levels.size)
  if inside > 0 {
    @count_below(0, positions, 0, edges[..inside], edit below[..inside])
  }

  for i in 1..below.size { below[i - 1] = below[i] - below[i - 1] }
  below.truncate(edges.size - 1)
  below
}

// Sets the number of points below each edge that passes through a node, given how many are below
// the node itself. The edges go down the tree together for as long as their bits agree.
fn Grid.count_below(
  self,
  node_depth: Size,
  node_span: Span,
  below_node: Size,
  edges: [Size],
  edit counts: [Size],
) {
  var span = node_span, below = below_node, first = 0
  for depth in node_depth..@levels.size {
    if span.is_empty() { break }
    (low, high) = @levels[depth].halves(span)
    bit = 1 << (@levels.size - 1 - depth)
    if edges[edges.size - 1] & bit == 0 {
      span = low
      continue
    }

    if edges[first] & bit == 0 {
      end = first + edges[first..].partition_point(y => y & bit == 0)
      @count_below(depth + 1, low, below, edges[first..end], edit counts[first..end])
      first = end
    }

    below += low.size()
    span = high
  }

  counts[first..].fill(below)
}

// Adds the label of each point in a rectangle to `found`.
pub fn Grid.list(self, xs: Span, ys: Span, edit found: List<u32>) {
  @list_node(0, 0, @positions(xs), ys, edit found)
}

// A node covers the ys from lowest_y, and half as many of them as its parent does.
fn Grid.list_node(self, depth: Size, lowest_y: Size, span: Span, ys: Span, edit found: List<u32>) {
  height = 1 << (@levels.size - depth)
  if span.is_empty() or lowest_y >= ys.end or lowest_y + height <= ys.start { return }

  if depth == @levels.size {
    found.extend(@labels[span.start..span.end])
  } else {
    (low, high) = @levels[depth].halves(span)
    @list_node(depth + 1, lowest_y, low, ys, edit found)
    @list_node(depth + 1, lowest_y + height / 2, high, ys, edit found)
  }
}
