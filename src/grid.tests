import random

fn expect_plain_answers(grid: Grid, points: [Point], xs: Span, ys: Span) {
  inside = points.filter(point => xs.start <= point.x < xs.end and ys.start <= point.y < ys.end)
  expect grid.count_bands(xs, [ys.start, ys.end]) == [inside.size]

  var found = List<u32>()
  grid.list(xs, ys, edit found)
  expect found.sorted() == inside.map(point => point.label).sorted()
}

fn between(a: Size, b: Size) -> Span { Span { start: min(a, b), end: max(a, b) } }

test "a grid's levels match those worked out by hand" {
  points = [3, 0, 2, 1].map(y => Point { x: 7, y: u32(y), label: u32(10 + y) })
  grid = Grid.new(points)

  // The high bits 1010 put the ys in the order 0 1 3 2, whose low bits 0110 put them in 0 2 1 3.
  expect grid.levels.map(level => level.zeros) == [2, 2]
  expect grid.labels == [10, 12, 11, 13]
}

test "a grid counts and lists any points in any rectangle" (
  points: List<Point>,
  xs: Span,
  ys: Span,
) {
  expect_plain_answers(Grid.new(points), points, xs, ys)
}

test "many bands are counted at once, some empty and some above every point" (
  places: List<(Bool, u8)>,
  cuts: List<u16>,
) {
  points = places.map(((is_left, y)) => Point { x: if is_left { 0 } else { 1 }, y, label: 0 })
  edges: List<Size> = ([u16(100)] + cuts).map(cut => Size(cut % 300)).sorted()
  expected = List.filled_by(cuts.size, i => {
    points.count(point => point.x == 1 and edges[i] <= point.y < edges[i + 1])
  })

  expect Grid.new(points).count_bands(between(1, 2), edges) == expected
}

type Small = u32 where it <= 4

test "every rectangle of a small, crowded grid is counted and listed" (
  places: List<(Small, Small)>,
) {
  points = List.filled_by(places.size, i => Point { x: places[i].0, y: places[i].1, label: u32(i) })
  grid = Grid.new(points)
  for left in 0..=5 {
    for right in left..=5 {
      for bottom in 0..=5 {
        for top in bottom..=5 {
          expect_plain_answers(grid, points, between(left, right), between(bottom, top))
        }
      }
    }
  }
}

test "points are counted and listed in a grid whose levels fill many blocks" {
  side = each(1, 2, 255, 256, 257, 70_000)
  var rng = random.new(side)
  points = List.filled_by(2000, i => {
    Point { x: u32(rng.below(side)), y: u32(rng.below(side)), label: u32(i) }
  })

  grid = Grid.new(points)
  for _ in 0..50 {
    xs = between(rng.below(side + 2), rng.below(side + 2))
    ys = between(rng.below(side + 2), rng.below(side + 2))
    expect_plain_answers(grid, points, xs, ys)
  }
}

test "a point in the far corner of the largest grid is counted and listed" {
  last = u32.max_value()
  points = [Point { x: last, y: last, label: 1 }, Point { x: 0, y: 0, label: 2 }]
  span = each(between(0, 1 << 32), between(last, 1 << 32), between(0, last), between(1, last))
  expect_plain_answers(Grid.new(points), points, span, span)
}
