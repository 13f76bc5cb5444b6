test "boxes that touch are apart, and a millimeter more makes them overlap" {
  expect are_apart(box(0, 0, 10, 10), box(10, 0, 20, 10))
  expect are_apart(box(0, 0, 10, 10), box(0, 10, 10, 20))
  expect not are_apart(box(0, 0, 10, 10), box(9, 9, 20, 20))
}

test "a shape overlaps one that holds it, and one that crosses it" {
  expect not are_apart(box(0, 0, 10, 10), box(4, 4, 6, 6))
  expect not are_apart(box(0, 4, 10, 6), box(4, 0, 6, 10))
}

test "a box fits under a slope, inside the slope's bounds" {
  slope = polygon([(0, 0), (10, 10), (0, 10)])
  expect are_apart(slope, box(5, 0, 10, 5))
  expect not are_apart(slope, box(5, 0, 10, 6))
}

type Small = Int where 0 <= it <= 6
type Triangle = [(Small, Small); 3]

// This is positive if the point is to the left of the line, and negative if it's to the right.
fn side(from: Point, to: Point, x: F64, y: F64) -> F64 {
  F64(to.x - from.x) * (y - F64(from.y)) - F64(to.y - from.y) * (x - F64(from.x))
}

// A slow model: cuts away all of `b` that's outside `a`, and measures what's left.
fn shared_area(a: Shape, b: Shape) -> F64 {
  var left = b.corners.map(corner => (F64(corner.x), F64(corner.y)))
  inward = side(a.corners[0], a.corners[1], F64(a.corners[2].x), F64(a.corners[2].y)).sign()
  for (from, to) in a.edges() {
    var kept = List<(F64, F64)>()
    for i, (x, y) in left {
      (next_x, next_y) = left[(i + 1) % left.size]
      (here, next) = (inward * side(from, to, x, y), inward * side(from, to, next_x, next_y))
      if here >= 0.0 { kept.push((x, y)) }
      if here * next < 0.0 {
        share = here / (here - next)
        kept.push((x + (next_x - x) * share, y + (next_y - y) * share))
      }
    }

    left = kept
  }

  var twice_area = 0.0
  for i, (x, y) in left {
    (next_x, next_y) = left[(i + 1) % left.size]
    twice_area += x * next_y - next_x * y
  }

  twice_area.abs() / 2.0
}

fn is_flat(triangle: Shape) -> Bool {
  last = triangle.corners[2]
  side(triangle.corners[0], triangle.corners[1], F64(last.x), F64(last.y)) == 0.0
}

test "two triangles are apart just when they share no area" (first: Triangle, second: Triangle) {
  a = polygon(first.map(((x, y)) => (Int(x), Int(y))))
  b = polygon(second.map(((x, y)) => (Int(x), Int(y))))
  if is_flat(a) or is_flat(b) { return }
  expect are_apart(a, b) == (shared_area(a, b) < 0.000001)
}
