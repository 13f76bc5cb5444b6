// Convex shapes, and whether two of them overlap. Every length is a whole number of millimeters,
// with y pointing up, so these answers are exact.

pub data Point { x: Int, y: Int }

pub fn Point.dot(self, other: Point) -> Int { @x * other.x + @y * other.y }

// The corners may run either way round. The four bounds let most pairs be told apart at a glance.
pub type Shape {
  pub readonly corners: List<Point>,
  pub readonly left: Int,
  pub readonly right: Int,
  pub readonly bottom: Int,
  pub readonly top: Int,
}
  claim every corner in @corners { @left <= corner.x <= @right and @bottom <= corner.y <= @top }
  claim if @corners.is_empty() {
    @top == 0
  } else {
    any corner in @corners { corner.y == @top }
  }

pub fn Shape.new(take corners: List<Point>) -> Shape {
  claim result.corners == old corners

  (left, right) = extent(corners, Point { x: 1, y: 0 })
  (bottom, top) = extent(corners, Point { x: 0, y: 1 })
  Shape { corners, left, right, bottom, top }
}

pub fn polygon(corners: [(Int, Int)]) -> Shape { Shape(corners.map(((x, y)) => Point { x, y })) }

pub fn box(left: Int, bottom: Int, right: Int, top: Int) -> Shape {
  polygon([(left, bottom), (right, bottom), (right, top), (left, top)])
}

pub fn Shape.moved(self, right: Int, up: Int) -> Shape {
  Shape(@corners.map(corner => Point { x: corner.x + right, y: corner.y + up }))
}

// Each corner, with the one that follows it.
pub fn Shape.edges(self) -> List<(Point, Point)> {
  claim result.size == @corners.size
  claim every i, edge in result {
    edge == (@corners[i], @corners[if i + 1 < @corners.size { i + 1 } else { 0 }])
  }

  List.filled_by(@corners.size, i => (@corners[i], @corners[(i + 1) % @corners.size]))
}

// The least and the most that any corner reaches in a direction.
fn extent(corners: [Point], direction: Point) -> (Int, Int) {
  claim every corner in corners { result.0 <= corner.dot(direction) <= result.1 }
  claim if corners.is_empty() {
    result == (0, 0)
  } else {
    (any corner in corners { corner.dot(direction) == result.0 })
      and (any corner in corners { corner.dot(direction) == result.1 })
  }

  first = corners.first() else return (0, 0)
  var least = first.dot(direction), most = least
  for at, corner in corners {
    invariant every earlier in corners[..at] { least <= earlier.dot(direction) <= most }

    least = min(least, corner.dot(direction))
    most = max(most, corner.dot(direction))
  }

  (least, most)
}

// Whether a straight line at right angles to `direction` has all of one shape on one side, and all
// of the other on the other side. Both may touch the line.
pub spec fn is_divided_by(direction: Point, a: Shape, b: Shape) -> Bool {
  direction != Point { x: 0, y: 0 }
    and (comes_first(direction, a, b) or comes_first(direction, b, a))
}

spec fn comes_first(direction: Point, a: Shape, b: Shape) -> Bool {
  every p in a.corners {
    every q in b.corners { p.dot(direction) <= q.dot(direction) }
  }
}

// Shapes that only touch are apart, so one thing can rest on another.
pub fn are_apart(a: Shape, b: Shape) -> Bool {
  claim if result {
    any direction: Point { is_divided_by(direction, a, b) }
  }

  // Shapes are only said to overlap if no line along an edge of either one divides them.
  claim if not result and not a.corners.is_empty() and not b.corners.is_empty() {
    every edge in a.edges() + b.edges() { not is_divided_by(across(edge.0, edge.1), a, b) }
  }

  dividing_direction(a, b) is not none
}

// The direction at right angles to an edge.
fn across(from: Point, to: Point) -> Point {
  claim result.x * (to.x - from.x) + result.y * (to.y - from.y) == 0
  claim (result == Point { x: 0, y: 0 }) == (from == to)

  Point { x: from.y - to.y, y: to.x - from.x }
}

// If a line divides two convex shapes, then so does one that runs along an edge of one of them.
fn dividing_direction(a: Shape, b: Shape) -> Point? {
  claim if result is some(direction) { is_divided_by(direction, a, b) }
  claim if result is none and not a.corners.is_empty() and not b.corners.is_empty() {
    every edge in a.edges() + b.edges() { not is_divided_by(across(edge.0, edge.1), a, b) }
  }

  if a.right <= b.left or b.right <= a.left { return Point { x: 1, y: 0 } }
  if a.top <= b.bottom or b.top <= a.bottom { return Point { x: 0, y: 1 } }
  edges = a.edges() + b.edges()
  for at, (from, to) in edges {
    invariant a.corners.is_empty()
      or b.corners.is_empty()
      or every edge in edges[..at] { not is_divided_by(across(edge.0, edge.1), a, b) }

    direction = across(from, to)
    if divides(direction, a, b) { return direction }
  }

  none
}

fn divides(direction: Point, a: Shape, b: Shape) -> Bool {
  claim if result { is_divided_by(direction, a, b) }
  claim if not result and not a.corners.is_empty() and not b.corners.is_empty() {
    not is_divided_by(direction, a, b)
  }

  if direction == Point { x: 0, y: 0 } { return false }
  (a_least, a_most) = extent(a.corners, direction)
  (b_least, b_most) = extent(b.corners, direction)
  a_most <= b_least or b_most <= a_least
}

// Roughly where two shapes have just met, which is at a corner of one of them.
pub fn meeting_point(a: Shape, b: Shape) -> Point {
  a.corners.first_where(corner => b.reaches(corner))
    else b.corners.first_where(corner => a.reaches(corner))
    else Point { x: max(a.left, b.left), y: max(a.bottom, b.bottom) }
}

fn Shape.reaches(self, point: Point) -> Bool {
  not are_apart(self, box(point.x - 1, point.y - 1, point.x + 1, point.y + 1))
}
