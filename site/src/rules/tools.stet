// The spare attachments that travel with the digger.
import json { Json }
import ./frame { Frame }
import ./shape { Point, Shape, box, polygon }

pub table Tool | label: Str     | kg: Int {
  big_bucket   | "Big bucket"   | 650
  small_bucket | "Small bucket" | 350
  breaker      | "Rock breaker" | 900
  drill        | "Drill"        | 450
}

// `x` is the left edge of the tool, and `y` is its underside.
pub data Spot { x: Int, y: Int, is_upright: Bool = false }
pub Spot is Json

// A tool is described lying down, from its bottom left corner. Its left side is flat too, since
// that's what it stands on when it's upright.
pub fn Tool.lying_shapes(self) -> List<Shape> {
  match self {
    :big_bucket => [polygon([(180, 0), (1300, 0), (520, 900), (180, 900), (0, 680), (0, 200)])]
    :small_bucket => [polygon([(130, 0), (950, 0), (380, 620), (130, 620), (0, 470), (0, 140)])]
    :breaker => [
      box(0, 0, 1150, 520),
      polygon([(1150, 180), (1550, 180), (1700, 260), (1550, 340), (1150, 340)]),
    ]
    :drill => [
      box(0, 0, 480, 460),
      polygon([(480, 0), (1600, 0), (1900, 230), (1600, 460), (480, 460)]),
    ]
  }
}

// The width and the height, lying down.
pub table Tool.size(self) -> (Int, Int) {
  :big_bucket   => (1300, 900)
  :small_bucket => (950, 620)
  :breaker      => (1700, 520)
  :drill        => (1900, 460)
}

pub fn Tool.width(self, is_upright: Bool) -> Int {
  if is_upright { @size().1 } else { @size().0 }
}

pub fn Tool.height(self, is_upright: Bool) -> Int { @width(not is_upright) }

// A tool's weight counts as being at its middle.
pub fn Tool.middle(self, spot: Spot) -> Point {
  Point { x: spot.x + @width(spot.is_upright) / 2, y: spot.y + @height(spot.is_upright) / 2 }
}

pub fn Tool.frame(self, spot: Spot) -> Frame {
  if not spot.is_upright { return Frame { origin: Point { x: spot.x, y: spot.y } } }
  Frame { origin: Point { x: spot.x + @width(true), y: spot.y }, degrees: 90.0 }
}

pub fn Tool.shapes(self, spot: Spot) -> List<Shape> {
  frame = @frame(spot)
  @lying_shapes().map(shape => frame.shape(shape))
}

test "a tool fills its stated size from its spot, lying or upright" {
  (tool, is_upright) = (each(Tool.all), each(false, true))
  shapes = tool.shapes(Spot { x: 100, y: 900, is_upright })
  expect shapes.map(shape => shape.left).min() == 100
  expect shapes.map(shape => shape.bottom).min() == 900
  expect shapes.map(shape => shape.right).max() == 100 + tool.width(is_upright)
  expect shapes.map(shape => shape.top).max() == 900 + tool.height(is_upright)
}
