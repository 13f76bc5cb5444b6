// Helpers for drawing in the rules' own millimeters. The picture is flipped, so that y points up.
import ../rules/frame { Frame }
import ../rules/shape { Shape }

pub fn points(shape: Shape) -> Text { shape.corners.map(at => "{at.x},{at.y}").join(" ") }

pub fn placed(frame: Frame) -> Text {
  "translate({frame.origin.x} {frame.origin.y}) rotate({frame.degrees.to_fixed(3)})"
}

// Text has to be flipped back, or it would be upside down.
pub view Label(x: Int, y: Int, size: Int, children: view(), ...text) {
  <text transform="translate({x} {y}) scale(1 -1)" font-size={size} ...>children()</text>
}
