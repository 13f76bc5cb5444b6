// A knob on each part that can be dragged, in the color of its slider.
import ../rules/digger { Arm }
import ../rules/frame { Frame }
import ../rules/pose { Lever, Pose }
import ../rules/shape { Point }
import ./svg { placed }

pub view Knobs(pose: Pose) {
  <g transform={placed(digger.base(pose))}>
    <g class="swinging" class.backward={pose.facing == :backward}>
      for lever in Lever.all {
        <g class="knob for-{lever.name}" transform={placed(knob_frame(Arm(pose), lever))}>
          <circle r="220"/>
          <path d="M -60 -85 L -165 0 L -60 85 V 28 H 60 V 85 L 165 0 L 60 -85 V -28 H -60 Z"/>
        </g>
      }
    </g>
  </g>
}

// A knob's arrows point the way that its part moves.
fn knob_frame(arm: Arm, lever: Lever) -> Frame {
  match lever {
    :drive => Frame { origin: Point { x: 0, y: 320 } }
    :boom => arm.boom.hinged(Point { x: 2200, y: 440 }, 90.0)
    :stick => arm.stick.hinged(Point { x: 1200, y: 20 }, 90.0)
    :bucket => arm.bucket.hinged(Point { x: 520, y: 170 }, 90.0)
  }
}
