// The truck and the trailer, each drawn in the yard's coordinates.
import ../rules/rig
import ../rules/scales { Axle }
import ./excavator { Driver }
import ./svg { Label, points }

// `rolled` is how far the wheels have come.
pub view Truck(rolled: Int) {
  <g class="truck">
    <polygon class="dark" points={points(rig.coupling_shape)}/>
    <polygon class="dark" points={points(rig.chassis_shape)}/>
    <rect class="chrome" x="9300" y="580" width="620" height="320" rx="120"/>
    <polygon class="cab" points={points(rig.cab_shape)}/>
    <path class="stripe" d="M 10015 1380 H 12085 V 1540 H 10015 Z"/>
    <path class="glass" d="M 10750 1820 H 11930 L 11670 2700 H 10750 Z"/>
    <Driver x={11170} y={2230}/>
    <path class="door" d="M 10600 2780 V 1200 M 10760 1670 H 10980"/>
    <rect class="chrome" x="10110" y="900" width="170" height="1950" rx="70"/>
    <rect class="chrome" x="11820" y="560" width="280" height="260" rx="50"/>
    <rect class="lamp" x="11920" y="960" width="180" height="260" rx="60"/>
    <path class="dark" d="M 10720 560 A 585 585 0 0 0 11880 560 Z"/>
    <Wheel axle={:drive} rolled={rolled}/>
    <Wheel axle={:front} rolled={rolled}/>
  </g>
}

pub view Trailer(rolled: Int) {
  <g class="trailer">
    for i, shape in rig.trailer_shapes key i { <polygon class="edge" points={points(shape)}/> }
    for i, shape in rig.trailer_shapes key i { <polygon class="frame" points={points(shape)}/> }
    for shelf in rig.shelves key shelf.left {
      <rect
        class="planks"
        x={shelf.left}
        y={shelf.height - 70}
        width={shelf.right - shelf.left}
        height="70"
      />
    }
    <Label class="livery" x={4800} y={585} size={230}>"HEAVY LOAD"</Label>
    for x in [2600, 3400, 6200, 7000] { <circle class="lamp" cx={x} cy="660" r="50"/> }
    <Wheel axle={:trailer} rolled={rolled}/>
  </g>
}

pub view Ramp(is_out: Bool) {
  <g class="ramp" class.stowed={not is_out}>
    <polygon class="timber" points={points(rig.ramp_shape)}/>
    <path class="door" d="M -2000 0 V 300 L -1000 0 V 600 L 0 0"/>
  </g>
}

view Wheel(axle: Axle, rolled: Int) {
  live radius = rig.wheel_radius(axle)

  <g transform="translate({axle.x} {@radius}) rotate({(-F64(rolled) / F64(@radius)).to_degrees()})">
    <circle class="tire" r={@radius - 14}/>
    <circle class="chrome" r={@radius * 11 / 20}/>
    <circle class="dark" r="50"/>
    for degrees in 0..360 by 72 {
      <circle fill="#5b636e" cx={@radius * 7 / 20} r="30" transform="rotate({degrees})"/>
    }
  </g>
}
