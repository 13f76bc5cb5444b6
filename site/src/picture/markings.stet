// The measurements and warnings that are drawn over the machines.
import ../rules/rig
import ../rules/scales { Axle, AxleWeights }
import ../rules/solid { Solid }
import ../rules/trip { Mishap }
import ../rules/units { Unit }
import ../words { meters, with_unit }
import ./svg { Label, points }

// A scale under each wheel.
pub view WheelScales(weights: AxleWeights, limits: AxleWeights, unit: Unit) {
  live figures = unit.axle_figures(weights, limits)

  for axle in Axle.all {
    <g
      class="scale"
      class.over={weights.on(axle) > limits.on(axle)}
      transform="translate({axle.x} 0)"
    >
      <path class="tone" d="M -520 0 H 520 L 640 -130 H -640 Z"/>
      <rect class="tone" x="-950" y="-720" width="1900" height="540" rx="160"/>
      <Label x={0} y={-570} size={330}>{with_unit(@figures.on(axle), unit)}</Label>
    </g>
  }
}

pub view BridgeLine(clearance: Int, is_over: Bool) {
  <g class="bridge-line" class.over={is_over}>
    <path class="halo" d="M -40000 {clearance} H {rig.front_x}"/>
    <path d="M -40000 {clearance} H {rig.front_x}"/>
    <rect
      class="tone"
      x={rig.front_x - 3500}
      y={clearance - 40}
      width="3900"
      height="480"
      rx="160"
    />
    <Label x={rig.front_x - 1550} y={clearance + 100} size={280}>
      "Lowest bridge {meters(clearance)}"
    </Label>
  </g>
}

// A red glow over the parts that are in trouble.
pub view Culprits(solids: [Solid]) {
  <g class="culprits">
    for i, solid in solids key i { <polygon points={points(solid.shape)}/> }
  </g>
}

// Sparks where the load hit something.
pub view Crash(mishap: Mishap) {
  if mishap.cause is :struck(_, at) | :bumped_cab(_, at) {
    <g class="crash" transform="translate({at.x} {at.y})">
      for degrees in 0..360 by 45 {
        <g transform="rotate({degrees + 15})"><path d="M 230 0 L 560 -100 L 760 0 L 560 100 Z"/></g>
      }
    </g>
  }
}

// A speech bubble over the thing to pick up next.
pub view DragMe(x: Int, y: Int) {
  <g class="drag-me" transform="translate({x} {y})">
    <g class="bobbing">
      <path d="M 0 0 L 200 230 H 850 Q 1050 230 1050 430 V 570 Q 1050 770 850 770 H -850 Q -1050 770 -1050 570 V 430 Q -1050 230 -850 230 H -200 Z"/>
      <Label x={0} y={390} size={310}>"Drag me!"</Label>
    </g>
  </g>
}
