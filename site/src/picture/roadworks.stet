// The bridges, humps and weighbridges. Each is drawn around x = 0, behind the truck.
import ../rules/rig
import ../rules/route { Obstacle, bridge_half_width, bridge_thickness, mound }
import ../words { meters }
import ./svg { Label, points }

// `nose` is how far the front of the truck has come.
pub view Roadworks(obstacles: [Obstacle], nose: Int, is_overloaded: Bool) {
  // Bridges go behind the rest, since a hump may be under one.
  for i, obstacle in obstacles.sorted_by(obstacle => obstacle.hazard is not :bridge(_)) key i {
    <g class="obstacle" transform="translate({obstacle.x} 0)">
      match obstacle.hazard {
        :bridge(clearance) => <Bridge clearance={clearance}/>
        :hump(height) => <Hump height={height}/>
        :weighbridge => <Weighbridge
          is_weighing={nose > obstacle.x - 4500}
          is_overloaded={is_overloaded}
        />
      }
    </g>
  }
}

// The bridge crosses the road, so it's seen end on, with its far wall behind the truck.
view Bridge(clearance: Int) {
  half = bridge_half_width

  <path
    class="bank"
    d="M -7000 550 C -4000 700 -4200 {clearance + 500} {-half} {clearance + 700} H {half} C 4200 {clearance + 500} 4000 700 7000 550 Z"
  />
  <rect class="wall" x={100 - half} y="350" width={2 * half - 200} height={clearance - 350}/>
  <Courses from={350} to={clearance} half={half - 100}/>
  <rect class="shade" x={100 - half} y={clearance - 500} width={2 * half - 200} height="500"/>
  <rect class="shade" x={-half} y="-750" width={2 * half} height="1100"/>
  <g class="span" transform="translate(0 {clearance})">
    <g transform="translate(0 1200)"><Car/></g>
    for x in [-half, half - 220] {
      <rect class="stone" x={x} y="1100" width="220" height={bridge_thickness - 1100} rx="50"/>
    }
    <rect class="brick" x={-half} width={2 * half} height="1200"/>
    <Courses from={200} to={1200} half={half}/>
    <rect class="warning" x={-half} width={2 * half} height="200"/>
    <path class="stripes" d="M {-half} 100 H {half}"/>
    <rect class="sign" x="-800" y="370" width="1600" height="640" rx="320"/>
    <Label class="lettering" x={0} y={570} size={340}>{meters(clearance)}</Label>
  </g>
}

view Courses(from: Int, to: Int, half: Int) {
  for y in from..to by 330 { <path class="mortar" d="M {-half} {y} H {half}"/> }
}

view Car() {
  <rect class="tire" x="-480" width="200" height="200" rx="50"/>
  <rect class="tire" x="280" width="200" height="200" rx="50"/>
  <path class="car" d="M -540 130 V 430 L -380 780 H 380 L 540 430 V 130 Z"/>
  <path fill="#d9f3ff" d="M -400 470 L -310 690 H 310 L 400 470 Z"/>
  for x in [-360, 360] { <circle fill="#fff3b0" cx={x} cy="300" r="80"/> }
}

// The wheels run along the middle of a hump, between its far edge and its near one.
view Hump(height: Int) {
  (half, crest) = (route.hump_half_width, route.hump_half_top)
  (far, near) = (200, -420)

  <g transform="translate(-4200 0)">
    <rect class="post" x="-50" y="450" width="100" height="3000"/>
    <path class="sign" d="M -620 3750 H 620 L 0 4800 Z"/>
    <path class="lettering" d="M -350 3900 V 3970 H -230 Q 0 4290 230 3970 H 350 V 3900 Z"/>
    <rect class="plate" x="-580" y="3240" width="1160" height="420" rx="70"/>
    <Label class="lettering" x={0} y={3350} size={280}>"{height / 10} cm"</Label>
  </g>
  <path
    class="warning"
    d="M {-half} {near} V {far} L {-crest} {far + height} H {crest} L {half} {far} V {near} Z"
  />
  for x in [-1450, -850, -150, 550, 1150] {
    (left, right) = (rise_of(height, x), rise_of(height, x + 300))
    <path
      class="lettering"
      d="M {x} {near + left} V {far + left} L {x + 300} {far + right} V {near + right} Z"
    />
  }
  <polygon class="hump-side" points={points(mound(height).moved(0, near))}/>
}

fn rise_of(height: Int, x: Int) -> Int { Obstacle { x: 0, hazard: :hump(height) }.rise(x) }

// The bollard sinks into the road, unless an axle is overloaded.
view Weighbridge(is_weighing: Bool, is_overloaded: Bool) {
  live is_open = is_weighing and not is_overloaded

  <rect
    class="steel"
    x={-rig.front_x - 700}
    y="-330"
    width={rig.front_x + 500}
    height="520"
    rx="60"
  />
  <rect class="hut" x="700" y="450" width="2600" height="2300"/>
  <rect class="window" x="1000" y="1450" width="1100" height="900" rx="60"/>
  <rect class="car" x="2350" y="450" width="700" height="1800"/>
  <rect class="car" x="450" y="2750" width="3100" height="620" rx="90"/>
  <Label fill="white" x={2000} y={2940} size={330}>"WEIGHING"</Label>
  <rect class="post" x="-350" y="450" width="100" height="2900"/>
  <rect class="tire" x="-600" y="3250" width="600" height="1100" rx="200"/>
  <circle class="light stop" class.lit={not @is_open} cx="-300" cy="4040" r="190"/>
  <circle class="light pass" class.lit={@is_open} cx="-300" cy="3560" r="190"/>
  <g class="bollard" class.down={@is_open}>
    <rect class="plate" x="-300" width="300" height="1400" rx="80"/>
    <path class="bands" d="M -150 200 V 1300"/>
  </g>
}
