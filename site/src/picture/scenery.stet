// The sky, the hills and the road. Their colors come from the place's class, in style.css.
import ../rules/place { Place }

// The far layers repeat at this width, and the near ones at a fraction of it.
const tile = 24_000

const yard_end = 13_600

// `left` is where the picture's left edge is along the road, and `top` is how high it goes.
pub view Scenery(place: Place, left: Int, top: Int) {
  <g class="scenery {place.name}" aria-hidden="true">
    <defs>
      <linearGradient id="sky" x1="0" y1="1" x2="0" y2="0">
        <stop class="sky-top" offset="0"/>
        <stop class="sky-bottom" offset="1"/>
      </linearGradient>
    </defs>
    <rect fill="url(#sky)" x={left} width={3 * tile} height={top + 600}/>
    <circle class="sun" cx={left + 2000} cy="5300" r="620"/>
    <Layer left={left} depth={12}><Clouds/></Layer>
    <Layer left={left} depth={6}><FarHills/></Layer>
    <Layer left={left} depth={3}><NearHills place={place}/></Layer>
    <rect class="verge" x={left} y="-2000" width={3 * tile} height="2600"/>
    <rect class="road" x={left} y="-750" width={3 * tile} height="1100"/>
    <Layer left={left} depth={1}><Roadside/></Layer>
    <path
      class="yard"
      d="M {-2 * tile} -2000 H {yard_end + 1200} L {yard_end} 350 H {-2 * tile} Z"
    />
  </g>
}

// Repeats its children along the road. The deeper a layer is, the more slowly it slides by.
view Layer(left: Int, depth: Int, children: view()) {
  <g transform="translate({left - (left / depth).floor_mod(tile)} 0)">
    for x in [0, tile, 2 * tile, 3 * tile] { <g transform="translate({x} 0)">children()</g> }
  </g>
}

view Clouds() {
  for (x, y, size) in [(5200, 5200, 1.0), (12_500, 4300, 0.7), (19_000, 4700, 1.2)] key x {
    <g class="cloud" transform="translate({x} {y}) scale({size})">
      <rect x="-1100" width="2300" height="480" rx="240"/>
      <circle cx="-330" cy="450" r="400"/>
      <circle cx="300" cy="540" r="520"/>
    </g>
  }
  for x in 300..tile by 1130 {
    <circle class="star" cx={x} cy={3300 + x * 37 % 2900} r={22 + x % 3 * 9}/>
  }
}

view FarHills() {
  <path
    class="far-hills"
    d="M -20 0 V 2000 C 2000 2000 2500 3300 4800 3300 S 7500 1900 10000 1900 S 13000 2900 15500 2900 S 18000 1600 20500 1600 S 22500 2000 24020 2000 V 0 Z"
  />
  <path
    class="peaks"
    d="M -20 0 V 1800 L 3200 4400 L 5600 2500 L 7400 3600 L 10500 1700 L 14500 4700 L 17000 2700 L 18800 3500 L 22000 1500 L 24020 1800 V 0 Z"
  />
  <path
    class="peaks caps"
    d="M 2215 3600 L 3200 4400 L 4210 3600 L 3600 3750 L 3150 3450 L 2750 3750 Z M 13300 3800 L 14500 4700 L 15625 3800 L 15000 3950 L 14500 3600 L 13950 3950 Z"
  />
}

view NearHills(place: Place) {
  <path
    class="near-hills"
    d="M -20 0 V 1200 C 3000 1200 4000 1750 7000 1750 S 11000 1000 14000 1000 S 17000 1600 19500 1600 S 22000 1200 24020 1200 V 0 Z"
  />
  for (x, size) in [
    (1500, 1.0), (2600, 0.7), (9500, 0.9), (15_200, 0.75), (16_300, 1.1), (21_800, 0.8),
  ]
      key x {
    <g transform="translate({x} 650) scale({size})"><Tree place={place}/></g>
  }
}

view Tree(place: Place) {
  match place {
    :beach => {
      <path class="trunk" d="M -70 0 Q 0 900 200 1600 H 290 Q 130 900 90 0 Z"/>
      <path
        class="leaves"
        d="M 240 1600 Q -300 2000 -650 1350 Q -200 1600 240 1600 Q 0 2200 -350 2150 Q 200 2350 240 1600 Q 600 2300 1000 2000 Q 550 2000 240 1600 Q 900 1850 1050 1200 Q 700 1550 240 1600 Z"
      />
    }
    :quarry | :dinosaur => <path
      class="leaves"
      d="M -650 0 L -480 480 L -80 720 L 380 560 L 700 0 Z"
    />
    :mountain => {
      <rect class="trunk" x="-70" width="140" height="400"/>
      <path class="leaves" d="M -600 300 L -230 950 H -430 L 0 1900 L 430 950 H 230 L 600 300 Z"/>
    }
    else => {
      <rect class="trunk" x="-70" width="140" height="800"/>
      <g class="leaves">
        <circle cy="1300" r="480"/>
        <circle cx="-330" cy="950" r="360"/>
        <circle cx="330" cy="950" r="360"/>
      </g>
    }
  }
}

view Roadside() {
  <path class="road-line" d="M 0 -560 H {tile}"/>
  for x in 900..tile by 2900 {
    <path
      class="tuft"
      d="M {x} {-1650 + x * 7 % 600} q 0 110 -90 160 m 190 -160 q -20 150 20 250 m 80 -250 q 10 90 90 130"
    />
  }
}
