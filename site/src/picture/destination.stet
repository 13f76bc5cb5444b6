// What's waiting at the end of each route. Each is about 6 m wide, and starts at x = 0.
import ../rules/place { Place }
import ./svg { Label }

pub view Destination(place: Place, x: Int) {
  <g class="destination" transform="translate({x} 420)">
    match place {
      :farm => <Farm/>
      :beach => <Beach/>
      :school => <School/>
      :quarry => <Quarry/>
      :mountain => <Mountain/>
      :dinosaur => <Dinosaur/>
    }
  </g>
}

view Farm() {
  <path fill="#c8452f" d="M 1900 0 V 2300 L 2600 3400 L 3900 4000 L 5200 3400 L 5900 2300 V 0 Z"/>
  <path class="trim" d="M 3000 60 V 1900 H 4800 V 60 L 3000 1900 M 3000 60 L 4800 1900"/>
  <circle fill="#fff4e0" cx="3900" cy="2900" r="380"/>
  <g transform="translate(1300 0)"><Duck/></g>
  <g transform="translate(550 0) scale(0.55)"><Duck/></g>
  <g transform="translate(50 0) scale(0.55)"><Duck/></g>
}

view Duck() {
  <path fill="#ff9a1f" d="M -380 700 L -620 640 L -380 570 Z"/>
  <path fill="#ffe14d" d="M -130 470 Q 150 420 460 560 Q 460 0 0 0 Q -460 0 -330 480 Z"/>
  <circle fill="#ffe14d" cx="-220" cy="660" r="210"/>
  <circle cx="-280" cy="710" r="18"/>
}

view Beach() {
  <path class="pole" d="M 1300 0 V 2700"/>
  <path fill="#ef5a6f" d="M -100 2300 Q 1300 4100 2700 2300 Z"/>
  <path fill="white" d="M 750 2300 Q 900 3200 1300 3200 Q 1700 3200 1850 2300 Z"/>
  <path class="pole" d="M 4350 2200 V 3200"/>
  <path fill="#2468c4" d="M 4350 3200 L 5050 2980 L 4350 2760 Z"/>
  <g fill="#f2c86b">
    <path d="M 3700 0 V 2400 h 320 v -220 h 170 v 220 h 320 v -220 h 170 v 220 h 320 V 0 Z"/>
    for x in [2800, 5000] {
      <path d="M {x} 0 V 1500 h 300 v -200 h 300 v 200 h 300 V 0 Z"/>
    }
  </g>
  <path fill="#9c7433" d="M 4050 0 V 600 Q 4350 1100 4650 600 V 0 Z"/>
}

view School() {
  <rect fill="#f3d9a4" x="400" width="5400" height="2700"/>
  <path fill="#c8452f" d="M 100 2700 L 3100 4200 L 6100 2700 Z"/>
  <circle fill="white" cx="3100" cy="3350" r="400"/>
  <path class="pole" d="M 3100 3620 V 3350 H 3300"/>
  <Label class="lettering" x={3100} y={2080} size={460}>"SCHOOL"</Label>
  <rect fill="#2468c4" x="2600" width="1000" height="1650"/>
  for x in [750, 1650, 3900, 4800] {
    <rect fill="#bfe9fb" x={x} y="750" width="650" height="900"/>
  }
}

view Quarry() {
  <path
    fill="#b5896a"
    d="M 1200 0 L 1600 1500 H 2700 L 3100 2900 H 4200 L 4600 4300 H 6500 L 9500 0 Z"
  />
  <path class="strata" d="M 2700 1500 H 7900 M 4200 2900 H 7000"/>
  <g fill="#a9adb5">
    <path d="M 2300 0 L 2450 900 L 3100 1300 L 3800 950 L 4000 0 Z"/>
    <path d="M 100 0 L 250 600 L 800 800 L 1300 450 L 1400 0 Z"/>
    <path d="M 4200 0 L 4400 550 L 5000 620 L 5300 0 Z"/>
  </g>
}

view Mountain() {
  <rect fill="#a9703f" x="2500" width="3200" height="2100"/>
  <path fill="white" d="M 2000 1900 L 4100 3900 L 6200 1900 L 5700 1900 L 4100 2300 L 2500 1900 Z"/>
  <rect fill="#ffe27a" x="2900" y="850" width="900" height="750"/>
  <rect fill="#6b4222" x="4400" width="800" height="1550"/>
  <g fill="white">
    for (y, radius) in [(600, 650), (1500, 480), (2200, 360)] key y {
      <circle cx="1000" cy={y} r={radius}/>
    }
  </g>
  <path fill="#ff7a1a" d="M 800 2240 L 350 2150 L 800 2090 Z"/>
  <path fill="#34363c" d="M 620 2470 h 760 v 100 h -150 v 400 h -460 v -400 h -150 Z"/>
  for (x, y) in [(860, 2330), (850, 1600), (830, 1350)] key y { <circle cx={x} cy={y} r="35"/> }
}

view Dinosaur() {
  <g class="bones">
    <path d="M 1300 3500 Q 1900 3500 2100 2700 Q 2300 2200 3300 2300 Q 4400 2300 4900 1500 Q 5300 900 6100 1000"/>
    <path d="M 2450 2350 L 2300 1100 L 2500 80 H 2200 M 4300 2050 L 4050 1100 L 4350 80 H 4000"/>
    for x in 2850..4000 by 330 { <path d="M {x} 2280 q -220 -500 40 -1000"/> }
  </g>
  <path
    fill="#fff6e0"
    d="M 1500 3400 Q 1500 3950 1000 3900 L 250 3650 V 3400 H 900 L 400 3150 Q 1500 2950 1500 3400 Z"
  />
  <circle cx="1080" cy="3650" r="90"/>
}

// It falls once, across `width`, from above the top of the picture.
pub view Confetti(left: Int, width: Int) {
  for i in 0..60 {
    <g transform="translate({left + width * (i * 37 % 60) / 60} {6600 + i * 530 % 2600})">
      <rect
        class="confetti"
        width="200"
        height="120"
        fill="hsl({i * 47 % 360} 90% 58%)"
        style.animation-duration="{2600 + i * 130 % 1400}ms"
      />
    </g>
  }
}
