// The digger. Its outlines are the rules' own shapes, and every detail is drawn inside them.
import ../rules/digger { Arm, Ram }
import ../rules/pose { Pose }
import ./svg { placed, points }

pub view Excavator(pose: Pose, has_driver: Bool) {
  live arm = Arm(pose)

  <g class="digger" transform={placed(digger.base(pose))}>
    <Tracks rolled={pose.x()}/>
    <g class="upper swinging" class.backward={pose.facing == :backward}>
      for i, ram in @arm.rams() key i { <HydraulicRam ram={ram}/> }
      <g class="bucket" transform={placed(@arm.bucket)}><Bucket/></g>
      <g class="stick" transform={placed(@arm.stick)}><Stick/></g>
      <g class="boom" transform={placed(@arm.boom)}><Boom/></g>
      <Body has_driver={has_driver}/>
    </g>
  </g>
}

view Tracks(rolled: Int) {
  <g class="tracks">
    <polygon class="rubber" points={points(digger.tracks_shape)}/>
    <rect
      class="tread"
      x="-1450"
      y="45"
      width="2900"
      height="550"
      rx="275"
      stroke-dashoffset={rolled}
    />
    <rect class="steel" x="-900" y="240" width="1800" height="180" rx="60"/>
    for x in [-1170, 1170] {
      <g transform="translate({x} 320) rotate({-rolled / 4})">
        <circle class="steel" r="200"/>
        <path class="spokes" d="M -120 0 H 120 M 0 -120 V 120"/>
      </g>
    }
    for x in [-660, -220, 220, 660] { <circle class="pin" cx={x} cy="190" r="80"/> }
  </g>
}

view Body(has_driver: Bool) {
  <g class="body">
    <polygon class="paint shaded" points={points(digger.mount_shape)}/>
    <polygon class="paint" points={points(digger.engine_shape)}/>
    <path class="vents" d="M -1180 1400 H -560 M -1180 1270 H -560 M -1180 1140 H -560"/>
    <polygon class="paint" points={points(digger.cab_shape)}/>
    <path class="rubber" d="M -1400 680 H 760 V 900 H -1500 V 800 Z"/>
    <path class="glass" d="M -220 1250 H 640 V 1490 L 460 2080 L 400 2120 H -220 Z"/>
    if has_driver { <Driver x={110} y={1660}/> }
    <path class="vents" d="M -170 1080 H 30"/>
    <circle class="pin" cx={digger.boom_pin.x} cy={digger.boom_pin.y} r="75"/>
  </g>
}

pub view Driver(x: Int, y: Int) {
  <g class="driver" transform="translate({x} {y})">
    <path fill="#ff7a1a" d="M -230 -395 Q -230 -170 0 -170 Q 230 -170 230 -395 Z"/>
    <circle fill="#c98d5e" r="190"/>
    <path fill="white" d="M -205 60 C -205 320 190 320 205 105 H 290 V 60 Z"/>
    <circle fill="#2b2622" cx="95" cy="-5" r="24"/>
    <path class="smile" d="M 40 -95 Q 100 -125 150 -80"/>
  </g>
}

view Boom() {
  <polygon class="edge" points={points(digger.boom_foot_shape)}/>
  <polygon class="edge" points={points(digger.boom_head_shape)}/>
  <polygon class="paint seamless" points={points(digger.boom_foot_shape)}/>
  <polygon class="paint seamless" points={points(digger.boom_head_shape)}/>
  <path class="hose" d="M 250 130 L 1560 640 Q 1680 680 1800 640 L 3300 130"/>
  <circle class="pin" cx={digger.stick_pin.x} r="70"/>
}

view Stick() {
  <polygon class="edge" points={points(digger.stick_heel_shape)}/>
  <polygon class="edge" points={points(digger.stick_toe_shape)}/>
  <polygon class="paint seamless" points={points(digger.stick_heel_shape)}/>
  <polygon class="paint seamless" points={points(digger.stick_toe_shape)}/>
  <circle class="pin" cx="-470" cy="200" r="50"/>
  <circle class="pin" cx={digger.bucket_pin.x} r="60"/>
}

view Bucket() {
  <polygon class="steel" points={points(digger.bucket_shape)}/>
  <path class="tooth" d="M 820 -90 H 1080 L 930 120 Z"/>
  <path class="spokes" d="M 60 250 Q 330 520 690 220"/>
}

view HydraulicRam(ram: Ram) {
  live half = digger.ram_thickness / 2

  <g transform={placed(ram.frame())}>
    <rect class="rod" y="-45" width={ram.length()} height="90"/>
    <rect class="rubber" y={-@half} width="950" height={2 * @half} rx="30"/>
  </g>
}
