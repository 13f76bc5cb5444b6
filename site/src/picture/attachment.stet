// The spare tools. As with the digger, the outlines are the rules' own.
import ../rules/tools { Spot, Tool }
import ./svg { placed, points }

pub view Attachment(tool: Tool, spot: Spot) {
  <g class="tool for-{tool.name}" transform={placed(tool.frame(spot))}>
    for i, shape in tool.lying_shapes() key i {
      <polygon class={if i == 0 { "paint" } else { "steel" }} points={points(shape)}/>
    }
    match tool {
      :big_bucket => <BucketDetails/>
      :small_bucket => <g transform="scale(0.73 0.689)"><BucketDetails/></g>
      :breaker => {
        <path class="rib" d="M 420 110 V 410 M 640 110 V 410 M 860 110 V 410"/>
        <circle class="steel" cx="170" cy="260" r="80"/>
      }
      :drill => {
        <path
          class="thread"
          d="M 600 50 L 740 410 M 880 50 L 1020 410 M 1160 50 L 1300 410 M 1440 50 L 1580 410"
        />
        <circle class="steel" cx="240" cy="230" r="90"/>
      }
    }
  </g>
}

view BucketDetails() {
  <path class="rib" d="M 190 540 V 300 Q 190 170 330 170 H 800"/>
  <path class="steel" d="M 1020 0 H 1300 L 1120 208 Z"/>
  <circle class="steel" cx="350" cy="720" r="75"/>
}
