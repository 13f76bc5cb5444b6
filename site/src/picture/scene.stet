// The side view, of the yard or of the road.
import ../rules/digger
import ../rules/job { Job }
import ../rules/load { Load }
import ../rules/placing
import ./attachment { Attachment }
import ./excavator { Excavator }
import ./markings { BridgeLine, WheelScales }
import ./scenery { Scenery }
import ./truck { Ramp, Trailer, Truck }

// The picture always shows these heights, and as much of the road as its width has room for.
const top = 6400
const height = 8300

pub view Scene(job: Job, load: Load) {
  live left = -7000

  <svg
    id="scene"
    viewBox="0 0 48000 {height}"
    preserveAspectRatio="xMinYMid slice"
    role="img"
    aria-label="The truck and the digger, seen from the side"
  >
    <g transform="translate({-@left} {top}) scale(1 -1)">
      <Scenery job={job} left={@left}/>
      <Ramp is_out={not digger.is_aboard(load.pose)}/>
      <WheelScales weights={load.axle_weights()} limits={job.route().limits}/>
      if job.route().lowest_bridge() is some(lowest) {
        <BridgeLine clearance={lowest} is_over={load.height() > lowest}/>
      }
      <Truck rolled={0}/>
      <Trailer rolled={0}/>
      <Excavator pose={load.pose}/>
      for tool in job.tools() {
        <Attachment tool={tool} spot={placing.spot_of(load, tool)}/>
      }
    </g>
  </svg>
}
