// The side view, of the yard or of the road.
import ../game
import ../hand
import ../rules/digger
import ../rules/placing
import ../rules/pose { parked }
import ../rules/rig
import ../rules/solid { Solid }
import ../show_me
import ../unit_choice
import ./attachment { Attachment }
import ./camera
import ./destination { Confetti, Destination }
import ./excavator { Excavator }
import ./knobs { Knobs }
import ./markings { BridgeLine, Crash, Culprits, DragMe, WheelScales }
import ./outline { Outline }
import ./roadworks { Roadworks }
import ./scenery { Scenery }
import ./svg { placed }
import ./truck { Ramp, Trailer, Truck }

live weights = game.load.axle_weights()
live mishap = game.trip?.mishap

pub view Scene() {
  <svg
    id="scene"
    class="at-{game.job.place().name}"
    viewBox="0 0 {camera.width} {camera.height}"
    role="img"
    aria-label="The truck and the digger, seen from the side"
    class.in-yard={not game.is_on_road}
    class.holding={hand.is_holding}
    on.pointerdown={if event.button == 0 { hand.grab(event.id, camera.point_at(event)) }}
    on.pointermove={hand.move(event.id, camera.point_at(event))}
    on.pointerup={hand.let_go(event.id)}
    on.pointercancel={hand.cancel(event.id)}
  >
    <g class.jolted={@mishap is not none}>
      <g class="world" transform="translate({-camera.left} {camera.top}) scale(1 -1)">
        <Scenery place={game.job.place()} left={camera.left} top={camera.top}/>
        <Destination place={game.job.place()} x={game.route.length + rig.front_x + 600}/>
        <Roadworks
          obstacles={game.route.obstacles}
          nose={game.distance + rig.front_x}
          is_overloaded={@weights.overloaded(game.route.limits) is not none}
        />
        if not game.is_on_road { <Yard/> }
        <Rig key={game.job}/>
        if show_me.answer is some(answer) { <Outline answer={answer} load={game.load}/> }
        if not game.is_on_road { <Knobs pose={game.load.pose}/> }
        if not hand.is_holding { <FirstSteps/> }
        if hand.carried is some(carried) { <InHand carried={carried}/> }
        if @mishap is some(mishap) { <Crash mishap={mishap}/> }
        if game.has_arrived { <Confetti left={camera.left} width={camera.width}/> }
      </g>
    </g>
  </svg>
}

view Yard() {
  <WheelScales weights={@weights} limits={game.route.limits} unit={unit_choice.unit}/>
  if game.route.lowest_bridge() is some(lowest) {
    <BridgeLine clearance={lowest} is_over={game.load.height() > lowest}/>
  }
  <Ramp is_out={not digger.is_aboard(game.load.pose)}/>
}

view Rig() {
  live ride = game.route.ride(game.distance)

  <g class="tractor" transform={placed(@ride.truck)}><Truck rolled={game.distance}/></g>
  <g class="towed" transform={placed(@ride.trailer)}>
    <Trailer rolled={game.distance}/>
    <Excavator pose={game.load.pose} has_driver={not game.is_on_road}/>
    for tool in game.job.tools() {
      <g class.lifted={hand.carried?.tool == tool}>
        <Attachment tool={tool} spot={placing.spot_of(game.load, tool)}/>
      </g>
    }
    <Culprits solids={can_glow().filter(solid => game.culprits.has(solid.part))}/>
    if @mishap?.cause is some(:too_heavy(_)) {
      <WheelScales weights={@weights} limits={game.route.limits} unit={unit_choice.unit}/>
    }
  </g>
}

// In the yard, whatever was bumped into glows too, unless that's the whole of the ground.
fn can_glow() -> List<Solid> {
  if game.is_on_road { return game.load.cargo() }
  fixtures = rig.yard_solids + [Solid { part: :ramp, shape: rig.ramp_shape }]
  game.load.cargo() + fixtures.filter(solid => solid.part != :ground)
}

// The tool that's being dragged, and a ghost of it where it would land.
view InHand(carried: hand.Carried) {
  live landing = if carried.is_over_yard {
    some(placing.yard_spot(carried.tool))
  } else {
    carried.landing
  }

  if @landing is some(spot) {
    <g class="ghost-tool"><Attachment tool={carried.tool} spot={spot}/></g>
  }
  <g class="carried"><Attachment tool={carried.tool} spot={carried.spot}/></g>
}

// The first job points out what can be dragged.
view FirstSteps() {
  if game.job != :farm { return }
  if game.load.pose == parked {
    <DragMe x={parked.x()} y={digger.cab_shape.top + 50}/>
  } else if game.job.missing_from(game.load) is some(:tool(tool)) {
    middle = tool.middle(placing.yard_spot(tool))
    <DragMe x={middle.x + 250} y={middle.y + 300}/>
  }
}
