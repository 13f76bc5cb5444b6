// What the page says, in words that a child can follow.
import ./rules/job { Job, Missing }
import ./rules/load { Load, Refusal }
import ./rules/placing
import ./rules/pose { parked }
import ./rules/scales { Axle }
import ./rules/solid { Part }
import ./rules/tools { Tool }
import ./rules/trip { Mishap, Trip }
import ./rules/units { Unit }

// A height is rounded up, so a load that's too tall never shows the same number as the bridge.
pub fn meters(millimeters: Int) -> Text {
  centimeters = millimeters.ceil_div(10)
  "{centimeters / 100}.{(centimeters % 100).zero_pad(2)} m"
}

expect [3200, 3201, 3050, 400].map(meters) == ["3.20 m", "3.21 m", "3.05 m", "0.40 m"]

// A figure that's already in this unit.
pub fn with_unit(figure: Int, unit: Unit) -> Text { "{figure.with_commas()} {unit.name}" }

pub fn weight(kg: Int, unit: Unit) -> Text { with_unit(unit.figure(kg), unit) }

pub fn name_of(part: Part) -> Text {
  match part {
    :ground => "the ground"
    :ramp => "the ramp"
    :truck => "the truck"
    :trailer => "the trailer"
    :wheel => "the wheel"
    :tracks => "the tracks"
    :body => "the digger"
    :boom => "the boom"
    :stick => "the stick"
    :bucket => "the digger's bucket"
    :tool(tool) => "the {tool.label.lower_ascii()}"
  }
}

pub fn explain(refusal: Refusal) -> Text {
  match refusal {
    :at_limit(:drive) => "That's as far as the digger can drive."
    :at_limit(:bucket) => "That's as far as {name_of(:bucket)} goes."
    :at_limit(joint) => "That's as far as the {joint.name} goes."
    :blocked(hit) => "Bump! That would push {name_of(hit.mover)} into {name_of(hit.obstacle)}."
    :on_ramp => "Drive off the ramp before you turn round."
    :unsupported => "That would fall off the trailer."
    :on_road => "Go back to the yard first."
  }
}

pub fn explain_swing(refusal: Refusal) -> Text {
  :blocked(hit) = refusal else return explain(refusal)
  "Lift the arm first, or {name_of(hit.mover)} will swing into {name_of(hit.obstacle)}."
}

pub fn explain_no_room(tool: Tool, load: Load) -> Text {
  name = name_of(:tool(tool))
  if placing.first_spot(load, tool) is not none { return "There's no room for {name} there." }
  "No gap is big enough for {name}. Move something to make room."
}

// The next thing to see to. It knows nothing about humps, which only the trip can judge.
pub fn what_to_do_next(job: Job, load: Load) -> Text {
  route = job.route()
  match job.missing_from(load) {
    some(:digger) if load.pose == parked => return job.task()
    some(:digger) => return "Drive the digger all the way onto the trailer."
    some(:tool(tool)) => return "Now find a place on the trailer for {name_of(:tool(tool))}."
    none => {}
  }

  if route.lowest_bridge() is some(lowest) and load.height() > lowest {
    return "It's too tall for the lowest bridge. Get everything under the dotted line."
  }

  if load.axle_weights().overloaded(route.limits) is some(axle) { return rebalance(axle) }
  "That looks good from here. Let's see what the road has in store!"
}

fn rebalance(axle: Axle) -> Text {
  way = if axle == :trailer { "toward" } else { "away from" }
  "The {axle.label.lower_ascii()} has too much to carry. Move some weight {way} the truck."
}

pub fn explain_wait(missing: Missing) -> Text {
  match missing {
    :digger => "Wait! The digger has to be all the way on the trailer."
    :tool(tool) => "Wait! Don't forget {name_of(:tool(tool))}."
  }
}

pub fn report(job: Job, trip: Trip, unit: Unit) -> Text {
  if trip.has_arrived() {
    return "You made it! Everything got there without a scratch."
  }

  mishap = trip.mishap else return "Here we go! Next stop: {job.place().label}."
  match (mishap.cause, mishap.obstacle.hazard) {
    (:too_heavy(axle), _) => {
      excess = unit.excess(trip.load.axle_weights().on(axle), trip.route.limits.on(axle))
      "Stop! The {axle.label.lower_ascii()} has {with_unit(excess, unit)} too much on it."
    }
    (:struck(part, _), :bridge(clearance)) =>
      "Bonk! The {meters(clearance)} bridge caught {name_of(part)}."
    (:struck(part, _), _) => "Scrape! The hump caught {name_of(part)}."
    (:bumped_cab(part, _), _) => "Clunk! The hump tipped the truck into {name_of(part)}."
  }
}

// What to try, back in the yard.
pub fn lesson(mishap: Mishap, load: Load) -> Text {
  match (mishap.cause, mishap.obstacle.hazard) {
    (:too_heavy(axle), _) => rebalance(axle)
    (:struck(part, _), :bridge(clearance)) => if load.cargo()
        .any(solid => solid.part == part and solid.shape.top > clearance) {
      "Get {name_of(part)} lower. It has to fit under {meters(clearance)}."
    } else {
      "A hump lifted {name_of(part)} into the bridge. Get it lower, or further from the wheels."
    }
    (:struck(part, _), _) =>
      "The tail dips on a hump. Lift {name_of(part)}, or bring it onto the trailer."
    (:bumped_cab(part, _), _) =>
      "The cab rocks on a hump. Leave more room between it and {name_of(part)}."
  }
}
