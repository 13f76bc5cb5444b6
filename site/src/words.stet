// What the page says, in words that a child can follow.
import ./rules/job { Job }
import ./rules/load { Load, Refusal }
import ./rules/scales { Axle }
import ./rules/solid { Part }

// A height is rounded up, so a load that's too tall never shows the same number as the bridge.
pub fn meters(millimeters: Int) -> Text {
  centimeters = millimeters.ceil_div(10)
  "{centimeters / 100}.{(centimeters % 100).zero_pad(2)} m"
}

expect [3200, 3201, 3050, 400].map(meters) == ["3.20 m", "3.21 m", "3.05 m", "0.40 m"]

pub fn kilograms(kg: Int) -> Text { "{kg.with_commas()} kg" }

pub fn name_of(part: Part) -> Text {
  match part {
    :ground => "the ground"
    :ramp => "the ramp"
    :truck => "the truck"
    :trailer => "the trailer"
    :wheel => "the wheel"
    :tracks => "the tracks"
    :body => "the digger"
    :boom => "the boom"
    :stick => "the stick"
    :bucket => "the bucket"
    :tool(tool) => "the {tool.label.lower_ascii()}"
  }
}

pub fn explain(refusal: Refusal) -> Text {
  match refusal {
    :at_limit(:drive) => "That's as far as the digger can drive."
    :at_limit(joint) => "That's as far as the {joint.name} goes."
    :blocked(hit) => "Bump! That would push {name_of(hit.mover)} into {name_of(hit.obstacle)}."
    :on_ramp => "Drive off the ramp before you turn round."
    :unsupported => "That would fall off the trailer."
  }
}

pub fn explain_swing(refusal: Refusal) -> Text {
  :blocked(hit) = refusal else return explain(refusal)
  "Lift the arm first, or {name_of(hit.mover)} will swing into {name_of(hit.obstacle)}."
}

// The next thing to see to. It knows nothing about humps, which only the trip can judge.
pub fn next_step(job: Job, load: Load) -> Text {
  route = job.route()
  match job.missing_from(load) {
    some(:digger) => return "{job.task} Drive the digger up the ramp."
    some(:tool(tool)) => return "Now find a place on the trailer for {name_of(:tool(tool))}."
    none => {}
  }

  if route.lowest_bridge() is some(lowest) and load.height() > lowest {
    return "It's too tall for the lowest bridge. Get everything under the dotted line."
  }

  if load.axle_weights().overloaded(route.limits) is some(axle) { return rebalance(axle) }
  "That looks good from here. Let's see what the road has in store!"
}

fn rebalance(axle: Axle) -> Text {
  way = if axle == :trailer { "toward" } else { "away from" }
  "The {axle.label.lower_ascii()} has too much to carry. Move some weight {way} the truck."
}
