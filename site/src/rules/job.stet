// The sixty deliveries. The first six are one for each place, from the easiest to the hardest.
import json { Json }
import ./answer { Answer, lying, upright, usual_fold }
import ./brief { Kind }
import ./catalog { Number, brief_of }
import ./digger
import ./load { Load }
import ./place { Place }
import ./route { Route, road }
import ./tools { Tool }

pub type Job = farm | beach | school | quarry | mountain | dinosaur | later(Number)
pub Job is Json

pub const first_jobs: List<Job> = [:farm, :beach, :school, :quarry, :mountain, :dinosaur]
pub const all_jobs = first_jobs + List.filled_by(54, i => Job.later(7 + i))

pub table Job.number(self) -> Int {
  :farm          => 1
  :beach         => 2
  :school        => 3
  :quarry        => 4
  :mountain      => 5
  :dinosaur      => 6
  :later(number) => number
}

// The three kinds take turns.
pub fn kind_of(number: Number) -> Kind { Kind.all[(number - 7) % 3] }

// One of the first jobs goes by its place, and a later one by its kind.
pub fn Job.label(self) -> Text {
  if self is :later(number) { kind_of(number).label } else { @place().label }
}

pub table Job.place(self) -> Place {
  :farm          => :farm
  :beach         => :beach
  :school        => :school
  :quarry        => :quarry
  :mountain      => :mountain
  :dinosaur      => :dinosaur
  :later(number) => brief_of(number).place
}

pub table Job.task(self) -> Text {
  :farm          => "The ducks need a new pond. Drive the digger up the ramp."
  :beach         => "It's time to dig the biggest sandcastle ever."
  :school        => "The school is getting a playground, down a very bumpy road."
  :quarry        => "There are rocks to break. The trailer has a worn tire, so go easy on it!"
  :mountain      => "Snow has blocked the pass. Watch out for the hump under the bridge!"
  :dinosaur      => "Someone found bones! Bring everything, but mind the truck's tired springs."
  :later(number) => brief_of(number).task(kind_of(number))
}

pub table Job.hint(self) -> Text {
  :farm          => "Curl the digger's bucket and the stick in first. Then the boom can come right down."
  :beach         => "Drive the digger a little at a time, and watch the weight move from wheel to wheel."
  :school        => "A tool that's too long for a gap may fit if you stand it up."
  :quarry        => "Turn the digger round and back it up to the step. Put the tools on the step."
  :mountain      => "A hump lifts whatever is over the wheels. Keep tall things in the middle."
  :dinosaur      => "Park at the very back, facing the truck. There are gaps under the curled arm."
  :later(number) => brief_of(number).hint(kind_of(number))
}

pub fn Job.tools(self) -> List<Tool> {
  match self {
    :farm => [:small_bucket]
    :beach => [:big_bucket, :small_bucket]
    :school => [:big_bucket, :small_bucket, :drill]
    :quarry => [:big_bucket, :breaker]
    :mountain => [:big_bucket, :breaker, :drill]
    :dinosaur => [:big_bucket, :small_bucket, :breaker, :drill]
    :later(number) => brief_of(number).tools()
  }
}

pub fn Job.route(self) -> Route {
  match self {
    :farm => road(9000, 8000, [(28, :weighbridge), (46, :bridge(4200))])
    :beach => road(7400, 7400, [
      (28, :bridge(4400)), (44, :weighbridge), (60, :hump(250)), (78, :bridge(3800)),
    ])
    :school => road(7500, 6800, [
      (28, :weighbridge), (44, :hump(300)), (60, :bridge(3400)), (76, :hump(400)),
    ])
    :quarry => road(6300, 7900, [
      (28, :bridge(3700)), (46, :hump(300)), (64, :weighbridge), (80, :bridge(3400)),
    ])
    :mountain => road(7800, 7000, [
      (28, :weighbridge), (44, :bridge(3600)), (68, :hump(400)), (68, :bridge(3500)),
    ])
    :dinosaur => road(9500, 5800, [
      (28, :hump(400)), (44, :weighbridge), (60, :bridge(3200)), (84, :hump(300)),
      (84, :bridge(3500)),
    ])
    :later(number) => brief_of(number).route
  }
}

pub fn Job.answer(self) -> Answer {
  match self {
    :farm => Answer(:forward, 300, usual_fold, [lying(:small_bucket, 8450)])
    :beach =>
      Answer(:forward, 350, usual_fold, [upright(:big_bucket, 8300), lying(:small_bucket, 850)])
    :school => Answer(:forward, 350, usual_fold, [
      upright(:big_bucket, 1000), lying(:small_bucket, 5150), upright(:drill, 8750),
    ])
    :quarry =>
      Answer(:backward, 580, usual_fold, [upright(:big_bucket, 8150), upright(:breaker, 7500)])
    :mountain => Answer(:backward, 520, usual_fold, [
      lying(:big_bucket, 100), lying(:breaker, 7400), upright(:drill, 6800),
    ])
    :dinosaur => Answer(:forward, 155, usual_fold, [
      upright(:big_bucket, 5700), lying(:small_bucket, 3250), upright(:breaker, 6750),
      lying(:drill, 7500),
    ])
    :later(number) => brief_of(number).answer
  }
}

pub type Missing = digger | tool(Tool)

// The truck won't leave without the whole load, though it's happy to leave with a bad one.
pub fn Job.missing_from(self, load: Load) -> Missing? {
  claim (result is none)
    == (digger.is_aboard(load.pose) and every tool in @tools() { load.spots.has(tool) })
  claim if result is some(:tool(tool)) { @tools().has(tool) and not load.spots.has(tool) }

  if not digger.is_aboard(load.pose) { return :digger }
  @tools().first_where(tool => not load.spots.has(tool)).map(tool => Missing.tool(tool))
}
