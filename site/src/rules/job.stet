// Which of the sixty deliveries is meant. All that sets one apart is in its brief, in catalog.stet.
import json { Json }
import ./answer { Answer }
import ./brief { Brief, Kind }
import ./catalog { Number, briefs }
import ./digger
import ./load { Load }
import ./place { Place }
import ./route { Route }
import ./tools { Tool }

// The first six have names because that's how their stars and loads have always been saved.
pub type Job = farm | beach | school | quarry | mountain | dinosaur | later(Number)
pub Job is Json

pub const first_jobs: List<Job> = [:farm, :beach, :school, :quarry, :mountain, :dinosaur]
pub const all_jobs = first_jobs + List.filled_by(54, i => Job.later(7 + i))

pub table Job.number(self) -> Int {
  :farm          => 1
  :beach         => 2
  :school        => 3
  :quarry        => 4
  :mountain      => 5
  :dinosaur      => 6
  :later(number) => number
}

fn Job.brief(self) -> read Brief { briefs[@number() - 1] }

pub fn Job.place(self) -> Place { @brief().place }

pub fn Job.kind(self) -> Kind { @brief().kind }

pub fn Job.route(self) -> Route { @brief().route }

pub fn Job.answer(self) -> Answer { @brief().answer }

pub fn Job.tools(self) -> List<Tool> { @brief().tools() }

pub fn Job.label(self) -> Text { @brief().label() }

pub fn Job.task(self) -> Text { @brief().task() }

pub fn Job.hint(self) -> Text { @brief().hint() }

pub type Missing = digger | tool(Tool)

// The truck won't leave without the whole load, though it's happy to leave with a bad one.
pub fn Job.missing_from(self, load: Load) -> Missing? {
  claim (result is none)
    == (digger.is_aboard(load.pose) and every tool in @tools() { load.spots.has(tool) })
  claim if result is some(:tool(tool)) { @tools().has(tool) and not load.spots.has(tool) }

  if not digger.is_aboard(load.pose) { return :digger }
  @tools().first_where(tool => not load.spots.has(tool)).map(tool => Missing.tool(tool))
}
