// What sets a job apart. Its tools are read off its answer, so they can't disagree with it.
import ./answer { Answer }
import ./place { Place }
import ./rig
import ./route { Route }
import ./tools { Tool }

// The first six jobs are starters, whose hints are written by hand. After those the other three
// kinds take turns, and their hints are read off their answers.
pub type Kind = starter(hint: Text) | squeeze | bumps | balance

pub data Brief { place: Place, kind: Kind, story: Text, route: Route, answer: Answer }

pub fn Brief.tools(self) -> List<Tool> { Tool.all.filter(tool => @answer.spots.has(tool)) }

pub fn Brief.label(self) -> Text {
  match @kind {
    :starter(_) => @place.label
    :squeeze => "Squeeze"
    :bumps => "Bumps"
    :balance => "Balance"
  }
}

// A Balance job's arm reaches away from the axle that's in danger.
pub fn Brief.task(self) -> Text {
  warning = match (@kind, @answer.pose.facing) {
    (:starter(_), _) => return @story
    (:squeeze, _) => "Can you squeeze in all {@answer.spots.size} tools?"
    (:bumps, _) => "Mind the hump under the lowest bridge!"
    (:balance, :forward) => "Go easy on the trailer axle!"
    (:balance, :backward) => "Go easy on the drive axle!"
  }

  "{@story} {warning}"
}

pub fn Brief.hint(self) -> Text {
  match (@kind, @answer.pose.facing) {
    (:starter(hint), _) => hint
    (:squeeze, _) => "{@parking_tip()} {@tool_tip()}"
    (:bumps, _) => "A hump lifts the load, so keep well under the line. {@parking_tip()}"
    (:balance, :forward) => "Face the truck, and reach out over the step. {@tool_tip()}"
    (:balance, :backward) => "Turn round, and reach the arm out past the tail. {@tool_tip()}"
  }
}

fn Brief.parking_tip(self) -> Text {
  way = if @answer.pose.facing == :forward { "Face the truck" } else { "Turn round" }
  "{way}, and park {stretch_of_deck(@answer.pose.drive)}."
}

table stretch_of_deck(drive: Int) -> Str {
  150..=290 => "near the tail"
  291..=450 => "in the middle"
  else      => "near the step"
}

// Where the heaviest tool goes.
fn Brief.tool_tip(self) -> Text {
  tool = @tools().max_by(tool => tool.kg) else panic("every job has a tool")
  spot = @answer.spots.get(tool) else panic("the tools are the answer's")
  whereabouts = if spot.y == rig.step.height {
    "on the step"
  } else if (spot.x > @answer.pose.x()) == (@answer.pose.facing == :forward) {
    "in front of the tracks"
  } else {
    "behind the tracks"
  }

  verb = if spot.is_upright { "Stand" } else { "Lay" }
  "{verb} the {tool.label.lower_ascii()} {whereabouts}."
}
