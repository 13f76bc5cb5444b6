// One line that says what just happened or what to do next, and the buttons that go with it.
import icons { Icon }
import ../game
import ../progress
import ../words
import ./route_map { RouteMap }

type Mood = calm | worried | happy

live mood = match game.trip {
  some(trip) if trip.has_arrived() => Mood.happy
  some(trip) => if trip.mishap is none { Mood.calm } else { Mood.worried }
  none => if game.notice is none | some(:hint) { Mood.calm } else { Mood.worried }
}

pub view Coach() {
  <div class="coach {@mood.name}">
    <p role="status">{advice()}</p>
    <RouteMap/>
    <div class="buttons">
      if game.is_on_road {
        <RoadButtons/>
      } else {
        <button class="go" on.click={game.set_off()}><Icon name={icons.truck}/>"Go!"</button>
      }
    </div>
  </div>
}

view RoadButtons() {
  <button on.click={game.return_to_yard()}><Icon name={icons.undo_2}/>"Back to the yard"</button>
  if game.has_arrived and progress.job_after(game.job) is some(next) {
    <button class="go" autofocus on.click={game.choose(next)}>
      "Next job"<Icon name={icons.arrow_right}/>
    </button>
  }
}

fn advice() -> Text {
  if game.has_arrived and progress.first_to_do is none {
    return "You made it! That's every job done. You're a real heavy hauler!"
  }

  if game.trip is some(trip) { return words.report(game.job, trip) }
  notice = game.notice else return words.next_step(game.job, game.load)
  match notice {
    :refused(refusal) => words.explain(refusal)
    :cannot_swing(refusal) => words.explain_swing(refusal)
    :no_room(tool) => "There's no room for {words.name_of(:tool(tool))} there."
    :missing(missing) => words.explain_wait(missing)
    :lesson(mishap) => words.lesson(mishap, game.load)
    :hint => game.job.hint()
  }
}
