// One line that says what just happened or what to do next, and the buttons that go with it.
import icons { Icon }
import ../game
import ../progress
import ../saving
import ../show_me
import ../sound
import ../unit_choice
import ../words
import ./route_map { RouteMap }

type Mood = calm | worried | happy

live mood = match game.trip {
  some(trip) if trip.has_arrived() => Mood.happy
  some(trip) => if trip.mishap is none { Mood.calm } else { Mood.worried }
  none => if game.notice is none | some(:hint) { Mood.calm } else { Mood.worried }
}

pub view Coach() {
  <div class="coach {@mood.name}">
    <p role="status">{advice()}</p>
    <RouteMap/>
    <div class="buttons">
      <ShowMeButton/>
      <NextButton/>
      <GoButton/>
    </div>
  </div>
}

// This keeps its place on the road, so that a second press on Next job can't land on it.
view ShowMeButton() {
  <button aria-pressed={show_me.is_on} disabled={game.is_on_road} on.click={show_me.toggle()}>
    <Icon name={icons.eye}/>"Show me"
  </button>
}

// This becomes the horn on the road, so that pressing it again and again does no harm.
view GoButton() {
  <button
    class={if game.is_on_road { "horn" } else { "go" }}
    on.click={
      game.set_off()
      if game.is_on_road { sound.honk() }
    }
  >
    if game.is_on_road {
      <Icon name={icons.megaphone}/>"Honk!"
    } else {
      <Icon name={icons.truck}/>"Go!"
    }
  </button>
}

view NextButton() {
  live next_job = if game.has_arrived { progress.job_after(game.job) } else { none }

  if not game.is_on_road {
    <button on.click={game.show_hint()}><Icon name={icons.lightbulb}/>"Hint"</button>
  } else if @next_job is some(next) {
    <button class="go" on.click={saving.switch_to(next)}>
      "Next job"<Icon name={icons.arrow_right}/>
    </button>
  } else {
    <button class.go={not game.is_driving} on.click={game.return_to_yard()}>
      "Back to the yard"
    </button>
  }
}

fn advice() -> Text {
  if game.has_arrived and progress.first_to_do is none {
    return "You made it! That's every job done. You're a real heavy hauler!"
  }

  if game.trip is some(trip) { return words.report(game.job, trip, unit_choice.unit) }
  notice = game.notice else return words.what_to_do_next(game.job, game.load)
  match notice {
    :refused(refusal) => words.explain(refusal)
    :cannot_swing(refusal) => words.explain_swing(refusal)
    :no_room(tool) => words.explain_no_room(tool, game.load)
    :missing(missing) => words.explain_wait(missing)
    :lesson(mishap) => words.lesson(mishap, game.load)
    :hint => game.job.hint()
  }
}
