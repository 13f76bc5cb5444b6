// One line that says what just happened, or what to do next.
import ../game
import ../words

pub view Coach() {
  <div class="coach"><p role="status">{advice()}</p></div>
}

fn advice() -> Text {
  match game.notice {
    some(:refused(refusal)) => words.explain(refusal)
    some(:cannot_swing(refusal)) => words.explain_swing(refusal)
    some(:no_room(tool)) => "There's no room for {words.name_of(:tool(tool))} there."
    none => words.next_step(game.job, game.load)
  }
}
