// Whether the job's answer is being shown. This only reads the game, so it can't change the load,
// stop a lever or replace a message.
import ./game
import ./progress
import ./rules/answer { Answer }
import ./saving

// Which of the game's loads it was asked for, so that it goes when another is begun.
var asked_for: Int? = none

// It also goes if another tab starts this job over, or it could be copied for a gold star.
pub live is_on = @asked_for == saving.loads_begun and progress.had_help(game.job)

// The answer to draw, which is only ever in the yard.
pub live answer: Answer? = if @is_on and not game.is_on_road { game.job.answer() } else { none }

pub fn toggle() {
  @asked_for = if @is_on { none } else { saving.loads_begun }
  progress.note_help(game.job)
}
