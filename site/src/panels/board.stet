// The board of all sixty jobs.
import icons { Icon }
import widgets/dialog
import ../game
import ../narrow { is_narrow }
import ../rules/job { Job, all_jobs }
import ../saving
import ./job_tag { StarOf }

// The colors are all pale, in dark mode too, so that the words and both stars show on them. Yellow
// is kept for the job that's being played.
fn look_of(job: Job) -> (Literal, icons.Drawing) {
  match (job.kind(), job.place()) {
    (:starter(_), :farm) => ("#c3e88d", icons.tractor)
    (:starter(_), :beach) => ("#8fe8e0", icons.tree_palm)
    (:starter(_), :school) => ("#ffbba8", icons.school)
    (:starter(_), :quarry) => ("#e3cdae", icons.pickaxe)
    (:starter(_), :mountain) => ("#c5cdff", icons.mountain_snow)
    (:starter(_), :dinosaur) => ("#e4bff9", icons.bone)
    (:squeeze, _) => ("#ffcce3", icons.puzzle)
    (:bumps, _) => ("#a9dcff", icons.activity)
    (:balance, _) => ("#b9f0cb", icons.scale)
  }
}

pub view Board(on.close) {
  <dialog.Dialog class="board" aria-label="All the jobs" on.close={on.close()}>
    <header>
      <h2>"All the jobs"</h2>
      <button class="ghost icon" aria-label="Close" on.click={on.close()}>
        <Icon name={icons.x}/>
      </button>
    </header>
    <div class="tiles">
      for job in all_jobs key job.number() {
        (color, picture) = look_of(job)
        <button
          id="job-{job.number()}"
          class="tile"
          style.--tile={color}
          aria-current={job == game.job}
          autofocus={job == game.job}
          on.keydown={move_focus(job, event)}
          on.click={
            saving.switch_to(job)
            on.close()
          }
        >
          <strong>"{job.number()} "</strong>
          <Icon class="picture" name={picture}/>
          <span class="label">{job.label()}</span>
          <StarOf job={job}/>
        </button>
      }
    </div>
  </dialog.Dialog>
}

// Up and Down move by a row, which is as long as board.css makes it.
fn move_focus(job: Job, event: KeyEvent) {
  row = if is_narrow(Window.size().0) { 3 } else { 6 }
  number = match event.key {
    "ArrowLeft" => job.number() - 1
    "ArrowRight" => job.number() + 1
    "ArrowUp" => job.number() - row
    "ArrowDown" => job.number() + row
    "Home" => 1
    "End" => all_jobs.size
    else => return
  }

  event.prevent_default()
  if 1 <= number <= all_jobs.size { Window.focus("job-{number}") }
}
