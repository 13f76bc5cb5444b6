// The title, a tab for each of the first six jobs, and the buttons that aren't part of the loading.
import icons { Icon }
import widgets/dialog
import widgets/tabs
import ../game
import ../progress
import ../rules/job { Job, first_jobs }
import ../saving
import ../sound
import ./board { Board }
import ./help { Help }
import ./job_tag { StarOf }

pub view TopBar() {
  var shows_help = false
  var shows_board = false

  <header>
    <h1>"Load the Excavator"</h1>
    <tabs.Tabs
      id="jobs"
      aria-label="Jobs"
      items={first_jobs}
      selected={game.job}
      on.select={saving.switch_to(value)}
    >
      view label(job) { <JobLabel job={job}/> }
    </tabs.Tabs>
    <button class="more" class.playing={game.job is :later(_)} on.click={@shows_board = true}>
      "More jobs"
    </button>
    <div class="extras">
      <button class="ghost" aria-label="Start over" on.click={await ask_to_start_over()}>
        <Icon name={icons.rotate_ccw}/><span>"Start over"</span>
      </button>
      <button
        class="ghost"
        aria-label="Sound"
        aria-pressed={not sound.is_muted}
        on.click={sound.toggle()}
      >
        <Icon name={if sound.is_muted { icons.volume_x } else { icons.volume_2 }}/>
      </button>
      <button class="ghost" aria-label="How to play" on.click={@shows_help = true}>
        <Icon name={icons.circle_question_mark}/>
      </button>
    </div>
  </header>
  if @shows_help { <Help on.close={@shows_help = false}/> }
  if @shows_board { <Board on.close={@shows_board = false}/> }
}

view JobLabel(job: Job) {
  if progress.star_of(job) is not none {
    <StarOf job={job}/>
  } else {
    <span class="number">"{job.number()}"</span>
  }
  <span class="place">{job.label()}</span>
}

fn ask_to_start_over() {
  if await dialog.confirm(
    "Take everything off the trailer?",
    accept: "Yes, unload it",
    decline: "No, keep it",
  ) {
    saving.start_job_over()
  }
}
