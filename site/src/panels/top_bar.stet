// The title, a tab for each job, and the buttons that aren't part of the loading.
import icons { Icon }
import widgets/dialog
import widgets/tabs
import ../game
import ../progress
import ../rules/job { Job, first_jobs }
import ../sound
import ./help { Help }

pub view TopBar() {
  var shows_help = false

  <header>
    <h1>"Load the Excavator"</h1>
    <tabs.Tabs
      id="jobs"
      aria-label="Jobs"
      items={first_jobs}
      selected={game.job}
      on.select={game.choose(value)}
    >
      view label(job) { <JobLabel job={job}/> }
    </tabs.Tabs>
    <div class="extras">
      <button class="ghost" aria-label="Start over" on.click={await ask_to_start_over()}>
        <Icon name={icons.rotate_ccw}/><span>"Start over"</span>
      </button>
      <button
        class="ghost"
        aria-label="Sound"
        aria-pressed={not sound.is_muted}
        on.click={sound.toggle()}
      >
        <Icon name={if sound.is_muted { icons.volume_x } else { icons.volume_2 }}/>
      </button>
      <button class="ghost" aria-label="How to play" on.click={@shows_help = true}>
        <Icon name={icons.circle_question_mark}/>
      </button>
    </div>
  </header>
  if @shows_help { <Help on.close={@shows_help = false}/> }
}

view JobLabel(job: Job) {
  if progress.is_done(job) {
    <span class="number done" role="img" aria-label="Done"><Icon name={icons.star}/></span>
  } else {
    <span class="number">"{job.number()}"</span>
  }
  <span class="place">{job.label()}</span>
}

fn ask_to_start_over() {
  if await dialog.confirm(
    "Take everything off the trailer?",
    accept: "Yes, unload it",
    decline: "No, keep it",
  ) {
    game.start_over()
  }
}
