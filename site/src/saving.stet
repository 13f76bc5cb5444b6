// Follows a load from when it's opened, through each move that's saved, to Start over.
//
// Start over begins the job's next round. The rounds are counted with the stars, which every tab
// shares, and a load belongs to the round in which it was begun. So any tab can tell that a load is
// from before Start over, and such a load isn't opened again and earns no star.
//
// Two earlier versions of the page may still be open in other tabs. The six-job page knows only the
// first six jobs. The page without rounds has all sixty, but saves loads and stars with no round.
import storage
import ./game
import ./progress
import ./rules/delivery { Delivery, Layout }
import ./rules/job { Job }

// The loads are kept apart from the stars, so that one which can't be read doesn't cost any. The
// six-job page would save over a slot that had a later job's name in it, so those have their own.
live first_layouts = storage.slot("loads", Map<Job, Layout>())
live later_layouts = storage.slot("later_loads", Map<Job, Layout>())

// What the game begins with when the page opens.
pub var opening = as_it_was_left(progress.first_to_do else Job.farm)

// The round of the load that's being played.
var round = progress.round_of(@opening.job)

// That load as it was begun or last saved.
var unmoved = @opening.load

// Goes up whenever the whole load is swapped, for another job's or for an empty one.
pub var loads_begun = 0

fn begin(take fresh: Delivery) {
  @round = progress.round_of(fresh.job)
  @unmoved = fresh.load
  @loads_begun += 1
  game.begin_with(fresh)
}

pub fn switch_to(job: Job) {
  if job != game.job { begin(as_it_was_left(job)) }
}

// Another tab may go on saving a load from an earlier round, until it hears of the new one.
fn as_it_was_left(job: Job) -> Delivery {
  layout = @first_layouts.value.get(job) else @later_layouts.value.get(job) else Layout {}
  is_outdated = layout.round is some(its_round) and its_round < progress.round_of(job)
  if is_outdated { Delivery(job) } else { Delivery.resume(job, layout) }
}

// Only a move is saved, so that a tab which has just been emptied doesn't save over what another
// has loaded since.
task save_each_move {
  restart on game.load

  if game.load == @unmoved { return }
  @unmoved = game.load
  save(game.job, game.delivery.layout(@round))
}

fn save(job: Job, layout: Layout) {
  if job is :later(_) {
    @later_layouts.change(it => it[job] = layout)
  } else {
    @first_layouts.change(it => it[job] = layout)
  }
}

pub fn record_arrival() { progress.record(game.job, @round) }

// The saved load is emptied too, since one that has no round would otherwise be opened again.
pub fn start_job_over() {
  save(game.job, Layout {})
  progress.begin_next_round(game.job)
  begin(Delivery(game.job))
}

task start_over_with_other_tabs {
  restart on progress.round_of(game.job)

  latest = progress.round_of(game.job)
  if latest > @round {
    begin(Delivery(game.job))
  } else {
    // The count drops to 0 when the page without rounds saves the stars. If this load's round
    // stayed ahead of it, the next Start over in another tab wouldn't be noticed here.
    @round = latest
  }
}

// A tab that was frozen, or left by the Back button, hasn't heard what the others have saved.
task catch_up {
  loop {
    await Window.wait_for(["visibilitychange"])
    @first_layouts.read_again()
    @later_layouts.read_again()
    progress.read_stars_again()
  }
}
