// What's kept after a reload: the stars, where there was help, and how each one's load was left.
import json { Json }
import storage
import ./rules/delivery { Layout }
import ./rules/job { Job, all_jobs }
import ./rules/stars { Star, Stars }

// A tab that's still running the six-job page can't read a later job's name, and would save over
// any slot that had one. So its two slots, "progress" and "loads", never do.
data Progress { done: List<Job> = [] }
Progress is Json

// These are that page's stars, which are all gold. They're only read.
live saved = storage.slot("progress", Progress {})

live stars = storage.slot("stars", Stars())

pub fn star_of(job: Job) -> Star? {
  if @saved.value.done.has(job) { :gold } else { @stars.value.earned.get(job) }
}

fn is_done(job: Job) -> Bool { star_of(job) is not none }

pub live first_to_do = all_jobs.first_where(job => not is_done(job))

// The next job that's still to do after this one, going round to the start if need be.
pub fn job_after(job: Job) -> Job? {
  all_jobs.first_where(later => later.number() > job.number() and not is_done(later))
    else try @first_to_do
}

pub fn round_of(job: Job) -> Int { @stars.value.round_of(job) }

pub fn record(job: Job, round: Int) { @stars.change(it => it.arrive(job, round)) }

pub fn had_help(job: Job) -> Bool { @stars.value.helped.has(job) }

pub fn note_help(job: Job) { @stars.change(it => it.note_help(job)) }

// Empties the saved load and forgets the help. Each tab that's on the job sees its round go up.
pub fn begin_next_round(job: Job) {
  keep(job, Layout {})
  @stars.change(it => it.start_over(job))
}

// The loads have slots of their own, so that one which can't be read doesn't cost any stars.
live layouts = storage.slot("loads", Map<Job, Layout>())
live later_layouts = storage.slot("later_loads", Map<Job, Layout>())

// Another tab may save a load from before the job was started over, until it hears of that.
pub fn layout_of(job: Job) -> Layout {
  layout = @layouts.value.get(job) else @later_layouts.value.get(job) else Layout {}
  if layout.round is some(round) and round < round_of(job) { Layout {} } else { layout }
}

pub fn keep(job: Job, layout: Layout) {
  if job is :later(_) {
    @later_layouts.change(it => it[job] = layout)
  } else {
    @layouts.change(it => it[job] = layout)
  }
}

// A tab that was frozen, or left by the Back button, hasn't heard what the others have saved.
task catch_up {
  loop {
    await Window.wait_for(["visibilitychange"])
    @layouts.read_again()
    @later_layouts.read_again()
    @stars.read_again()
  }
}
