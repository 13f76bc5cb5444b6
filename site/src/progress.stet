// What's kept after a reload: which jobs have been done, and how each one's load was left.
import json { Json }
import storage
import ./rules/delivery { Layout }
import ./rules/job { Job, all_jobs }

// A tab that's still running the six-job page can't read a later job's name, and would save over
// any slot that had one. So "progress" and "loads" hold only the first six.
data Progress { done: List<Job> = [] }
Progress is Json

live saved = storage.slot("progress", Progress {})
live stars = storage.slot("stars", Progress {})

pub fn is_done(job: Job) -> Bool { @saved.value.done.has(job) or @stars.value.done.has(job) }

pub live first_to_do = all_jobs.first_where(job => not is_done(job))

// The next job that's still to do after this one, going round to the start if need be.
pub fn job_after(job: Job) -> Job? {
  all_jobs.first_where(later => later.number() > job.number() and not is_done(later))
    else try @first_to_do
}

pub fn record(job: Job) {
  @stars.change(it => if not it.done.has(job) { it.done.push(job) })
}

// The loads have slots of their own, so that one which can't be read doesn't cost any stars.
live layouts = storage.slot("loads", Map<Job, Layout>())
live later_layouts = storage.slot("later_loads", Map<Job, Layout>())

pub fn layout_of(job: Job) -> Layout {
  @layouts.value.get(job) else @later_layouts.value.get(job) else Layout {}
}

pub fn keep(job: Job, layout: Layout) {
  if layout == layout_of(job) { return }
  if job is :later(_) {
    @later_layouts.change(it => it[job] = layout)
  } else {
    @layouts.change(it => it[job] = layout)
  }
}
