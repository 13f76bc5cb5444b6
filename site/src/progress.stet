// Which jobs have been done. This is all that's kept after a reload.
import json { Json }
import storage
import ./rules/job { Job }

data Progress { done: List<Job> = [] }
Progress is Json

live saved = storage.slot("progress", Progress {})

pub fn is_done(job: Job) -> Bool { @saved.value.done.has(job) }

pub live first_to_do = Job.all.first_where(job => not is_done(job))

// The next job that's still to do after this one, going round to the start if need be.
pub fn job_after(job: Job) -> Job? {
  Job.all.first_where(later => later.number() > job.number() and not is_done(later))
    else try @first_to_do
}

pub fn record(job: Job) {
  @saved.change(it => if not it.done.has(job) { it.done.push(job) })
}
