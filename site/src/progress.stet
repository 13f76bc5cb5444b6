// Each job's star, whether it has had help, and its round, all of which last through a reload.
import json { Json }
import storage
import ./rules/job { Job, all_jobs }
import ./rules/stars { Star, Stars }

data Progress { done: List<Job> = [] }
Progress is Json

// These were earned on the first version of the page, which had six jobs, and are all gold. They're
// only read, since a tab that still has that page would save over a later job's name.
live six_job_stars = storage.slot("progress", Progress {})

live stars = storage.slot("stars", Stars())

pub fn star_of(job: Job) -> Star? {
  if @six_job_stars.value.done.has(job) { :gold } else { @stars.value.earned.get(job) }
}

fn is_done(job: Job) -> Bool { star_of(job) is not none }

pub live first_to_do = all_jobs.first_where(job => not is_done(job))

// The next job that's still to do after this one, going round to the start if need be.
pub fn job_after(job: Job) -> Job? {
  all_jobs.first_where(later => later.number() > job.number() and not is_done(later))
    else try @first_to_do
}

pub fn round_of(job: Job) -> Int { @stars.value.round_of(job) }

pub fn record(job: Job, round: Int) { @stars.change(it => it.arrive(job, round)) }

pub fn had_help(job: Job) -> Bool { @stars.value.helped.has(job) }

pub fn note_help(job: Job) { @stars.change(it => it.note_help(job)) }

// This forgets the help too. saving.stet does the rest of starting over.
pub fn begin_next_round(job: Job) { @stars.change(it => it.start_over(job)) }

pub fn read_stars_again() { @stars.read_again() }
