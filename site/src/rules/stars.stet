// The stars that have been earned, and the jobs in which Show me has been pressed.
import json { Json }
import ./job { Job }

pub type Star = silver | gold
pub Star is Json

pub type Stars {
  pub readonly earned: Map<Job, Star> = Map(),
  pub readonly helped: Set<Job> = Set(),
}
  // No star is ever lost, and a gold one never turns silver.
  claim every method {
    every job, star in old @earned { @earned.get(job) == :gold or @earned.get(job) == star }
  }

pub Stars is Json

pub fn Stars.new() -> Stars { Stars {} }

pub fn Stars.note_help(edit self, job: Job) {
  claim every other: Job {
    @helped.has(other) == (other == job or (old @helped).has(other))
  }

  claim identical(@earned, old @earned)

  _ = @helped.add(job)
}

pub fn Stars.start_over(edit self, job: Job) {
  claim every other: Job {
    @helped.has(other) == (other != job and (old @helped).has(other))
  }

  claim identical(@earned, old @earned)

  _ = @helped.swap_remove(job)
}

pub fn Stars.arrive(edit self, job: Job) {
  spec was_gold = (old @earned).get(job) == :gold
  claim @earned.get(job) == if @helped.has(job) and not was_gold { Star.silver } else { Star.gold }
  claim every other: Job {
    other == job or @earned.get(other) == (old @earned).get(other)
  }

  claim identical(@helped, old @helped)

  if not @helped.has(job) {
    @earned[job] = :gold
  } else if not @earned.has(job) {
    @earned[job] = :silver
  }
}
