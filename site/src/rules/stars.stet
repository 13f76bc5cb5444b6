// The stars that have been earned, and the jobs in which Show me has been pressed.
import json { Json }
import ./job { Job }

pub type Star = silver | gold
pub Star is Json

pub type Stars {
  pub readonly earned: Map<Job, Star> = Map(),
  pub readonly helped: Set<Job> = Set(),

  // Starting a job over begins its next round. A load belongs to the round in which it was begun.
  pub readonly rounds: Map<Job, Int> = Map(),
}
  // No star is ever lost, and a gold one never turns silver.
  claim every method {
    every job, star in old @earned { @earned.get(job) == :gold or @earned.get(job) == star }
  }

  // Help is only forgotten along with the round that it was given in, which never comes back.
  claim every method {
    every job: Job {
      @round_of(job) > old @round_of(job)
        or (@round_of(job) == old @round_of(job)
          and (@helped.has(job) or not (old @helped).has(job)))
    }
  }

pub Stars is Json

pub fn Stars.new() -> Stars { Stars {} }

pub fn Stars.round_of(self, job: Job) -> Int { @rounds.get(job) else 0 }

pub fn Stars.note_help(edit self, job: Job) {
  claim every other: Job {
    @helped.has(other) == (other == job or (old @helped).has(other))
  }

  claim identical(@earned, old @earned) and identical(@rounds, old @rounds)

  _ = @helped.add(job)
}

pub fn Stars.start_over(edit self, job: Job) {
  claim every other: Job {
    @helped.has(other) == (other != job and (old @helped).has(other))
  }

  claim every other: Job {
    @round_of(other) == old @round_of(other) + if other == job { 1 } else { 0 }
  }

  claim identical(@earned, old @earned)

  _ = @helped.swap_remove(job)
  @rounds[job] = @round_of(job) + 1
}

// `round` is the load's. It's an earlier one if the tab hasn't heard that another has started over.
pub fn Stars.arrive(edit self, job: Job, round: Int) {
  spec was_gold = (old @earned).get(job) == :gold
  claim if round < @round_of(job) {
    identical(@earned, old @earned)
  } else {
    @earned.get(job) == if @helped.has(job) and not was_gold { Star.silver } else { Star.gold }
  }

  claim every other: Job {
    other == job or @earned.get(other) == (old @earned).get(other)
  }

  claim identical(@helped, old @helped) and identical(@rounds, old @rounds)

  if round < @round_of(job) { return }
  if not @helped.has(job) {
    @earned[job] = :gold
  } else if not @earned.has(job) {
    @earned[job] = :silver
  }
}
