// Which job is being played, and a job's star.
import icons { Icon }
import ../game
import ../progress
import ../rules/job { Job }

// It goes with the picture, which stays in view on a phone when the tabs have scrolled away.
pub view JobTag() {
  <p class="job-tag">"Job {game.job.number()}: {game.job.label()}"<StarOf job={game.job}/></p>
}

pub view StarOf(job: Job) {
  if progress.star_of(job) is some(star) {
    <span
      class="done {star.name}"
      role="img"
      aria-label={if star == :gold { "Gold star" } else { "Silver star" }}
    >
      <Icon name={icons.star}/>
    </span>
  }
}
