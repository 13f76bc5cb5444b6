// Where the player has sent the levers, and what the page has to tell them. They're kept in one
// record so that no handler, however it's written, can leave a lever running behind a refusal.
import ./delivery { Delivery }
import ./job { Missing }
import ./load { Load, Refusal }
import ./pose { Lever }
import ./tools { Tool }
import ./trip { Mishap }

// Something to tell the player, until their next move.
pub type Notice =
  | refused(Refusal)
  | cannot_swing(Refusal)
  | no_room(Tool)
  | missing(Missing)
  | lesson(Mishap)
  | hint

// Every notice but a piece of advice is the reason why something was refused.
spec fn is_reason(notice: Notice?) -> Bool { notice is not (none | some(:hint | :lesson(_))) }

// `goals` has the setting that each moving lever is heading for.
pub type Controls { pub readonly goals: Map<Lever, Int>, pub readonly notice: Notice? }
  // While the page says why something was refused, no lever is heading anywhere.
  claim if is_reason(@notice) { @goals.is_empty() }

pub fn Controls.new() -> Controls { Controls { goals: Map(), notice: none } }

// Where a lever is heading, or else where it is.
pub fn Controls.aim_of(self, load: Load, lever: Lever) -> Int {
  @goals.get(lever) else load.pose.setting(lever)
}

// Shows a notice in place of the last one, or none after a move that went well.
pub fn Controls.tell(edit self, take notice: Notice?) {
  claim @notice == old notice

  // A hint stops nothing.
  claim if not is_reason(@notice) { identical(@goals, old @goals) }

  @notice = notice
}

// A goal may be one notch past the limit, so that pushing on it gets an answer.
pub fn Controls.aim(edit self, lever: Lever, setting: Int) {
  @goals[lever] = setting.clamp(lever.least - 1, lever.most + 1)
}

pub fn Controls.halt(edit self, lever: Lever) {
  claim @notice == old @notice

  _ = @goals.swap_remove(lever)
}

// Takes a lever some way toward its goal. This is all that happens without the player.
pub fn Controls.work(edit self, edit delivery: Delivery, lever: Lever, most_notches: Int) {
  // After a refusal, the reason stays and the digger stands still.
  claim if is_reason(old @notice) { @notice == old @notice and identical(delivery, old delivery) }

  // Only a refusal replaces a hint.
  claim @notice == old @notice or is_reason(@notice)

  gap = @aim_of(delivery.load, lever) - delivery.load.pose.setting(lever)
  for _ in 0..min(gap.abs(), most_notches) {
    if delivery.nudge(lever, gap > 0) is some(refusal) {
      @halt(lever)
      @tell(:refused(refusal))
      return
    }

    @tell(none)
  }

  if gap.abs() <= most_notches { @halt(lever) }
}
