// Where the player has sent the levers, and what the page has to tell them. They're kept in one
// record so that no handler, however it's written, can leave a lever running behind a refusal.
import ./delivery { Delivery }
import ./job { Missing }
import ./load { Load, Refusal }
import ./pose { Lever }
import ./tools { Tool }
import ./trip { Mishap }

// Something to tell the player, until their next move.
pub type Notice =
  | refused(Refusal)
  | cannot_swing(Refusal)
  | no_room(Tool)
  | missing(Missing)
  | lesson(Mishap)
  | hint

// Every notice but a piece of advice is the reason why something was refused.
spec fn is_reason(notice: Notice?) -> Bool { notice is not (none | some(:hint | :lesson(_))) }

pub type Controls {
  // The setting that each moving lever is heading for.
  pub readonly goals: Map<Lever, Int> = Map(),
  pub readonly notice: Notice? = none,

  // Goes up with each refusal, so that a button that's held can tell that it has been overruled.
  pub readonly refusals: Int = 0,
}
  // While the page says why something was refused, no lever is heading anywhere.
  claim if is_reason(@notice) { @goals.is_empty() }

pub fn Controls.new() -> Controls { Controls {} }

// Where a lever is heading, or else where it is.
pub fn Controls.aim_of(self, load: Load, lever: Lever) -> Int {
  @goals.get(lever) else load.pose.setting(lever)
}

// Shows a notice in place of the last one, or none after a move that went well.
pub fn Controls.tell(edit self, take notice: Notice?) {
  claim @notice == old notice

  // A hint stops nothing.
  claim if not is_reason(@notice) { identical(@goals, old @goals) }

  @notice = notice
  if stops_digger(@notice) {
    @goals.clear()
    @refusals += 1
  }
}

fn stops_digger(notice: Notice?) -> Bool {
  notice is some(:refused(_) | :cannot_swing(_) | :no_room(_) | :missing(_))
}

// The player sends a lever somewhere. If that only pushes on whatever has just stopped it, the
// reason stays, or it would flicker all through a drag.
pub fn Controls.aim(edit self, load: Load, lever: Lever, setting: Int) {
  claim @notice is none or (is_reason(@notice) and @notice == old @notice)
  claim if lever.allows(setting) and @notice is none { @goals.get(lever) == setting }

  is_pushing = @notice is some(:refused(reason)) and refusal_toward(load, lever, setting) == reason
  @tell(if is_pushing { @notice } else { none })
  @carry_on(lever, setting)
}

// Why a lever can't even start toward a setting, if it can't.
fn refusal_toward(load: Load, lever: Lever, setting: Int) -> Refusal? {
  if setting == load.pose.setting(lever) { return none }
  var trial = copy load
  trial.nudge(lever, setting > load.pose.setting(lever))
}

// Sends a lever further without a new move, as a held button does. A goal may be one notch past the
// limit, so that pushing on it gets an answer.
pub fn Controls.carry_on(edit self, lever: Lever, setting: Int) {
  claim @notice == old @notice
  claim if lever.allows(setting) and not is_reason(@notice) { @goals.get(lever) == setting }

  if not stops_digger(@notice) {
    @goals[lever] = setting.clamp(lever.least - 1, lever.most + 1)
  }
}

pub fn Controls.halt(edit self, lever: Lever) {
  claim @notice == old @notice and not @goals.has(lever)

  _ = @goals.swap_remove(lever)
}

// Takes a lever some way toward its goal. This is all that happens without the player.
pub fn Controls.work(edit self, edit delivery: Delivery, lever: Lever, most_notches: Int) {
  // After a refusal, the reason stays and the digger stands still.
  claim if is_reason(old @notice) { @notice == old @notice and identical(delivery, old delivery) }

  // Only a refusal replaces a hint.
  claim @notice == old @notice or is_reason(@notice)

  // A lever never gives up short of its goal without a reason.
  claim if (old @goals).get(lever) is some(goal) and not @goals.has(lever) {
    delivery.load.pose.setting(lever) == goal or is_reason(@notice)
  }

  start = delivery.load.pose.setting(lever)
  gap = @aim_of(delivery.load, lever) - start
  for done in 0..min(gap.abs(), most_notches) {
    invariant delivery.load.pose.setting(lever) == if gap > 0 { start + done } else { start - done }

    if delivery.nudge(lever, gap > 0) is some(refusal) {
      @tell(:refused(refusal))
      return
    }
  }

  if gap.abs() <= most_notches { @halt(lever) }
}
