// The terms for when a green is held for a tram.
// They call none of the code that they judge.

import ../phase_state { PhaseState }
import ../plan { Phase, Plan }
import ../signal { Signal }
import ../trams { Tram }
import ./ring_order { Latest, is_other_ring_busy, is_own_ring_busy }

// Whether a tram would arrive within what's left of its green's extension.
pub spec fn can_reach(tram: Tram, phase: Phase, used: Duration, now: Moment) -> Bool {
  until = now + (phase.tram_extension - used)
  tram.arrives_in < until - now
}

// If the green is held, it's for a tram on this phase that will arrive before the hold runs out.
pub spec fn hold_is_useful(signal: Signal, phase: Int, trams: [Tram], now: Moment) -> Bool {
  hold = signal.hold else return true
  signal.light is :green and any tram in trams {
    tram.id == hold.tram and tram.phase == phase and tram.arrives_in < hold.until - now
  }
}

// The time from a tick that showed a hold to the next is taken from the extension, and no other is.
pub spec fn extension_used(before: PhaseState, elapsed: Duration) -> Duration {
  if before.signal.hold is none { before.held_for } else { before.held_for + elapsed }
}

pub spec fn counts_holds(before: PhaseState, after: PhaseState, elapsed: Duration) -> Bool {
  after.held_for == if after.signal.light is :green { extension_used(before, elapsed) } else { 0s }
}

// A green is only held if nothing else is keeping it on. At the barrier, that means that the other
// ring has finished too, and a hold doesn't start beside one that's already running.
pub spec fn holds_only_if_needed(
  plan: Plan,
  before: [PhaseState],
  after: [PhaseState],
  latest: Latest,
  green: Size,
) -> Bool {
  require before.size == after.size == plan.phases.size, green < after.size

  if after[green].signal.hold is none or is_own_ring_busy(plan, after, latest, green) {
    return true
  }

  not is_other_ring_busy(plan, after, latest, green) and every other, state in after {
    if other != green and state.signal.light is not :red {
      spec is_still_held = state.signal.hold is not none and before[other].signal.hold is not none
      (state.signal.light is not :green or state.due is not none)
        and (before[green].signal.hold is not none or not is_still_held)
    }
  }
}
