// The terms for when a green ends, and the reason that it gives.
// They call none of the code that they judge.

import ../phase_state { PhaseState }
import ../plan { Phase, Plan }
import ../signal { Reason }
import ./ring_order {
  Latest, is_other_group_called, is_other_ring_busy, is_own_ring_busy, is_passed,
}

// Whether anybody has a call that can't be served until this green ends.
pub spec fn is_awaited(plan: Plan, states: [PhaseState], green: Size) -> Bool {
  require states.size == plan.phases.size, green < states.size

  any index, phase in plan.phases {
    index != green
      and states[index].signal.call is not none
      and (phase.ring == plan.phases[green].ring or phase.group != plan.phases[green].group)
  }
}

// The maximum green counts from the first tick at which the green is awaited.
pub spec fn dates_wait(
  plan: Plan,
  before: [PhaseState],
  after: [PhaseState],
  index: Size,
  now: Moment,
) -> Bool {
  require before.size == after.size == plan.phases.size, index < after.size

  state = after[index]
  if state.signal.light is not :green { return state.opposed_since is none }
  if before[index].opposed_since is some(since) { return state.opposed_since == since }

  state.opposed_since == if is_awaited(plan, after, index) { now } else { none }
}

// Whether the green has had its minimum, and nobody is crossing beside it.
spec fn may_end(phase: Phase, before: PhaseState, after: PhaseState, now: Moment) -> Bool {
  before.signal.light is :green
    and now - before.signal.light_since >= phase.min_green
    and after.signal.walk is :dont_walk
}

// Whether a cut would leave the street two turns running without a full one. A green that has
// lasted its maximum is a full turn.
spec fn is_owed_a_turn(phase: Phase, before: PhaseState, now: Moment) -> Bool {
  before.lost_last_turn and now - before.signal.light_since < phase.max_green
}

// Whether this is a true reason, at this tick, to say that the street has had all that it's owed.
spec fn is_served(
  reason: Reason,
  phase: Phase,
  before: PhaseState,
  after: PhaseState,
  now: Moment,
) -> Bool {
  is_working = after.signal.detector is :working
  match reason {
    :gap_out => is_working and not after.has_traffic
    :fallback_over => not is_working and now - before.signal.light_since >= phase.fallback_green
    :max_out => before.opposed_since is some(since) and now - since >= phase.max_green
    else => false
  }
}

spec fn has_had_its_share(
  phase: Phase,
  before: PhaseState,
  after: PhaseState,
  now: Moment,
) -> Bool {
  is_served(:gap_out, phase, before, after, now)
    or is_served(:fallback_over, phase, before, after, now)
    or is_served(:max_out, phase, before, after, now)
}

// Whether a tram within the lead is waiting on a phase that can't start until this green ends. One
// in the other ring is in that position if its ring has gone past it, and another group is next.
pub spec fn blocks_tram(
  plan: Plan,
  states: [PhaseState],
  latest: Latest,
  green: Size,
  waiting: Size,
) -> Bool {
  require states.size == plan.phases.size, green < states.size, waiting < states.size

  phase = plan.phases[waiting]
  if states[waiting].signal.light is :green or not states[waiting].trams.has_priority {
    return false
  }

  if phase.ring == plan.phases[green].ring or phase.group != plan.phases[green].group {
    return true
  }

  is_other_group_called(plan, states, phase.group) and is_passed(latest, phase.ring, waiting)
}

// Whether a blocked tram would get through if this green ended now. Its own green can't start until
// this one has cleared, and is then sure of its minimum and its extension.
spec fn cut_would_help(
  plan: Plan,
  states: [PhaseState],
  latest: Latest,
  green: Size,
  waiting: Size,
) -> Bool {
  require states.size == plan.phases.size, green < states.size, waiting < states.size

  (cut, own) = (plan.phases[green], plan.phases[waiting])
  blocks_tram(plan, states, latest, green, waiting)
    and states[waiting].trams.nearest is some(tram)
    and tram.arrives_in < cut.yellow + cut.red_clearance + own.min_green + own.tram_extension
}

pub spec fn is_true_reason(
  reason: Reason,
  plan: Plan,
  before: [PhaseState],
  after: [PhaseState],
  latest: Latest,
  green: Size,
  now: Moment,
) -> Bool {
  require before.size == after.size == plan.phases.size, green < after.size

  (phase, was, state) = (plan.phases[green], before[green], after[green])
  if not may_end(phase, was, state, now) { return false }
  if reason is not :cut_for_tram { return is_served(reason, phase, was, state, now) }

  not has_had_its_share(phase, was, state, now)
    and not is_owed_a_turn(phase, was, now)
    and any waiting in 0..after.size { cut_would_help(plan, after, latest, green, waiting) }
}

// A green ends for a reason that's true at that tick. Or the reason was true at a tick when a hold
// kept the green on, and has been remembered as `due` since then. If that was a gap and there's
// traffic again, the yellow says that the hold is over.
pub spec fn ends_for_a_true_reason(
  plan: Plan,
  before: [PhaseState],
  after: [PhaseState],
  latest: Latest,
  green: Size,
  now: Moment,
) -> Bool {
  require before.size == after.size == plan.phases.size, green < after.size

  (was, state) = (before[green], after[green])
  has_ended = was.signal.light is :green and state.signal.light is not :green
  given = if has_ended { state.signal.light_reason } else { state.due }
  if has_ended and was.due == :gap_out and state.has_traffic { return given == :hold_over }
  if was.due is not none { return given == was.due }

  reason = given else return true
  is_true_reason(reason, plan, before, after, latest, green, now)
    and (has_ended or after.any(other => other.signal.hold is not none))
}

// Whether nothing but a hold or the barrier is left to keep this green on. A tram whose own green
// only ended at this tick is left out, since its cut may come at the next.
pub spec fn is_ready_to_end(
  plan: Plan,
  before: [PhaseState],
  after: [PhaseState],
  latest: Latest,
  green: Size,
  now: Moment,
) -> Bool {
  require before.size == after.size == plan.phases.size, green < after.size

  (phase, was, state) = (plan.phases[green], before[green], after[green])
  if was.due is not none { return true }
  if not may_end(phase, was, state, now) { return false }
  if has_had_its_share(phase, was, state, now) { return true }

  not is_owed_a_turn(phase, was, now) and any waiting in 0..after.size {
    before[waiting].signal.light is not :green
      and cut_would_help(plan, after, latest, green, waiting)
  }
}

// A green that's awaited and ready to end only stays on if it's held, or if it's at the barrier and
// the other ring has another phase to run, a green that isn't ready, or a hold.
pub spec fn ends_when_ready(
  plan: Plan,
  before: [PhaseState],
  after: [PhaseState],
  latest: Latest,
  green: Size,
  now: Moment,
) -> Bool {
  require before.size == after.size == plan.phases.size, green < after.size

  if after[green].signal.light is not :green or after[green].signal.hold is not none { return true }
  if not is_awaited(plan, after, green) { return true }
  if not is_ready_to_end(plan, before, after, latest, green, now) { return true }

  if is_own_ring_busy(plan, after, latest, green) { return false }

  is_other_ring_busy(plan, after, latest, green) or any other, state in after {
    other != green
      and state.signal.light is not :red
      and (state.signal.hold is not none
        or (state.signal.light is :green
          and not is_ready_to_end(plan, before, after, latest, other, now)))
  }
}
