// The terms for the claims about a minimum red. They compare the phases before and after a tick,
// and call none of the code that decides.

import ./bookkeeping { Latest, is_passed, turns_green }
import ./endings { has_phase_to_run, is_other_group_called }
import ./phase_state { PhaseState }
import ./plan { Phase, Plan, Ring }
import ./rules { is_green_or_called, is_newly_skipped }
import ./skips { gives_way_in_ring }

pub spec fn is_owed_red(state: PhaseState, phase: Phase, now: Moment) -> Bool {
  state.yellow_ended is some(ended) and now - ended < phase.min_red
}

// Whether a phase is the first called one that its ring comes to which doesn't give way to a tram.
// One that has just turned green was called too.
pub spec fn is_picked(
  plan: Plan,
  before: [PhaseState],
  after: [PhaseState],
  latest: Latest,
  index: Size,
) -> Bool {
  require before.size == after.size == plan.phases.size, index < after.size

  own = plan.phases[index]
  is_green_or_called(after[index].signal)
    and not gives_way_in_ring(plan, before, after, index)
    and every other, phase in plan.phases {
      if (phase.ring, phase.group) == (own.ring, own.group)
          and is_green_or_called(after[other].signal)
          and comes_first(latest, own.ring, other, index) {
        gives_way_in_ring(plan, before, after, other)
      }
    }
}

spec fn comes_first(latest: Latest, ring: Ring, index: Int, other: Int) -> Bool {
  if is_passed(latest, ring, index) {
    is_passed(latest, ring, other) and index < other
  } else {
    is_passed(latest, ring, other) or index < other
  }
}

// Whether a ring's pick is a phase that it's going back to, and that's still owed red. Nothing in
// that ring gives way then.
pub spec fn is_too_soon_to_go_back(
  plan: Plan,
  before: [PhaseState],
  after: [PhaseState],
  latest: Latest,
  ring: Ring,
  group: Int,
  now: Moment,
) -> Bool {
  require before.size == after.size == plan.phases.size

  not is_other_group_called(plan, after, group) and any index, phase in plan.phases {
    (phase.ring, phase.group) == (ring, group)
      and is_picked(plan, before, after, latest, index)
      and is_passed(latest, ring, index)
      and is_owed_red(after[index], phase, now)
  }
}

spec fn is_free(plan: Plan, states: [PhaseState], ring: Ring) -> Bool {
  require states.size == plan.phases.size

  every index, phase in plan.phases { phase.ring != ring or states[index].signal.light is :red }
}

// Whether a phase is the first called one that its ring comes to.
pub spec fn is_first_called(plan: Plan, states: [PhaseState], latest: Latest, index: Size) -> Bool {
  require states.size == plan.phases.size, index < states.size

  own = plan.phases[index]
  states[index].signal.call is not none and every other, phase in plan.phases {
    if (phase.ring, phase.group) == (own.ring, own.group)
        and states[other].signal.call is not none {
      not comes_first(latest, own.ring, other, index)
    }
  }
}

// A ring gives up going back as soon as another group is called. So a phase that it has gone back
// for would lose its turn, with nothing reported, if it were left red when it could be green.
pub spec fn risks_no_turn(
  plan: Plan,
  states: [PhaseState],
  latest: Latest,
  ring: Ring,
  group: Int,
  now: Moment,
) -> Bool {
  require states.size == plan.phases.size

  if not is_free(plan, states, ring) or not has_phase_to_run(plan, states, latest, ring, group) {
    return true
  }

  every index, phase in plan.phases {
    if (phase.ring, phase.group) == (ring, group)
        and is_first_called(plan, states, latest, index)
        and is_passed(latest, ring, index) {
      is_owed_red(states[index], phase, now)
    }
  }
}

// A ring that has a phase to run is only left all red if the one that it picks is still owed red.
pub spec fn only_waits_for_min_red(
  plan: Plan,
  before: [PhaseState],
  after: [PhaseState],
  latest: Latest,
  ring: Ring,
  group: Int,
  now: Moment,
) -> Bool {
  require before.size == after.size == plan.phases.size

  if not is_free(plan, after, ring) or not has_phase_to_run(plan, after, latest, ring, group) {
    return true
  }

  is_too_soon = is_too_soon_to_go_back(plan, before, after, latest, ring, group, now)
  any index, phase in plan.phases {
    (phase.ring, phase.group) == (ring, group)
      and is_owed_red(after[index], phase, now)
      and if is_too_soon {
        is_first_called(plan, after, latest, index)
      } else {
        is_picked(plan, before, after, latest, index)
      }
  }
}

// If every light is red and somebody is waiting, a phase that's called is still owed some red.
pub spec fn wastes_no_time(plan: Plan, states: [PhaseState], now: Moment) -> Bool {
  require states.size == plan.phases.size

  any state in states { state.signal.light is not :red }
    or every state in states { state.signal.call is none }
    or any index, state in states {
      state.signal.call is not none and is_owed_red(state, plan.phases[index], now)
    }
}

// A ring skips nothing while it waits.
pub spec fn only_skips_to_start(
  plan: Plan,
  before: [PhaseState],
  after: [PhaseState],
  group: Int,
) -> Bool {
  require before.size == after.size == plan.phases.size

  every index, phase in plan.phases {
    if phase.group == group and is_newly_skipped(before[index].signal, after[index].signal) {
      any other, started in plan.phases {
        started.ring == phase.ring and turns_green(before[other], after[other])
      }
    }
  }
}
