// The terms for when a ring that has a phase to run may stay red.
// They call none of the code that they judge.

import ../phase_state { PhaseState }
import ../plan { Plan, Ring }
import ./lamps { is_owed_red }
import ./ring_order { Latest, has_phase_to_run, is_first_called, is_free, is_passed }
import ./skips { is_picked, is_too_soon_to_go_back }

// A ring that has a phase to run is only left all red if the one that it picks is still owed red.
pub spec fn only_waits_for_min_red(
  plan: Plan,
  before: [PhaseState],
  after: [PhaseState],
  latest: Latest,
  ring: Ring,
  group: Int,
  now: Moment,
) -> Bool {
  require before.size == after.size == plan.phases.size

  if not is_free(plan, after, ring) or not has_phase_to_run(plan, after, latest, ring, group) {
    return true
  }

  is_too_soon = is_too_soon_to_go_back(plan, before, after, latest, ring, group, now)
  any index, phase in plan.phases {
    (phase.ring, phase.group) == (ring, group)
      and is_owed_red(after[index], phase, now)
      and if is_too_soon {
        is_first_called(plan, after, latest, index)
      } else {
        is_picked(plan, before, after, latest, index)
      }
  }
}

// If every light is red and somebody is waiting, a phase that's called is still owed some red.
pub spec fn wastes_no_time(plan: Plan, states: [PhaseState], now: Moment) -> Bool {
  require states.size == plan.phases.size

  any state in states { state.signal.light is not :red }
    or every state in states { state.signal.call is none }
    or any index, state in states {
      state.signal.call is not none and is_owed_red(state, plan.phases[index], now)
    }
}

// A ring gives up going back as soon as another group is called. So a phase that it has gone back
// for would lose its turn, with nothing reported, if it were left red when it could be green.
pub spec fn risks_no_turn(
  plan: Plan,
  states: [PhaseState],
  latest: Latest,
  ring: Ring,
  group: Int,
  now: Moment,
) -> Bool {
  require states.size == plan.phases.size

  if not is_free(plan, states, ring) or not has_phase_to_run(plan, states, latest, ring, group) {
    return true
  }

  every index, phase in plan.phases {
    if (phase.ring, phase.group) == (ring, group)
        and is_first_called(plan, states, latest, index)
        and is_passed(latest, ring, index) {
      is_owed_red(states[index], phase, now)
    }
  }
}
