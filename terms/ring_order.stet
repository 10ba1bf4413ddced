// The terms for where a ring is, and which phase it comes to next if none is skipped.
// They call none of the code that they judge.

import ../phase_state { PhaseState }
import ../plan { Plan, Ring }
import ./lamps { turns_green }

// The phase that each ring started last, in this visit to the group. The lamps don't show that
// while a ring is waiting for a minimum red.
pub type Latest = [Size?; 2]

// A ring's place moves to each phase that turns green. It's only forgotten once all have cleared.
pub spec fn follows_rings(
  plan: Plan,
  before: [PhaseState],
  after: [PhaseState],
  was_latest: Latest,
  latest: Latest,
) -> Bool {
  require before.size == after.size == plan.phases.size

  has_cleared = every index, state in after {
    state.signal.light is :red or turns_green(before[index], state)
  }

  every ring: Ring {
    spec place = latest[Int(ring)]
    every index, phase in plan.phases {
      if phase.ring == ring and after[index].signal.light is not :red { place == index }
    }
      and (place == was_latest[Int(ring)]
        or if place is some(index) {
          index < after.size and turns_green(before[index], after[index])
        } else {
          has_cleared
        })
  }
}

pub spec fn is_passed(latest: Latest, ring: Ring, index: Int) -> Bool {
  latest[Int(ring)] is some(last) and index <= last
}

pub spec fn comes_first(latest: Latest, ring: Ring, index: Int, other: Int) -> Bool {
  if is_passed(latest, ring, index) {
    is_passed(latest, ring, other) and index < other
  } else {
    is_passed(latest, ring, other) or index < other
  }
}

// Whether a phase is the first called one that its ring comes to.
pub spec fn is_first_called(plan: Plan, states: [PhaseState], latest: Latest, index: Size) -> Bool {
  require states.size == plan.phases.size, index < states.size

  own = plan.phases[index]
  states[index].signal.call is not none and every other, phase in plan.phases {
    if (phase.ring, phase.group) == (own.ring, own.group)
        and states[other].signal.call is not none {
      not comes_first(latest, own.ring, other, index)
    }
  }
}

pub spec fn is_other_group_called(plan: Plan, states: [PhaseState], group: Int) -> Bool {
  require states.size == plan.phases.size

  any index, phase in plan.phases {
    phase.group != group and states[index].signal.call is not none
  }
}

// Whether a ring has a called phase that it can come to before the barrier.
pub spec fn has_phase_to_run(
  plan: Plan,
  states: [PhaseState],
  latest: Latest,
  ring: Ring,
  group: Int,
) -> Bool {
  require states.size == plan.phases.size

  any index, phase in plan.phases {
    (phase.ring, phase.group) == (ring, group)
      and states[index].signal.call is not none
      and (not is_passed(latest, ring, index) or not is_other_group_called(plan, states, group))
  }
}

pub spec fn is_own_ring_busy(
  plan: Plan,
  states: [PhaseState],
  latest: Latest,
  green: Size,
) -> Bool {
  require states.size == plan.phases.size, green < states.size

  has_phase_to_run(plan, states, latest, plan.phases[green].ring, plan.phases[green].group)
}

pub spec fn is_other_ring_busy(
  plan: Plan,
  states: [PhaseState],
  latest: Latest,
  green: Size,
) -> Bool {
  require states.size == plan.phases.size, green < states.size

  own = plan.phases[green]
  has_phase_to_run(plan, states, latest, if own.ring is :one { :two } else { :one }, own.group)
}

pub spec fn is_free(plan: Plan, states: [PhaseState], ring: Ring) -> Bool {
  require states.size == plan.phases.size

  every index, phase in plan.phases { phase.ring != ring or states[index].signal.light is :red }
}
