// The terms for when a phase is skipped, and which one is picked in its place.
// They call none of the code that they judge.

import ../phase_state { PhaseState }
import ../plan { Plan, Ring }
import ../signal { Signal }
import ./calls { is_green_or_called }
import ./lamps { is_owed_red, turns_green }
import ./ring_order { Latest, comes_first, is_other_group_called, is_passed }

pub spec fn is_newly_skipped(before: Signal, after: Signal) -> Bool {
  after.is_skipped and not before.is_skipped
}

// A signal only says that it was skipped while it's red and called, and says so until it's green.
pub spec fn skip_is_kept(before: Signal, after: Signal) -> Bool {
  if after.is_skipped { return after.light is :red and after.call is not none }
  not before.is_skipped or after.light is :green
}

// Whether a phase gives way to the nearest tram that's waiting on another and isn't overdue.
pub spec fn gives_way(
  plan: Plan,
  before: [PhaseState],
  after: [PhaseState],
  called: Size,
  other: Size,
) -> Bool {
  require before.size == after.size == plan.phases.size, called < after.size, other < after.size

  own = plan.phases[other]
  other != called
    and before[other].signal.light is not :green
    and after[other].trams.has_priority
    and after[other].trams.nearest is some(tram)
    and tram.arrives_in < plan.phases[called].skip_within
    and tram.arrives_in < own.min_green + own.tram_extension
    and not after[called].trams.is_calling
    and not before[called].lost_last_turn
}

// The tram is on a later phase of the same ring and group, or on one that the ring may go back for.
pub spec fn gives_way_in_ring(
  plan: Plan,
  before: [PhaseState],
  after: [PhaseState],
  called: Size,
) -> Bool {
  require before.size == after.size == plan.phases.size, called < after.size

  any other, phase in plan.phases {
    (phase.ring, phase.group) == (plan.phases[called].ring, plan.phases[called].group)
      and (other > called or not is_other_group_called(plan, after, phase.group))
      and gives_way(plan, before, after, called, other)
  }
}

pub spec fn gives_way_at_barrier(
  plan: Plan,
  before: [PhaseState],
  after: [PhaseState],
  called: Size,
) -> Bool {
  require before.size == after.size == plan.phases.size, called < after.size

  any other, phase in plan.phases {
    phase.group != plan.phases[called].group and gives_way(plan, before, after, called, other)
  }
}

// Whether a phase is the first called one that its ring comes to which doesn't give way to a tram.
// One that has just turned green was called too.
pub spec fn is_picked(
  plan: Plan,
  before: [PhaseState],
  after: [PhaseState],
  latest: Latest,
  index: Size,
) -> Bool {
  require before.size == after.size == plan.phases.size, index < after.size

  own = plan.phases[index]
  is_green_or_called(after[index].signal)
    and not gives_way_in_ring(plan, before, after, index)
    and every other, phase in plan.phases {
      if (phase.ring, phase.group) == (own.ring, own.group)
          and is_green_or_called(after[other].signal)
          and comes_first(latest, own.ring, other, index) {
        gives_way_in_ring(plan, before, after, other)
      }
    }
}

// Whether a ring's pick is a phase that it's going back to, and that's still owed red. Nothing in
// that ring gives way then.
pub spec fn is_too_soon_to_go_back(
  plan: Plan,
  before: [PhaseState],
  after: [PhaseState],
  latest: Latest,
  ring: Ring,
  group: Int,
  now: Moment,
) -> Bool {
  require before.size == after.size == plan.phases.size

  not is_other_group_called(plan, after, group) and any index, phase in plan.phases {
    (phase.ring, phase.group) == (ring, group)
      and is_picked(plan, before, after, latest, index)
      and is_passed(latest, ring, index)
      and is_owed_red(after[index], phase, now)
  }
}

// In the group that's running, a phase is only skipped if it gives way inside its ring, and then it
// only turns green if it's too soon for the ring to go back. Any other is only skipped with its
// whole group, for another group's tram. `place` is where the rings were when they picked.
pub spec fn is_skipped_rightly(
  plan: Plan,
  before: [PhaseState],
  after: [PhaseState],
  place: Latest,
  running_group: Int,
  index: Size,
  now: Moment,
) -> Bool {
  require before.size == after.size == plan.phases.size, index < after.size

  (was, signal) = (before[index].signal, after[index].signal)
  ring = plan.phases[index].ring
  has_to_give_way = gives_way_in_ring(plan, before, after, index)
    and not is_too_soon_to_go_back(plan, before, after, place, ring, running_group, now)

  if was.light is not :green and signal.light is :green { return not has_to_give_way }
  if not is_newly_skipped(was, signal) { return true }
  if plan.phases[index].group == running_group { return has_to_give_way }

  gives_way_at_barrier(plan, before, after, index) and every other, phase in plan.phases {
    if phase.group == plan.phases[index].group and is_green_or_called(after[other].signal) {
      is_newly_skipped(before[other].signal, after[other].signal)
    }
  }
}

// Whether a group has a called phase that gives way to no other group's tram.
pub spec fn must_be_entered(
  plan: Plan,
  before: [PhaseState],
  after: [PhaseState],
  group: Int,
) -> Bool {
  require before.size == after.size == plan.phases.size

  any index, phase in plan.phases {
    phase.group == group
      and is_green_or_called(after[index].signal)
      and not gives_way_at_barrier(plan, before, after, index)
  }
}

// A ring skips nothing while it waits.
pub spec fn only_skips_to_start(
  plan: Plan,
  before: [PhaseState],
  after: [PhaseState],
  group: Int,
) -> Bool {
  require before.size == after.size == plan.phases.size

  every index, phase in plan.phases {
    if phase.group == group and is_newly_skipped(before[index].signal, after[index].signal) {
      any other, started in plan.phases {
        started.ring == phase.ring and turns_green(before[other], after[other])
      }
    }
  }
}
