// The terms for the claims about when a phase is skipped. They compare the phases before and after
// a tick, and call none of the code that decides.

import ./bookkeeping { Latest }
import ./endings { is_other_group_called }
import ./phase_state { PhaseState }
import ./plan { Plan }
import ./reds { is_too_soon_to_go_back }
import ./rules { is_green_or_called, is_newly_skipped }

// Whether a phase gives way to the nearest tram that's waiting on another and isn't overdue.
pub spec fn gives_way(
  plan: Plan,
  before: [PhaseState],
  after: [PhaseState],
  called: Size,
  other: Size,
) -> Bool {
  require before.size == after.size == plan.phases.size, called < after.size, other < after.size

  own = plan.phases[other]
  other != called
    and before[other].signal.light is not :green
    and after[other].trams.has_priority
    and after[other].trams.nearest is some(tram)
    and tram.arrives_in < plan.phases[called].skip_within
    and tram.arrives_in < own.min_green + own.tram_extension
    and not after[called].trams.is_calling
    and not before[called].lost_last_turn
}

// The tram is on a later phase of the same ring and group, or on one that the ring may go back for.
pub spec fn gives_way_in_ring(
  plan: Plan,
  before: [PhaseState],
  after: [PhaseState],
  called: Size,
) -> Bool {
  require before.size == after.size == plan.phases.size, called < after.size

  any other, phase in plan.phases {
    (phase.ring, phase.group) == (plan.phases[called].ring, plan.phases[called].group)
      and (other > called or not is_other_group_called(plan, after, phase.group))
      and gives_way(plan, before, after, called, other)
  }
}

pub spec fn gives_way_at_barrier(
  plan: Plan,
  before: [PhaseState],
  after: [PhaseState],
  called: Size,
) -> Bool {
  require before.size == after.size == plan.phases.size, called < after.size

  any other, phase in plan.phases {
    phase.group != plan.phases[called].group and gives_way(plan, before, after, called, other)
  }
}

// In the group that's running, a phase is only skipped if it gives way inside its ring, and then it
// only turns green if it's too soon for the ring to go back. Any other is only skipped with its
// whole group, for another group's tram. `place` is where the rings were when they picked.
pub spec fn is_skipped_rightly(
  plan: Plan,
  before: [PhaseState],
  after: [PhaseState],
  place: Latest,
  running_group: Int,
  index: Size,
  now: Moment,
) -> Bool {
  require before.size == after.size == plan.phases.size, index < after.size

  (was, signal) = (before[index].signal, after[index].signal)
  ring = plan.phases[index].ring
  has_to_give_way = gives_way_in_ring(plan, before, after, index)
    and not is_too_soon_to_go_back(plan, before, after, place, ring, running_group, now)

  if was.light is not :green and signal.light is :green { return not has_to_give_way }
  if not is_newly_skipped(was, signal) { return true }
  if plan.phases[index].group == running_group { return has_to_give_way }

  gives_way_at_barrier(plan, before, after, index) and every other, phase in plan.phases {
    if phase.group == plan.phases[index].group and is_green_or_called(after[other].signal) {
      is_newly_skipped(before[other].signal, after[other].signal)
    }
  }
}

// Whether a group has a called phase that gives way to no other group's tram.
pub spec fn must_be_entered(
  plan: Plan,
  before: [PhaseState],
  after: [PhaseState],
  group: Int,
) -> Bool {
  require before.size == after.size == plan.phases.size

  any index, phase in plan.phases {
    phase.group == group
      and is_green_or_called(after[index].signal)
      and not gives_way_at_barrier(plan, before, after, index)
  }
}
