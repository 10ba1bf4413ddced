// Shows that the rings skip phases as skips.stet says, and never start one that they've just
// skipped.

part of rings

spec fn Rings.has_skipped(self, index: Size, before: Rings) -> Bool {
  require index < @states.size, index < before.states.size

  rules.is_newly_skipped(before.states[index].signal, @states[index].signal)
}

// What `cross_barrier` does to the phases.
spec fn Rings.has_skipped_groups(self, before: Rings) -> Bool {
  require before.is_sound(), @is_decided_from(before)

  every index, state in @states {
    spec (was, group) = (before.states[index], @plan.phases[index].group)
    if @has_skipped(index, before) {
      state == was.as_skipped()
        and group != @group
        and before.gives_way_at_barrier(index)
        and every other, phase in @plan.phases {
          if phase.group == group and before.is_called(other) { @has_skipped(other, before) }
        }
    } else {
      state == was
    }
  }
    and (@group == before.group or any index, phase in @plan.phases {
      phase.group == @group and before.is_called(index) and not before.gives_way_at_barrier(index)
    })
}

// What `start_next` does to them.
spec fn Rings.has_skipped_phases(self, ring: Ring, before: Rings) -> Bool {
  require before.is_sound(), @is_decided_from(before)

  every index, state in @states {
    spec was = before.states[index]
    state == was
      or (before.running(ring) is none
        and before.is_called_in(ring, index)
        and if state.signal.light is :green {
          was.signal.light is :red
            and state.lost_last_turn == was.lost_last_turn
            and not before.gives_way_in_ring(index)
        } else {
          state == was.as_skipped() and before.gives_way_in_ring(index)
        })
  }
}

spec fn Rings.shares_out_priority(self, before: Rings) -> Bool {
  @states.size == before.states.size == @plan.phases.size and every index, state in @states {
    state.shares_out_priority(before.states[index], @plan.phases[index])
  }
}

proof fn starting_shares_out_priority(
  sensed: Rings,
  crossed: Rings,
  half_way: Rings,
  started: Rings,
) {
  require sensed.is_sound(), crossed.is_decided_from(sensed), crossed.has_skipped_groups(sensed)
  require half_way.is_decided_from(crossed), half_way.has_skipped_phases(:one, crossed)
  require started.is_decided_from(half_way), started.has_skipped_phases(:two, half_way)
  require half_way.group == crossed.group
  claim started.shares_out_priority(sensed)
}

// The later decisions of a tick only change what's green.
spec fn Rings.only_changes_greens(self, before: Rings) -> Bool {
  @group == before.group
    and @states.size == before.states.size
    and every index, was in before.states { was.signal.light is :green or @states[index] == was }
}

proof fn priority_stays_shared(sensed: Rings, started: Rings, after: Rings) {
  require sensed.is_sound(), started.is_decided_from(sensed), started.shares_out_priority(sensed)
  require after.is_decided_from(started), after.only_changes_greens(started)
  claim after.shares_out_priority(sensed)
}

spec fn Rings.skips_rightly(self, before: Rings) -> Bool {
  place = if not before.is_crossing and @group == before.group {
    before.latest
  } else {
    [none, none]
  }

  @states.size == before.states.size == @plan.phases.size
    and every index in 0..@states.size {
      skips.is_skipped_rightly(@plan, before.states, @states, place, @group, index, @now)
    }
    and (@group == before.group or skips.must_be_entered(@plan, before.states, @states, @group))
}

// Whether a phase gives way doesn't depend on when in the tick the rings ask.
proof fn gives_way_all_tick(sensed: Rings, asked: Rings, after: Rings, index: Size) {
  require sensed.is_sound(), asked.is_decided_from(sensed), after.is_decided_from(asked)
  require index < sensed.states.size, asked.states[index] == sensed.states[index]
  require asked.plan.phases[index].group == asked.group
  require asked.is_other_group_waiting() == after.is_other_group_waiting(),
    after.group == asked.group
  require asked.running(asked.plan.phases[index].ring) is none
  claim asked.gives_way_in_ring(index)
    == skips.gives_way_in_ring(sensed.plan, sensed.states, after.states, index)
}

proof fn starting_skips_rightly(sensed: Rings, crossed: Rings, half_way: Rings, started: Rings) {
  require sensed.is_sound(), crossed.is_decided_from(sensed), crossed.has_skipped_groups(sensed)
  require half_way.is_decided_from(crossed), half_way.has_skipped_phases(:one, crossed)
  require started.is_decided_from(half_way), started.has_skipped_phases(:two, half_way)
  require half_way.only_changes(:one, crossed), started.only_changes(:two, half_way)
  claim started.skips_rightly(sensed)

  prove every index in 0..sensed.states.size {
    sensed.gives_way_at_barrier(index)
      == skips.gives_way_at_barrier(sensed.plan, sensed.states, started.states, index)
  }

  prove every index in 0..sensed.states.size {
    if half_way.states[index] != crossed.states[index] {
      crossed.gives_way_in_ring(index)
        == skips.gives_way_in_ring(sensed.plan, sensed.states, started.states, index)
    }
  } by {
    gives_way_all_tick(sensed, crossed, started, index)
  }

  prove every index in 0..sensed.states.size {
    if started.states[index] != half_way.states[index] {
      half_way.gives_way_in_ring(index)
        == skips.gives_way_in_ring(sensed.plan, sensed.states, started.states, index)
    }
  } by {
    gives_way_all_tick(sensed, half_way, started, index)
  }
}

proof fn skips_stay_right(sensed: Rings, started: Rings, after: Rings) {
  require sensed.is_sound(), started.is_decided_from(sensed), started.skips_rightly(sensed)
  require after.is_decided_from(started), after.only_changes_greens(started)
  claim after.skips_rightly(sensed)
}

proof fn sensing_changes_no_skip(before: Rings, sensed: Rings, after: Rings) {
  require before.is_sound(), sensed.is_sensed_from(before), after.is_decided_from(sensed)
  require after.skips_rightly(sensed)
  claim after.skips_rightly(before)
}
