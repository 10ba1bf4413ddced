// Shows that a phase which is skipped doesn't turn green at the same tick.

part of rings

// What `cross_barrier` does to the phases.
spec fn Rings.has_skipped_groups(self, before: Rings) -> Bool {
  require before.is_sound(), @is_decided_from(before)

  every index, state in @states {
    spec (was, group) = (before.states[index], @plan.phases[index].group)
    state == was or (state == was.as_skipped() and group != @group)
  }
}

// What `start_next` does to them.
spec fn Rings.has_skipped_phases(self, ring: Ring, before: Rings) -> Bool {
  require before.is_sound(), @is_decided_from(before)

  every index, state in @states {
    spec was = before.states[index]
    state == was
      or (before.is_called_in(ring, index)
        and if state.signal.light is :green {
          was.signal.light is :red and state.lost_last_turn == was.lost_last_turn
        } else {
          state == was.as_skipped()
        })
  }
}

spec fn Rings.shares_out_priority(self, before: Rings) -> Bool {
  @states.size == before.states.size
    and every index, state in @states { state.shares_out_priority(before.states[index]) }
}

proof fn starting_shares_out_priority(
  sensed: Rings,
  crossed: Rings,
  half_way: Rings,
  started: Rings,
) {
  require sensed.is_sound(), crossed.is_decided_from(sensed), crossed.has_skipped_groups(sensed)
  require half_way.is_decided_from(crossed), half_way.has_skipped_phases(:one, crossed)
  require started.is_decided_from(half_way), started.has_skipped_phases(:two, half_way)
  require half_way.group == crossed.group
  claim started.shares_out_priority(sensed)
}

// The later decisions of a tick only change what's green.
spec fn Rings.only_changes_greens(self, before: Rings) -> Bool {
  @states.size == before.states.size
    and every index, was in before.states { was.signal.light is :green or @states[index] == was }
}

proof fn priority_stays_shared(sensed: Rings, started: Rings, after: Rings) {
  require sensed.is_sound(), started.is_decided_from(sensed), started.shares_out_priority(sensed)
  require after.is_decided_from(started), after.only_changes_greens(started)
  claim after.shares_out_priority(sensed)
}
