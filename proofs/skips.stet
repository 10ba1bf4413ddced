// Shows that the rings skip phases as terms/skips.stet says, and never start one that they've just
// skipped.

part of rings

spec fn Rings.has_skipped(self, index: Size, before: Rings) -> Bool {
  require index < @states.size, index < before.states.size

  skips.is_newly_skipped(before.states[index].signal, @states[index].signal)
}

// What `cross_barrier` does to the phases.
spec fn Rings.has_skipped_groups(self, before: Rings) -> Bool {
  require before.is_sound(), @is_decided_from(before)

  every index, state in @states {
    spec (was, group) = (before.states[index], @plan.phases[index].group)
    if @has_skipped(index, before) {
      state == was.as_skipped()
        and group != @group
        and before.gives_way_at_barrier(index)
        and every other, phase in @plan.phases {
          if phase.group == group and before.is_called(other) { @has_skipped(other, before) }
        }
    } else {
      state == was
    }
  }
    and (@group == before.group or any index, phase in @plan.phases {
      phase.group == @group and before.is_called(index) and not before.gives_way_at_barrier(index)
    })
}

spec fn Rings.is_too_soon_to_go_back(self, ring: Ring) -> Bool {
  @pick_first(ring, may_skip: true) is :wait_to_go_back(_)
}

// The rule's own test, which only counts a tram that the ring comes to after this phase.
spec fn Rings.gives_way_in_ring(self, index: Size) -> Bool {
  require index < @states.size

  own = @plan.phases[index]
  @states[index].can_give_way(own) and any other, phase in @plan.phases {
    (phase.ring, phase.group) == (own.ring, own.group)
      and @states[other].wants_skip(phase, own.skip_within)
      and (other > index or not @is_other_group_waiting())
  }
}

// What `start_next` does to them.
spec fn Rings.has_skipped_phases(self, ring: Ring, before: Rings) -> Bool {
  require before.is_sound(), @is_decided_from(before)

  every index, state in @states {
    spec was = before.states[index]
    state == was
      or (before.running(ring) is none
        and before.has_phase_left(ring)
        and before.is_called_in(ring, index)
        and if state.signal.light is :green {
          was.signal.light is :red
            and state.lost_last_turn == was.lost_last_turn
            and state.opposed_since is none
            and (not before.gives_way_in_ring(index) or before.is_too_soon_to_go_back(ring))
        } else {
          state == was.as_skipped()
            and before.gives_way_in_ring(index)
            and not before.is_too_soon_to_go_back(ring)
        })
  }
}

spec fn Rings.shares_out_priority(self, before: Rings) -> Bool {
  @states.size == before.states.size == @plan.phases.size and every index, state in @states {
    state.shares_out_priority(before.states[index], @plan.phases[index])
  }
}

proof fn starting_shares_out_priority(
  sensed: Rings,
  crossed: Rings,
  half_way: Rings,
  started: Rings,
) {
  require sensed.is_sound(), crossed.is_decided_from(sensed), crossed.has_skipped_groups(sensed)
  require half_way.is_decided_from(crossed), half_way.has_skipped_phases(:one, crossed)
  require started.is_decided_from(half_way), started.has_skipped_phases(:two, half_way)
  require half_way.group == crossed.group
  claim started.shares_out_priority(sensed)
}

// The later decisions of a tick only change what's green.
spec fn Rings.only_changes_greens(self, before: Rings) -> Bool {
  @group == before.group
    and @states.size == before.states.size
    and every index, was in before.states { was.signal.light is :green or @states[index] == was }
}

proof fn priority_stays_shared(sensed: Rings, started: Rings, after: Rings) {
  require sensed.is_sound(), started.is_decided_from(sensed), started.shares_out_priority(sensed)
  require after.is_decided_from(started), after.only_changes_greens(started)
  claim after.shares_out_priority(sensed)
}

// Where the rings picked from, in the tick that followed `before`.
pub spec fn Rings.place_after(self, before: Rings) -> Latest {
  if not before.is_between_groups and @group == before.group { before.latest } else { [none, none] }
}

// The rings only come straight back to a group by skipping another, which is then still waiting.
spec fn Rings.picks_from(self, place: Latest, ring: Ring) -> Bool {
  @is_between_groups or @is_other_group_waiting() or @latest[Int(ring)] == place[Int(ring)]
}

spec fn Rings.skips_rightly(self, before: Rings) -> Bool {
  place = @place_after(before)
  @states.size == before.states.size == @plan.phases.size
    and every index in 0..@states.size {
      skips.is_skipped_rightly(@plan, before.states, @states, place, @group, index, @now)
    }
    and (@group == before.group or skips.must_be_entered(@plan, before.states, @states, @group))
}

// Whether a phase gives way doesn't depend on when in the tick the rings ask.
proof fn gives_way_all_tick(sensed: Rings, asked: Rings, after: Rings, index: Size) {
  require sensed.is_sound(), asked.is_decided_from(sensed), after.is_decided_from(asked)
  require index < sensed.states.size, asked.states[index] == sensed.states[index]
  require asked.plan.phases[index].group == asked.group
  require asked.is_other_group_waiting() == after.is_other_group_waiting(),
    after.group == asked.group
  require asked.running(asked.plan.phases[index].ring) is none
  claim asked.gives_way_in_ring(index)
    == skips.gives_way_in_ring(sensed.plan, sensed.states, after.states, index)
}

// Nor does whether it's too soon for a ring to go back.
proof fn too_soon_all_tick(sensed: Rings, asked: Rings, after: Rings, place: Latest, ring: Ring) {
  require sensed.is_sound(), asked.is_decided_from(sensed), after.is_decided_from(asked)
  require asked.is_other_group_waiting() == after.is_other_group_waiting(),
    after.group == asked.group
  require asked.is_waiting(ring), asked.picks_from(place, ring)
  require every index, phase in asked.plan.phases {
    if (phase.ring, phase.group) == (ring, asked.group) {
      asked.states[index] == sensed.states[index]
        and calls.is_green_or_called(after.states[index].signal) == asked.is_called(index)
    }
  }

  claim asked.is_too_soon_to_go_back(ring) == skips.is_too_soon_to_go_back(
    sensed.plan, sensed.states, after.states, place, ring, asked.group, asked.now,
  )

  prove every index in 0..asked.states.size {
    if asked.is_called_in(ring, index) {
      asked.gives_way_in_ring(index)
        == skips.gives_way_in_ring(sensed.plan, sensed.states, after.states, index)
    }
  } by {
    gives_way_all_tick(sensed, asked, after, index)
  }

  pick_is_found(asked, ring)
  if not asked.is_other_group_waiting()
      and asked.first_on_route(ring, may_skip: true) is some(pick) {
    prove skips.is_picked(sensed.plan, sensed.states, after.states, place, pick)
  }
}

// Not every phase on a route gives way. The search stops at the first tram's phase, so as far as it
// goes, any tram on the route is one that the rule counts.
proof fn pick_is_found(rings: Rings, ring: Ring) {
  require rings.is_sound(), rings.is_waiting(ring)
  claim rings.first_on_route(ring, may_skip: true) is some(pick)
    and every index in 0..rings.states.size {
      if rings.is_called_in(ring, index) and not rings.phase_comes_sooner(ring, pick, index) {
        rings.gives_way_in_ring(index) == (index != pick)
      }
    }
}

proof fn starting_skips_rightly(sensed: Rings, crossed: Rings, half_way: Rings, started: Rings) {
  require sensed.is_sound(), crossed.is_decided_from(sensed), crossed.has_skipped_groups(sensed)
  require half_way.is_decided_from(crossed), half_way.has_skipped_phases(:one, crossed)
  require started.is_decided_from(half_way), started.has_skipped_phases(:two, half_way)
  require half_way.only_changes(:one, crossed), started.only_changes(:two, half_way)
  require every ring: Ring { crossed.picks_from(crossed.place_after(sensed), ring) }
  claim started.skips_rightly(sensed)

  spec place = crossed.place_after(sensed)
  if crossed.is_waiting(:one) { too_soon_all_tick(sensed, crossed, started, place, :one) }
  if half_way.is_waiting(:two) { too_soon_all_tick(sensed, half_way, started, place, :two) }

  prove every index in 0..sensed.states.size {
    sensed.gives_way_at_barrier(index)
      == skips.gives_way_at_barrier(sensed.plan, sensed.states, started.states, index)
  }

  prove every index in 0..sensed.states.size {
    if half_way.states[index] != crossed.states[index] {
      crossed.gives_way_in_ring(index)
        == skips.gives_way_in_ring(sensed.plan, sensed.states, started.states, index)
    }
  } by {
    gives_way_all_tick(sensed, crossed, started, index)
  }

  prove every index in 0..sensed.states.size {
    if started.states[index] != half_way.states[index] {
      half_way.gives_way_in_ring(index)
        == skips.gives_way_in_ring(sensed.plan, sensed.states, started.states, index)
    }
  } by {
    gives_way_all_tick(sensed, half_way, started, index)
  }
}

proof fn skips_stay_right(sensed: Rings, started: Rings, after: Rings) {
  require sensed.is_sound(), started.is_decided_from(sensed), started.skips_rightly(sensed)
  require after.is_decided_from(started), after.only_changes_greens(started)
  require started.only_skips_to_start(sensed)
  claim after.skips_rightly(sensed)

  start_is_kept(sensed, started, after, :one)
  start_is_kept(sensed, started, after, :two)
}

// A green that has just started can't end at the same tick, so its ring's pick still looks the
// same.
proof fn start_is_kept(sensed: Rings, started: Rings, after: Rings, ring: Ring) {
  require sensed.is_sound(), started.is_decided_from(sensed)
  require after.is_decided_from(started), after.only_changes_greens(started)

  spec (plan, place, now) = (sensed.plan, started.place_after(sensed), sensed.now)
  claim if started.has_started_from(ring, sensed) {
    skips.is_too_soon_to_go_back(plan, sensed.states, after.states, place, ring, after.group, now)
      == skips.is_too_soon_to_go_back(
        plan, sensed.states, started.states, place, ring, after.group, now,
      )
  }

  if started.has_started_from(ring, sensed) {
    prove every index in 0..plan.phases.size {
      skips.gives_way_in_ring(plan, sensed.states, after.states, index)
          == skips.gives_way_in_ring(plan, sensed.states, started.states, index)
        or plan.phases[index].group != after.group
    }

    prove every index, phase in plan.phases {
      phase.ring != ring
        or calls.is_green_or_called(after.states[index].signal)
          == calls.is_green_or_called(started.states[index].signal)
    }
  }
}

proof fn sensing_changes_no_skip(before: Rings, sensed: Rings, after: Rings) {
  require before.is_sound(), sensed.is_sensed_from(before), after.is_decided_from(sensed)
  require after.skips_rightly(sensed)
  claim after.skips_rightly(before)
}
