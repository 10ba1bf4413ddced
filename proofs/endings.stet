// Shows that the rings end their greens as terms/endings.stet says.

part of rings

spec fn Rings.gives_true_reasons(self, before: Rings) -> Bool {
  @states.size == before.states.size == @plan.phases.size and every index in 0..@states.size {
    endings.ends_for_a_true_reason(@plan, before.states, @states, @latest, index, @now)
  }
}

// What the decisions before `end_greens` leave alone.
spec fn Rings.is_prepared_from(self, before: Rings) -> Bool {
  @states.size == before.states.size and every index, state in @states {
    spec was = before.states[index]
    (state.due, state.signal.hold) == (was.due, was.signal.hold)
      and (state.signal.light is :green or was.signal.light is not :green)
      and (state.opposed_since == was.opposed_since
        or (was.opposed_since is none and state.opposed_since == @now))
  }
}

proof fn reasons_stay_true(sensed: Rings, ready: Rings, after: Rings) {
  require sensed.is_sound(), ready.is_decided_from(sensed), ready.is_prepared_from(sensed)
  require after.is_decided_from(ready), after.gives_true_reasons(ready)
  claim after.gives_true_reasons(sensed)
}

// What `end_greens` leaves alone.
spec fn Rings.is_ended_from(self, before: Rings) -> Bool {
  @states.size == before.states.size
    and @latest == before.latest
    and every index, state in @states {
      spec was = before.states[index]
      if was.signal.light is :green {
        state.signal.walk == was.signal.walk
          and (state.signal.light is not :green
            or (state.opposed_since, state.signal.call) == (was.opposed_since, was.signal.call))
      } else {
        state == was
      }
    }
}

// The reason that the code finds for a green stays true while the greens are ended.
proof fn reason_is_true(before: Rings, after: Rings, green: Size) {
  require before.is_sound(), after.is_decided_from(before), after.is_ended_from(before)
  require green < before.states.size, before.states[green].signal.light is :green
  claim if before.states[green].due is none and before.reason_to_end(green) is some(reason) {
    endings.is_true_reason(
      reason, before.plan, before.states, after.states, after.latest, green, before.now,
    )
  }
}

// The ring's green has ended for the reason that it had, or is due for it and kept on by a hold.
spec fn Rings.has_acted_on_reason(self, ring: Ring, before: Rings) -> Bool {
  require before.is_sound(), @is_decided_from(before)

  index = before.green(ring) else return true
  state = @states[index]
  reason = before.reason_to_end(index) else return state == before.states[index]
  if state.signal.light is :green {
    state.due == reason
  } else {
    state.signal.light_reason == state.yellow_reason(reason)
  }
}

spec fn Rings.keeps_reasons(self, before: Rings) -> Bool {
  @is_ended_from(before) and every index, state in @states {
    spec was = before.states[index]
    if was.signal.light is :green {
      if state.signal.light is :green {
        state.due == was.due
      } else {
        was.due is some(due) and state.signal.light_reason == state.yellow_reason(due)
      }
    }
  }
}

spec fn Rings.starts_holds_together(self, before: Rings) -> Bool {
  every ring: Ring {
    before.is_held(ring) or not @is_held(ring) or not (before.is_held(:one) or before.is_held(:two))
  }
}

spec fn Rings.holds_or_ends_both(self, before: Rings) -> Bool {
  every ring: Ring {
    @green(ring) == if @is_held(:one) or @is_held(:two) { before.green(ring) } else { none }
  }
}

spec fn Rings.has_left(self, before: Rings) -> Bool {
  require before.is_sound(), @is_decided_from(before)

  @is_ended_from(before)
    and @has_acted_on_reason(:one, before)
    and @has_acted_on_reason(:two, before)
    and @starts_holds_together(before)
    and @holds_or_ends_both(before)
}

spec fn Rings.has_moved_on(self, ring: Ring, before: Rings) -> Bool {
  require before.is_sound(), @is_decided_from(before)

  @is_ended_from(before)
    and @only_changes(ring, before)
    and if not before.has_phase_left(ring) {
      before.green(ring) is not some(index)
        or (@green(ring) == index
          and not @is_held(ring)
          and @states[index].due == before.states[index].due)
    } else {
      @has_acted_on_reason(ring, before)
        and (@green(ring) is not some(index) or @states[index].due is none or @is_held(ring))
    }
}

proof fn leaving_gives_true_reasons(before: Rings, after: Rings) {
  require before.is_sound(), after.is_decided_from(before), after.has_left(before)
  claim after.gives_true_reasons(before)

  if before.green(:one) is some(green) { reason_is_true(before, after, green) }

  // The greens end together, so the same goes for the other ring.
  if before.green(:two) is some(green) { reason_is_true(before, after, green) }
}

proof fn moving_on_gives_true_reasons(before: Rings, between: Rings, after: Rings) {
  require before.is_sound(), between.is_decided_from(before), after.is_decided_from(between)
  require between.has_moved_on(:one, before), after.has_moved_on(:two, between)
  claim after.gives_true_reasons(before)

  prove after.is_ended_from(before)

  if before.green(:one) is some(green) { reason_is_true(before, after, green) }
  if before.green(:two) is some(green) { reason_is_true(between, after, green) }
}

spec fn Rings.ends_ready_greens(self, before: Rings) -> Bool {
  @states.size == before.states.size == @plan.phases.size and every index in 0..@states.size {
    endings.ends_when_ready(@plan, before.states, @states, @latest, index, @now)
  }
}

spec fn Rings.dates_waits(self, before: Rings) -> Bool {
  @states.size == before.states.size == @plan.phases.size and every index in 0..@states.size {
    endings.dates_wait(@plan, before.states, @states, index, @now)
  }
}

proof fn greens_stay_ready(sensed: Rings, ready: Rings, after: Rings) {
  require sensed.is_sound(), ready.is_decided_from(sensed), ready.is_prepared_from(sensed)
  require after.is_decided_from(ready), after.ends_ready_greens(ready)
  claim after.ends_ready_greens(sensed)

  prove every index in 0..after.states.size {
    endings.is_ready_to_end(after.plan, sensed.states, after.states, after.latest, index, after.now)
      == endings.is_ready_to_end(
        after.plan, ready.states, after.states, after.latest, index, after.now,
      )
  }
}

spec fn Rings.has_dated_wait(self, ring: Ring, before: Rings) -> Bool {
  require before.is_sound(), @is_decided_from(before)

  @latest == before.latest and every index, state in @states {
    spec was = before.states[index]
    if before.green(ring) == index {
      state.signal.light is :green
        and state.opposed_since
          == (was.opposed_since else if before.is_opposed(index) { @now } else { none })
    } else {
      state == was
    }
  }
}

proof fn both_waits_are_dated(before: Rings, between: Rings, after: Rings) {
  require before.is_sound(), between.is_decided_from(before), after.is_decided_from(between)
  require between.has_dated_wait(:one, before), after.has_dated_wait(:two, between)
  claim after.dates_waits(before)
}

proof fn waits_stay_dated(sensed: Rings, ready: Rings, after: Rings) {
  require sensed.is_sound(), ready.is_decided_from(sensed), ready.dates_waits(sensed)
  require after.is_decided_from(ready), after.is_ended_from(ready)
  claim after.dates_waits(sensed)
}

proof fn phase_left_is_phase_to_run(rings: Rings, ring: Ring) {
  require rings.is_sound(), not rings.is_between_groups
  claim ring_order.has_phase_to_run(rings.plan, rings.states, rings.latest, ring, rings.group)
    == rings.has_phase_left(ring)
}

// The code finds a reason to end each green that's ready.
proof fn ready_green_has_reason(before: Rings, after: Rings, green: Size) {
  require before.is_sound(), after.is_decided_from(before), after.is_ended_from(before)
  require green < before.states.size, before.states[green].opposed_since is not none
  claim if endings.is_ready_to_end(
    before.plan, before.states, after.states, after.latest, green, before.now,
  ) {
    before.reason_to_end(green) is not none
  }
}

proof fn leaving_ends_ready_greens(before: Rings, after: Rings) {
  require before.is_sound(), after.is_decided_from(before), after.has_left(before)
  require not before.has_phase_left(:one), not before.has_phase_left(:two)
  claim after.ends_ready_greens(before)

  if not before.is_between_groups {
    phase_left_is_phase_to_run(before, :one)
    phase_left_is_phase_to_run(before, :two)
  }
}

proof fn moving_on_ends_ready_greens(before: Rings, between: Rings, after: Rings) {
  require before.is_sound(), between.is_decided_from(before), after.is_decided_from(between)
  require between.has_moved_on(:one, before), after.has_moved_on(:two, between)
  require before.is_ready_to_end_greens(),
    not (before.is_at_barrier(:one) and before.is_at_barrier(:two))
  claim after.ends_ready_greens(before)

  prove after.is_ended_from(before)

  if not before.is_between_groups {
    phase_left_is_phase_to_run(after, :one)
    phase_left_is_phase_to_run(after, :two)
  }

  if before.green(:one) is some(green) and not before.is_resting(:one) {
    ready_green_has_reason(before, after, green)
  }

  if before.green(:two) is some(green) and not before.is_resting(:two) {
    ready_green_has_reason(before, after, green)
    prove between.reason_to_end(green) is not none or before.reason_to_end(green) is none
  }
}

proof fn sensing_changes_no_ending(before: Rings, sensed: Rings, after: Rings) {
  require before.is_sound(), sensed.is_sensed_from(before), after.is_decided_from(sensed)
  require after.gives_true_reasons(sensed),
    after.ends_ready_greens(sensed),
    after.dates_waits(sensed)
  claim after.gives_true_reasons(before)
    and after.ends_ready_greens(before)
    and after.dates_waits(before)

  prove every index in 0..after.states.size {
    endings.is_ready_to_end(after.plan, before.states, after.states, after.latest, index, after.now)
      == endings.is_ready_to_end(
        after.plan, sensed.states, after.states, after.latest, index, after.now,
      )
  }
}

spec fn Rings.only_ends_awaited_greens(self, before: Rings) -> Bool {
  @states.size == before.states.size == @plan.phases.size and every index, state in @states {
    if before.states[index].signal.light is :green and state.signal.light is not :green {
      endings.is_awaited(@plan, @states, index)
    }
  }
}

spec fn Rings.needs_its_holds(self, before: Rings) -> Bool {
  @states.size == before.states.size == @plan.phases.size and every index in 0..@states.size {
    holds.holds_only_if_needed(@plan, before.states, @states, @latest, index)
  }
}

proof fn leaving_needs_its_holds(before: Rings, after: Rings) {
  require before.is_sound(), after.is_decided_from(before), after.has_left(before)
  require before.is_at_barrier(:one), before.is_at_barrier(:two)
  claim after.needs_its_holds(before)

  if not before.is_between_groups {
    phase_left_is_phase_to_run(before, :one)
    phase_left_is_phase_to_run(before, :two)
  }
}

proof fn moving_on_needs_its_holds(before: Rings, between: Rings, after: Rings) {
  require before.is_sound(), between.is_decided_from(before), after.is_decided_from(between)
  require between.has_moved_on(:one, before), after.has_moved_on(:two, between)
  claim after.needs_its_holds(before)

  if not before.is_between_groups {
    phase_left_is_phase_to_run(after, :one)
    phase_left_is_phase_to_run(after, :two)
  }
}
