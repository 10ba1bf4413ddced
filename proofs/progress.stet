// Shows that the controller never stalls: after every tick, each call is waiting on a timer that's
// running.

part of rings

pub spec fn Rings.is_making_progress(self) -> Bool {
  require @is_sound()

  every caller in 0..@states.size { not @is_called(caller) or @has_timer_for(caller) }
}

// The other ring's timers only count for a call that has to cross the barrier.
spec fn Rings.has_timer_for(self, caller: Size) -> Bool {
  require @is_sound(), caller < @states.size

  @states[caller].signal.walk is :flashing
    or @is_timing(@plan.phases[caller].ring)
    or (not @is_ahead(caller) and @is_leaving() and (@is_timing(:one) or @is_timing(:two)))
}

spec fn Rings.is_timing(self, ring: Ring) -> Bool {
  require @is_sound()

  @latest[Int(ring)] is some(index) and @states[index].is_timing(@plan.phases[index], @now)
}

// Whether a phase is still to have its turn in this visit to the group.
spec fn Rings.is_ahead(self, index: Size) -> Bool {
  require @is_sound(), index < @states.size

  phase = @plan.phases[index]
  not @is_crossing and phase.group == @group and index >= @first_ahead(phase.ring)
}

spec fn Rings.is_leaving(self) -> Bool {
  require @is_sound()

  @is_crossing or @is_other_group_waiting()
}

// The rest are what the decisions establish, one after another, on the way to progress.

spec fn Rings.has_work_if_called(self) -> Bool {
  require @is_sound()

  not @is_finished(:one)
    or not @is_finished(:two)
    or every state in @states { state.signal.call is none }
}

spec fn Rings.has_started(self, ring: Ring) -> Bool {
  require @is_sound()

  @running(ring) is not none or @next_phase(ring) is none
}

spec fn Rings.is_resting(self, ring: Ring) -> Bool {
  require @is_sound()

  @green(ring) is some(index) and @states[index].opposed_since is none
}

spec fn Rings.knows_who_waits(self, ring: Ring) -> Bool {
  require @is_sound()

  index = @green(ring) else return true
  state = @states[index]
  state.opposed_since is not none
    or (not @is_opposed(index) and (state.signal.call is none or state.signal.walk is :flashing))
}

spec fn Rings.is_ready_to_end_greens(self) -> Bool {
  require @is_sound()

  @has_work_if_called()
    and @has_started(:one)
    and @has_started(:two)
    and @knows_who_waits(:one)
    and @knows_who_waits(:two)
}

// A decision about one ring leaves the other as it was, and where it was going.
spec fn Rings.only_changes(self, ring: Ring, before: Rings) -> Bool {
  require before.is_sound(), @is_decided_from(before)

  other = if ring is :one { Ring.two } else { Ring.one }
  @group == before.group
    and @is_crossing == before.is_crossing
    and @latest[Int(other)] == before.latest[Int(other)]
    and @is_other_group_waiting() == before.is_other_group_waiting()
    and @next_phase(other) == before.next_phase(other)
    and every index, phase in @plan.phases {
      (phase.ring == ring and phase.group == @group) or @states[index] == before.states[index]
    }
}
