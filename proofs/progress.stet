// Shows that the controller never stalls: after every tick, each call is waiting on a timer that's
// running.

part of rings

pub spec fn Rings.is_making_progress(self) -> Bool {
  require @is_sound()

  every caller in 0..@states.size { not @is_called(caller) or @has_timer_for(caller) }
}

// The other ring's timers only count for a call that has to cross the barrier.
spec fn Rings.has_timer_for(self, caller: Size) -> Bool {
  require @is_sound(), caller < @states.size

  @states[caller].signal.walk is :flashing
    or @is_timing(@plan.phases[caller].ring)
    or (not @is_ahead(caller) and @is_leaving() and (@is_timing(:one) or @is_timing(:two)))
}

spec fn Rings.is_timing(self, ring: Ring) -> Bool {
  require @is_sound()

  @is_waiting(ring)
    or (@latest[Int(ring)] is some(index) and @states[index].is_timing(@plan.phases[index], @now))
}

// Whether a ring is free, and has a phase to run. After a tick, it's then timing a minimum red.
spec fn Rings.is_waiting(self, ring: Ring) -> Bool {
  require @is_sound()

  @running(ring) is none and @has_phase_left(ring)
}

pub spec fn Rings.starts_on_time(self) -> Bool {
  require @is_sound()

  @starts_if_it_can(:one) and @starts_if_it_can(:two)
}

// Whether a phase is still to have its turn in this visit to the group.
spec fn Rings.is_ahead(self, index: Size) -> Bool {
  require @is_sound(), index < @states.size

  phase = @plan.phases[index]
  not @is_between_groups and phase.group == @group and not @has_passed(phase.ring, index)
}

spec fn Rings.is_leaving(self) -> Bool {
  require @is_sound()

  @is_between_groups or @is_other_group_waiting()
}

// The rest are what the decisions establish, one after another, on the way to progress.

spec fn Rings.has_work_if_called(self) -> Bool {
  require @is_sound()

  not @is_finished(:one)
    or not @is_finished(:two)
    or every state in @states { state.signal.call is none }
}

// A ring has started the phase that it picks, unless that one is still in its minimum red.
spec fn Rings.starts_if_it_can(self, ring: Ring) -> Bool {
  require @is_sound()

  not @is_waiting(ring) or @pick(ring) is :wait(_) | :wait_to_go_back(_)
}

// The decisions about other phases don't change what a waiting ring picks.
proof fn pick_is_kept(before: Rings, after: Rings, ring: Ring) {
  require before.is_sound(), after.is_decided_from(before), before.starts_if_it_can(ring)
  require after.group == before.group, after.latest[Int(ring)] == before.latest[Int(ring)]
  require after.is_between_groups or not before.is_between_groups
  require every index, phase in before.plan.phases {
    spec may_change = phase.group == before.group
      and (phase.ring != ring or before.states[index].signal.light is :green)
    may_change or after.states[index] == before.states[index]
  }

  claim after.starts_if_it_can(ring)

  if after.is_waiting(ring) {
    prove after.is_other_group_waiting() == before.is_other_group_waiting()
    prove before.is_waiting(ring)
    prove every index in 0..before.states.size {
      if before.is_called_in(ring, index) {
        after.gives_way_on_route(index) == before.gives_way_on_route(index)
      }
    }
  }
}

spec fn Rings.is_resting(self, ring: Ring) -> Bool {
  require @is_sound()

  @green(ring) is some(index) and @states[index].opposed_since is none
}

spec fn Rings.knows_who_waits(self, ring: Ring) -> Bool {
  require @is_sound()

  index = @green(ring) else return true
  state = @states[index]
  state.opposed_since is not none
    or (not @is_opposed(index) and (state.signal.call is none or state.signal.walk is :flashing))
}

spec fn Rings.is_ready_to_end_greens(self) -> Bool {
  require @is_sound()

  @has_work_if_called() and @knows_who_waits(:one) and @knows_who_waits(:two)
}

// A decision about one ring leaves the other as it was, and where it was going.
spec fn Rings.only_changes(self, ring: Ring, before: Rings) -> Bool {
  require before.is_sound(), @is_decided_from(before)

  other = if ring is :one { Ring.two } else { Ring.one }
  @group == before.group
    and @is_between_groups == before.is_between_groups
    and @latest[Int(other)] == before.latest[Int(other)]
    and @is_other_group_waiting() == before.is_other_group_waiting()
    and @has_phase_left(other) == before.has_phase_left(other)
    and every index, phase in @plan.phases {
      (phase.ring == ring and phase.group == @group) or @states[index] == before.states[index]
    }
}
