part of rings

// What holds between any two steps of a tick. Only a ring's latest phase can be anything but red,
// and that's in the running group, which is why conflicting movements never meet.
pub spec fn Rings.is_sound(self) -> Bool {
  @plan.is_valid()
    and @states.size == @plan.phases.size
    and every ring: Ring { @has_sound_latest(ring) }
    and every index, state in @states {
      state.is_sound(@plan.phases[index], @now)
        and (state.signal.light is :red or @latest[Int(@plan.phases[index].ring)] == index)
        and (state.opposed_since is none or endings.is_awaited(@plan, @states, index))
        and not (@is_between_groups and state.signal.light is :green)
    }
}

spec fn Rings.has_sound_latest(self, ring: Ring) -> Bool {
  index = @latest[Int(ring)] else return true
  index < @plan.phases.size
    and @plan.phases[index].ring == ring
    and @plan.phases[index].group == @group
}

// What each of the rings' decisions keeps true, and so any number of them.
spec fn Rings.is_decided_from(self, before: Rings) -> Bool {
  @is_sound()
    and @plan == before.plan
    and @now == before.now
    and identical(@tracker, before.tracker)
    and @states.size == before.states.size
    and every index, state in @states {
      state.is_decided_from(before.states[index], @plan.phases[index], @now)
    }
}

pub spec fn Rings.can_take(self, now: Moment, readings: [Reading], trams: [Tram]) -> Bool {
  now >= @now
    and every tram in trams { 0 <= tram.phase < @plan.phases.size }
    and readings.size == @plan.phases.size
    and every index, reading in readings {
      not reading.is_pressed or @plan.phases[index].crosswalk is not none
    }
}

pub spec fn Rings.has_heard(self, readings: [Reading], trams: [Tram]) -> Bool {
  readings.size == @states.size and every index, state in @states {
    state.has_heard(readings[index], @plan.phases[index])
      and state.trams.sums_up(trams, index, @tracker, @plan, @now)
  }
}

pub spec fn Rings.has_read(self, before: Rings, readings: [Reading]) -> Bool {
  readings.size == @states.size
    and before.states.size == @states.size
    and every index, state in @states {
      spec was = before.states[index]
      spec phase = @plan.phases[index]
      calls.reads_detectors(was, state, readings[index], phase, @plan.stuck_after, @now)
        and calls.invents_nobody(was, state, readings[index].is_pressed, phase)
    }
}

proof fn decisions_add_up(first: Rings, second: Rings, third: Rings) {
  about second.is_decided_from(first), third.is_decided_from(second)

  require first.is_sound(), second.is_decided_from(first), third.is_decided_from(second)

  claim third.is_decided_from(first)
}

spec fn Rings.is_due(self, ring: Ring) -> Bool {
  require @is_sound()

  @green(ring) is not some(index) or @states[index].due is not none
}

spec fn Rings.holds_if_it_can(self, ring: Ring) -> Bool {
  require @is_sound()

  index = @green(ring) else return true
  state = @states[index]
  state.due is none
    or state.signal.hold is not none
    or not state.awaits_tram(@plan.phases[index], @now)
}
