// Shows that no call outlasts its limit. Each phase can still delay a call by some time. No
// decision adds to any of those delays, and each tick takes its own length off one of them, since a
// timer is always running (progress.stet). So a call's age plus its delays never grows. A skip
// only happens once to a call, so the delays allow for it until it has.

part of rings

pub spec fn Rings.is_on_schedule(self) -> Bool {
  require @is_sound()

  every caller, state in @states {
    state.signal.call is not some(call)
      or (@now - call.since).micros() + @total_delay(caller) <= wait_limit.wait_bound(@plan, caller)
  }
}

pub spec fn Rings.has_no_late_call(self, now: Moment) -> Bool {
  every caller, state in @states {
    state.signal.call is not some(call)
      or (now - call.since).micros() <= wait_limit.wait_bound(@plan, caller)
  }
}

spec fn Rings.total_delay(self, caller: Size) -> Int {
  require @is_sound(), caller < @states.size

  range_list(0, @states.size).sum(other => @delay(other, caller))
}

// The most that one phase can still delay another's call, in microseconds.
spec fn Rings.delay(self, other: Int, caller: Size) -> Int {
  require @is_sound(), caller < @states.size

  if not 0 <= other < @states.size { return 0 }
  @delay_in_round(other, caller) + @delay_by_skip(other, caller)
}

spec fn Rings.delay_in_round(self, other: Size, caller: Size) -> Int {
  require @is_sound(), other < @states.size, caller < @states.size

  (phase, state) = (@plan.phases[other], @states[other])
  turn = wait_limit.turn_time(phase, @plan.tick)
  if not @is_in_line(other, caller) {
    // A call that's ahead of its ring only waits for its own line.
    if @is_ahead(caller) { return 0 }

    // Until another group is waiting, the other ring can go back and start any of its phases again.
    if not @is_leaving() and phase.group == @group {
      return wait_limit.red_wait_time(phase, @plan.tick) + turn
    }
  }

  running = state.time_left(phase, @plan.tick, @now)
  red = state.red_left(phase, @plan.tick, @now)
  if other == caller {
    return running + red + state.crossing_left(phase, @plan.tick, @now)
  }

  running + if @goes_first(other, caller) { red + turn } else { 0 }
}

// A call that can still be skipped may have one more round to wait. While it's giving way, it waits
// for the minimum red of a phase that comes after it, which uses up that part of the round.
spec fn Rings.delay_by_skip(self, other: Size, caller: Size) -> Int {
  require @is_sound(), other < @states.size, caller < @states.size

  if @plan.phases[caller].skip_within <= 0s or @states[caller].signal.is_skipped { return 0 }

  phase = @plan.phases[other]
  round = wait_limit.delay_bound(@plan, other, caller)
  if other == caller or not @is_in_line(other, caller) or @goes_first(other, caller) {
    return round
  }

  round
    - wait_limit.red_wait_time(phase, @plan.tick)
    + @states[other].red_left(phase, @plan.tick, @now)
}

spec fn Rings.is_in_line(self, other: Size, caller: Size) -> Bool {
  require @is_sound(), other < @states.size, caller < @states.size

  (phase, called) = (@plan.phases[other], @plan.phases[caller])
  phase.ring == called.ring and phase.group == called.group
}

// Whether a phase can still start before the caller does, unless the caller is skipped.
spec fn Rings.goes_first(self, other: Size, caller: Size) -> Bool {
  require @is_sound(), other < @states.size, caller < @states.size

  is_earlier = @is_in_line(other, caller) and other < caller
  if @is_ahead(caller) { return is_earlier and @is_ahead(other) }

  is_earlier
    or @is_ahead(other)
    or @group_comes_sooner(@plan.phases[other].group, @plan.phases[caller].group)
}

// No call that was already waiting has been put off.
spec fn Rings.delays_nobody(self, before: Rings) -> Bool {
  require @is_sound(), before.is_sound(), @states.size == before.states.size

  every caller in 0..@states.size {
    every other in 0..@states.size {
      if @is_called(caller) and before.is_called(caller) {
        @delay(other, caller) <= before.delay(other, caller)
      }
    }
  }
}

proof fn delays_are_bounded(rings: Rings, caller: Size) {
  require rings.is_sound(), caller < rings.states.size
  claim 0 <= rings.total_delay(caller) <= wait_limit.wait_bound(rings.plan, caller)

  prove every other in 0..rings.states.size {
    spec most = wait_limit.delay_bound(rings.plan, other, caller)
    0
      <= rings.delay(other, caller)
      <= if rings.plan.phases[caller].skip_within > 0s { 2 * most } else { most }
  }
}

proof fn total_falls(before: Rings, after: Rings, caller: Size, timer: Size, gain: Int) {
  require before.is_sound(), after.is_sound(), after.states.size == before.states.size
  require caller < before.states.size, timer < before.states.size
  require before.is_called(caller), after.is_called(caller), after.delays_nobody(before)
  require after.delay(timer, caller) + gain <= before.delay(timer, caller)
  claim after.total_delay(caller) + gain <= before.total_delay(caller)

  spec all = range_list(0, before.states.size)
  sum_differs_at(
    all,
    timer,
    other => after.delay(other, caller) + if other == timer { gain } else { 0 },
    other => after.delay(other, caller),
  )
}

// What `sense` does, as far as waits are concerned.
spec fn Rings.is_sensed_from(self, before: Rings) -> Bool {
  @is_sound()
    and @plan == before.plan
    and @now >= before.now
    and @states.size == before.states.size
    and (@group, @latest, @is_between_groups)
      == (before.group, before.latest, before.is_between_groups)
    and every index, state in @states {
      state.is_sensed_from(before.states[index], @plan.phases[index], @now)
        and holds.counts_holds(before.states[index], state, @now - before.now)
        and state.uses_up_time(
          before.states[index],
          @plan.phases[index],
          @plan.tick,
          before.now,
          @now,
        )
    }
}

proof fn sensing_delays_nobody(before: Rings, after: Rings) {
  require before.is_sound(), after.is_sensed_from(before)
  claim after.delays_nobody(before)

  prove if before.is_leaving() { after.is_leaving() }
}

proof fn a_tick_gains(before: Rings, after: Rings, caller: Size) {
  require before.is_sound(), before.is_making_progress(), after.is_sensed_from(before)
  require before.starts_on_time(), after.now - before.now <= before.plan.tick
  require caller < before.states.size, before.is_called(caller)
  claim after.total_delay(caller) + (after.now - before.now).micros() <= before.total_delay(caller)

  sensing_delays_nobody(before, after)
  prove if before.is_leaving() { after.is_leaving() }
  spec own = before.plan.phases[caller].ring
  spec ring = if before.is_timing(own) {
    own
  } else if before.is_timing(:one) {
    Ring.one
  } else {
    Ring.two
  }

  spec timer = if before.states[caller].signal.walk is :flashing {
    caller
  } else if before.is_waiting(ring) {
    match before.pick(ring) {
      :wait(index) | :wait_to_go_back(index) => index
      :start(_) | :nothing => caller
    }
  } else {
    before.latest[Int(ring)] else caller
  }

  total_falls(before, after, caller, timer, (after.now - before.now).micros())
}

proof fn sensing_keeps_schedule(before: Rings, after: Rings) {
  require before.is_sound(), before.is_making_progress(), after.is_sensed_from(before)
  require before.starts_on_time(),
    before.is_on_schedule(),
    after.now - before.now <= before.plan.tick
  claim after.is_on_schedule()

  prove every caller in 0..after.states.size {
    0 <= after.total_delay(caller) <= wait_limit.wait_bound(after.plan, caller)
  } by {
    delays_are_bounded(after, caller)
  }

  prove every caller in 0..after.states.size {
    if before.is_called(caller) {
      after.total_delay(caller) + (after.now - before.now).micros() <= before.total_delay(caller)
    }
  } by {
    a_tick_gains(before, after, caller)
  }
}

proof fn deciding_keeps_schedule(before: Rings, after: Rings) {
  require before.is_sound(), after.is_decided_from(before), after.delays_nobody(before)
  require before.is_on_schedule()
  claim after.is_on_schedule()

  prove every caller in 0..after.states.size {
    0 <= after.total_delay(caller) <= wait_limit.wait_bound(after.plan, caller)
  } by {
    delays_are_bounded(after, caller)
  }
}

proof fn delays_add_up(first: Rings, second: Rings, third: Rings) {
  about second.delays_nobody(first), third.delays_nobody(second)

  require first.is_sound(), second.is_decided_from(first), third.is_decided_from(second)
  require second.delays_nobody(first), third.delays_nobody(second)

  claim third.delays_nobody(first)
}

pub proof fn schedule_limits_age(rings: Rings, caller: Size) {
  require rings.is_sound(), rings.is_on_schedule(), caller < rings.states.size
  claim if rings.states[caller].signal.call is some(call) {
    (rings.now - call.since).micros() <= wait_limit.wait_bound(rings.plan, caller)
  }

  delays_are_bounded(rings, caller)
}
