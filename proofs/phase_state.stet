part of phase_state

// What holds of a phase between any two steps of a tick.
pub spec fn PhaseState.is_sound(self, phase: Phase, now: Moment) -> Bool {
  is_green = @signal.light is :green
  @signal.light_since <= now
    and @signal.walk_since <= now
    and (@signal.walk is :dont_walk or (is_green and phase.crosswalk is not none))
    and (@opposed_since is not some(since) or (is_green and @signal.light_since <= since <= now))
    and (@due is not some(due) or (due.at <= now and @may_end(phase, now)))
    and (@signal.call is not some(call) or @may_have(call, phase, now))
}

spec fn PhaseState.may_end(self, phase: Phase, now: Moment) -> Bool {
  @opposed_since is not none
    and @signal.walk is :dont_walk
    and now - @signal.light_since >= phase.min_green
}

// Nobody waits for a signal that's already showing.
spec fn PhaseState.may_have(self, call: Call, phase: Phase, now: Moment) -> Bool {
  call.since <= now
    and @signal.walk is not :walk
    and if call.wants_walk { phase.crosswalk is not none } else { @signal.light is not :green }
}

// What the first half of a tick may do, which runs the timers and reads the detectors.
pub spec fn PhaseState.is_sensed_from(self, before: PhaseState, phase: Phase, now: Moment) -> Bool {
  light_is_in_order(phase, before.signal, @signal, now)
    and walk_is_in_order(phase, before.signal, @signal, now)
    and (@signal.light is :green) == (before.signal.light is :green)
    and (@signal.walk is not :walk or before.signal.walk is :walk)
}

// What any number of the rings' decisions may do, in the second half.
pub spec fn PhaseState.is_decided_from(
  self,
  before: PhaseState,
  phase: Phase,
  now: Moment,
) -> Bool {
  light_is_in_order(phase, before.signal, @signal, now)
    and walk_is_in_order(phase, before.signal, @signal, now)
    and (@signal.light == before.signal.light or before.signal.light is :red | :green)
    and (@signal.walk == before.signal.walk or before.signal.walk is :dont_walk)
}
