part of phase_state

// What holds of a phase between any two steps of a tick.
pub spec fn PhaseState.is_sound(self, phase: Phase, now: Moment) -> Bool {
  is_green = @signal.light is :green
  @signal.light_since <= now
    and @signal.walk_since <= now
    and @has_no_overdue_timer(phase, now)
    and (@yellow_ended is not some(ended) or @may_have_ended(ended, phase, now))
    and (@signal.walk is :dont_walk or (is_green and phase.crosswalk is not none))
    and (@opposed_since is not some(since) or (is_green and @signal.light_since <= since <= now))
    and (@due is not some(due) or @may_be_due(due, phase, now))
    and 0s <= @held_for
    and (@due is not none or @held_for == 0s)
    and (@signal.call is not some(call) or @may_have(call, phase, now))
    and (@signal.hold is not some(hold) or @may_hold(hold, phase, now))
    and (@trams.nearest is not some(tram) or tram.arrives_in >= 0s)
    and (@trams.is_calling or not @trams.has_priority)
    and (not @signal.is_skipped or @may_be_skipped(phase))
    and (is_green_or_called(@signal) or not (@has_traffic or @trams.is_calling))
}

spec fn PhaseState.has_no_overdue_timer(self, phase: Phase, now: Moment) -> Bool {
  if @signal.light is :yellow { return now - @signal.light_since <= phase.yellow }
  if @signal.light is :red_clearance { return now - @signal.light_since <= phase.red_clearance }

  crosswalk = phase.crosswalk else return true
  match @signal.walk {
    :walk => now - @signal.walk_since <= crosswalk.walk
    :flashing => now - @signal.walk_since <= crosswalk.crossing
    :dont_walk => true
  }
}

spec fn PhaseState.may_have_ended(self, ended: Moment, phase: Phase, now: Moment) -> Bool {
  if @signal.light is :red_clearance { return ended == @signal.light_since }
  @signal.light is not :red or now - ended >= phase.red_clearance
}

spec fn PhaseState.may_be_due(self, due: Reason, phase: Phase, now: Moment) -> Bool {
  not (@lost_last_turn and due is :cut_for_tram and now - @signal.light_since < phase.max_green)
    and @opposed_since is not none
    and @signal.walk is :dont_walk
    and now - @signal.light_since >= phase.min_green
    and @held_for <= (now - @signal.light_since) - phase.min_green
}

spec fn PhaseState.may_hold(self, hold: Hold, phase: Phase, now: Moment) -> Bool {
  (@due is not none and hold.until == now + (phase.tram_extension - @held_for))
    and (@trams.nearest is some(tram)
      and tram.id == hold.tram
      and tram.arrives_in < hold.until - now)
}

spec fn PhaseState.may_be_skipped(self, phase: Phase) -> Bool {
  @signal.light is :red and @signal.call is not none and @lost_last_turn and phase.skip_within > 0s
}

// A green falls due once. Each cut and each skip is noted, and neither follows one of the two until
// a green has ended uncut or has lasted its maximum.
pub spec fn PhaseState.shares_out_priority(self, before: PhaseState, phase: Phase) -> Bool {
  if before.signal.light is :green and @signal.light is not :green {
    is_full_turn = @signal.light_since - before.signal.light_since >= phase.max_green
    @lost_last_turn == (@signal.light_reason is :cut_for_tram)
      and (is_full_turn or not (@lost_last_turn and before.lost_last_turn))
  } else if is_newly_skipped(before.signal, @signal) {
    @lost_last_turn and not before.lost_last_turn
  } else {
    @lost_last_turn == before.lost_last_turn and (before.due is none or @due == before.due)
  }
}

// The state that `skip` leaves.
pub spec fn PhaseState.as_skipped(self) -> PhaseState {
  PhaseState { ..self, signal: Signal { ..@signal, is_skipped: true }, lost_last_turn: true }
}

// Nobody waits for a signal that's already showing.
spec fn PhaseState.may_have(self, call: Call, phase: Phase, now: Moment) -> Bool {
  call.since <= now
    and @signal.walk is not :walk
    and if call.wants_walk { phase.crosswalk is not none } else { @signal.light is not :green }
}

// What the first half of a tick may do, which runs the timers and reads the detectors.
pub spec fn PhaseState.is_sensed_from(self, before: PhaseState, phase: Phase, now: Moment) -> Bool {
  light_is_in_order(phase, before.signal, @signal, now)
    and walk_is_in_order(phase, before.signal, @signal, now)
    and call_is_kept(before.signal, @signal, now)
    and (@signal.call is not none or before.signal.call is none)
    and @shares_out_priority(before, phase)
    and @signal.is_skipped == before.signal.is_skipped
    and (@signal.light is :green) == (before.signal.light is :green)
    and (@due, @opposed_since) == (before.due, before.opposed_since)
    and (@signal.hold is not none) == (before.signal.hold is not none and @awaits_tram(phase, now))
    and (@signal.walk is not :walk or before.signal.walk is :walk)
    and dates_yellow(before, self, now)
}

// What any number of the rings' decisions may do, in the second half.
pub spec fn PhaseState.is_decided_from(
  self,
  before: PhaseState,
  phase: Phase,
  now: Moment,
) -> Bool {
  light_is_in_order(phase, before.signal, @signal, now)
    and walk_is_in_order(phase, before.signal, @signal, now)
    and (@signal.light == before.signal.light or before.signal.light is :red | :green)
    and (@signal.walk == before.signal.walk or before.signal.walk is :dont_walk)
    and call_is_kept(before.signal, @signal, now)
    and (before.signal.call is none
      or @signal.call is not none
      or @signal.walk is :walk
      or before.signal.light is :red)
    and skip_is_kept(before.signal, @signal)
    and if before.signal.light is :red and @signal.light is :green {
      // For all that this says, it may have been skipped first. proofs/skips.stet rules that out.
      @signal.call is none
    } else {
      @shares_out_priority(before, phase)
    }
    and (@signal.light != before.signal.light or @signal.light_reason == before.signal.light_reason)
    and (@signal.call is none or @signal.call == before.signal.call or @signal.light is :yellow)
    and @held_for == (if @signal.light is :green { before.held_for } else { 0s })
    and (before.signal.light is not :green
      or @signal.light is :green
      or not before.awaits_tram(phase, now))
    and @has_same_inputs(before)
    and @yellow_ended == before.yellow_ended
    and not (turns_green(before, self) and is_owed_red(self, phase, now))
    and invents_nobody(before, self, false, phase)
    and (is_green_or_called(@signal)
      or not (is_green_or_called(before.signal) and needs_green(self, phase)))
}

spec fn PhaseState.has_same_inputs(self, before: PhaseState) -> Bool {
  (@detector, @button, @last_vehicle) == (before.detector, before.button, before.last_vehicle)
    and @has_traffic == before.has_traffic
    and @trams == before.trams
    and @signal.detector == before.signal.detector
    and @signal.is_button_stuck == before.signal.is_button_stuck
    and @signal.has_stuck_tram == before.signal.has_stuck_tram
}

pub spec fn PhaseState.awaits_tram(self, phase: Phase, now: Moment) -> Bool {
  @trams.nearest is some(tram) and can_reach(tram, phase, @held_for, now)
}

// What a whole tick may do.
pub spec fn PhaseState.follows(self, before: PhaseState, phase: Phase, now: Moment) -> Bool {
  light_is_in_order(phase, before.signal, @signal, now)
    and walk_is_in_order(phase, before.signal, @signal, now)
    and call_is_kept(before.signal, @signal, now)
    and skip_is_kept(before.signal, @signal)
    and @shares_out_priority(before, phase)
    and dates_yellow(before, self, now)
    and not (turns_green(before, self) and is_owed_red(self, phase, now))
}

pub spec fn PhaseState.has_heard(self, reading: Reading, phase: Phase) -> Bool {
  (@has_traffic or not reading.is_occupied)
    and (is_green_or_called(@signal) or not needs_green(self, phase))
    and @signal.has_stuck_tram == @trams.has_overdue_tram
    and (is_walk_or_called(@signal) or not reading.is_pressed)
}

// Whether the phase is using up one of its times. A green that's resting, or that's only waiting
// for the other ring, isn't.
pub spec fn PhaseState.is_timing(self, phase: Phase, now: Moment) -> Bool {
  if @signal.light is not :green { return @signal.light is not :red }
  if @due is not none { return @signal.hold is not none }

  @opposed_since is some(since)
    and (@signal.walk is not :dont_walk or now - since <= phase.max_green)
}

// The most microseconds that the phase can use before it has cleared. That leaves out time spent
// resting, or waiting for the other ring.
pub spec fn PhaseState.time_left(self, phase: Phase, tick: Duration, now: Moment) -> Int {
  shown_for = now - @signal.light_since
  match @signal.light {
    :red => 0
    :red_clearance => rest_of(phase.red_clearance, shown_for, tick)
    :yellow => rest_of(phase.yellow, shown_for, tick) + timer(phase.red_clearance, tick)
    :green => @green_left(phase, tick, now) + clearing_time(phase, tick)
  }
}

spec fn PhaseState.green_left(self, phase: Phase, tick: Duration, now: Moment) -> Int {
  if @due is not none { return rest_of(phase.tram_extension, @held_for, tick) }

  since = @opposed_since else return turn_time(phase, tick) - clearing_time(phase, tick)
  walking = if @signal.walk is :walk and phase.crosswalk is some(crosswalk) {
    rest_of(crosswalk.walk, now - @signal.walk_since, tick) + timer(crosswalk.crossing, tick)
  } else {
    @crossing_left(phase, tick, now)
  }

  max(rest_of(phase.max_green, now - since, tick), walking) + timer(phase.tram_extension, tick)
}

pub spec fn PhaseState.crossing_left(self, phase: Phase, tick: Duration, now: Moment) -> Int {
  crosswalk = phase.crosswalk else return 0
  if @signal.walk is :flashing {
    rest_of(crosswalk.crossing, now - @signal.walk_since, tick)
  } else {
    0
  }
}

// The most microseconds that a ring can have to wait before the phase's next green.
pub spec fn PhaseState.red_left(self, phase: Phase, tick: Duration, now: Moment) -> Int {
  if @signal.light is not :red { return red_wait_time(phase, tick) }

  ended = @yellow_ended else return 0
  if now - ended >= phase.min_red { 0 } else { rest_of(phase.min_red, now - ended, tick) }
}

spec fn rest_of(length: Duration, used: Duration, tick: Duration) -> Int {
  max(timer(length, tick) - used.micros(), 0)
}

// No time that's left grows between two ticks, and one that's running falls by all that has passed.
pub spec fn PhaseState.uses_up_time(
  self,
  before: PhaseState,
  phase: Phase,
  tick: Duration,
  then: Moment,
  now: Moment,
) -> Bool {
  passed = if now - then <= tick { (now - then).micros() } else { 0 }
  used = before.time_left(phase, tick, then) - @time_left(phase, tick, now)
  crossed = before.crossing_left(phase, tick, then) - @crossing_left(phase, tick, now)
  waited = before.red_left(phase, tick, then) - @red_left(phase, tick, now)
  is_kept_red = before.signal.light is :red and not before.has_had_min_red(phase, then)
  used >= (if before.is_timing(phase, then) { passed } else { 0 })
    and waited >= (if is_kept_red { passed } else { 0 })
    and (before.signal.walk is :walk
      or crossed >= (if before.signal.walk is :flashing { passed } else { 0 }))
}
