// The timers and calls of one phase. It knows nothing of the others, so rings.stet tells it when
// its green starts and ends.

part proofs/phase_state

import ./detector { Detector }
import ./plan { Phase }
import ./signal { Call, Hold, Reason, Signal }
import ./terms/calls {
  call_is_kept, invents_nobody, is_green_or_called, is_walk_or_called, needs_green,
}
import ./terms/holds { can_reach }
import ./terms/lamps { dates_yellow, is_owed_red, light_is_in_order, turns_green, walk_is_in_order }
import ./terms/skips { is_newly_skipped, skip_is_kept }
import ./trams { Approach }
import ./wait_limit { clearing_time, red_wait_time, timer, turn_time }

// What one phase's detectors say at a tick.
pub data Reading { is_occupied: Bool, is_pressed: Bool }

pub data PhaseState {
  signal: Signal,
  detector: Detector,
  button: Detector,
  // Whether a vehicle is on the detector, or was within the passage time.
  has_traffic: Bool = false,
  last_vehicle: Moment? = none,
  // When somebody began to wait for this green to end. The maximum green counts from then.
  opposed_since: Moment? = none,
  trams: Approach = Approach {},
  // Why this green would have ended by now, if there had been no tram to wait for.
  due: Reason? = none,
  // How much of its extension this green has used. A string of trams shares that one extension.
  held_for: Duration = 0s,
  // Whether the last green was cut short for a tram, or the phase has been skipped since.
  lost_last_turn: Bool = false,
  // When the last yellow ended. The minimum red counts from then.
  yellow_ended: Moment? = none,
}

pub fn PhaseState.new(now: Moment) -> PhaseState {
  idle = Detector { changed_at: now }
  PhaseState { signal: Signal { light_since: now, walk_since: now }, detector: idle, button: idle }
}

// Brings the phase up to the time of a tick, and takes in what its detectors say.
pub fn PhaseState.sense(
  edit self,
  phase: Phase,
  reading: Reading,
  trams: Approach,
  stuck_after: Duration,
  elapsed: Duration,
  now: Moment,
) {
  @run_timers(phase, now)
  @diagnose(phase, reading, stuck_after, now)
  @observe(phase, reading, trams, now)
  if @signal.hold is not none {
    @held_for += elapsed
    @hold_for_tram(phase, now)
  }
}

// Makes the changes that only depend on time. Each lamp makes at most one in a tick, and its next
// interval counts from then, so a late tick can't shorten or skip one.
fn PhaseState.run_timers(edit self, phase: Phase, now: Moment) {
  shown_for = now - @signal.light_since
  match @signal.light {
    :yellow => if shown_for >= phase.yellow {
      @signal.show(:red_clearance, :yellow_over, now)
      @yellow_ended = now
    }
    :red_clearance => if shown_for >= phase.red_clearance {
      @signal.show(:red, :clearance_over, now)
    }
    :green | :red => {}
  }

  crosswalk = phase.crosswalk else return
  walk_shown_for = now - @signal.walk_since
  match @signal.walk {
    :walk => if walk_shown_for >= crosswalk.walk { @signal.show_walk(:flashing, :walk_over, now) }
    :flashing => if walk_shown_for >= crosswalk.crossing {
      @signal.show_walk(:dont_walk, :crossing_over, now)
    }
    :dont_walk => {}
  }
}

fn PhaseState.diagnose(
  edit self,
  phase: Phase,
  reading: Reading,
  stuck_after: Duration,
  now: Moment,
) {
  @detector.record(reading.is_occupied, now)
  @button.record(reading.is_pressed, now)
  @signal.detector = @detector.health(stuck_after, phase.silent_after, now)
  @signal.is_button_stuck = @button.health(stuck_after, none, now) is :stuck_on
}

fn PhaseState.observe(edit self, phase: Phase, reading: Reading, trams: Approach, now: Moment) {
  @trams = trams
  @signal.has_stuck_tram = trams.has_overdue_tram
  if reading.is_occupied { @last_vehicle = now }
  @has_traffic = reading.is_occupied or (@last_vehicle is some(seen) and now - seen < phase.passage)
  @place_call(phase, now)

  if reading.is_pressed and @signal.walk is not :walk {
    call = @signal.call else Call { since: now, reason: :button }
    @signal.call = Call { ..call, wants_walk: true }
  }
}

fn PhaseState.place_call(edit self, phase: Phase, now: Moment) {
  if @signal.call is none and @signal.light is not :green and @demand(phase) is some(reason) {
    @signal.call = Call { since: now, reason }
  }
}

fn PhaseState.demand(self, phase: Phase) -> Reason? {
  if @trams.is_calling { return :tram }
  if @signal.detector is not :working { return :failed_detector }
  if @has_traffic { return :vehicle }
  if phase.is_on_recall { return :recall }
  none
}

pub fn PhaseState.has_had_min_red(self, phase: Phase, now: Moment) -> Bool {
  @yellow_ended is not some(ended) or now - ended >= phase.min_red
}

pub fn PhaseState.start_green(edit self, now: Moment) {
  proved require @signal.call is not none

  call = @signal.call else panic("only a phase with a call is started")
  @signal.show(:green, if @trams.is_calling { :tram } else { call.reason }, now)
  if call.wants_walk { @signal.show_walk(:walk, :button, now) }
  @signal.call = none
  @signal.is_skipped = false
}

// Whether this phase would be skipped for a tram that was near enough. No tram is if `skip_within`
// is 0, so that test only saves looking for one.
pub fn PhaseState.can_give_way(self, phase: Phase) -> Bool {
  phase.skip_within > 0s and not @lost_last_turn and not @trams.is_calling
}

// Whether this phase has a tram that's near enough to skip one with this `skip_within`. Its green
// can't start before now, so it's sure to last until the tram arrives.
pub fn PhaseState.wants_skip(self, phase: Phase, skip_within: Duration) -> Bool {
  @wants_early_green(phase, 0s) and @trams.nearest is some(tram) and tram.arrives_in < skip_within
}

// The call stays as it is, for the next turn.
pub fn PhaseState.skip(edit self) {
  @signal.is_skipped = true
  @lost_last_turn = true
}

// Gives a walk during a green that has already begun.
pub fn PhaseState.start_late_walk(edit self, now: Moment) {
  if @signal.walk is :dont_walk and @signal.call is some(call) and call.wants_walk {
    @signal.show_walk(:walk, :button, now)
    @signal.call = none
  }
}

// Returns why the green is ready to end, or none if it should go on.
pub fn PhaseState.reason_to_end(self, phase: Phase, is_in_trams_way: Bool, now: Moment) -> Reason? {
  if @due is some(due) { return due }

  opposed_since = try @opposed_since
  if now - @signal.light_since < phase.min_green or @signal.walk is not :dont_walk { return none }

  if @signal.detector is :working {
    if not @has_traffic { return :gap_out }
  } else {
    if now - @signal.light_since >= phase.fallback_green { return :fallback_over }
  }

  if now - opposed_since >= phase.max_green { return :max_out }

  // A street that only ever got its minimum would fill up, so it never loses two turns in a row.
  // A green that has lasted its maximum is a full turn.
  is_owed_a_turn = @lost_last_turn and now - @signal.light_since < phase.max_green
  if is_in_trams_way and not is_owed_a_turn { return :cut_for_tram }
  none
}

// Whether a tram is waiting for a green, and would get through one that started after this delay.
pub fn PhaseState.wants_early_green(self, phase: Phase, delay: Duration) -> Bool {
  @trams.has_priority
    and @signal.light is not :green
    and @trams.nearest is some(tram)
    and tram.arrives_in < delay + phase.min_green + phase.tram_extension
}

// Holds a green that's due, if and only if a tram can arrive within what's left of its extension.
pub fn PhaseState.hold_for_tram(edit self, phase: Phase, now: Moment) {
  if @due is none { return }

  until = now + (phase.tram_extension - @held_for)
  @signal.hold = if @trams.nearest is some(tram) and tram.arrives_in < until - now {
    Hold { tram: tram.id, until }
  } else {
    none
  }
}

// Traffic may have come since the gap, while a hold kept the green on.
pub fn PhaseState.yellow_reason(self, due: Reason) -> Reason {
  if due is :gap_out and @has_traffic { :hold_over } else { due }
}

// Ends the green if it's due and isn't held.
pub fn PhaseState.end_green(edit self, phase: Phase, now: Moment) {
  due = @due else return
  if @signal.hold is not none { return }

  @signal.show(:yellow, @yellow_reason(due), now)
  @opposed_since = none
  @due = none
  @held_for = 0s
  @lost_last_turn = due is :cut_for_tram

  // A vehicle that has passed the detector may be stopped by this yellow, and not be seen again.
  @place_call(phase, now)
}
