// The terms for what the detectors see, and for the calls that come of it.
// They call none of the code that they judge.

import ../detector { Detector }
import ../phase_state { PhaseState, Reading }
import ../plan { Phase }
import ../signal { Call, Signal }
import ../trams { Tram }

// A call keeps its age and its wish to walk until it gets what it asked for, and a new one is dated
// now.
pub spec fn call_is_kept(before: Signal, after: Signal, now: Moment) -> Bool {
  call = before.call else return after.call is not some(new) or new.since == now
  kept = after.call else return serves(after, call)
  kept.since == call.since and (kept.wants_walk or not call.wants_walk)
}

pub spec fn serves(signal: Signal, call: Call) -> Bool {
  signal.light is :green and (signal.walk is :walk or not call.wants_walk)
}

pub spec fn is_green_or_called(signal: Signal) -> Bool {
  signal.light is :green or signal.call is not none
}

pub spec fn is_walk_or_called(signal: Signal) -> Bool {
  signal.walk is :walk or (signal.call is some(call) and call.wants_walk)
}

pub spec fn needs_green(state: PhaseState, phase: Phase) -> Bool {
  state.has_traffic
    or state.trams.is_calling
    or state.signal.detector is not :working
    or phase.is_on_recall
}

spec fn asks_for_walk(state: PhaseState) -> Bool {
  state.signal.call is some(call) and call.wants_walk
}

// A call or a green is only for a phase that needs one or a press. A walk is only for a press, and
// doesn't call for another.
pub spec fn invents_nobody(
  before: PhaseState,
  after: PhaseState,
  is_pressed: Bool,
  phase: Phase,
) -> Bool {
  is_pressed
    or ((is_walk_or_called(before.signal) or not is_walk_or_called(after.signal))
      and (asks_for_walk(before) or not asks_for_walk(after))
      and (needs_green(after, phase)
        or is_green_or_called(before.signal)
        or not is_green_or_called(after.signal))
      and (needs_green(after, phase)
        or before.signal.call is not none
        or after.signal.call is none))
}

pub spec fn knows_nothing(state: PhaseState, now: Moment) -> Bool {
  idle = Detector { is_on: false, changed_at: now }
  (state.detector, state.button) == (idle, idle)
    and state.last_vehicle is none
    and state.signal.call is none
    and not state.lost_last_turn
    and state.yellow_ended is none
}

// There's traffic from a detection until the passage time is over. A detector or a button has
// failed exactly when its reading has stayed the same for as long as the plan says.
pub spec fn reads_detectors(
  before: PhaseState,
  after: PhaseState,
  reading: Reading,
  phase: Phase,
  stuck_after: Duration,
  now: Moment,
) -> Bool {
  unchanged_for = now - after.detector.changed_at
  is_stuck = reading.is_occupied and unchanged_for >= stuck_after
  is_silent =
    not reading.is_occupied and phase.silent_after is some(limit) and unchanged_for >= limit

  after.last_vehicle == (if reading.is_occupied { now } else { before.last_vehicle })
    and after.has_traffic
      == (reading.is_occupied or (after.last_vehicle is some(seen) and now - seen < phase.passage))
    and dates_change(before.detector, after.detector, reading.is_occupied, now)
    and dates_change(before.button, after.button, reading.is_pressed, now)
    and (after.signal.detector is :stuck_on) == is_stuck
    and (after.signal.detector is :silent) == is_silent
    and after.signal.is_button_stuck
      == (reading.is_pressed and now - after.button.changed_at >= stuck_after)
}

spec fn dates_change(before: Detector, after: Detector, is_on: Bool, now: Moment) -> Bool {
  after.is_on == is_on
    and after.changed_at == if is_on == before.is_on { before.changed_at } else { now }
}

// The trams as the rules count them.
pub spec fn with_negatives_as_zero(trams: [Tram]) -> [Tram] {
  trams.map(tram => if tram.arrives_in < 0s { Tram { ..tram, arrives_in: 0s } } else { tram })
}
