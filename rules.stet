// The terms that the controller's claims use. They speak only of the plan and of the signals that
// the caller sees.

import ./plan { Movement, Phase }
import ./signal { Call, Signal }
import ./trams { Tram }

// Whether a movement may go, or still has time to finish.
pub spec fn is_in_use(signals: [Signal], movement: Movement) -> Bool {
  signal = signals.get(movement.phase) else return false
  match movement.kind {
    :traffic => signal.light is not :red
    :crosswalk => signal.walk is not :dont_walk
  }
}

// The light stays as it was, or it has had its full time and moves on to the next in order.
pub spec fn light_is_in_order(phase: Phase, before: Signal, after: Signal, now: Moment) -> Bool {
  if after.light == before.light { return after.light_since == before.light_since }

  shown_for = now - before.light_since
  after.light_since == now and match before.light {
    :red => after.light is :green
    :green => after.light is :yellow and shown_for >= phase.min_green
    :yellow => after.light is :red_clearance and shown_for >= phase.yellow
    :red_clearance => after.light is :red | :green and shown_for >= phase.red_clearance
  }
}

// The same for the walk signal.
pub spec fn walk_is_in_order(phase: Phase, before: Signal, after: Signal, now: Moment) -> Bool {
  if after.walk == before.walk { return after.walk_since == before.walk_since }

  crosswalk = phase.crosswalk else return false
  shown_for = now - before.walk_since
  after.walk_since == now and match before.walk {
    :dont_walk => after.walk is :walk
    :walk => after.walk is :flashing and shown_for >= crosswalk.walk
    :flashing => shown_for >= crosswalk.crossing
  }
}

// A call keeps its age and its wish to walk until it gets what it asked for, and a new one is dated
// now.
pub spec fn call_is_kept(before: Signal, after: Signal, now: Moment) -> Bool {
  call = before.call else return after.call is not some(new) or new.since == now
  kept = after.call else return serves(after, call)
  kept.since == call.since and (kept.wants_walk or not call.wants_walk)
}

pub spec fn serves(signal: Signal, call: Call) -> Bool {
  signal.light is :green and (signal.walk is :walk or not call.wants_walk)
}

pub spec fn is_newly_skipped(before: Signal, after: Signal) -> Bool {
  after.is_skipped and not before.is_skipped
}

// A signal only says that it was skipped while it's red and called, and says so until it's green.
pub spec fn skip_is_kept(before: Signal, after: Signal) -> Bool {
  if after.is_skipped { return after.light is :red and after.call is not none }
  not before.is_skipped or after.light is :green
}

pub spec fn is_green_or_called(signal: Signal) -> Bool {
  signal.light is :green or signal.call is not none
}

pub spec fn is_walk_or_called(signal: Signal) -> Bool {
  signal.walk is :walk or (signal.call is some(call) and call.wants_walk)
}

// The trams as the rules count them.
pub spec fn with_negatives_as_zero(trams: [Tram]) -> [Tram] {
  trams.map(tram => if tram.arrives_in < 0s { Tram { ..tram, arrives_in: 0s } } else { tram })
}

// If the green is held, it's for a tram on this phase that will arrive before the hold runs out.
pub spec fn hold_is_useful(signal: Signal, phase: Int, trams: [Tram], now: Moment) -> Bool {
  hold = signal.hold else return true
  signal.light is :green and any tram in trams {
    tram.id == hold.tram and tram.phase == phase and tram.arrives_in < hold.until - now
  }
}

// Whether a tram would arrive within what's left of its green's extension.
pub spec fn can_reach(tram: Tram, phase: Phase, used: Duration, now: Moment) -> Bool {
  until = now + (phase.tram_extension - used)
  tram.arrives_in < until - now
}
