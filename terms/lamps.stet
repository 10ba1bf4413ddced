// The terms for conflicts, and for how long each lamp shows.
// They call none of the code that they judge.

import ../phase_state { PhaseState }
import ../plan { Movement, Phase }
import ../signal { Signal }

// Whether a movement may go, or still has time to finish.
pub spec fn is_in_use(signals: [Signal], movement: Movement) -> Bool {
  signal = signals.get(movement.phase) else return false
  match movement.kind {
    :traffic => signal.light is not :red
    :crosswalk => signal.walk is not :dont_walk
  }
}

// The light stays as it was, or it has had its full time and moves on to the next in order.
pub spec fn light_is_in_order(phase: Phase, before: Signal, after: Signal, now: Moment) -> Bool {
  if after.light == before.light { return after.light_since == before.light_since }

  shown_for = now - before.light_since
  after.light_since == now and match before.light {
    :red => after.light is :green
    :green => after.light is :yellow and shown_for >= phase.min_green
    :yellow => after.light is :red_clearance and shown_for >= phase.yellow
    :red_clearance => after.light is :red | :green and shown_for >= phase.red_clearance
  }
}

// The same for the walk signal.
pub spec fn walk_is_in_order(phase: Phase, before: Signal, after: Signal, now: Moment) -> Bool {
  if after.walk == before.walk { return after.walk_since == before.walk_since }

  crosswalk = phase.crosswalk else return false
  shown_for = now - before.walk_since
  after.walk_since == now and match before.walk {
    :dont_walk => after.walk is :walk
    :walk => after.walk is :flashing and shown_for >= crosswalk.walk
    :flashing => shown_for >= crosswalk.crossing
  }
}

pub spec fn turns_green(before: PhaseState, after: PhaseState) -> Bool {
  before.signal.light is not :green and after.signal.light is :green
}

pub spec fn dates_yellow(before: PhaseState, after: PhaseState, now: Moment) -> Bool {
  has_ended = before.signal.light is :yellow and after.signal.light is not :yellow
  after.yellow_ended == if has_ended { now } else { before.yellow_ended }
}

pub spec fn is_owed_red(state: PhaseState, phase: Phase, now: Moment) -> Bool {
  state.yellow_ended is some(ended) and now - ended < phase.min_red
}
