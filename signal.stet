// What the caller is told about each phase.

import ./detector { Health }

// A red clearance looks like any other red. It's the time that the last vehicles get to leave.
pub type Light = red | green | yellow | red_clearance

// People may only step off on `walk`. Those who did are still crossing while it's `flashing`.
pub type Walk = dont_walk | walk | flashing

// Why a signal changed. C knows each by its position, so a new one goes last.
pub table Reason  | words: Str {
  start_up        | "starting up"
  vehicle         | "a vehicle is waiting"
  button          | "the button was pressed"
  tram            | "a tram is coming"
  recall          | "it runs every cycle"
  failed_detector | "its detector has failed"
  gap_out         | "no more traffic"
  max_out         | "maximum green reached"
  fallback_over   | "the fallback green is over"
  cut_for_tram    | "cut short for a tram"
  yellow_over     | "the yellow is over"
  clearance_over  | "the junction has cleared"
  walk_over       | "the walk time is over"
  crossing_over   | "the crossing time is over"
  hold_over       | "the hold for a tram is over"
}

// A request for a turn. It stays until it's served, even if whoever made it is no longer detected.
pub data Call {
  since: Moment,
  // Who asked first.
  reason: Reason,
  wants_walk: Bool = false,
}

// A green that would have ended, and is being kept for a tram.
pub data Hold {
  tram: Int,
  // When the hold runs out.
  until: Moment,
}

pub data Signal {
  light: Light = :red,
  light_since: Moment,
  light_reason: Reason = :start_up,
  walk: Walk = :dont_walk,
  walk_since: Moment,
  walk_reason: Reason = :start_up,
  call: Call? = none,
  hold: Hold? = none,
  detector: Health = :working,
  // A stuck button still gets its walk in every cycle, since somebody may be standing there.
  is_button_stuck: Bool = false,
  // Whether a tram on this phase is overdue. C callers know the field by this name.
  has_stuck_tram: Bool = false,
  // Whether the phase has given way to a tram, and is waiting for its next turn.
  is_skipped: Bool = false,
}

pub fn Signal.show(edit self, light: Light, reason: Reason, now: Moment) {
  @light = light
  @light_since = now
  @light_reason = reason
}

pub fn Signal.show_walk(edit self, walk: Walk, reason: Reason, now: Moment) {
  @walk = walk
  @walk_since = now
  @walk_reason = reason
}
