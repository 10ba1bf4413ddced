// What the caller is told about each phase.

// A red clearance looks like any other red. It's the time that the last vehicles get to leave.
pub type Light = red | green | yellow | red_clearance

// Why a signal changed.
pub table Reason | words: Str {
  start_up       | "starting up"
  vehicle        | "a vehicle is waiting"
  recall         | "it runs every cycle"
  gap_out        | "no more traffic"
  max_out        | "maximum green reached"
  yellow_over    | "the yellow is over"
  clearance_over | "the junction has cleared"
}

// A request for a turn. It stays until it's served, even if whoever made it is no longer detected.
pub data Call {
  since: Moment,
  // Who asked first.
  reason: Reason,
}

pub data Signal {
  light: Light = :red,
  light_since: Moment,
  light_reason: Reason = :start_up,
  call: Call? = none,
}

pub fn Signal.show(edit self, light: Light, reason: Reason, now: Moment) {
  @light = light
  @light_since = now
  @light_reason = reason
}
