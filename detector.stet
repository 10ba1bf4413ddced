// Watches a vehicle detector or a push button for signs that it has failed.

// A detector is trusted again as soon as its reading changes.
pub type Health = working | stuck_on | silent

pub data Detector { is_on: Bool = false, changed_at: Moment }

pub fn Detector.record(edit self, is_on: Bool, now: Moment) {
  if is_on != @is_on { self = Detector { is_on, changed_at: now } }
}

pub fn Detector.health(
  self,
  stuck_after: Duration,
  silent_after: Duration?,
  now: Moment,
) -> Health {
  unchanged_for = now - @changed_at
  if @is_on and unchanged_for >= stuck_after { return :stuck_on }
  if not @is_on and silent_after is some(limit) and unchanged_for >= limit { return :silent }
  :working
}
