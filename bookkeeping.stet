// Some claims need to know about earlier ticks, and read that from a phase's state. These terms say
// what such a field has to hold, from the inputs and the signals alone. They call none of the code.

import ./phase_state { PhaseState }

// The time from a tick that showed a hold to the next is taken from the extension, and no other is.
pub spec fn extension_used(before: PhaseState, elapsed: Duration) -> Duration {
  if before.signal.hold is none { before.held_for } else { before.held_for + elapsed }
}

pub spec fn counts_holds(before: PhaseState, after: PhaseState, elapsed: Duration) -> Bool {
  after.held_for == if after.signal.light is :green { extension_used(before, elapsed) } else { 0s }
}
