// Some claims need to know about earlier ticks, and read that from a phase's state. These terms say
// what such a field has to hold, from the inputs and the signals alone. They call none of the code.

import ./phase_state { PhaseState }

// The time from a tick that showed a hold to the next is taken from the extension, and no other is.
pub spec fn counts_holds(before: PhaseState, after: PhaseState, elapsed: Duration) -> Bool {
  if after.signal.light is not :green { return after.held_for == 0s }

  after.held_for == before.held_for + if before.signal.hold is none { 0s } else { elapsed }
}
