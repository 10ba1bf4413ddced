// Works out from a plan how long a call can have to wait.

import ./plan { Phase, Plan }

// At worst every phase takes one whole turn first, with the two rings never overlapping.
pub fn longest_wait(plan: Plan, caller: Size) -> Duration {
  var total = 0s
  for other in 0..plan.phases.size { total += longest_delay(plan, other, caller) }
  total
}

// Returns how long one phase can delay a call. Any timer may run out just after a tick, so each
// counts for one tick more.
fn longest_delay(plan: Plan, other: Size, caller: Size) -> Duration {
  (phase, called, tick) = (plan.phases[other], plan.phases[caller], plan.tick)
  clearing = phase.yellow + tick + phase.red_clearance + tick
  turn = longest_green(phase, tick) + phase.tram_extension + tick + clearing

  // A button may be pressed just as the crosswalk's own signal starts to flash.
  if other == caller and phase.crosswalk is some(crosswalk) {
    return turn + crosswalk.crossing + tick
  }

  // An earlier phase may still be clearing from its last turn, and then take another.
  if other < caller and phase.ring == called.ring and phase.group == called.group {
    return turn + clearing
  }

  turn
}

fn longest_green(phase: Phase, tick: Duration) -> Duration {
  crosswalk = phase.crosswalk else return phase.max_green + tick
  max(phase.max_green + tick, crosswalk.walk + tick + crosswalk.crossing + tick)
}
