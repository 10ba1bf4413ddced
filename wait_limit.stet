// Works out from a plan how long a call can have to wait.

import ./plan { Phase, Plan }

// At worst every phase waits for its minimum red and takes one whole turn first, with the two rings
// never overlapping. A phase that's skipped then waits for one more such round.
pub fn longest_wait(plan: Plan, caller: Size) -> Duration {
  proved require plan.is_valid() and caller < plan.phases.size
  claim result.micros() == min(wait_bound(plan, caller), most_micros)

  var total = 0s
  for other in 0..plan.phases.size {
    invariant total >= 0s

    total += longest_delay(plan, other, caller)
  }

  if plan.phases[caller].skip_within > 0s { total + total } else { total }
}

// Returns how long one phase can delay a call. Any timer may run out just after a tick, so each
// counts for one tick more.
fn longest_delay(plan: Plan, other: Size, caller: Size) -> Duration {
  proved require plan.is_valid() and other < plan.phases.size and caller < plan.phases.size
  claim result >= 0s and result.micros() == min(delay_bound(plan, other, caller), most_micros)

  (phase, called, tick) = (plan.phases[other], plan.phases[caller], plan.tick)
  clearing = phase.yellow + tick + phase.red_clearance + tick
  turn = longest_red_wait(phase, tick)
    + longest_green(phase, tick)
    + phase.tram_extension
    + tick
    + clearing

  // A button may be pressed just as the crosswalk's own signal starts to flash.
  if other == caller and phase.crosswalk is some(crosswalk) {
    return turn + crosswalk.crossing + tick
  }

  // An earlier phase may still be clearing from its last turn, and then take another.
  if other < caller and phase.ring == called.ring and phase.group == called.group {
    return turn + clearing
  }

  turn
}

// A ring only waits for the part of a minimum red that's left after the red clearance.
fn longest_red_wait(phase: Phase, tick: Duration) -> Duration {
  if phase.min_red > phase.red_clearance {
    (phase.min_red - phase.red_clearance) + tick
  } else {
    0s
  }
}

fn longest_green(phase: Phase, tick: Duration) -> Duration {
  crosswalk = phase.crosswalk else return phase.max_green + tick
  max(phase.max_green + tick, crosswalk.walk + tick + crosswalk.crossing + tick)
}

// The rest says the same for proofs, in exact microseconds. A Duration stops at this many, which no
// two Moments are further apart than.
pub const most_micros = 1 << 60

pub spec fn wait_bound(plan: Plan, caller: Size) -> Int {
  round = round_bound(plan, caller)
  if plan.phases.get(caller) is some(phase) and phase.skip_within > 0s { 2 * round } else { round }
}

// How long it can take a ring to come round to a call.
pub spec fn round_bound(plan: Plan, caller: Size) -> Int {
  range_list(0, plan.phases.size).sum(other => delay_bound(plan, other, caller))
}

pub spec fn delay_bound(plan: Plan, other: Int, caller: Size) -> Int {
  phase = plan.phases.get(other) else return 0
  called = plan.phases.get(caller) else return 0
  is_earlier = other < caller and phase.ring == called.ring and phase.group == called.group
  red_wait_time(phase, plan.tick)
    + turn_time(phase, plan.tick)
    + (if other == caller and phase.crosswalk is some(crosswalk) {
      timer(crosswalk.crossing, plan.tick)
    } else {
      0
    })
    + (if is_earlier { clearing_time(phase, plan.tick) } else { 0 })
}

pub spec fn red_wait_time(phase: Phase, tick: Duration) -> Int {
  if phase.min_red <= phase.red_clearance { return 0 }
  timer(phase.min_red, tick) - phase.red_clearance.micros()
}

pub spec fn turn_time(phase: Phase, tick: Duration) -> Int {
  walking = if phase.crosswalk is some(crosswalk) {
    timer(crosswalk.walk, tick) + timer(crosswalk.crossing, tick)
  } else {
    0
  }

  max(timer(phase.max_green, tick), walking)
    + timer(phase.tram_extension, tick)
    + clearing_time(phase, tick)
}

pub spec fn clearing_time(phase: Phase, tick: Duration) -> Int {
  timer(phase.yellow, tick) + timer(phase.red_clearance, tick)
}

pub spec fn timer(length: Duration, tick: Duration) -> Int { length.micros() + tick.micros() }
