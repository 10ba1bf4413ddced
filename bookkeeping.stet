// Some claims need to know about earlier ticks, and read that from a phase's state. These terms say
// what such a field has to hold, from the inputs and the signals alone. They call none of the code.

import ./detector { Detector }
import ./phase_state { PhaseState, Reading }
import ./plan { Phase, Plan, Ring }
import ./rules { is_green_or_called, is_walk_or_called }

pub spec fn knows_nothing(state: PhaseState, now: Moment) -> Bool {
  idle = Detector { is_on: false, changed_at: now }
  (state.detector, state.button) == (idle, idle)
    and state.last_vehicle is none
    and state.signal.call is none
    and not state.lost_last_turn
    and state.yellow_ended is none
}

// There's traffic from a detection until the passage time is over. A detector or a button has
// failed exactly when its reading has stayed the same for as long as the plan says.
pub spec fn reads_detectors(
  before: PhaseState,
  after: PhaseState,
  reading: Reading,
  phase: Phase,
  stuck_after: Duration,
  now: Moment,
) -> Bool {
  unchanged_for = now - after.detector.changed_at
  is_stuck = reading.is_occupied and unchanged_for >= stuck_after
  is_silent =
    not reading.is_occupied and phase.silent_after is some(limit) and unchanged_for >= limit

  after.last_vehicle == (if reading.is_occupied { now } else { before.last_vehicle })
    and after.has_traffic
      == (reading.is_occupied or (after.last_vehicle is some(seen) and now - seen < phase.passage))
    and dates_change(before.detector, after.detector, reading.is_occupied, now)
    and dates_change(before.button, after.button, reading.is_pressed, now)
    and (after.signal.detector is :stuck_on) == is_stuck
    and (after.signal.detector is :silent) == is_silent
    and after.signal.is_button_stuck
      == (reading.is_pressed and now - after.button.changed_at >= stuck_after)
}

spec fn dates_change(before: Detector, after: Detector, is_on: Bool, now: Moment) -> Bool {
  after.is_on == is_on
    and after.changed_at == if is_on == before.is_on { before.changed_at } else { now }
}

pub spec fn needs_green(state: PhaseState, phase: Phase) -> Bool {
  state.has_traffic
    or state.trams.is_calling
    or state.signal.detector is not :working
    or phase.is_on_recall
}

spec fn asks_for_walk(state: PhaseState) -> Bool {
  state.signal.call is some(call) and call.wants_walk
}

// A call or a green is only for a phase that needs one or a press. A walk is only for a press, and
// doesn't call for another.
pub spec fn invents_nobody(
  before: PhaseState,
  after: PhaseState,
  is_pressed: Bool,
  phase: Phase,
) -> Bool {
  is_pressed
    or ((is_walk_or_called(before.signal) or not is_walk_or_called(after.signal))
      and (asks_for_walk(before) or not asks_for_walk(after))
      and (needs_green(after, phase)
        or is_green_or_called(before.signal)
        or not is_green_or_called(after.signal))
      and (needs_green(after, phase)
        or before.signal.call is not none
        or after.signal.call is none))
}

// Whether anybody has a call that can't be served until this green ends.
pub spec fn is_awaited(plan: Plan, states: [PhaseState], green: Size) -> Bool {
  require states.size == plan.phases.size, green < states.size

  any index, phase in plan.phases {
    index != green
      and states[index].signal.call is not none
      and (phase.ring == plan.phases[green].ring or phase.group != plan.phases[green].group)
  }
}

// The maximum green counts from the first tick at which the green is awaited.
pub spec fn dates_wait(
  plan: Plan,
  before: [PhaseState],
  after: [PhaseState],
  index: Size,
  now: Moment,
) -> Bool {
  require before.size == after.size == plan.phases.size, index < after.size

  state = after[index]
  if state.signal.light is not :green { return state.opposed_since is none }
  if before[index].opposed_since is some(since) { return state.opposed_since == since }

  state.opposed_since == if is_awaited(plan, after, index) { now } else { none }
}

// The time from a tick that showed a hold to the next is taken from the extension, and no other is.
pub spec fn extension_used(before: PhaseState, elapsed: Duration) -> Duration {
  if before.signal.hold is none { before.held_for } else { before.held_for + elapsed }
}

pub spec fn counts_holds(before: PhaseState, after: PhaseState, elapsed: Duration) -> Bool {
  after.held_for == if after.signal.light is :green { extension_used(before, elapsed) } else { 0s }
}

pub spec fn dates_yellow(before: PhaseState, after: PhaseState, now: Moment) -> Bool {
  has_ended = before.signal.light is :yellow and after.signal.light is not :yellow
  after.yellow_ended == if has_ended { now } else { before.yellow_ended }
}

// The phase that each ring started last, in this visit to the group. The lamps don't show that
// while a ring is waiting for a minimum red.
pub type Latest = [Size?; 2]

pub spec fn is_passed(latest: Latest, ring: Ring, index: Int) -> Bool {
  latest[Int(ring)] is some(last) and index <= last
}

pub spec fn turns_green(before: PhaseState, after: PhaseState) -> Bool {
  before.signal.light is not :green and after.signal.light is :green
}

// A ring's place moves to each phase that turns green. It's only forgotten once all have cleared.
pub spec fn follows_rings(
  plan: Plan,
  before: [PhaseState],
  after: [PhaseState],
  was_latest: Latest,
  latest: Latest,
) -> Bool {
  require before.size == after.size == plan.phases.size

  has_cleared = every index, state in after {
    state.signal.light is :red or turns_green(before[index], state)
  }

  every ring: Ring {
    spec place = latest[Int(ring)]
    every index, phase in plan.phases {
      if phase.ring == ring and after[index].signal.light is not :red { place == index }
    }
      and (place == was_latest[Int(ring)]
        or if place is some(index) {
          index < after.size and turns_green(before[index], after[index])
        } else {
          has_cleared
        })
  }
}
