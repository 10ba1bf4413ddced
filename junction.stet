// Decides which lights are green at an intersection. The caller owns the lamps, the detectors and
// the clock.

import ./phase_state { Reading }
import ./plan { Plan, Refusal }
import ./rings { Rings }
import ./signal { Reason, Signal }

// Why a tick was refused. A refused tick changes nothing.
pub type BadTick = time_went_back | wrong_reading_count | button_without_crosswalk

pub type Controller { rings: Rings }

// Starts with every signal red, or explains why the plan can't be run.
export fn Controller.new(plan: Plan, now: Moment) -> Controller fails Refusal {
  plan.check()
  Controller { rings: Rings.new(plan, now) }
}

// Takes a reading for each phase, and returns a signal for each, both in the plan's order.
export fn Controller.tick(edit self, now: Moment, readings: [Reading]) -> List<Signal>
    fails BadTick {
  if now < @rings.now { fail :time_went_back }
  if readings.size != @rings.plan.phases.size { fail :wrong_reading_count }
  if any index, phase in @rings.plan.phases {
    readings[index].is_pressed and phase.crosswalk is none
  } {
    fail :button_without_crosswalk
  }

  @rings.step(now, readings)
  @rings.states.map(state => state.signal)
}

// Returns a few words for a timeline.
export fn describe(reason: Reason) -> Str { reason.words }
