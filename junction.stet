// Decides which lights are green at an intersection. The caller owns the lamps, the detectors and
// the clock.

import ./phase_state { Reading }
import ./plan { Plan, Refusal }
import ./rings { Rings }
import ./signal { Reason, Signal }
import ./trams { Tram }
import ./wait_limit

// Why a tick was refused. A refused tick changes nothing.
pub type BadTick =
  | time_went_back
  | wrong_reading_count
  | button_without_crosswalk
  | unknown_tram_phase
  | negative_arrival

pub type Controller { rings: Rings }

// Starts with every signal red, or explains why the plan can't be run.
export fn Controller.new(plan: Plan, now: Moment) -> Controller fails Refusal {
  claim succeeds == plan.is_valid()

  plan.check()
  Controller { rings: Rings.new(plan, now) }
}

// Takes a reading for each phase, and returns a signal for each, both in the plan's order.
export fn Controller.tick(
  edit self,
  now: Moment,
  readings: [Reading],
  trams: [Tram],
) -> List<Signal> fails BadTick {
  if @mistake_in(now, readings, trams) is some(mistake) { fail mistake }

  @rings.step(now, readings, trams)
  @rings.states.map(state => state.signal)
}

fn Controller.mistake_in(self, now: Moment, readings: [Reading], trams: [Tram]) -> BadTick? {
  phases = @rings.plan.phases
  if now < @rings.now { return :time_went_back }
  if readings.size != phases.size { return :wrong_reading_count }

  for index, reading in readings {
    if reading.is_pressed and phases[index].crosswalk is none { return :button_without_crosswalk }
  }

  for tram in trams {
    if not 0 <= tram.phase < phases.size { return :unknown_tram_phase }
    if tram.arrives_in < 0s { return :negative_arrival }
  }

  none
}

// Returns the longest that a call on this phase can wait, whatever the trams and the detectors do,
// as long as no tick is late. It's none if there's no such phase.
export fn Controller.longest_wait(self, phase: Int) -> Duration? {
  if not 0 <= phase < @rings.plan.phases.size { return none }

  wait_limit.longest_wait(@rings.plan, phase)
}

// Returns a few words for a timeline.
export fn describe(reason: Reason) -> Str { reason.words }
