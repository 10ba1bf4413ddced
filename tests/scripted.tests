// Runs a plan on inputs that a test lists, and sums up the signals as text.

import ../junction { Controller }
import ../phase_state { Reading }
import ../plan { Plan }
import ../signal { Reason, Signal }
import ../trams { Tram }

// Cars and a press hold a phase, and the first and last seconds that they're detected.
pub type Input = cars(Int, Int, Int) | press(Int, Int, Int) | trip(Trip)

pub data Trip { phase: Int, from: Int, until: Int, arrives: Int, first_says: Int }

// A tram that's reported from one second until it arrives, or `until` another. Its time counts on
// down past 0. If it `first_says` an earlier arrival, it's late from its second report on.
pub fn tram(
  phase: Int,
  from: Int,
  arrives: Int,
  until: Int? = none,
  first_says: Int? = none,
) -> Input {
  :trip(Trip {
    phase,
    from,
    until: until else arrives,
    arrives,
    first_says: first_says else arrives,
  })
}

pub fn at(second: Int) -> Moment { Moment.epoch() + 1s * second }

pub fn read_detectors(inputs: [Input], phase: Int, second: Int) -> Reading {
  Reading {
    is_occupied: inputs.any(
      input => input is :cars(on, from, to) and on == phase and from <= second <= to
    ),
    is_pressed: inputs.any(
      input => input is :press(on, from, to) and on == phase and from <= second <= to
    ),
  }
}

// A tram's id is its index among the inputs.
fn report_trams(inputs: [Input], second: Int) -> List<Tram> {
  var trams = List<Tram>()
  for id, input in inputs {
    :trip(trip) = input else continue
    if not trip.from <= second <= trip.until { continue }

    arrival = if second == trip.from { trip.first_says } else { trip.arrives }
    trams.push(Tram { id, phase: trip.phase, arrives_in: 1s * (arrival - second) })
  }

  trams
}

// Ticks once a second, unless that tick is missed, and returns the signals at each second.
pub fn run(plan: Plan, inputs: [Input], seconds: Int, missed: Int? = none) -> List<List<Signal>> {
  var controller = Controller.new(plan, at(0)), history = List<List<Signal>>()
  for second in 0..=seconds {
    if second == missed {
      history.push(history[second - 1])
      continue
    }

    readings = List.filled_by(plan.phases.size, phase => read_detectors(inputs, phase, second))
    history.push(controller.tick(at(second), readings, report_trams(inputs, second)))
  }

  history
}

// Lists a phase's greens as "START-END WHY_STARTED/WHY_ENDED".
pub fn greens(history: [List<Signal>], phase: Int) -> Text {
  var found = List<Text>(), start = 0, why = Reason.start_up
  for second, signals in history {
    signal = signals[phase]
    if signal.light_since != at(second) { continue }
    if signal.light is :green { (start, why) = (second, signal.light_reason) }
    if signal.light is :yellow { found.push("{start}-{second} {why}/{signal.light_reason}") }
  }

  if history[history.size - 1][phase].light is :green { found.push("{start}- {why}") }
  found.join(", ")
}

// Lists the changes of a phase's walk signal.
pub fn walks(history: [List<Signal>], phase: Int) -> Text {
  var found = List<Text>()
  for second, signals in history {
    signal = signals[phase]
    if signal.walk_since == at(second) and signal.walk_reason is not :start_up {
      found.push("{second} {signal.walk}")
    }
  }

  found.join(", ")
}

// Lists the spells in which a phase's signal says that it was skipped, by first and last second.
pub fn skips(history: [List<Signal>], phase: Int) -> Text {
  var found = List<Text>(), start: Int? = none
  for second, signals in history {
    if signals[phase].is_skipped {
      start = start else second
    } else if start.take() is some(first) {
      found.push("{first}-{second - 1}")
    }
  }

  if start is some(first) { found.push("{first}-") }
  found.join(", ")
}

pub fn skips_nothing(history: [List<Signal>]) -> Bool {
  history.all(signals => signals.all(signal => not signal.is_skipped))
}
