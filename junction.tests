import ./samples {
  crossroads, turn, east, west, north, south, two_streets, avenue, lane, four_phases, left_turn,
  main_line, side_road, cross_road,
}
import ./signal { Call, Hold }

// Cars and a press hold a phase, and the first and last seconds that they're detected.
type Input = cars(Int, Int, Int) | press(Int, Int, Int) | trip(Trip)

data Trip { phase: Int, from: Int, until: Int, arrives: Int, first_says: Int }

// A tram that's reported from one second until it arrives, or `until` another. Its time counts on
// down past 0. If it `first_says` an earlier arrival, it's late from its second report on.
fn tram(phase: Int, from: Int, arrives: Int, until: Int? = none, first_says: Int? = none) -> Input {
  :trip(Trip {
    phase,
    from,
    until: until else arrives,
    arrives,
    first_says: first_says else arrives,
  })
}

fn at(second: Int) -> Moment { Moment.epoch() + 1s * second }

fn read_detectors(inputs: [Input], phase: Int, second: Int) -> Reading {
  Reading {
    is_occupied: inputs.any(
      input => input is :cars(on, from, to) and on == phase and from <= second <= to
    ),
    is_pressed: inputs.any(
      input => input is :press(on, from, to) and on == phase and from <= second <= to
    ),
  }
}

// A tram's id is its index among the inputs.
fn report_trams(inputs: [Input], second: Int) -> List<Tram> {
  var trams = List<Tram>()
  for id, input in inputs {
    :trip(trip) = input else continue
    if not trip.from <= second <= trip.until { continue }

    arrival = if second == trip.from { trip.first_says } else { trip.arrives }
    trams.push(Tram { id, phase: trip.phase, arrives_in: 1s * (arrival - second) })
  }

  trams
}

// Ticks once a second, unless that tick is missed, and returns the signals at each second.
fn run(plan: Plan, inputs: [Input], seconds: Int, missed: Int? = none) -> List<List<Signal>> {
  var controller = Controller.new(plan, at(0)), history = List<List<Signal>>()
  for second in 0..=seconds {
    if second == missed {
      history.push(history[second - 1])
      continue
    }

    readings = List.filled_by(plan.phases.size, phase => read_detectors(inputs, phase, second))
    history.push(controller.tick(at(second), readings, report_trams(inputs, second)))
  }

  history
}

// Lists a phase's greens as "START-END WHY_STARTED/WHY_ENDED".
fn greens(history: [List<Signal>], phase: Int) -> Text {
  var found = List<Text>(), start = 0, why = Reason.start_up
  for second, signals in history {
    signal = signals[phase]
    if signal.light_since != at(second) { continue }
    if signal.light is :green { (start, why) = (second, signal.light_reason) }
    if signal.light is :yellow { found.push("{start}-{second} {why}/{signal.light_reason}") }
  }

  if history[history.size - 1][phase].light is :green { found.push("{start}- {why}") }
  found.join(", ")
}

// Lists the changes of a phase's walk signal.
fn walks(history: [List<Signal>], phase: Int) -> Text {
  var found = List<Text>()
  for second, signals in history {
    signal = signals[phase]
    if signal.walk_since == at(second) and signal.walk_reason is not :start_up {
      found.push("{second} {signal.walk}")
    }
  }

  found.join(", ")
}

test "a green rests until somebody else is waiting" {
  history = run(crossroads(), [:cars(east, 3, 3)], 100)
  expect greens(history, east) == "3- vehicle"
  expect [turn, west, north, south].all(phase => greens(history, phase) == "")
}

test "a green lasts its minimum, and clears before the next one" {
  history = run(crossroads(), [:cars(east, 0, 0), :cars(north, 1, 1)], 30)
  expect greens(history, east) == "0-5 vehicle/gap_out"
  expect [7, 8, 9, 10].map(second => history[second][east].light)
    == [:yellow, :red_clearance, :red_clearance, :red]
  expect greens(history, north) == "10- vehicle"
}

test "traffic keeps a green until there's a gap" {
  history = run(crossroads(), [:cars(east, 0, 10), :cars(north, 1, 1)], 30)
  expect greens(history, east) == "0-12 vehicle/gap_out"
}

test "the maximum counts from the first wait, and a vehicle caught by the yellow is called back" {
  history = run(crossroads(), [:cars(east, 0, 49), :cars(north, 30, 30)], 80)
  expect greens(history, east) == "0-50 vehicle/max_out, 65- vehicle"
}

test "the rings move separately within a group, and cross the barrier together" {
  inputs: List<Input> = [
    :cars(turn, 0, 0),
    :cars(east, 0, 0),
    :cars(west, 0, 0),
    :cars(south, 0, 0),
  ]
  history = run(crossroads(), inputs, 30)
  expect greens(history, turn) == "0-5 vehicle/gap_out"
  expect greens(history, east) == "10-15 vehicle/gap_out"
  expect greens(history, west) == "0-15 vehicle/gap_out"
  expect greens(history, south) == "20- vehicle"
}

test "a ring goes back to an earlier phase without stopping the other ring" {
  history = run(crossroads(), [:cars(east, 0, 0), :cars(west, 0, 0), :cars(turn, 10, 10)], 30)
  expect greens(history, turn) == "15- vehicle"
  expect greens(history, west) == "0- vehicle"
}

test "a ring doesn't go back while another group is waiting" {
  history = run(crossroads(), [:cars(east, 0, 0), :cars(turn, 1, 1), :cars(north, 2, 2)], 30)
  expect greens(history, north) == "10-15 vehicle/gap_out"
  expect greens(history, turn) == "20- vehicle"
}

test "a call that comes after the rings have set off for the barrier waits for the next visit" {
  history = run(crossroads(), [:cars(east, 0, 0), :cars(north, 1, 1), :cars(west, 6, 6)], 30)
  expect greens(history, west) == "20- vehicle"
}

test "groups run in rising order, whatever order they're listed in" {
  var plan = crossroads()
  plan.phases[turn].group = 9
  history = run(plan, [:cars(north, 0, 0), :cars(east, 1, 1), :cars(turn, 2, 2)], 30)
  expect greens(history, turn) == "10-15 vehicle/gap_out"
  expect greens(history, east) == "20- vehicle"
}

test "a phase on recall comes back with nobody detected" {
  var plan = crossroads()
  plan.phases[east].is_on_recall = true
  expect greens(run(plan, [:cars(north, 8, 8)], 30), east) == "0-8 recall/gap_out, 23- recall"
}

test "a late tick doesn't skip the red clearance" {
  var controller = Controller.new(crossroads(), at(0))
  readings =
    List.filled_by(5, phase => read_detectors([:cars(east, 0, 0), :cars(north, 0, 0)], phase, 0))
  lights =
    [0, 1000, 2000, 3000].map(second => controller.tick(at(second), readings, [])[east].light)
  expect lights == [:green, :yellow, :red_clearance, :red]
}

test "a bad tick is refused" {
  var controller = Controller.new(crossroads(), at(5))
  readings = List.filled_by(5, phase => read_detectors([], phase, 0))
  expect controller.tick(at(4), readings, []) fails :time_went_back
  expect controller.tick(at(5), readings[..4], []) fails :wrong_reading_count

  pressed = List.filled_by(5, phase => read_detectors([:press(turn, 0, 0)], phase, 0))
  expect controller.tick(at(5), pressed, []) fails :button_without_crosswalk

  one_tram = Tram { id: 1, phase: east, arrives_in: 0s }
  expect controller.tick(at(5), readings, [
    Tram { ..one_tram, phase: each(-1, 5) },
  ]) fails :unknown_tram_phase
}

test "a tram on an unknown phase is refused even if it's late, and that changes nothing" {
  var controller = Controller.new(two_streets(), at(0))
  var twin = copy controller
  busy = List.filled(2, Reading { is_occupied: true, is_pressed: false })
  expect controller.tick(at(9), busy, [
    Tram { id: 1, phase: 2, arrives_in: -1s },
  ]) fails :unknown_tram_phase

  quiet = List.filled(2, Reading { is_occupied: false, is_pressed: false })
  expect controller.tick(at(1), quiet, []) == twin.tick(at(1), quiet, [])
}

test "a tram whose arrival time has gone negative still gets its green" {
  history =
    run(two_streets(), [:cars(lane, 0, 25), tram(avenue, from: 2, arrives: 8, until: 10)], 25)
  expect greens(history, lane) == "0-5 vehicle/cut_for_tram, 20- vehicle"
  expect greens(history, avenue) == "10-15 tram/gap_out"

  var controller = Controller.new(two_streets(), at(0))
  for second, signals in history {
    readings = List.filled_by(2, phase => read_detectors([:cars(lane, 0, 25)], phase, second))
    one_tram = Tram { id: 1, phase: avenue, arrives_in: 1s * max(8 - second, 0) }
    trams: List<Tram> = if 2 <= second <= 10 { [one_tram] } else { [] }
    expect controller.tick(at(second), readings, trams) == signals
  }
}

test "a walk and its crossing time outlast the maximum green" {
  history = run(crossroads(), [:press(north, 0, 0), :cars(east, 1, 1)], 40)
  expect walks(history, north) == "0 walk, 7 flashing, 25 dont_walk"
  expect greens(history, north) == "0-25 button/gap_out"
  expect greens(history, east) == "30- vehicle"
}

test "a green for vehicles alone gives no walk, and a press while it's opposed waits for the next" {
  history = run(crossroads(), [:cars(east, 0, 0), :cars(north, 0, 0), :press(east, 2, 2)], 25)
  expect walks(history, east) == "20 walk"
}

test "a resting green gives a walk at once, and another once the crossing is over" {
  history = run(crossroads(), [:cars(east, 0, 0), :press(east, 10, 10), :press(east, 17, 17)], 40)
  expect walks(history, east) == "10 walk, 17 flashing, 35 walk"
}

test "a press during the walk asks for nothing more" {
  expect walks(run(crossroads(), [:press(east, 0, 6)], 60), east)
    == "0 walk, 7 flashing, 25 dont_walk"
}

test "a press joins a vehicle's call" {
  history = run(crossroads(), [:cars(east, 0, 0), :cars(north, 1, 1), :press(north, 3, 3)], 12)
  expect history[3][north].call == Call { since: at(1), reason: :vehicle, wants_walk: true }
  expect walks(history, north) == "10 walk"
}

test "a tram asks for its green once it's within the lead" {
  expect greens(run(crossroads(), [tram(east, from: 0, arrives: 40)], 40), east) == "25- tram"
}

// In the next tests, the green would end at 5, so a hold runs out at 15.

test "a green is held for a tram that can reach it, until the tram has passed" {
  history = run(crossroads(), [tram(east, from: 0, arrives: 12), :cars(north, 1, 1)], 20)
  expect history[4][east].hold is none
  expect history[5][east].hold == Hold { tram: 0, until: at(15) }
  expect greens(history, east) == "0-13 tram/gap_out"
}

test "a green that's held past its maximum still ends for that reason" {
  inputs: List<Input> = [
    :cars(side_road, 0, 41),
    :cars(main_line, 1, 1),
    tram(side_road, from: 20, arrives: 35),
  ]
  history = run(four_phases(), inputs, 41)
  expect history[30][side_road].hold is none
  expect history[31][side_road].hold == Hold { tram: 2, until: at(41) }
  expect greens(history, side_road) == "0-36 vehicle/max_out"
  expect describe(history[36][side_road].light_reason) == "maximum green reached"
  expect greens(history, main_line) == "41- vehicle"
}

test "a green isn't held at all for a tram that would only arrive as it ends" {
  history = run(crossroads(), [tram(east, from: 0, arrives: 15), :cars(north, 1, 1)], 9)
  expect greens(history, east) == "0-5 tram/gap_out"
}

test "a hold is dropped as soon as the tram falls behind" {
  history = run(
    crossroads(),
    [tram(east, from: 0, arrives: 7), tram(east, from: 8, arrives: 30), :cars(north, 1, 1)],
    12,
  )
  expect greens(history, east) == "0-8 tram/gap_out"
}

test "a string of trams shares one extension" {
  var inputs: List<Input> = [:cars(north, 1, 1)]
  for second in 0..60 by 2 { inputs.push(tram(east, from: second, arrives: second + 2)) }
  expect greens(run(crossroads(), inputs, 20), north) == "20- vehicle"
}

test "the other ring stays green beside a held one" {
  history =
    run(crossroads(), [tram(east, from: 0, arrives: 12), :cars(west, 0, 0), :cars(north, 1, 1)], 20)
  expect greens(history, west) == "0-13 vehicle/gap_out"
}

test "time spent waiting for the other ring isn't taken from the extension" {
  history = run(
    crossroads(),
    [:cars(east, 0, 0), :cars(west, 0, 15), :cars(north, 1, 1), tram(east, from: 2, arrives: 26)],
    30,
  )
  expect greens(history, east) == "0-27 vehicle/gap_out"
}

// In the next tests east turns green at 0 and west at 3, so both are ready for the barrier at 8.
// East is held from then, for a tram that has passed by 13.
fn beside_a_hold(inputs: [Input]) -> List<List<Signal>> {
  run(
    crossroads(),
    [tram(east, from: 0, arrives: 12), :cars(north, 1, 1), :cars(west, 3, 3)] + inputs,
    40,
  )
}

test "time spent beside the other ring's hold isn't taken from the extension" {
  history = run(
    crossroads(),
    [tram(east, from: 0, arrives: 12), :cars(north, 1, 1), tram(west, from: 3, arrives: 18)],
    40,
  )
  expect greens(history, east) == "0-19 tram/gap_out"
  expect greens(history, west) == "3-19 tram/gap_out"
  expect history[12][west].hold is none
  expect history[13][west].hold == Hold { tram: 2, until: at(23) }
}

test "a green that has waited beside a hold gets one whole extension, and no more" {
  arrival = each(13..=25)
  history = beside_a_hold([tram(west, from: 4, arrives: arrival)])
  end = if arrival < 23 { arrival + 1 } else { 13 }
  expect greens(history, east) == "0-{end} tram/gap_out"
}

test "with a tram on each ring, the greens end as soon as neither can be reached" {
  // Both greens would end at 5. A tram that misses that extension may catch one that follows it.
  (on_east, on_west) = (each(0..=15), each(0..=27))
  (first, second) = (min(on_east, on_west), max(on_east, on_west))
  free_at = if 5 <= first < 15 { first + 1 } else { 5 }
  end = if free_at <= second < free_at + 10 { second + 1 } else { free_at }

  inputs: List<Input> = [
    :cars(east, 0, 0),
    :cars(west, 0, 0),
    :cars(north, 1, 1),
    tram(east, from: 0, arrives: on_east),
    tram(west, from: 0, arrives: on_west),
  ]
  history = run(crossroads(), inputs, end)
  expect [east, west].all(phase => history[end - 1][phase].light is :green)
  expect [east, west].all(phase => history[end][phase].light is :yellow)
}

test "two holds that start together run together" {
  history = beside_a_hold([tram(west, from: 4, arrives: 17), tram(west, from: 4, arrives: 20)])
  expect [east, west].map(phase => history[8][phase].hold?.until) == [at(18), at(18)]
  expect greens(history, east) == "0-18 tram/gap_out"
}

test "what's left of an extension is kept while the other ring is held" {
  // East has used 5 of its 10 seconds when west's tram has passed, at 19.
  history = beside_a_hold([
    tram(west, from: 4, arrives: 18),
    tram(east, from: 10, arrives: 23),
    tram(east, from: 10, arrives: 24),
  ])
  expect history[18][east].hold is none
  expect history[19][east].hold == Hold { tram: 4, until: at(24) }
  expect greens(history, west) == "3-24 vehicle/gap_out"
}

test "what's left of an extension is kept while the other ring runs one more phase" {
  // West is held from 5, until east is called at 7. That runs from 12 to 17.
  inputs: List<Input> = [
    :cars(turn, 0, 0),
    tram(west, from: 0, arrives: 9),
    :cars(north, 1, 1),
    :cars(east, 7, 7),
    tram(west, from: 10, arrives: 24),
  ]
  history = run(crossroads(), inputs, 30)
  expect history[6][west].hold == Hold { tram: 1, until: at(15) }
  expect history[7][west].hold is none
  expect history[17][west].hold == Hold { tram: 4, until: at(25) }
  expect greens(history, west) == "0-25 tram/gap_out"
}

// Side and cross would end at a gap at 5, and side is held until 13. Returns what their yellows
// say.
fn yellows_after_a_hold(later_cars: [Input]) -> List<Str> {
  inputs: List<Input> = [
    :cars(side_road, 0, 0),
    :cars(cross_road, 0, 0),
    :cars(main_line, 1, 1),
    tram(side_road, from: 0, arrives: 12),
  ]
  history = run(four_phases(), inputs + later_cars, 13)
  signals = [side_road, cross_road].map(phase => history[13][phase])
  expect signals.all(signal => signal.light is :yellow and signal.light_since == at(13))
  signals.map(signal => describe(signal.light_reason))
}

test "a yellow after a hold only says that there's no more traffic if that's still so" {
  (gap, hold) = ("no more traffic", "the hold for a tram is over")
  expect yellows_after_a_hold([]) == [gap, gap]
  expect yellows_after_a_hold([:cars(side_road, 8, 13)]) == [hold, gap]
  expect yellows_after_a_hold([:cars(cross_road, 8, 13)]) == [gap, hold]
  expect yellows_after_a_hold([:cars(side_road, 11, 11)]) == [gap, gap]
  expect yellows_after_a_hold([:cars(side_road, 12, 12)]) == [hold, gap]
}

test "a tram cuts other greens short, but not below their minimum, and skips nobody" {
  history = run(
    crossroads(),
    [:cars(north, 0, 30), :cars(turn, 1, 30), tram(east, from: 1, arrives: 16)],
    30,
  )
  expect greens(history, north) == "0-5 vehicle/cut_for_tram, 30- vehicle"
  expect greens(history, turn) == "10-15 vehicle/cut_for_tram"
  expect greens(history, east) == "20-25 tram/gap_out"
}

// In the next tests, the lane is busy, and a tram is announced at 6 for 36.
fn announce_early(plan: Plan, last_car: Int) -> List<List<Signal>> {
  run(plan, [:cars(lane, 0, last_car), tram(avenue, from: 6, arrives: 36)], 40)
}

test "a cut is put off until the tram's green can last until it arrives" {
  history = announce_early(two_streets(), 40)
  expect history[5][avenue].call is none
  expect history[6][avenue].call == Call { since: at(6), reason: :tram }
  expect greens(history, lane) == "0-17 vehicle/cut_for_tram"
  expect greens(history, avenue) == "22-37 tram/gap_out"
  expect history[26][avenue].hold is none
  expect history[27][avenue].hold == Hold { tram: 1, until: at(37) }
}

test "with no extension, a cut waits until the tram can arrive in its minimum green" {
  var plan = two_streets()
  plan.phases[avenue].tram_extension = 0s
  history = announce_early(plan, 40)
  expect greens(history, lane) == "0-27 vehicle/cut_for_tram"
  expect greens(history, avenue) == "32-37 tram/gap_out"
  expect history.all(signals => signals[avenue].hold is none)
}

test "with a short lead, the cut comes as soon as the tram is within it" {
  history = announce_early(Plan { ..two_streets(), tram_lead: 12s }, 40)
  expect greens(history, lane) == "0-24 vehicle/cut_for_tram"
  expect greens(history, avenue) == "29-37 tram/gap_out"
}

test "a green can still end at a gap while its cut is put off" {
  history = announce_early(two_streets(), 9)
  expect greens(history, lane) == "0-11 vehicle/gap_out"
  expect greens(history, avenue) == "16- tram"
}

test "one tram that's near enough is enough for a cut" {
  (first, second) = each((30, 36), (36, 30))
  inputs: List<Input> = [
    :cars(lane, 0, 40),
    tram(avenue, from: 6, arrives: first),
    tram(avenue, from: 6, arrives: second),
  ]
  expect greens(run(two_streets(), inputs, 15), lane) == "0-11 vehicle/cut_for_tram"
}

test "each green in a tram's way is judged by its own clearance" {
  // The slow one may be cut from 8 and the quick one from 11, and they cross the barrier together.
  var plan = Plan { ..crossroads(), tram_lead: 40s }
  (slow, quick) = each((south, north), (north, south))
  plan.phases[slow].yellow = 6s
  inputs: List<Input> = [:cars(slow, 0, 40), tram(east, from: 1, arrives: 30)]
  expect greens(run(plan, inputs + [:cars(quick, 0, 0)], 15), slow) == "0-8 vehicle/cut_for_tram"
  expect greens(run(plan, inputs + [:cars(quick, 0, 40)], 15), slow) == "0-11 vehicle/cut_for_tram"
}

test "a phase that runs in between doesn't bring a cut forward" {
  plan = Plan { ..crossroads(), tram_lead: 40s }
  history =
    run(plan, [:cars(north, 0, 40), :cars(turn, 1, 40), tram(east, from: 1, arrives: 30)], 26)
  expect greens(history, north) == "0-11 vehicle/cut_for_tram"
  expect greens(history, turn) == "16-21 vehicle/cut_for_tram"
  expect greens(history, east) == "26- tram"
}

test "a tram doesn't cut a walk or a crossing" {
  history = run(
    crossroads(),
    [:press(north, 0, 0), :cars(north, 0, 40), tram(east, from: 1, arrives: 10)],
    40,
  )
  expect walks(history, north) == "0 walk, 7 flashing, 25 dont_walk"
  expect greens(history, east) == "30-35 tram/gap_out"
}

test "a tram doesn't cut a green that can run beside its own" {
  history = run(
    crossroads(),
    [:cars(turn, 0, 0), :cars(west, 0, 40), :cars(north, 0, 0), tram(east, from: 0, arrives: 12)],
    25,
  )
  expect greens(history, west) == "0-20 vehicle/max_out"
}

test "a tram that has to wait for a whole cycle cuts the other ring too" {
  inputs: List<Input> = [
    :cars(east, 0, 0),
    :cars(west, 0, 40),
    :cars(north, 0, 0),
    tram(turn, from: 1, arrives: 15),
  ]
  expect greens(run(crossroads(), inputs, 9), west) == "0-5 vehicle/cut_for_tram"
}

test "of two trams, the one that has the green keeps it, if it's within the extension" {
  (arrival, end) = each((14, 15), (15, 5))
  inputs: List<Input> = [
    :cars(east, 0, 16),
    tram(east, from: 0, arrives: arrival),
    tram(north, from: 1, arrives: 16),
  ]
  history = run(crossroads(), inputs, end + 6)
  expect greens(history, east) == "0-{end} tram/cut_for_tram"
  expect greens(history, north) == "{end + 5}- tram"
}

test "a tram that won't reach its green doesn't keep it from another tram" {
  // With no cut, east would end at a gap at 12 or at its maximum at 21, and could be held 10 more.
  (last_car, arrival) = each((10, 25), (60, 35))
  inputs: List<Input> = [
    :cars(east, 0, last_car),
    tram(east, from: 0, arrives: arrival),
    tram(north, from: 1, arrives: 10),
  ]
  history = run(Plan { ..crossroads(), tram_lead: 40s }, inputs, 10)
  expect greens(history, east) == "0-5 tram/cut_for_tram"
  expect greens(history, north) == "10- tram"
}

test "under a string of trams, a busy side street gets its maximum every other time" {
  var inputs: List<Input> = [:cars(north, 0, 200)]
  for second in 0..200 by 2 { inputs.push(tram(east, from: second, arrives: second + 2)) }
  expect greens(run(crossroads(), inputs, 150), north)
    == "20-25 vehicle/cut_for_tram, 50-70 vehicle/max_out, 94-99 vehicle/cut_for_tram, 124-144 vehicle/max_out"
}

fn quick_to_distrust() -> Plan { Plan { ..crossroads(), stuck_after: 30s } }

test "a detector that's stuck on gets the fallback green, until it clears" {
  history =
    run(quick_to_distrust(), [:cars(north, 0, 60), :cars(east, 1, 1), :cars(east, 40, 40)], 65)
  expect [29, 30, 60, 61].map(second => history[second][north].detector)
    == [:working, :stuck_on, :stuck_on, :working]
  expect greens(history, north)
    == "0-21 vehicle/max_out, 36-48 vehicle/fallback_over, 63- failed_detector"
}

test "a street whose detector has gone silent is served anyway" {
  var plan = crossroads()
  plan.phases[east].is_on_recall = true
  plan.phases[north].silent_after = 60s
  history = run(plan, [:cars(north, 85, 85)], 86)
  expect [59, 60, 85].map(second => history[second][north].detector)
    == [:working, :silent, :working]
  expect greens(history, north) == "65-77 failed_detector/fallback_over"
}

test "a stuck button is reported, and gets a walk in each cycle without stopping the others" {
  history = run(quick_to_distrust(), [:press(north, 0, 100), :cars(east, 1, 1)], 45)
  expect not history[29][north].is_button_stuck and history[30][north].is_button_stuck
  expect walks(history, north) == "0 walk, 7 flashing, 25 dont_walk, 40 walk"
  expect greens(history, east) == "30-35 vehicle/gap_out"
}

test "a tram that never passes loses its priority, but keeps its turn" {
  var plan = quick_to_distrust()
  plan.phases[north].is_on_recall = true
  history = run(plan, [tram(east, from: 0, arrives: 0, until: 100), :cars(north, 21, 45)], 70)
  expect not history[29][east].has_stuck_tram and history[30][east].has_stuck_tram
  expect greens(history, east) == "0-15 tram/gap_out, 30-35 tram/gap_out, 52-57 tram/gap_out"
  expect greens(history, north)
    == "20-25 recall/cut_for_tram, 40-47 vehicle/gap_out, 62-67 recall/gap_out"
}

test "an overdue tram doesn't take priority from the next one" {
  history = run(
    quick_to_distrust(),
    [
      tram(east, from: 0, arrives: 0, until: 100),
      tram(east, from: 35, arrives: 45),
      :cars(north, 40, 40),
    ],
    48,
  )
  expect greens(history, east) == "0-46 tram/gap_out"
}

test "a green isn't held for a tram that will lose its priority before it arrives" {
  // The green would end at 25, and a tram that's 30 seconds late has no priority.
  (arrival, end) = each((29, 30), (30, 25), (33, 25))
  history = run(
    quick_to_distrust(),
    [tram(east, from: 0, arrives: arrival, first_says: 0), :cars(north, 25, 25)],
    35,
  )
  expect greens(history, east) == "0-{end} tram/gap_out"
}

test "a tram's lateness is forgotten once it's gone" {
  var controller = Controller.new(quick_to_distrust(), at(0))
  readings = List.filled_by(5, phase => read_detectors([], phase, 0))
  one_tram = Tram { id: 7, phase: east, arrives_in: 0s }
  _ = controller.tick(at(0), readings, [one_tram])
  _ = controller.tick(at(1), readings, [])
  expect not controller.tick(at(100), readings, [one_tram])[east].has_stuck_tram
}

test "trams with the same id share one lateness, even on different phases" {
  id = each(1, 2)
  var controller = Controller.new(Plan { ..four_phases(), stuck_after: 20s }, at(0))
  readings = List.filled_by(4, phase => read_detectors([], phase, 0))
  for second in 0..=35 {
    trams = [
      Tram { id: 1, phase: main_line, arrives_in: 1s * (10 - second) },
      Tram { id, phase: side_road, arrives_in: 1s * (30 - second) },
    ]

    // Each is reported from 25 seconds before it arrives.
    signals =
      controller.tick(at(second), readings, trams.filter(one => 0s <= one.arrives_in <= 25s))
    expect signals[side_road].has_stuck_tram == (id == 1 and 5 <= second <= 30)
    expect not signals[main_line].has_stuck_tram
  }
}

test "the limit on a wait is about one turn of every phase" {
  controller = Controller.new(crossroads(), at(0))

  // With their ticks, the turn takes 21 + 11 + 7 seconds, and the other four 27 + 11 + 7.
  expect controller.longest_wait(turn) == 219s
  expect controller.longest_wait(north) == 219s + 19s
  expect controller.longest_wait(east) == 219s + 19s + 7s
  expect controller.longest_wait(each(-1, 5)) is none
}

// Lists the spells in which a phase's signal says that it was skipped, by first and last second.
fn skips(history: [List<Signal>], phase: Int) -> Text {
  var found = List<Text>(), start: Int? = none
  for second, signals in history {
    if signals[phase].is_skipped {
      start = start else second
    } else if start.take() is some(first) {
      found.push("{first}-{second - 1}")
    }
  }

  if start is some(first) { found.push("{first}-") }
  found.join(", ")
}

fn skips_nothing(history: [List<Signal>]) -> Bool {
  history.all(signals => signals.all(signal => not signal.is_skipped))
}

// In the next tests, side is busy from 0 and the left turn from 1, and main only has trams.
fn behind_a_turn(plan: Plan, trams: [Input], seconds: Int) -> List<List<Signal>> {
  run(plan, [:cars(side_road, 0, seconds), :cars(left_turn, 1, seconds)] + trams, seconds)
}

test "a phase is skipped for a tram, and keeps its call for its next turn" {
  history = behind_a_turn(four_phases(left: 10s), [tram(main_line, from: 1, arrives: 12)], 55)
  expect greens(history, side_road) == "0-5 vehicle/cut_for_tram, 20-50 vehicle/max_out"
  expect greens(history, main_line) == "10-15 tram/gap_out"
  expect greens(history, left_turn) == "55- vehicle"
  expect skips(history, left_turn) == "10-54"
  expect history[54][left_turn].call == Call { since: at(1), reason: :vehicle }
}

test "a phase with no skip_within is never skipped" {
  history = behind_a_turn(four_phases(), [tram(main_line, from: 1, arrives: 12, until: 20)], 20)
  expect greens(history, left_turn) == "10-15 vehicle/cut_for_tram"
  expect greens(history, main_line) == "20- tram"
  expect skips(history, left_turn) == ""
}

test "a phase is only skipped for a tram that's strictly within its skip_within" {
  near = behind_a_turn(four_phases(left: 10s), [tram(main_line, from: 1, arrives: 19)], 20)
  expect skips(near, left_turn) == "10-"
  expect near[14][main_line].hold is none and near[15][main_line].hold is not none
  expect greens(near, main_line) == "10-20 tram/gap_out"

  far = behind_a_turn(four_phases(left: 10s), [tram(main_line, from: 1, arrives: 20)], 20)
  expect skips(far, left_turn) == ""
  expect greens(far, left_turn) == "10-15 vehicle/cut_for_tram"
  expect greens(far, main_line) == "20- tram"
}

test "the turn after a skip is neither skipped nor cut" {
  trams: List<Input> = [
    tram(main_line, from: 1, arrives: 12),
    tram(main_line, from: 40, arrives: 57, until: 90),
  ]
  history = behind_a_turn(four_phases(left: 10s), trams, 90)
  expect skips(history, left_turn) == "10-54"
  expect greens(history, left_turn) == "55-85 vehicle/max_out"
  expect greens(history, main_line) == "10-15 tram/gap_out, 90- tram"
}

test "a phase that has had its whole turn can be skipped again" {
  trams: List<Input> = [
    tram(main_line, from: 1, arrives: 12),
    tram(main_line, from: 121, arrives: 127),
  ]
  history = behind_a_turn(four_phases(left: 10s), trams, 125)
  expect skips(history, left_turn) == "10-54, 125-"
}

test "a ring skips for a tram that it has to go back for, unless another group is waiting" {
  var plan = four_phases()
  plan.phases[main_line].skip_within = 10s
  inputs: List<Input> = [
    :cars(left_turn, 0, 0),
    :cars(main_line, 1, 1),
    tram(left_turn, from: 6, arrives: 12),
  ]
  history = run(plan, inputs, 20)
  expect greens(history, left_turn) == "0-5 vehicle/gap_out, 10-15 tram/gap_out"
  expect skips(history, main_line) == "10-19"

  awaited = run(plan, inputs + [:cars(side_road, 9, 9)], 10)
  expect greens(awaited, main_line) == "10- vehicle"
}

test "a phase isn't skipped for an overdue tram, or if it has one of its own" {
  plan = Plan { ..four_phases(left: 10s), stuck_after: 8s }
  trams: List<Input> = each(
    [tram(main_line, from: 1, arrives: 1, until: 10)],
    [tram(main_line, from: 1, arrives: 12), tram(left_turn, from: 1, arrives: 1, until: 10)],
  )
  history = behind_a_turn(plan, trams, 10)
  expect history[10][left_turn].light is :green
}

// In the next tests, main is green from 0 to 5, and the rings are ready for group 2 at 10.
fn before_a_barrier(plan: Plan, inputs: [Input]) -> List<List<Signal>> {
  run(plan, inputs + [:cars(main_line, 0, 0), :cars(side_road, 1, 25)], 25)
}

fn skipped_at(history: [List<Signal>], second: Int) -> List<Int> {
  [left_turn, main_line, side_road, cross_road].filter(phase => history[second][phase].is_skipped)
}

test "a group is skipped whole, and the one that the rings have left starts afresh" {
  plan = four_phases(side: 10s, cross: 10s)
  history =
    before_a_barrier(plan, [:press(cross_road, 1, 1), tram(main_line, from: 6, arrives: 18)])
  expect greens(history, main_line) == "0-5 vehicle/gap_out, 10-19 tram/gap_out"
  expect history[14][main_line].hold is none and history[15][main_line].hold is not none
  expect skips(history, side_road) == "10-23" and skips(history, cross_road) == "10-23"
  expect greens(history, side_road) == "24- vehicle" and greens(history, cross_road) == "24- button"
  expect walks(history, cross_road) == "24 walk"
}

test "a skip stands if its tram vanishes" {
  history =
    before_a_barrier(four_phases(side: 10s), [tram(main_line, from: 6, arrives: 18, until: 10)])
  expect skips(history, side_road) == "10-19"
  expect greens(history, main_line) == "0-5 vehicle/gap_out, 10-15 tram/gap_out"
  expect history.all(signals => signals[main_line].hold is none)
  expect greens(history, side_road) == "20- vehicle"
}

test "a group is only skipped for a tram that its green would last for" {
  plan = four_phases(side: 30s, cross: 30s)
  near = before_a_barrier(plan, [:press(cross_road, 1, 1), tram(main_line, from: 6, arrives: 24)])
  expect skipped_at(near, 10) == [side_road, cross_road]

  far = before_a_barrier(plan, [:press(cross_road, 1, 1), tram(main_line, from: 6, arrives: 25)])
  expect skips_nothing(far)
}

test "a group isn't skipped if one of its called phases doesn't give way" {
  plan = four_phases(side: 10s)
  one_tram = tram(main_line, from: 6, arrives: 18, until: 25)
  history = before_a_barrier(plan, [:press(cross_road, 1, 1), one_tram])
  expect skips_nothing(history)
  expect [side_road, cross_road].all(phase => history[10][phase].light is :green)
  expect greens(history, main_line) == "0-5 vehicle/gap_out, 25- tram"

  expect skipped_at(before_a_barrier(plan, [tram(main_line, from: 6, arrives: 18)]), 10)
    == [side_road]
}

test "a tram of its own within the lead keeps a group from being skipped" {
  plan = four_phases(side: 10s, cross: 10s)
  press = Input.press(cross_road, 1, 1)
  near = before_a_barrier(plan, [
    press,
    tram(main_line, from: 6, arrives: 18, until: 25),
    tram(side_road, from: 6, arrives: 40),
  ])
  expect skips_nothing(near)

  far = before_a_barrier(plan, [
    press,
    tram(main_line, from: 6, arrives: 18),
    tram(side_road, from: 6, arrives: 41),
  ])
  expect skipped_at(far, 10) == [side_road, cross_road]
}

test "a street that was cut isn't skipped on its next turn" {
  inputs: List<Input> = [
    :cars(side_road, 0, 50),
    tram(main_line, from: 1, arrives: 12),
    tram(main_line, from: 16, arrives: 24, until: 50),
  ]
  history = run(four_phases(side: 10s), inputs, 50)
  expect greens(history, main_line) == "10-15 tram/gap_out"
  expect greens(history, side_road) == "0-5 vehicle/cut_for_tram, 20-50 vehicle/max_out"
  expect skips(history, side_road) == ""
}

// In the next tests, side is busy all along. It's cut at 5, and is green again from 20.
fn after_a_cut(trams: [Input], seconds: Int) -> List<List<Signal>> {
  run(
    four_phases(),
    [:cars(side_road, 0, seconds), tram(main_line, from: 1, arrives: 11)] + trams,
    seconds,
  )
}

test "a green that follows a cut can be cut once it has lasted its maximum, and not before" {
  (reported, end) = each((21, 50), (49, 50), (50, 50), (51, 51))
  history = after_a_cut([tram(main_line, from: reported, arrives: 55, until: 60)], 52)
  expect greens(history, side_road) == "0-5 vehicle/cut_for_tram, 20-{end} vehicle/cut_for_tram"
}

test "a cut that ends a full turn protects the next turn too" {
  history = after_a_cut(
    [
      tram(main_line, from: 200, arrives: 210),
      tram(main_line, from: 220, arrives: 230, until: 251),
    ],
    251,
  )
  expect greens(history, side_road)
    == "0-5 vehicle/cut_for_tram, 20-200 vehicle/cut_for_tram, 216-246 vehicle/cut_for_tram"
  expect greens(history, main_line) == "10-15 tram/gap_out, 205-211 tram/gap_out, 251- tram"
}

test "a green that follows a skip can be cut once it has lasted its maximum" {
  inputs: List<Input> = [
    :cars(main_line, 0, 0),
    :cars(side_road, 1, 200),
    tram(main_line, from: 6, arrives: 18),
    tram(main_line, from: 200, arrives: 210),
  ]
  history = run(four_phases(side: 10s), inputs, 200)
  expect skips(history, side_road) == "10-23"
  expect greens(history, side_road) == "24-200 vehicle/cut_for_tram"
}

test "two groups and a phase can all be skipped at one tick" {
  var plan = four_phases(left: 10s, side: 10s, cross: 10s)
  plan.phases[cross_road].group = 3
  inputs: List<Input> = [
    :press(cross_road, 1, 1),
    :cars(left_turn, 1, 1),
    tram(main_line, from: 6, arrives: 18),
  ]
  history = before_a_barrier(plan, inputs)
  expect skipped_at(history, 10) == [left_turn, side_road, cross_road]
  expect history[10][main_line].light is :green
}

fn limits(plan: Plan) -> List<Duration> {
  controller = Controller.new(plan, at(0))
  [left_turn, main_line, side_road, cross_road].filter_map(phase => controller.longest_wait(phase))
}

test "the limit is doubled for a phase that may be skipped, and for no other" {
  expect limits(four_phases()) == [196s, 203s, 196s, 203s]
  expect limits(four_phases(left: each(1us, 10s))) == [392s, 203s, 196s, 203s]
}

fn with_min_red(take plan: Plan, phase: Int, min_red: Duration) -> Plan {
  plan.phases[phase].min_red = min_red
  plan
}

test "each round of a limit grows by what a min_red adds to its red clearance, and a tick" {
  plan = four_phases(left: 10s)
  expect limits(with_min_red(plan, main_line, each(1s, 2s))) == [392s, 203s, 196s, 203s]
  expect limits(with_min_red(plan, main_line, 6s)) == [402s, 208s, 201s, 208s]
}

// In the next tests, main is green from 0 to 5, and side is skipped for a tram on main.
fn back_to_main(min_red: Duration, left: Duration = 0s) -> Plan {
  with_min_red(four_phases(left, side: 10s), main_line, min_red)
}

const main_then_side: List<Input> = [:cars(main_line, 0, 0), :cars(side_road, 1, 30)]

test "a green doesn't come back until its min_red has passed, even for a tram that's waiting" {
  one_tram =
    each(tram(main_line, from: 6, arrives: 18), tram(main_line, from: 6, arrives: 11, until: 14))
  history = run(back_to_main(6s), main_then_side + [one_tram], 24)
  expect greens(history, main_line) == "0-5 vehicle/gap_out, 14-19 tram/gap_out"
  expect history[8][main_line].light is :red_clearance
  expect skips(history, side_road) == "10-23"
  expect greens(history, side_road) == "24- vehicle"
}

test "the red clearance counts towards a min_red" {
  (min_red, start) = each((0s, 10), (2s, 10), (3s, 11), (6.5s, 15))
  history = run(back_to_main(min_red), main_then_side + [tram(main_line, from: 6, arrives: 18)], 15)
  expect greens(history, main_line) == "0-5 vehicle/gap_out, {start}- tram"
}

test "a min_red counts from the tick that ended the yellow" {
  history =
    run(back_to_main(6s), main_then_side + [tram(main_line, from: 6, arrives: 18)], 15, missed: 8)
  expect [8, 9].map(second => history[second][main_line].light) == [:yellow, :red_clearance]
  expect skips(history, side_road) == "11-"
  expect greens(history, main_line) == "0-5 vehicle/gap_out, 15- tram"
}

test "a ring that's waiting for a min_red picks afresh at each tick" {
  inputs: List<Input> = [tram(main_line, from: 6, arrives: 18, until: 22), :cars(left_turn, 12, 12)]
  history = run(back_to_main(6s), main_then_side + inputs, 22)
  expect greens(history, left_turn) == "12-17 vehicle/gap_out"
  expect greens(history, main_line) == "0-5 vehicle/gap_out, 22- tram"
}

fn is_all_red(signals: [Signal]) -> Bool { signals.all(signal => signal.light is :red) }

test "a ring skips nothing while it's waiting for a min_red" {
  inputs: List<Input> = [tram(main_line, from: 6, arrives: 18), :cars(left_turn, 12, 12)]
  history = run(back_to_main(6s, left: 10s), main_then_side + inputs, 14)
  expect is_all_red(history[12]) and is_all_red(history[13])
  expect skips(history, left_turn) == "14-"
  expect greens(history, main_line) == "0-5 vehicle/gap_out, 14- tram"
}

test "a phase that gave way during a min_red starts at once if the tram vanishes" {
  inputs: List<Input> = [tram(main_line, from: 6, arrives: 18, until: 12), :cars(left_turn, 12, 12)]
  history = run(back_to_main(6s, left: 10s), main_then_side + inputs, 14)
  expect greens(history, left_turn) == "13- vehicle"
  expect skips(history, left_turn) == ""
}

test "a ring doesn't pass over a phase that's waiting for its min_red" {
  inputs: List<Input> = [
    :cars(left_turn, 0, 0),
    :cars(left_turn, 12, 12),
    :cars(side_road, 1, 1),
    :cars(main_line, 12, 12),
  ]
  history = run(with_min_red(four_phases(), left_turn, 20s), inputs, 38)
  expect greens(history, left_turn) == "0-5 vehicle/gap_out, 28-33 vehicle/gap_out"
  expect greens(history, side_road) == "10-15 vehicle/gap_out"
  expect history[18..20].all(
    signals => signals.all(signal => signal.light is :red | :red_clearance)
  )
  expect history[20..28].all(signals => is_all_red(signals))
  expect greens(history, main_line) == "38- vehicle"
}

// In the next tests, the rings are back in group 2 at 20, and cross's min_red lasts until 28.
fn beside_a_min_red(inputs: [Input]) -> List<List<Signal>> {
  cars: List<Input> = [
    :cars(side_road, 0, 0),
    :cars(side_road, 11, 11),
    :cars(cross_road, 0, 0),
    :cars(main_line, 1, 1),
    :cars(main_line, 21, 21),
  ]
  run(with_min_red(four_phases(), cross_road, 20s), cars + inputs, 43)
}

test "a walk waits for its min_red, and the other ring goes on but can't cross the barrier" {
  history = beside_a_min_red([:press(cross_road, 11, 11)])
  expect greens(history, side_road) == "0-5 vehicle/gap_out, 20-38 vehicle/gap_out"
  expect greens(history, cross_road) == "0-5 vehicle/gap_out, 28-38 button/gap_out"
  expect walks(history, cross_road) == "28 walk, 32 flashing, 38 dont_walk"
  expect greens(history, main_line) == "10-15 vehicle/gap_out, 43- vehicle"
}

test "a green isn't held while the other ring is waiting for a min_red" {
  history = beside_a_min_red([:cars(cross_road, 11, 11), tram(side_road, from: 21, arrives: 40)])
  expect history[..33].all(signals => signals[side_road].hold is none)
  expect history[33][side_road].hold == Hold { tram: 6, until: at(43) }
}

test "a tram that's only waiting for its min_red doesn't cut the other ring" {
  inputs: List<Input> = [
    :cars(turn, 0, 0),
    :cars(west, 0, 0),
    :cars(north, 1, 1),
    :cars(turn, 11, 40),
    :cars(east, 11, 11),
    tram(west, from: 18, arrives: 25, until: 38),
    :cars(north, 21, 21),
  ]
  history = run(with_min_red(crossroads(), west, 30s), inputs, 40)
  expect greens(history, west) == "0-5 vehicle/gap_out, 38- tram"
  expect greens(history, turn) == "0-5 vehicle/gap_out, 20-40 vehicle/max_out"
}

test "a ring that's waiting to go back gives that up when another group is called" {
  inputs: List<Input> = [
    :cars(left_turn, 0, 0),
    :cars(main_line, 0, 0),
    :cars(left_turn, 11, 11),
    :cars(side_road, 22, 22),
  ]
  history = run(with_min_red(four_phases(), left_turn, 20s), inputs, 32)
  expect is_all_red(history[21])
  expect greens(history, side_road) == "22-27 vehicle/gap_out"
  expect greens(history, left_turn) == "0-5 vehicle/gap_out, 32- vehicle"
}

// In the next tests, main is green from 0 to 5, and the ring has to go back for left and a tram.
fn back_to_left(min_red: Duration, inputs: [Input]) -> List<List<Signal>> {
  plan = with_min_red(four_phases(left: 10s), main_line, min_red)
  run(plan, inputs + [:cars(main_line, 0, 0), :cars(left_turn, 1, 1)], 34)
}

test "nothing gives way while the phase that the ring would go back to is in its min_red" {
  one_tram = tram(main_line, from: 6, arrives: 18, until: 20)
  history = back_to_left(6s, [one_tram, :cars(side_road, 12, 12)])
  expect greens(history, left_turn) == "10-15 vehicle/gap_out"
  expect greens(history, main_line) == "0-5 vehicle/gap_out, 20-25 tram/gap_out"
  expect greens(history, side_road) == "30- vehicle"
  expect skips_nothing(history)

  quiet = back_to_left(6s, [one_tram])
  expect greens(quiet, left_turn) == "10-15 vehicle/gap_out"
  expect greens(quiet, main_line) == "0-5 vehicle/gap_out, 20- tram"
}

test "a phase is still skipped for one that the ring goes back to, if that has had its min_red" {
  history = back_to_left(2s, [tram(main_line, from: 6, arrives: 18), :cars(side_road, 12, 12)])
  expect skips(history, left_turn) == "10-33"
  expect greens(history, main_line) == "0-5 vehicle/gap_out, 10-19 tram/gap_out"
  expect greens(history, side_road) == "24-29 vehicle/gap_out"
  expect greens(history, left_turn) == "34- vehicle"
}

test "a ring that can't go back for a tram yet waits for its first phase's own min_red" {
  // Left is green from 0 to 5 and main from 10 to 15, so their reds last until 23 and 30.
  plan = with_min_red(with_min_red(four_phases(left: 10s), main_line, 12s), left_turn, 15s)
  inputs: List<Input> = [
    :cars(left_turn, 0, 0),
    :cars(main_line, 0, 0),
    :cars(left_turn, 11, 11),
    tram(main_line, from: 16, arrives: 22, until: 33),
  ]
  history = run(plan, inputs, 33)
  expect history[20..23].all(signals => is_all_red(signals))
  expect greens(history, left_turn) == "0-5 vehicle/gap_out, 23-28 vehicle/gap_out"
  expect greens(history, main_line) == "10-15 vehicle/gap_out, 33- tram"
  expect skips(history, left_turn) == ""
}

test "neither recall nor a failed detector shortens a min_red" {
  var plan = with_min_red(two_streets(), avenue, 1m)
  is_on_recall = each(false, true)
  plan.phases[avenue].is_on_recall = is_on_recall
  plan.phases[avenue].silent_after = if is_on_recall { none } else { 10s }
  history = run(plan, [:cars(avenue, 0, 0), :cars(lane, 1, 1)], 68)
  why = if is_on_recall { Reason.recall } else { Reason.failed_detector }
  expect greens(history, avenue) == "0-5 vehicle/gap_out, 68- {why}"
}

test "the longest min_red doesn't delay a first green, and its limit doesn't overflow" {
  longest = 1us * (1 << 60)
  plan = back_to_main(longest)
  history = run(plan, main_then_side + [tram(main_line, from: 6, arrives: 18)], 30)
  expect greens(history, main_line) == "0-5 vehicle/gap_out"
  expect limits(plan) == List.filled(4, longest)
}
