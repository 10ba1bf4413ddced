// Greens that are cut short for a tram.

import ../plan { Plan }
import ../samples {
  avenue, crossroads, east, four_phases, lane, main_line, north, side_road, south, turn,
  two_streets, west,
}
import ../signal { Call, Hold, Signal }
import ./scripted { Input, at, greens, run, tram, walks }

test "a tram cuts other greens short, but not below their minimum, and skips nobody" {
  history = run(
    crossroads(),
    [:cars(north, 0, 30), :cars(turn, 1, 30), tram(east, from: 1, arrives: 16)],
    30,
  )
  expect greens(history, north) == "0-5 vehicle/cut_for_tram, 30- vehicle"
  expect greens(history, turn) == "10-15 vehicle/cut_for_tram"
  expect greens(history, east) == "20-25 tram/gap_out"
}

// In the next tests, the lane is busy, and a tram is announced at 6 for 36.
fn announce_early(plan: Plan, last_car: Int) -> List<List<Signal>> {
  run(plan, [:cars(lane, 0, last_car), tram(avenue, from: 6, arrives: 36)], 40)
}

test "a cut is put off until the tram's green can last until it arrives" {
  history = announce_early(two_streets(), 40)
  expect history[5][avenue].call is none
  expect history[6][avenue].call == Call { since: at(6), reason: :tram }
  expect greens(history, lane) == "0-17 vehicle/cut_for_tram"
  expect greens(history, avenue) == "22-37 tram/gap_out"
  expect history[26][avenue].hold is none
  expect history[27][avenue].hold == Hold { tram: 1, until: at(37) }
}

test "with no extension, a cut waits until the tram can arrive in its minimum green" {
  var plan = two_streets()
  plan.phases[avenue].tram_extension = 0s
  history = announce_early(plan, 40)
  expect greens(history, lane) == "0-27 vehicle/cut_for_tram"
  expect greens(history, avenue) == "32-37 tram/gap_out"
  expect history.all(signals => signals[avenue].hold is none)
}

test "with a short lead, the cut comes as soon as the tram is within it" {
  history = announce_early(Plan { ..two_streets(), tram_lead: 12s }, 40)
  expect greens(history, lane) == "0-24 vehicle/cut_for_tram"
  expect greens(history, avenue) == "29-37 tram/gap_out"
}

test "a green can still end at a gap while its cut is put off" {
  history = announce_early(two_streets(), 9)
  expect greens(history, lane) == "0-11 vehicle/gap_out"
  expect greens(history, avenue) == "16- tram"
}

test "one tram that's near enough is enough for a cut" {
  (first, second) = each((30, 36), (36, 30))
  inputs: List<Input> = [
    :cars(lane, 0, 40),
    tram(avenue, from: 6, arrives: first),
    tram(avenue, from: 6, arrives: second),
  ]
  expect greens(run(two_streets(), inputs, 15), lane) == "0-11 vehicle/cut_for_tram"
}

test "each green in a tram's way is judged by its own clearance" {
  // The slow one may be cut from 8 and the quick one from 11, and they cross the barrier together.
  var plan = Plan { ..crossroads(), tram_lead: 40s }
  (slow, quick) = each((south, north), (north, south))
  plan.phases[slow].yellow = 6s
  inputs: List<Input> = [:cars(slow, 0, 40), tram(east, from: 1, arrives: 30)]
  expect greens(run(plan, inputs + [:cars(quick, 0, 0)], 15), slow) == "0-8 vehicle/cut_for_tram"
  expect greens(run(plan, inputs + [:cars(quick, 0, 40)], 15), slow) == "0-11 vehicle/cut_for_tram"
}

test "a phase that runs in between doesn't bring a cut forward" {
  plan = Plan { ..crossroads(), tram_lead: 40s }
  history =
    run(plan, [:cars(north, 0, 40), :cars(turn, 1, 40), tram(east, from: 1, arrives: 30)], 26)
  expect greens(history, north) == "0-11 vehicle/cut_for_tram"
  expect greens(history, turn) == "16-21 vehicle/cut_for_tram"
  expect greens(history, east) == "26- tram"
}

test "a tram doesn't cut a walk or a crossing" {
  history = run(
    crossroads(),
    [:press(north, 0, 0), :cars(north, 0, 40), tram(east, from: 1, arrives: 10)],
    40,
  )
  expect walks(history, north) == "0 walk, 7 flashing, 25 dont_walk"
  expect greens(history, east) == "30-35 tram/gap_out"
}

test "a tram doesn't cut a green that can run beside its own" {
  history = run(
    crossroads(),
    [:cars(turn, 0, 0), :cars(west, 0, 40), :cars(north, 0, 0), tram(east, from: 0, arrives: 12)],
    25,
  )
  expect greens(history, west) == "0-20 vehicle/max_out"
}

test "a tram that has to wait for a whole cycle cuts the other ring too" {
  inputs: List<Input> = [
    :cars(east, 0, 0),
    :cars(west, 0, 40),
    :cars(north, 0, 0),
    tram(turn, from: 1, arrives: 15),
  ]
  expect greens(run(crossroads(), inputs, 9), west) == "0-5 vehicle/cut_for_tram"
}

test "of two trams, the one that has the green keeps it, if it's within the extension" {
  (arrival, end) = each((14, 15), (15, 5))
  inputs: List<Input> = [
    :cars(east, 0, 16),
    tram(east, from: 0, arrives: arrival),
    tram(north, from: 1, arrives: 16),
  ]
  history = run(crossroads(), inputs, end + 6)
  expect greens(history, east) == "0-{end} tram/cut_for_tram"
  expect greens(history, north) == "{end + 5}- tram"
}

test "a tram that won't reach its green doesn't keep it from another tram" {
  // With no cut, east would end at a gap at 12 or at its maximum at 21, and could be held 10 more.
  (last_car, arrival) = each((10, 25), (60, 35))
  inputs: List<Input> = [
    :cars(east, 0, last_car),
    tram(east, from: 0, arrives: arrival),
    tram(north, from: 1, arrives: 10),
  ]
  history = run(Plan { ..crossroads(), tram_lead: 40s }, inputs, 10)
  expect greens(history, east) == "0-5 tram/cut_for_tram"
  expect greens(history, north) == "10- tram"
}

test "under a string of trams, a busy side street gets its maximum every other time" {
  var inputs: List<Input> = [:cars(north, 0, 200)]
  for second in 0..200 by 2 { inputs.push(tram(east, from: second, arrives: second + 2)) }
  expect greens(run(crossroads(), inputs, 150), north)
    == "20-25 vehicle/cut_for_tram, 50-70 vehicle/max_out, 94-99 vehicle/cut_for_tram, 124-144 vehicle/max_out"
}

// In the next tests, side is busy all along. It's cut at 5, and is green again from 20.
fn after_a_cut(trams: [Input], seconds: Int) -> List<List<Signal>> {
  run(
    four_phases(),
    [:cars(side_road, 0, seconds), tram(main_line, from: 1, arrives: 11)] + trams,
    seconds,
  )
}

test "a green that follows a cut can be cut once it has lasted its maximum, and not before" {
  (reported, end) = each((21, 50), (49, 50), (50, 50), (51, 51))
  history = after_a_cut([tram(main_line, from: reported, arrives: 55, until: 60)], 52)
  expect greens(history, side_road) == "0-5 vehicle/cut_for_tram, 20-{end} vehicle/cut_for_tram"
}

test "a cut that ends a full turn protects the next turn too" {
  history = after_a_cut(
    [
      tram(main_line, from: 200, arrives: 210),
      tram(main_line, from: 220, arrives: 230, until: 251),
    ],
    251,
  )
  expect greens(history, side_road)
    == "0-5 vehicle/cut_for_tram, 20-200 vehicle/cut_for_tram, 216-246 vehicle/cut_for_tram"
  expect greens(history, main_line) == "10-15 tram/gap_out, 205-211 tram/gap_out, 251- tram"
}
