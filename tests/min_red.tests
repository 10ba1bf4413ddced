// Rings that wait for a minimum red.

import ../plan { Plan }
import ../samples {
  avenue, cross_road, crossroads, east, four_phases, lane, left_turn, main_line, north, side_road,
  turn, two_streets, west, with_min_red,
}
import ../signal { Hold, Reason, Signal }
import ./scripted { Input, at, greens, run, skips, skips_nothing, tram, walks }

// In the next tests, main is green from 0 to 5, and side is skipped for a tram on main.
fn back_to_main(min_red: Duration, left: Duration = 0s) -> Plan {
  with_min_red(four_phases(left, side: 10s), main_line, min_red)
}

const main_then_side: List<Input> = [:cars(main_line, 0, 0), :cars(side_road, 1, 30)]

test "a green doesn't come back until its min_red has passed, even for a tram that's waiting" {
  one_tram =
    each(tram(main_line, from: 6, arrives: 18), tram(main_line, from: 6, arrives: 11, until: 14))
  history = run(back_to_main(6s), main_then_side + [one_tram], 24)
  expect greens(history, main_line) == "0-5 vehicle/gap_out, 14-19 tram/gap_out"
  expect history[8][main_line].light is :red_clearance
  expect skips(history, side_road) == "10-23"
  expect greens(history, side_road) == "24- vehicle"
}

test "the red clearance counts towards a min_red" {
  (min_red, start) = each((0s, 10), (2s, 10), (3s, 11), (6.5s, 15))
  history = run(back_to_main(min_red), main_then_side + [tram(main_line, from: 6, arrives: 18)], 15)
  expect greens(history, main_line) == "0-5 vehicle/gap_out, {start}- tram"
}

test "a min_red counts from the tick that ended the yellow" {
  history =
    run(back_to_main(6s), main_then_side + [tram(main_line, from: 6, arrives: 18)], 15, missed: 8)
  expect [8, 9].map(second => history[second][main_line].light) == [:yellow, :red_clearance]
  expect skips(history, side_road) == "11-"
  expect greens(history, main_line) == "0-5 vehicle/gap_out, 15- tram"
}

test "a ring that's waiting for a min_red picks afresh at each tick" {
  inputs: List<Input> = [tram(main_line, from: 6, arrives: 18, until: 22), :cars(left_turn, 12, 12)]
  history = run(back_to_main(6s), main_then_side + inputs, 22)
  expect greens(history, left_turn) == "12-17 vehicle/gap_out"
  expect greens(history, main_line) == "0-5 vehicle/gap_out, 22- tram"
}

fn is_all_red(signals: [Signal]) -> Bool { signals.all(signal => signal.light is :red) }

test "a ring skips nothing while it's waiting for a min_red" {
  inputs: List<Input> = [tram(main_line, from: 6, arrives: 18), :cars(left_turn, 12, 12)]
  history = run(back_to_main(6s, left: 10s), main_then_side + inputs, 14)
  expect is_all_red(history[12]) and is_all_red(history[13])
  expect skips(history, left_turn) == "14-"
  expect greens(history, main_line) == "0-5 vehicle/gap_out, 14- tram"
}

test "a phase that gave way during a min_red starts at once if the tram vanishes" {
  inputs: List<Input> = [tram(main_line, from: 6, arrives: 18, until: 12), :cars(left_turn, 12, 12)]
  history = run(back_to_main(6s, left: 10s), main_then_side + inputs, 14)
  expect greens(history, left_turn) == "13- vehicle"
  expect skips(history, left_turn) == ""
}

test "a ring doesn't pass over a phase that's waiting for its min_red" {
  inputs: List<Input> = [
    :cars(left_turn, 0, 0),
    :cars(left_turn, 12, 12),
    :cars(side_road, 1, 1),
    :cars(main_line, 12, 12),
  ]
  history = run(with_min_red(four_phases(), left_turn, 20s), inputs, 38)
  expect greens(history, left_turn) == "0-5 vehicle/gap_out, 28-33 vehicle/gap_out"
  expect greens(history, side_road) == "10-15 vehicle/gap_out"
  expect history[18..20].all(
    signals => signals.all(signal => signal.light is :red | :red_clearance)
  )
  expect history[20..28].all(signals => is_all_red(signals))
  expect greens(history, main_line) == "38- vehicle"
}

// In the next tests, the rings are back in group 2 at 20, and cross's min_red lasts until 28.
fn beside_a_min_red(inputs: [Input]) -> List<List<Signal>> {
  cars: List<Input> = [
    :cars(side_road, 0, 0),
    :cars(side_road, 11, 11),
    :cars(cross_road, 0, 0),
    :cars(main_line, 1, 1),
    :cars(main_line, 21, 21),
  ]
  run(with_min_red(four_phases(), cross_road, 20s), cars + inputs, 43)
}

test "a walk waits for its min_red, and the other ring goes on but can't cross the barrier" {
  history = beside_a_min_red([:press(cross_road, 11, 11)])
  expect greens(history, side_road) == "0-5 vehicle/gap_out, 20-38 vehicle/gap_out"
  expect greens(history, cross_road) == "0-5 vehicle/gap_out, 28-38 button/gap_out"
  expect walks(history, cross_road) == "28 walk, 32 flashing, 38 dont_walk"
  expect greens(history, main_line) == "10-15 vehicle/gap_out, 43- vehicle"
}

test "a green isn't held while the other ring is waiting for a min_red" {
  history = beside_a_min_red([:cars(cross_road, 11, 11), tram(side_road, from: 21, arrives: 40)])
  expect history[..33].all(signals => signals[side_road].hold is none)
  expect history[33][side_road].hold == Hold { tram: 6, until: at(43) }
}

test "a tram that's only waiting for its min_red doesn't cut the other ring" {
  inputs: List<Input> = [
    :cars(turn, 0, 0),
    :cars(west, 0, 0),
    :cars(north, 1, 1),
    :cars(turn, 11, 40),
    :cars(east, 11, 11),
    tram(west, from: 18, arrives: 25, until: 38),
    :cars(north, 21, 21),
  ]
  history = run(with_min_red(crossroads(), west, 30s), inputs, 40)
  expect greens(history, west) == "0-5 vehicle/gap_out, 38- tram"
  expect greens(history, turn) == "0-5 vehicle/gap_out, 20-40 vehicle/max_out"
}

test "a ring that's waiting to go back gives that up when another group is called" {
  inputs: List<Input> = [
    :cars(left_turn, 0, 0),
    :cars(main_line, 0, 0),
    :cars(left_turn, 11, 11),
    :cars(side_road, 22, 22),
  ]
  history = run(with_min_red(four_phases(), left_turn, 20s), inputs, 32)
  expect is_all_red(history[21])
  expect greens(history, side_road) == "22-27 vehicle/gap_out"
  expect greens(history, left_turn) == "0-5 vehicle/gap_out, 32- vehicle"
}

// In the next tests, main is green from 0 to 5, and the ring has to go back for left and a tram.
fn back_to_left(min_red: Duration, inputs: [Input]) -> List<List<Signal>> {
  plan = with_min_red(four_phases(left: 10s), main_line, min_red)
  run(plan, inputs + [:cars(main_line, 0, 0), :cars(left_turn, 1, 1)], 34)
}

test "nothing gives way while the phase that the ring would go back to is in its min_red" {
  one_tram = tram(main_line, from: 6, arrives: 18, until: 20)
  history = back_to_left(6s, [one_tram, :cars(side_road, 12, 12)])
  expect greens(history, left_turn) == "10-15 vehicle/gap_out"
  expect greens(history, main_line) == "0-5 vehicle/gap_out, 20-25 tram/gap_out"
  expect greens(history, side_road) == "30- vehicle"
  expect skips_nothing(history)

  quiet = back_to_left(6s, [one_tram])
  expect greens(quiet, left_turn) == "10-15 vehicle/gap_out"
  expect greens(quiet, main_line) == "0-5 vehicle/gap_out, 20- tram"
}

test "a phase is still skipped for one that the ring goes back to, if that has had its min_red" {
  history = back_to_left(2s, [tram(main_line, from: 6, arrives: 18), :cars(side_road, 12, 12)])
  expect skips(history, left_turn) == "10-33"
  expect greens(history, main_line) == "0-5 vehicle/gap_out, 10-19 tram/gap_out"
  expect greens(history, side_road) == "24-29 vehicle/gap_out"
  expect greens(history, left_turn) == "34- vehicle"
}

test "a ring that can't go back for a tram yet waits for its first phase's own min_red" {
  // Left is green from 0 to 5 and main from 10 to 15, so their reds last until 23 and 30.
  plan = with_min_red(with_min_red(four_phases(left: 10s), main_line, 12s), left_turn, 15s)
  inputs: List<Input> = [
    :cars(left_turn, 0, 0),
    :cars(main_line, 0, 0),
    :cars(left_turn, 11, 11),
    tram(main_line, from: 16, arrives: 22, until: 33),
  ]
  history = run(plan, inputs, 33)
  expect history[20..23].all(signals => is_all_red(signals))
  expect greens(history, left_turn) == "0-5 vehicle/gap_out, 23-28 vehicle/gap_out"
  expect greens(history, main_line) == "10-15 vehicle/gap_out, 33- tram"
  expect skips(history, left_turn) == ""
}

test "neither recall nor a failed detector shortens a min_red" {
  var plan = with_min_red(two_streets(), avenue, 1m)
  is_on_recall = each(false, true)
  plan.phases[avenue].is_on_recall = is_on_recall
  plan.phases[avenue].silent_after = if is_on_recall { none } else { 10s }
  history = run(plan, [:cars(avenue, 0, 0), :cars(lane, 1, 1)], 68)
  why = if is_on_recall { Reason.recall } else { Reason.failed_detector }
  expect greens(history, avenue) == "0-5 vehicle/gap_out, 68- {why}"
}
