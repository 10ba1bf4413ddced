// Phases and groups that are skipped for a tram.

import ../plan { Plan }
import ../samples { cross_road, four_phases, left_turn, main_line, side_road }
import ../signal { Call, Signal }
import ./scripted { Input, at, greens, run, skips, skips_nothing, tram, walks }

// In the next tests, side is busy from 0 and the left turn from 1, and main only has trams.
fn behind_a_turn(plan: Plan, trams: [Input], seconds: Int) -> List<List<Signal>> {
  run(plan, [:cars(side_road, 0, seconds), :cars(left_turn, 1, seconds)] + trams, seconds)
}

test "a phase is skipped for a tram, and keeps its call for its next turn" {
  history = behind_a_turn(four_phases(left: 10s), [tram(main_line, from: 1, arrives: 12)], 55)
  expect greens(history, side_road) == "0-5 vehicle/cut_for_tram, 20-50 vehicle/max_out"
  expect greens(history, main_line) == "10-15 tram/gap_out"
  expect greens(history, left_turn) == "55- vehicle"
  expect skips(history, left_turn) == "10-54"
  expect history[54][left_turn].call == Call { since: at(1), reason: :vehicle }
}

test "a phase with no skip_within is never skipped" {
  history = behind_a_turn(four_phases(), [tram(main_line, from: 1, arrives: 12, until: 20)], 20)
  expect greens(history, left_turn) == "10-15 vehicle/cut_for_tram"
  expect greens(history, main_line) == "20- tram"
  expect skips(history, left_turn) == ""
}

test "a phase is only skipped for a tram that's strictly within its skip_within" {
  near = behind_a_turn(four_phases(left: 10s), [tram(main_line, from: 1, arrives: 19)], 20)
  expect skips(near, left_turn) == "10-"
  expect near[14][main_line].hold is none and near[15][main_line].hold is not none
  expect greens(near, main_line) == "10-20 tram/gap_out"

  far = behind_a_turn(four_phases(left: 10s), [tram(main_line, from: 1, arrives: 20)], 20)
  expect skips(far, left_turn) == ""
  expect greens(far, left_turn) == "10-15 vehicle/cut_for_tram"
  expect greens(far, main_line) == "20- tram"
}

test "the turn after a skip is neither skipped nor cut" {
  trams: List<Input> = [
    tram(main_line, from: 1, arrives: 12),
    tram(main_line, from: 40, arrives: 57, until: 90),
  ]
  history = behind_a_turn(four_phases(left: 10s), trams, 90)
  expect skips(history, left_turn) == "10-54"
  expect greens(history, left_turn) == "55-85 vehicle/max_out"
  expect greens(history, main_line) == "10-15 tram/gap_out, 90- tram"
}

test "a phase that has had its whole turn can be skipped again" {
  trams: List<Input> = [
    tram(main_line, from: 1, arrives: 12),
    tram(main_line, from: 121, arrives: 127),
  ]
  history = behind_a_turn(four_phases(left: 10s), trams, 125)
  expect skips(history, left_turn) == "10-54, 125-"
}

test "a ring skips for a tram that it has to go back for, unless another group is waiting" {
  var plan = four_phases()
  plan.phases[main_line].skip_within = 10s
  inputs: List<Input> = [
    :cars(left_turn, 0, 0),
    :cars(main_line, 1, 1),
    tram(left_turn, from: 6, arrives: 12),
  ]
  history = run(plan, inputs, 20)
  expect greens(history, left_turn) == "0-5 vehicle/gap_out, 10-15 tram/gap_out"
  expect skips(history, main_line) == "10-19"

  awaited = run(plan, inputs + [:cars(side_road, 9, 9)], 10)
  expect greens(awaited, main_line) == "10- vehicle"
}

test "a phase isn't skipped for an overdue tram, or if it has one of its own" {
  plan = Plan { ..four_phases(left: 10s), stuck_after: 8s }
  trams: List<Input> = each(
    [tram(main_line, from: 1, arrives: 1, until: 10)],
    [tram(main_line, from: 1, arrives: 12), tram(left_turn, from: 1, arrives: 1, until: 10)],
  )
  history = behind_a_turn(plan, trams, 10)
  expect history[10][left_turn].light is :green
}

// In the next tests, main is green from 0 to 5, and the rings are ready for group 2 at 10.
fn before_a_barrier(plan: Plan, inputs: [Input]) -> List<List<Signal>> {
  run(plan, inputs + [:cars(main_line, 0, 0), :cars(side_road, 1, 25)], 25)
}

fn skipped_at(history: [List<Signal>], second: Int) -> List<Int> {
  [left_turn, main_line, side_road, cross_road].filter(phase => history[second][phase].is_skipped)
}

test "a group is skipped whole, and the one that the rings have left starts afresh" {
  plan = four_phases(side: 10s, cross: 10s)
  history =
    before_a_barrier(plan, [:press(cross_road, 1, 1), tram(main_line, from: 6, arrives: 18)])
  expect greens(history, main_line) == "0-5 vehicle/gap_out, 10-19 tram/gap_out"
  expect history[14][main_line].hold is none and history[15][main_line].hold is not none
  expect skips(history, side_road) == "10-23" and skips(history, cross_road) == "10-23"
  expect greens(history, side_road) == "24- vehicle" and greens(history, cross_road) == "24- button"
  expect walks(history, cross_road) == "24 walk"
}

test "a skip stands if its tram vanishes" {
  history =
    before_a_barrier(four_phases(side: 10s), [tram(main_line, from: 6, arrives: 18, until: 10)])
  expect skips(history, side_road) == "10-19"
  expect greens(history, main_line) == "0-5 vehicle/gap_out, 10-15 tram/gap_out"
  expect history.all(signals => signals[main_line].hold is none)
  expect greens(history, side_road) == "20- vehicle"
}

test "a group is only skipped for a tram that its green would last for" {
  plan = four_phases(side: 30s, cross: 30s)
  near = before_a_barrier(plan, [:press(cross_road, 1, 1), tram(main_line, from: 6, arrives: 24)])
  expect skipped_at(near, 10) == [side_road, cross_road]

  far = before_a_barrier(plan, [:press(cross_road, 1, 1), tram(main_line, from: 6, arrives: 25)])
  expect skips_nothing(far)
}

test "a group isn't skipped if one of its called phases doesn't give way" {
  plan = four_phases(side: 10s)
  one_tram = tram(main_line, from: 6, arrives: 18, until: 25)
  history = before_a_barrier(plan, [:press(cross_road, 1, 1), one_tram])
  expect skips_nothing(history)
  expect [side_road, cross_road].all(phase => history[10][phase].light is :green)
  expect greens(history, main_line) == "0-5 vehicle/gap_out, 25- tram"

  expect skipped_at(before_a_barrier(plan, [tram(main_line, from: 6, arrives: 18)]), 10)
    == [side_road]
}

test "a tram of its own within the lead keeps a group from being skipped" {
  plan = four_phases(side: 10s, cross: 10s)
  press = Input.press(cross_road, 1, 1)
  near = before_a_barrier(plan, [
    press,
    tram(main_line, from: 6, arrives: 18, until: 25),
    tram(side_road, from: 6, arrives: 40),
  ])
  expect skips_nothing(near)

  far = before_a_barrier(plan, [
    press,
    tram(main_line, from: 6, arrives: 18),
    tram(side_road, from: 6, arrives: 41),
  ])
  expect skipped_at(far, 10) == [side_road, cross_road]
}

test "a street that was cut isn't skipped on its next turn" {
  inputs: List<Input> = [
    :cars(side_road, 0, 50),
    tram(main_line, from: 1, arrives: 12),
    tram(main_line, from: 16, arrives: 24, until: 50),
  ]
  history = run(four_phases(side: 10s), inputs, 50)
  expect greens(history, main_line) == "10-15 tram/gap_out"
  expect greens(history, side_road) == "0-5 vehicle/cut_for_tram, 20-50 vehicle/max_out"
  expect skips(history, side_road) == ""
}

test "a green that follows a skip can be cut once it has lasted its maximum" {
  inputs: List<Input> = [
    :cars(main_line, 0, 0),
    :cars(side_road, 1, 200),
    tram(main_line, from: 6, arrives: 18),
    tram(main_line, from: 200, arrives: 210),
  ]
  history = run(four_phases(side: 10s), inputs, 200)
  expect skips(history, side_road) == "10-23"
  expect greens(history, side_road) == "24-200 vehicle/cut_for_tram"
}

test "two groups and a phase can all be skipped at one tick" {
  var plan = four_phases(left: 10s, side: 10s, cross: 10s)
  plan.phases[cross_road].group = 3
  inputs: List<Input> = [
    :press(cross_road, 1, 1),
    :cars(left_turn, 1, 1),
    tram(main_line, from: 6, arrives: 18),
  ]
  history = before_a_barrier(plan, inputs)
  expect skipped_at(history, 10) == [left_turn, side_road, cross_road]
  expect history[10][main_line].light is :green
}
