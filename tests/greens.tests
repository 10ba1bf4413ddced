// How the rings take their phases when there are no trams.

import ../samples { crossroads, east, north, south, turn, west }
import ./scripted { Input, greens, run }

test "a green rests until somebody else is waiting" {
  history = run(crossroads(), [:cars(east, 3, 3)], 100)
  expect greens(history, east) == "3- vehicle"
  expect [turn, west, north, south].all(phase => greens(history, phase) == "")
}

test "a green lasts its minimum, and clears before the next one" {
  history = run(crossroads(), [:cars(east, 0, 0), :cars(north, 1, 1)], 30)
  expect greens(history, east) == "0-5 vehicle/gap_out"
  expect [7, 8, 9, 10].map(second => history[second][east].light)
    == [:yellow, :red_clearance, :red_clearance, :red]
  expect greens(history, north) == "10- vehicle"
}

test "traffic keeps a green until there's a gap" {
  history = run(crossroads(), [:cars(east, 0, 10), :cars(north, 1, 1)], 30)
  expect greens(history, east) == "0-12 vehicle/gap_out"
}

test "the maximum counts from the first wait, and a vehicle caught by the yellow is called back" {
  history = run(crossroads(), [:cars(east, 0, 49), :cars(north, 30, 30)], 80)
  expect greens(history, east) == "0-50 vehicle/max_out, 65- vehicle"
}

test "the rings move separately within a group, and cross the barrier together" {
  inputs: List<Input> = [
    :cars(turn, 0, 0),
    :cars(east, 0, 0),
    :cars(west, 0, 0),
    :cars(south, 0, 0),
  ]
  history = run(crossroads(), inputs, 30)
  expect greens(history, turn) == "0-5 vehicle/gap_out"
  expect greens(history, east) == "10-15 vehicle/gap_out"
  expect greens(history, west) == "0-15 vehicle/gap_out"
  expect greens(history, south) == "20- vehicle"
}

test "a ring goes back to an earlier phase without stopping the other ring" {
  history = run(crossroads(), [:cars(east, 0, 0), :cars(west, 0, 0), :cars(turn, 10, 10)], 30)
  expect greens(history, turn) == "15- vehicle"
  expect greens(history, west) == "0- vehicle"
}

test "a ring doesn't go back while another group is waiting" {
  history = run(crossroads(), [:cars(east, 0, 0), :cars(turn, 1, 1), :cars(north, 2, 2)], 30)
  expect greens(history, north) == "10-15 vehicle/gap_out"
  expect greens(history, turn) == "20- vehicle"
}

test "a call that comes after the rings have set off for the barrier waits for the next visit" {
  history = run(crossroads(), [:cars(east, 0, 0), :cars(north, 1, 1), :cars(west, 6, 6)], 30)
  expect greens(history, west) == "20- vehicle"
}

test "groups run in rising order, whatever order they're listed in" {
  var plan = crossroads()
  plan.phases[turn].group = 9
  history = run(plan, [:cars(north, 0, 0), :cars(east, 1, 1), :cars(turn, 2, 2)], 30)
  expect greens(history, turn) == "10-15 vehicle/gap_out"
  expect greens(history, east) == "20- vehicle"
}

test "a phase on recall comes back with nobody detected" {
  var plan = crossroads()
  plan.phases[east].is_on_recall = true
  expect greens(run(plan, [:cars(north, 8, 8)], 30), east) == "0-8 recall/gap_out, 23- recall"
}
