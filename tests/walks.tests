// Walks and crossing times.

import ../samples { crossroads, east, north }
import ../signal { Call }
import ./scripted { at, greens, run, walks }

test "a walk and its crossing time outlast the maximum green" {
  history = run(crossroads(), [:press(north, 0, 0), :cars(east, 1, 1)], 40)
  expect walks(history, north) == "0 walk, 7 flashing, 25 dont_walk"
  expect greens(history, north) == "0-25 button/gap_out"
  expect greens(history, east) == "30- vehicle"
}

test "a green for vehicles alone gives no walk, and a press while it's opposed waits for the next" {
  history = run(crossroads(), [:cars(east, 0, 0), :cars(north, 0, 0), :press(east, 2, 2)], 25)
  expect walks(history, east) == "20 walk"
}

test "a resting green gives a walk at once, and another once the crossing is over" {
  history = run(crossroads(), [:cars(east, 0, 0), :press(east, 10, 10), :press(east, 17, 17)], 40)
  expect walks(history, east) == "10 walk, 17 flashing, 35 walk"
}

test "a press during the walk asks for nothing more" {
  expect walks(run(crossroads(), [:press(east, 0, 6)], 60), east)
    == "0 walk, 7 flashing, 25 dont_walk"
}

test "a press joins a vehicle's call" {
  history = run(crossroads(), [:cars(east, 0, 0), :cars(north, 1, 1), :press(north, 3, 3)], 12)
  expect history[3][north].call == Call { since: at(1), reason: :vehicle, wants_walk: true }
  expect walks(history, north) == "10 walk"
}
