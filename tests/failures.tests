// Failed detectors, stuck buttons and overdue trams.

import ../junction { Controller }
import ../plan { Plan }
import ../samples { crossroads, east, four_phases, main_line, north, side_road }
import ../trams { Tram }
import ./scripted { at, greens, read_detectors, run, tram, walks }

fn quick_to_distrust() -> Plan { Plan { ..crossroads(), stuck_after: 30s } }

test "a detector that's stuck on gets the fallback green, until it clears" {
  history =
    run(quick_to_distrust(), [:cars(north, 0, 60), :cars(east, 1, 1), :cars(east, 40, 40)], 65)
  expect [29, 30, 60, 61].map(second => history[second][north].detector)
    == [:working, :stuck_on, :stuck_on, :working]
  expect greens(history, north)
    == "0-21 vehicle/max_out, 36-48 vehicle/fallback_over, 63- failed_detector"
}

test "a street whose detector has gone silent is served anyway" {
  var plan = crossroads()
  plan.phases[east].is_on_recall = true
  plan.phases[north].silent_after = 60s
  history = run(plan, [:cars(north, 85, 85)], 86)
  expect [59, 60, 85].map(second => history[second][north].detector)
    == [:working, :silent, :working]
  expect greens(history, north) == "65-77 failed_detector/fallback_over"
}

test "a stuck button is reported, and gets a walk in each cycle without stopping the others" {
  history = run(quick_to_distrust(), [:press(north, 0, 100), :cars(east, 1, 1)], 45)
  expect not history[29][north].is_button_stuck and history[30][north].is_button_stuck
  expect walks(history, north) == "0 walk, 7 flashing, 25 dont_walk, 40 walk"
  expect greens(history, east) == "30-35 vehicle/gap_out"
}

test "a tram that never passes loses its priority, but keeps its turn" {
  var plan = quick_to_distrust()
  plan.phases[north].is_on_recall = true
  history = run(plan, [tram(east, from: 0, arrives: 0, until: 100), :cars(north, 21, 45)], 70)
  expect not history[29][east].has_stuck_tram and history[30][east].has_stuck_tram
  expect greens(history, east) == "0-15 tram/gap_out, 30-35 tram/gap_out, 52-57 tram/gap_out"
  expect greens(history, north)
    == "20-25 recall/cut_for_tram, 40-47 vehicle/gap_out, 62-67 recall/gap_out"
}

test "an overdue tram doesn't take priority from the next one" {
  history = run(
    quick_to_distrust(),
    [
      tram(east, from: 0, arrives: 0, until: 100),
      tram(east, from: 35, arrives: 45),
      :cars(north, 40, 40),
    ],
    48,
  )
  expect greens(history, east) == "0-46 tram/gap_out"
}

test "a green isn't held for a tram that will lose its priority before it arrives" {
  // The green would end at 25, and a tram that's 30 seconds late has no priority.
  (arrival, end) = each((29, 30), (30, 25), (33, 25))
  history = run(
    quick_to_distrust(),
    [tram(east, from: 0, arrives: arrival, first_says: 0), :cars(north, 25, 25)],
    35,
  )
  expect greens(history, east) == "0-{end} tram/gap_out"
}

test "a tram's lateness is forgotten once it's gone" {
  var controller = Controller.new(quick_to_distrust(), at(0))
  readings = List.filled_by(5, phase => read_detectors([], phase, 0))
  one_tram = Tram { id: 7, phase: east, arrives_in: 0s }
  _ = controller.tick(at(0), readings, [one_tram])
  _ = controller.tick(at(1), readings, [])
  expect not controller.tick(at(100), readings, [one_tram])[east].has_stuck_tram
}

test "trams with the same id share one lateness, even on different phases" {
  id = each(1, 2)
  var controller = Controller.new(Plan { ..four_phases(), stuck_after: 20s }, at(0))
  readings = List.filled_by(4, phase => read_detectors([], phase, 0))
  for second in 0..=35 {
    trams = [
      Tram { id: 1, phase: main_line, arrives_in: 1s * (10 - second) },
      Tram { id, phase: side_road, arrives_in: 1s * (30 - second) },
    ]

    // Each is reported from 25 seconds before it arrives.
    signals =
      controller.tick(at(second), readings, trams.filter(one => 0s <= one.arrives_in <= 25s))
    expect signals[side_road].has_stuck_tram == (id == 1 and 5 <= second <= 30)
    expect not signals[main_line].has_stuck_tram
  }
}
