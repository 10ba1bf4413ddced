// The limit on waits that a plan gives.

import ../junction { Controller }
import ../plan { Plan }
import ../samples {
  cross_road, crossroads, east, four_phases, left_turn, main_line, north, side_road, turn,
  with_min_red,
}
import ./scripted { at, greens, run, tram }

test "the limit on a wait is about one turn of every phase" {
  controller = Controller.new(crossroads(), at(0))

  // With their ticks, the turn takes 21 + 11 + 7 seconds, and the other four 27 + 11 + 7.
  expect controller.longest_wait(turn) == 219s
  expect controller.longest_wait(north) == 219s + 19s
  expect controller.longest_wait(east) == 219s + 19s + 7s
  expect controller.longest_wait(each(-1, 5)) is none
}

fn limits(plan: Plan) -> List<Duration> {
  controller = Controller.new(plan, at(0))
  [left_turn, main_line, side_road, cross_road].filter_map(phase => controller.longest_wait(phase))
}

test "the limit is doubled for a phase that may be skipped, and for no other" {
  expect limits(four_phases()) == [196s, 203s, 196s, 203s]
  expect limits(four_phases(left: each(1us, 10s))) == [392s, 203s, 196s, 203s]
}

test "each round of a limit grows by what a min_red adds to its red clearance, and a tick" {
  plan = four_phases(left: 10s)
  expect limits(with_min_red(plan, main_line, each(1s, 2s))) == [392s, 203s, 196s, 203s]
  expect limits(with_min_red(plan, main_line, 6s)) == [402s, 208s, 201s, 208s]
}

test "the longest min_red doesn't delay a first green, and its limit doesn't overflow" {
  longest = 1us * (1 << 60)
  plan = with_min_red(four_phases(side: 10s), main_line, longest)
  history = run(
    plan,
    [:cars(main_line, 0, 0), :cars(side_road, 1, 30), tram(main_line, from: 6, arrives: 18)],
    30,
  )
  expect greens(history, main_line) == "0-5 vehicle/gap_out"
  expect limits(plan) == List.filled(4, longest)
}
