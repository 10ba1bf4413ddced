// A tram's call, and the greens that are held for it.

import ../junction { describe }
import ../samples {
  cross_road, crossroads, east, four_phases, main_line, north, side_road, turn, west,
}
import ../signal { Hold, Signal }
import ./scripted { Input, at, greens, run, tram }

test "a tram asks for its green once it's within the lead" {
  expect greens(run(crossroads(), [tram(east, from: 0, arrives: 40)], 40), east) == "25- tram"
}

// In the next tests, the green would end at 5, so a hold runs out at 15.

test "a green is held for a tram that can reach it, until the tram has passed" {
  history = run(crossroads(), [tram(east, from: 0, arrives: 12), :cars(north, 1, 1)], 20)
  expect history[4][east].hold is none
  expect history[5][east].hold == Hold { tram: 0, until: at(15) }
  expect greens(history, east) == "0-13 tram/gap_out"
}

test "a green that's held past its maximum still ends for that reason" {
  inputs: List<Input> = [
    :cars(side_road, 0, 41),
    :cars(main_line, 1, 1),
    tram(side_road, from: 20, arrives: 35),
  ]
  history = run(four_phases(), inputs, 41)
  expect history[30][side_road].hold is none
  expect history[31][side_road].hold == Hold { tram: 2, until: at(41) }
  expect greens(history, side_road) == "0-36 vehicle/max_out"
  expect describe(history[36][side_road].light_reason) == "maximum green reached"
  expect greens(history, main_line) == "41- vehicle"
}

test "a green isn't held at all for a tram that would only arrive as it ends" {
  history = run(crossroads(), [tram(east, from: 0, arrives: 15), :cars(north, 1, 1)], 9)
  expect greens(history, east) == "0-5 tram/gap_out"
}

test "a hold is dropped as soon as the tram falls behind" {
  history = run(
    crossroads(),
    [tram(east, from: 0, arrives: 7), tram(east, from: 8, arrives: 30), :cars(north, 1, 1)],
    12,
  )
  expect greens(history, east) == "0-8 tram/gap_out"
}

test "a string of trams shares one extension" {
  var inputs: List<Input> = [:cars(north, 1, 1)]
  for second in 0..60 by 2 { inputs.push(tram(east, from: second, arrives: second + 2)) }
  expect greens(run(crossroads(), inputs, 20), north) == "20- vehicle"
}

test "the other ring stays green beside a held one" {
  history =
    run(crossroads(), [tram(east, from: 0, arrives: 12), :cars(west, 0, 0), :cars(north, 1, 1)], 20)
  expect greens(history, west) == "0-13 vehicle/gap_out"
}

test "time spent waiting for the other ring isn't taken from the extension" {
  history = run(
    crossroads(),
    [:cars(east, 0, 0), :cars(west, 0, 15), :cars(north, 1, 1), tram(east, from: 2, arrives: 26)],
    30,
  )
  expect greens(history, east) == "0-27 vehicle/gap_out"
}

// In the next tests east turns green at 0 and west at 3, so both are ready for the barrier at 8.
// East is held from then, for a tram that has passed by 13.
fn beside_a_hold(inputs: [Input]) -> List<List<Signal>> {
  run(
    crossroads(),
    [tram(east, from: 0, arrives: 12), :cars(north, 1, 1), :cars(west, 3, 3)] + inputs,
    40,
  )
}

test "time spent beside the other ring's hold isn't taken from the extension" {
  history = run(
    crossroads(),
    [tram(east, from: 0, arrives: 12), :cars(north, 1, 1), tram(west, from: 3, arrives: 18)],
    40,
  )
  expect greens(history, east) == "0-19 tram/gap_out"
  expect greens(history, west) == "3-19 tram/gap_out"
  expect history[12][west].hold is none
  expect history[13][west].hold == Hold { tram: 2, until: at(23) }
}

test "a green that has waited beside a hold gets one whole extension, and no more" {
  arrival = each(13..=25)
  history = beside_a_hold([tram(west, from: 4, arrives: arrival)])
  end = if arrival < 23 { arrival + 1 } else { 13 }
  expect greens(history, east) == "0-{end} tram/gap_out"
}

test "with a tram on each ring, the greens end as soon as neither can be reached" {
  // Both greens would end at 5. A tram that misses that extension may catch one that follows it.
  (on_east, on_west) = (each(0..=15), each(0..=27))
  (first, second) = (min(on_east, on_west), max(on_east, on_west))
  free_at = if 5 <= first < 15 { first + 1 } else { 5 }
  end = if free_at <= second < free_at + 10 { second + 1 } else { free_at }

  inputs: List<Input> = [
    :cars(east, 0, 0),
    :cars(west, 0, 0),
    :cars(north, 1, 1),
    tram(east, from: 0, arrives: on_east),
    tram(west, from: 0, arrives: on_west),
  ]
  history = run(crossroads(), inputs, end)
  expect [east, west].all(phase => history[end - 1][phase].light is :green)
  expect [east, west].all(phase => history[end][phase].light is :yellow)
}

test "two holds that start together run together" {
  history = beside_a_hold([tram(west, from: 4, arrives: 17), tram(west, from: 4, arrives: 20)])
  expect [east, west].map(phase => history[8][phase].hold?.until) == [at(18), at(18)]
  expect greens(history, east) == "0-18 tram/gap_out"
}

test "what's left of an extension is kept while the other ring is held" {
  // East has used 5 of its 10 seconds when west's tram has passed, at 19.
  history = beside_a_hold([
    tram(west, from: 4, arrives: 18),
    tram(east, from: 10, arrives: 23),
    tram(east, from: 10, arrives: 24),
  ])
  expect history[18][east].hold is none
  expect history[19][east].hold == Hold { tram: 4, until: at(24) }
  expect greens(history, west) == "3-24 vehicle/gap_out"
}

test "what's left of an extension is kept while the other ring runs one more phase" {
  // West is held from 5, until east is called at 7. That runs from 12 to 17.
  inputs: List<Input> = [
    :cars(turn, 0, 0),
    tram(west, from: 0, arrives: 9),
    :cars(north, 1, 1),
    :cars(east, 7, 7),
    tram(west, from: 10, arrives: 24),
  ]
  history = run(crossroads(), inputs, 30)
  expect history[6][west].hold == Hold { tram: 1, until: at(15) }
  expect history[7][west].hold is none
  expect history[17][west].hold == Hold { tram: 4, until: at(25) }
  expect greens(history, west) == "0-25 tram/gap_out"
}

// Side and cross would end at a gap at 5, and side is held until 13. Returns what their yellows
// say.
fn yellows_after_a_hold(later_cars: [Input]) -> List<Str> {
  inputs: List<Input> = [
    :cars(side_road, 0, 0),
    :cars(cross_road, 0, 0),
    :cars(main_line, 1, 1),
    tram(side_road, from: 0, arrives: 12),
  ]
  history = run(four_phases(), inputs + later_cars, 13)
  signals = [side_road, cross_road].map(phase => history[13][phase])
  expect signals.all(signal => signal.light is :yellow and signal.light_since == at(13))
  signals.map(signal => describe(signal.light_reason))
}

test "a yellow after a hold only says that there's no more traffic if that's still so" {
  (gap, hold) = ("no more traffic", "the hold for a tram is over")
  expect yellows_after_a_hold([]) == [gap, gap]
  expect yellows_after_a_hold([:cars(side_road, 8, 13)]) == [hold, gap]
  expect yellows_after_a_hold([:cars(cross_road, 8, 13)]) == [gap, hold]
  expect yellows_after_a_hold([:cars(side_road, 11, 11)]) == [gap, gap]
  expect yellows_after_a_hold([:cars(side_road, 12, 12)]) == [hold, gap]
}
