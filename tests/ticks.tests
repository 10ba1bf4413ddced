// Ticks that are late or refused, and arrival times that are negative.

import ../junction { Controller }
import ../phase_state { Reading }
import ../samples { avenue, crossroads, east, lane, north, turn, two_streets }
import ../trams { Tram }
import ./scripted { at, greens, read_detectors, run, tram }

test "a late tick doesn't skip the red clearance" {
  var controller = Controller.new(crossroads(), at(0))
  readings =
    List.filled_by(5, phase => read_detectors([:cars(east, 0, 0), :cars(north, 0, 0)], phase, 0))
  lights =
    [0, 1000, 2000, 3000].map(second => controller.tick(at(second), readings, [])[east].light)
  expect lights == [:green, :yellow, :red_clearance, :red]
}

test "a bad tick is refused" {
  var controller = Controller.new(crossroads(), at(5))
  readings = List.filled_by(5, phase => read_detectors([], phase, 0))
  expect controller.tick(at(4), readings, []) fails :time_went_back
  expect controller.tick(at(5), readings[..4], []) fails :wrong_reading_count

  pressed = List.filled_by(5, phase => read_detectors([:press(turn, 0, 0)], phase, 0))
  expect controller.tick(at(5), pressed, []) fails :button_without_crosswalk

  one_tram = Tram { id: 1, phase: east, arrives_in: 0s }
  expect controller.tick(at(5), readings, [
    Tram { ..one_tram, phase: each(-1, 5) },
  ]) fails :unknown_tram_phase
}

test "a tram on an unknown phase is refused even if it's late, and that changes nothing" {
  var controller = Controller.new(two_streets(), at(0))
  var twin = copy controller
  busy = List.filled(2, Reading { is_occupied: true, is_pressed: false })
  expect controller.tick(at(9), busy, [
    Tram { id: 1, phase: 2, arrives_in: -1s },
  ]) fails :unknown_tram_phase

  quiet = List.filled(2, Reading { is_occupied: false, is_pressed: false })
  expect controller.tick(at(1), quiet, []) == twin.tick(at(1), quiet, [])
}

test "a tram whose arrival time has gone negative still gets its green" {
  history =
    run(two_streets(), [:cars(lane, 0, 25), tram(avenue, from: 2, arrives: 8, until: 10)], 25)
  expect greens(history, lane) == "0-5 vehicle/cut_for_tram, 20- vehicle"
  expect greens(history, avenue) == "10-15 tram/gap_out"

  var controller = Controller.new(two_streets(), at(0))
  for second, signals in history {
    readings = List.filled_by(2, phase => read_detectors([:cars(lane, 0, 25)], phase, second))
    one_tram = Tram { id: 1, phase: avenue, arrives_in: 1s * max(8 - second, 0) }
    trams: List<Tram> = if 2 <= second <= 10 { [one_tram] } else { [] }
    expect controller.tick(at(second), readings, trams) == signals
  }
}
