import ./junction { Controller }
import ./samples { crossroads, crosswalk, traffic, turn, east, west, north }

fn verdict(plan: Plan) -> Text {
  _ = Controller.new(plan, Moment.epoch()) catch refusal {
    return "{refusal.problem}: {refusal.explanation}"
  }

  "accepted"
}

fn with_conflict(first: Movement, second: Movement) -> Text {
  var plan = crossroads()
  plan.conflicts.push(Conflict { first, second })
  verdict(plan)
}

fn with_east(change: fn(edit Phase)) -> Text {
  var plan = crossroads()
  change(edit plan.phases[east])
  verdict(plan)
}

test "conflicts within a ring or across a barrier are accepted" {
  expect with_conflict(crosswalk(east), traffic(turn)) == "accepted"
  expect with_conflict(crosswalk(west), traffic(north)) == "accepted"
}

test "a conflict between the two rings of a group is refused" {
  expect with_conflict(traffic(turn), crosswalk(west))
    == "conflict_allowed: turn and the crosswalk beside west conflict, but could be green together, "
      + "because they're in different rings of the same group"
}

test "a conflict inside one phase is refused" {
  expect with_conflict(crosswalk(east), traffic(east))
    == "conflict_allowed: the crosswalk beside east and east conflict, but could be green together, "
      + "because they're in the same phase"
}

test "a conflict has to name movements that exist" {
  index = each(-1, 5)
  expect with_conflict(traffic(east), traffic(index))
    == "unknown_movement: a conflict names the phase at index {index}, and there is none"
  expect with_conflict(crosswalk(turn), traffic(north))
    == "unknown_movement: a conflict names the crosswalk beside turn, and there is none"
}

test "a plan needs a phase" {
  expect verdict(Plan { ..crossroads(), phases: [] }) == "no_phases: there are no phases"
}

test "times that make no sense are refused" {
  expect with_east((edit phase) => phase.min_green = 0s)
    == "bad_time: east: the minimum green must be more than 0"
  expect with_east((edit phase) => phase.max_green = 4s)
    == "bad_time: east: the maximum green is less than the minimum"
  expect with_east((edit phase) => phase.passage = -1s)
    == "bad_time: east: the passage time is negative"
  expect with_east((edit phase) => phase.yellow = 0s)
    == "bad_time: east: the yellow must be more than 0"
  expect with_east((edit phase) => phase.red_clearance = -1s)
    == "bad_time: east: the red clearance is negative"
  expect with_east((edit phase) => phase.crosswalk = Crosswalk { walk: 0s, crossing: 9s })
    == "bad_time: east: the walk time must be more than 0"
  expect with_east((edit phase) => phase.crosswalk = Crosswalk { walk: 7s, crossing: 0s })
    == "bad_time: east: the crossing time must be more than 0"
}

test "the times for trams can't be negative" {
  expect verdict(Plan { ..crossroads(), tram_lead: -1s }) == "bad_time: the tram lead is negative"
  expect with_east((edit phase) => phase.tram_extension = -1s)
    == "bad_time: east: the tram extension is negative"
}

test "a negative skip_within or min_red is refused" {
  time = each(-1s, -1us)
  expect with_east((edit phase) => phase.min_red = time)
    == "bad_time: east: the minimum red is negative"
  expect with_east((edit phase) => phase.skip_within = time)
    == "bad_time: east: the time within which it's skipped for a tram is negative"
}

test "the times for failed detectors have to make sense" {
  expect verdict(Plan { ..crossroads(), stuck_after: 0s })
    == "bad_time: the time until a detector counts as stuck must be more than 0"
  expect with_east((edit phase) => phase.silent_after = 0s)
    == "bad_time: east: the time until a detector counts as silent must be more than 0"

  green = each(4s, 21s)
  expect with_east((edit phase) => phase.fallback_green = green)
    == "bad_time: east: the fallback green must be between the minimum and the maximum"
}

test "a tick has to take time" {
  expect verdict(Plan { ..crossroads(), tick: 0s }) == "bad_time: the tick must be more than 0"
}
