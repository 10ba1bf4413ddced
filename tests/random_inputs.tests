// Draws random plans and random traffic.

import random
import ../junction { Controller }
import ../phase_state { Reading }
import ../plan { Conflict, Crosswalk, Movement, Phase, Plan, Ring }
import ../samples { crosswalk, traffic }
import ../trams { Tram }

pub const most_phases = 8

pub fn seconds(edit rng: random.Rng, low: Int, high: Int) -> Duration {
  1s * (low + rng.below(high - low + 1))
}

pub fn random_phase(edit rng: random.Rng, most_red: Int) -> Phase {
  min_green = seconds(edit rng, 1, 4)
  max_green = min_green + seconds(edit rng, 0, 8)
  Phase {
    name: "street",
    ring: Ring.all[rng.below(2)],
    group: rng.below(3),
    min_green,
    max_green,
    passage: seconds(edit rng, 0, 3),
    yellow: seconds(edit rng, 1, 3),
    red_clearance: seconds(edit rng, 0, 2),
    crosswalk: if rng.below(2) == 0 {
      Crosswalk { walk: seconds(edit rng, 1, 4), crossing: seconds(edit rng, 1, 9) }
    } else {
      none
    },
    is_on_recall: rng.below(5) == 0,
    tram_extension: seconds(edit rng, 0, 6),
    silent_after: if rng.below(3) == 0 { seconds(edit rng, 1, 60) } else { none },
    fallback_green: min_green + (max_green - min_green) / 2,
    skip_within: if rng.below(3) == 0 { 0s } else { seconds(edit rng, 1, 12) },
    min_red: if rng.below(3) == 0 { 0s } else { seconds(edit rng, 0, most_red) },
  }
}

// The plan lists every conflict that the library will accept in it.
pub fn random_plan(edit rng: random.Rng) -> Plan {
  var plan = Plan {
    phases: [],
    conflicts: [],
    tick: 1s,
    tram_lead: seconds(edit rng, 0, 10),
    stuck_after: seconds(edit rng, 5, 90),
  }

  // A long minimum red makes for a quiet run, so few plans have one.
  most_red = [0, 0, 8, 90][rng.below(4)]
  var movements = List<Movement>()
  for index in 0..=rng.below(most_phases) {
    plan.phases.push(random_phase(edit rng, most_red))
    movements.extend([traffic(index), crosswalk(index)])
  }

  for index, first in movements {
    for second in movements[..index] {
      conflict = Conflict { first, second }
      _ = Controller.new(Plan { ..plan, conflicts: [conflict] }, Moment.epoch()) catch _ {
        continue
      }

      plan.conflicts.push(conflict)
    }
  }

  plan
}

// The chances, in percent, of each input on one phase at a tick. They change now and then, so that
// a run has quiet spells, jams and stuck detectors.
pub data Mood { vehicle: Int = 0, press: Int = 0, tram: Int = 0 }

const chances = [0, 0, 3, 30, 100]

fn random_mood(edit rng: random.Rng) -> Mood {
  Mood { vehicle: chances[rng.below(5)], press: chances[rng.below(5)], tram: chances[rng.below(5)] }
}

pub data Street {
  readings: List<Reading> = [],
  trams: List<Tram> = [],
  moods: List<Mood>,
  is_steady: Bool = false,
}

pub fn Street.change(edit self, edit rng: random.Rng, plan: Plan) {
  (@readings, @trams) = ([], [])
  for index, phase in plan.phases {
    if not @is_steady and rng.below(60) == 0 { @moods[index] = random_mood(edit rng) }

    mood = @moods[index]
    @readings.push(Reading {
      is_occupied: rng.below(100) < mood.vehicle,
      is_pressed: phase.crosswalk is not none and rng.below(100) < mood.press,
    })

    if rng.below(100) < mood.tram {
      // No two phases share an id. An even phase has just one, so its tram can become overdue. An
      // odd one switches between two, so its trams keep being replaced.
      id_count = 1 + index % 2
      @trams.push(Tram {
        id: index + most_phases * rng.below(id_count),
        phase: index,
        arrives_in: seconds(edit rng, 0, 12),
      })
    }
  }
}

pub fn random_street(edit rng: random.Rng, plan: Plan) -> Street {
  Street { moods: plan.phases.map(_ => random_mood(edit rng)) }
}
