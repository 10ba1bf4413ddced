// The small junctions that the tests share.

import ./plan { Conflict, Crosswalk, Movement, Phase, Plan, Ring }

//           group 1          group 2
// ring one  turn, east       north
// ring two  west             south
pub const turn = 0
pub const east = 1
pub const west = 2
pub const north = 3
pub const south = 4

pub fn sample_phase(name: Str, ring: Ring, group: Int) -> Phase {
  Phase {
    name,
    ring,
    group,
    min_green: 5s,
    max_green: 20s,
    passage: 2s,
    yellow: 3s,
    red_clearance: 2s,
    crosswalk: Crosswalk { walk: 7s, crossing: 18s },
    is_on_recall: false,
    tram_extension: 10s,
    silent_after: none,
    fallback_green: 12s,
  }
}

pub fn traffic(phase: Int) -> Movement { Movement { phase, kind: :traffic } }

pub fn crosswalk(phase: Int) -> Movement { Movement { phase, kind: :crosswalk } }

pub fn crossroads() -> Plan {
  var conflicts: List<Conflict> = [Conflict { first: traffic(turn), second: traffic(east) }]
  for main in [turn, east, west] {
    for side in [north, south] {
      conflicts.push(Conflict { first: traffic(main), second: traffic(side) })
      conflicts.push(Conflict { first: traffic(main), second: crosswalk(side) })
    }
  }

  phases: List<Phase> = [
    Phase { ..sample_phase("turn", :one, 1), crosswalk: none },
    sample_phase("east", :one, 1),
    sample_phase("west", :two, 1),
    sample_phase("north", :one, 2),
    sample_phase("south", :two, 2),
  ]

  Plan { phases, conflicts, tick: 1s, tram_lead: 15s, stuck_after: 5m }
}

// One ring, with a tram line on the avenue and a long lead.
pub const avenue = 0
pub const lane = 1

pub fn two_streets() -> Plan {
  street = Phase {
    ..sample_phase("avenue", :one, 1),
    max_green: 30s,
    fallback_green: 15s,
    crosswalk: none,
  }

  Plan {
    phases: [street, Phase { ..street, name: "lane", group: 2 }],
    conflicts: [Conflict { first: traffic(avenue), second: traffic(lane) }],
    tick: 1s,
    tram_lead: 30s,
    stuck_after: 300s,
  }
}

//           group 1                  group 2
// ring one  left_turn, main_line     side_road
// ring two                           cross_road
pub const left_turn = 0
pub const main_line = 1
pub const side_road = 2
pub const cross_road = 3

// It takes each phase's `skip_within`.
pub fn four_phases(left: Duration = 0s, side: Duration = 0s, cross: Duration = 0s) -> Plan {
  street = two_streets().phases[avenue]
  phases: List<Phase> = [
    Phase { ..street, name: "left", skip_within: left },
    Phase { ..street, name: "main" },
    Phase { ..street, name: "side", group: 2, skip_within: side },
    Phase {
      ..street,
      name: "cross",
      ring: :two,
      group: 2,
      crosswalk: Crosswalk { walk: 4s, crossing: 6s },
      skip_within: cross,
    },
  ]

  Plan { ..two_streets(), phases }
}

pub fn with_min_red(take plan: Plan, phase: Int, min_red: Duration) -> Plan {
  plan.phases[phase].min_red = min_red
  plan
}
