// Follows the approaching trams, and sums them up for each phase.

import ./plan { Plan }

// Report a tram on every tick, from when it's first detected until it has crossed the stop line.
pub data Tram {
  id: Int,
  phase: Int,
  // How long it would take to reach the stop line. It's 0 for a tram that's there.
  arrives_in: Duration,
}

// A tram that's still reported long after it should have arrived is probably a stuck detector. In
// case it's real, it still gets its turn like any vehicle, but it has no priority.
pub data Approach {
  // The first to arrive of those that aren't stuck. If it can't catch a green, none behind it can.
  nearest: Tram? = none,
  // Whether any tram is close enough to ask for its green.
  is_calling: Bool = false,
  // The same, leaving out those that are stuck.
  has_priority: Bool = false,
  has_stuck_tram: Bool = false,
}

pub spec fn Approach.sums_up(self, trams: [Tram], phase: Int, lead: Duration) -> Bool {
  (@nearest is not some(nearest) or (nearest.phase == phase and trams.has(nearest)))
    and (@is_calling or every tram in trams { tram.phase != phase or tram.arrives_in > lead })
}

pub type Tracker {
  // When each tram that's being reported first said that it would arrive.
  first_expected: Map<Int, Moment> = Map(),
}

pub fn Tracker.new() -> Tracker { Tracker {} }

pub fn Tracker.record(edit self, trams: [Tram], now: Moment) {
  @first_expected =
    Map.of(trams, tram => (tram.id, @first_expected.get(tram.id) else (now + tram.arrives_in)))
}

pub fn Tracker.approach(self, trams: [Tram], phase: Int, plan: Plan, now: Moment) -> Approach {
  claim result.sums_up(trams, phase, plan.tram_lead)

  var approach = Approach {}
  for tram in trams {
    if tram.phase != phase { continue }

    is_close = tram.arrives_in <= plan.tram_lead
    if is_close { approach.is_calling = true }
    if @first_expected.get(tram.id) is some(expected) and now - expected >= plan.stuck_after {
      approach.has_stuck_tram = true
      continue
    }

    if is_close { approach.has_priority = true }
    if approach.nearest is not some(other) or tram.arrives_in < other.arrives_in {
      approach.nearest = tram
    }
  }

  approach
}
