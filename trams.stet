// Follows the approaching trams, and sums them up for each phase.

import ./plan { Plan }

// Report a tram on every tick, from when it's first detected until it has crossed the stop line.
pub data Tram {
  id: Int,
  phase: Int,
  // How long it would take to reach the stop line. It's 0 for a tram that's there, and any negative
  // time counts as 0.
  arrives_in: Duration,
}

// A tram that's far behind the time that it first gave is overdue, and may be a fault in its
// detector. In case it's real, it still gets its turn like any vehicle, but it has no priority.
pub data Approach {
  // The first to arrive of those that aren't overdue. If it can't catch a green, none behind it
  // can.
  nearest: Tram? = none,
  // Whether any tram is close enough to ask for its green.
  is_calling: Bool = false,
  // The same, leaving out those that are overdue.
  has_priority: Bool = false,
  has_overdue_tram: Bool = false,
}

// Says what each field holds, given the trams that were reported at a tick.
pub spec fn Approach.sums_up(
  self,
  trams: [Tram],
  phase: Int,
  tracker: Tracker,
  plan: Plan,
  now: Moment,
) -> Bool {
  (@nearest is not some(nearest)
      or (nearest.phase == phase
        and trams.has(nearest)
        and not tracker.is_overdue(nearest, plan, now)))
    and every tram in trams {
      if tram.phase == phase and not tracker.is_overdue(tram, plan, now) {
        @nearest is some(nearest) and nearest.arrives_in <= tram.arrives_in
      }
    }
    and @is_calling
      == any tram in trams { tram.phase == phase and tram.arrives_in <= plan.tram_lead }
    and @has_priority == (@nearest is some(nearest) and nearest.arrives_in <= plan.tram_lead)
    and @has_overdue_tram
      == any tram in trams { tram.phase == phase and tracker.is_overdue(tram, plan, now) }
}

pub type Tracker {
  // When each tram that's being reported first said that it would arrive.
  first_expected: Map<Int, Moment> = Map(),
}

pub spec fn Tracker.is_empty(self) -> Bool { @first_expected.is_empty() }

pub spec fn Tracker.knows(self, tram: Tram) -> Bool { @first_expected.has(tram.id) }

// This goes by when the tram will arrive, so one that keeps its word can't become overdue on the
// way.
pub spec fn Tracker.is_overdue(self, tram: Tram, plan: Plan, now: Moment) -> Bool {
  @first_expected.get(tram.id) is some(expected)
    and (now + tram.arrives_in) - expected >= plan.stuck_after
}

// It knows exactly the trams that were just reported, each by the arrival time that it first gave.
pub spec fn Tracker.follows(self, before: Tracker, trams: [Tram], now: Moment) -> Bool {
  every tram in trams { @knows(tram) } and every id, expected in @first_expected {
    any tram in trams {
      tram.id == id and expected == (before.first_expected.get(id) else (now + tram.arrives_in))
    }
  }
}

pub fn Tracker.new() -> Tracker { Tracker {} }

pub fn Tracker.record(edit self, trams: [Tram], now: Moment) {
  claim @follows(old self, trams, now)

  @first_expected =
    Map.of(trams, tram => (tram.id, @first_expected.get(tram.id) else (now + tram.arrives_in)))
}

pub fn Tracker.approach(self, trams: [Tram], phase: Int, plan: Plan, now: Moment) -> Approach {
  claim result.sums_up(trams, phase, self, plan, now)

  var approach = Approach {}
  for tram in trams {
    if tram.phase != phase { continue }

    is_close = tram.arrives_in <= plan.tram_lead
    if is_close { approach.is_calling = true }
    arrival = now + tram.arrives_in
    if @first_expected.get(tram.id) is some(expected) and arrival - expected >= plan.stuck_after {
      approach.has_overdue_tram = true
      continue
    }

    if is_close { approach.has_priority = true }
    if approach.nearest is not some(other) or tram.arrives_in < other.arrives_in {
      approach.nearest = tram
    }
  }

  approach
}
