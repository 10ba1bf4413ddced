// Sums up the approaching trams for each phase.

// Report a tram on every tick, from when it's first detected until it has crossed the stop line.
pub data Tram {
  id: Int,
  phase: Int,
  // How long it would take to reach the stop line. It's 0 for a tram that's there.
  arrives_in: Duration,
}

pub data Approach {
  // The first tram to arrive. If it can't catch a green, none behind it can.
  nearest: Tram? = none,
  // Whether a tram is close enough to ask for its green.
  is_calling: Bool = false,
}

pub fn approach(trams: [Tram], phase: Int, lead: Duration) -> Approach {
  nearest = trams.filter(tram => tram.phase == phase).min_by(tram => tram.arrives_in)
  Approach { nearest, is_calling: nearest is some(tram) and tram.arrives_in <= lead }
}
