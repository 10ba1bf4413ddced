// The engineer's timing plan, and the checks that it has to pass before it may run.

pub type Ring = one | two

pub data Crosswalk {
  walk: Duration,
  // How long it takes to get across. It's counted from the end of the walk signal.
  crossing: Duration,
}

// One stream of traffic, with the crosswalk that runs beside it, if there is one.
pub data Phase {
  name: Text,
  // A ring runs one phase at a time, in the order that the plan lists them.
  ring: Ring,
  // The two rings only run phases of the same group together, and cross the barrier to the next
  // group together. Groups run in rising order.
  group: Int,
  min_green: Duration,
  // The longest that traffic can keep the green once somebody is waiting for it to end.
  max_green: Duration,
  // How long each detection keeps the green.
  passage: Duration,
  yellow: Duration,
  red_clearance: Duration,
  crosswalk: Crosswalk?,
  // Whether the phase runs in every cycle, even if nobody is detected.
  is_on_recall: Bool,
  // How long the green may be held for trams, after it would otherwise have ended.
  tram_extension: Duration,
  // A detector that sees nothing for this long has failed. It's none if the phase has no detector,
  // or may be unused for long.
  silent_after: Duration?,
  // While its detector has failed, the phase runs in every cycle with this much green.
  fallback_green: Duration,
  // The phase may be skipped for a tram that will arrive in less than this. With 0 it never is.
  skip_within: Duration = 0s,
  // The least time from the end of a yellow to the next green. The red clearance is part of it.
  min_red: Duration = 0s,
}

pub fn Phase.can_run_with(self, other: Phase) -> Bool {
  @group == other.group and @ring != other.ring
}

pub type MovementKind = traffic | crosswalk

// A phase is always named by its index in the plan's list.
pub data Movement { phase: Int, kind: MovementKind }

pub data Conflict { first: Movement, second: Movement }

pub data Plan {
  phases: List<Phase>,
  conflicts: List<Conflict>,
  // The longest time between two ticks. A later tick is still safe, but waits may pass their limit.
  tick: Duration,
  // A tram that's this close, or closer, asks for its green.
  tram_lead: Duration,
  // A detector or a button that stays on for this long is stuck. A tram that's this late is
  // overdue.
  stuck_after: Duration,
}

pub type PlanProblem = no_phases | bad_time | unknown_movement | conflict_allowed

// Why a plan was refused. The explanation is a sentence for the engineer.
pub data Refusal { problem: PlanProblem, explanation: Text }

pub spec fn Plan.is_valid(self) -> Bool {
  @phases.size > 0
    and @tick > 0s
    and @tram_lead >= 0s
    and @stuck_after > 0s
    and every phase in @phases { phase.has_valid_times() }
    and every conflict in @conflicts { @keeps_apart(conflict) }
}

pub spec fn Phase.has_valid_times(self) -> Bool {
  0s < @min_green <= @fallback_green <= @max_green
    and @yellow > 0s
    and @red_clearance >= 0s
    and @passage >= 0s
    and @tram_extension >= 0s
    and @skip_within >= 0s
    and @min_red >= 0s
    and (@silent_after is not some(limit) or limit > 0s)
    and (@crosswalk is not some(crosswalk) or (crosswalk.walk > 0s and crosswalk.crossing > 0s))
}

// Two phases take turns if they share a ring, or if there's a barrier between them.
pub spec fn Plan.keeps_apart(self, conflict: Conflict) -> Bool {
  if not @has(conflict.first) or not @has(conflict.second) { return false }

  (first, second) = (@phases[conflict.first.phase], @phases[conflict.second.phase])
  conflict.first.phase != conflict.second.phase
    and (first.ring == second.ring or first.group != second.group)
}

pub spec fn Plan.has(self, movement: Movement) -> Bool {
  0 <= movement.phase < @phases.size
    and (movement.kind is :traffic or @phases[movement.phase].crosswalk is not none)
}

// Fails with the first thing that's wrong with the plan.
pub fn Plan.check(self) fails Refusal {
  claim succeeds == @is_valid()

  if @phases.is_empty() {
    fail Refusal { problem: :no_phases, explanation: "there are no phases" }
  }

  if @timing_mistake() is some(mistake) {
    fail Refusal { problem: :bad_time, explanation: mistake }
  }

  for phase in @phases {
    if phase.timing_mistake() is some(mistake) {
      fail Refusal { problem: :bad_time, explanation: "{phase.name}: {mistake}" }
    }
  }

  for conflict in @conflicts { @check_conflict(conflict) }
}

fn Plan.timing_mistake(self) -> Str? {
  if @tick <= 0s { return "the tick must be more than 0" }
  if @tram_lead < 0s { return "the tram lead is negative" }
  if @stuck_after <= 0s {
    return "the time until a detector counts as stuck must be more than 0"
  }

  none
}

fn Phase.timing_mistake(self) -> Str? {
  if @min_green <= 0s { return "the minimum green must be more than 0" }
  if @max_green < @min_green { return "the maximum green is less than the minimum" }
  if @passage < 0s { return "the passage time is negative" }
  if @yellow <= 0s { return "the yellow must be more than 0" }
  if @red_clearance < 0s { return "the red clearance is negative" }
  if @min_red < 0s { return "the minimum red is negative" }
  if @tram_extension < 0s { return "the tram extension is negative" }
  if @skip_within < 0s {
    return "the time within which it's skipped for a tram is negative"
  }

  if not @min_green <= @fallback_green <= @max_green {
    return "the fallback green must be between the minimum and the maximum"
  }

  if @silent_after is some(limit) and limit <= 0s {
    return "the time until a detector counts as silent must be more than 0"
  }

  crosswalk = try @crosswalk
  if crosswalk.walk <= 0s { return "the walk time must be more than 0" }
  if crosswalk.crossing <= 0s { return "the crossing time must be more than 0" }
  none
}

fn Plan.check_conflict(self, conflict: Conflict) fails Refusal {
  first = @phase_of(conflict.first)
  second = @phase_of(conflict.second)
  cause = if conflict.first.phase == conflict.second.phase {
    "they're in the same phase"
  } else if first.can_run_with(second) {
    "they're in different rings of the same group"
  } else {
    return
  }

  names = "{first.name_of(conflict.first.kind)} and {second.name_of(conflict.second.kind)}"
  fail Refusal {
    problem: :conflict_allowed,
    explanation: "{names} conflict, but could be green together, because {cause}",
  }
}

fn Plan.phase_of(self, movement: Movement) -> read Phase fails Refusal {
  phase = @phases.get(movement.phase) else fail Refusal {
    problem: :unknown_movement,
    explanation: "a conflict names the phase at index {movement.phase}, and there is none",
  }

  if movement.kind is :crosswalk and phase.crosswalk is none {
    fail Refusal {
      problem: :unknown_movement,
      explanation: "a conflict names {phase.name_of(:crosswalk)}, and there is none",
    }
  }

  phase
}

fn Phase.name_of(self, kind: MovementKind) -> Text {
  match kind {
    :traffic => @name
    :crosswalk => "the crosswalk beside {@name}"
  }
}
