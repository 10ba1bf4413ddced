// A slow model of ring order and skipping, which shares no code with the library.

import ../plan { Plan, Ring }
import ../signal { Signal }
import ../trams { Tram }

// What the model remembers of this visit to a group.
pub data Visit {
  group: Int = -1,
  // The phase that each ring started last.
  latest: [Int; 2] = [-1, -1],
  // Whether the rings have set off for the barrier.
  is_over: Bool = true,
  // The phases whose turn has come, and that have neither turned green nor been skipped since.
  owed_a_turn: Set<Int> = Set(),
}

// What the rules for skipping go by at one tick, before any green has started.
pub data Scene {
  plan: Plan,
  // The signals that the last tick gave.
  last: List<Signal>,
  // For each phase, whether its last turn was cut or skipped, and whether it has had its `min_red`.
  lost_turn: List<Bool>,
  may_turn_green: List<Bool>,
  called: List<Int>,
  trams: List<Tram>,
  overdue: Set<Int>,
}

// Returns the phases that have a tram to which this one gives way.
fn Scene.gives_way_to(self, index: Int) -> List<Int> {
  near = @trams.filter(tram => tram.arrives_in <= @plan.tram_lead)
  if near.any(tram => tram.phase == index) or @lost_turn[index] { return [] }

  near.filter_map(tram => {
    own = @plan.phases[tram.phase]
    is_in_time =
      tram.arrives_in < min(@plan.phases[index].skip_within, own.min_green + own.tram_extension)
    if is_in_time and not @overdue.has(tram.id) { tram.phase } else { none }
  })
}

// Goes through the called groups, one at a time, and returns the one that the rings enter.
fn Visit.next_group(self, scene: Scene, edit skipped: List<Int>) -> Int? {
  phases = scene.plan.phases
  groups = Set.of(scene.called.map(index => phases[index].group)).keys().sorted()
  for group in groups.filter(group => group > @group) + groups {
    members = scene.called.filter(index => phases[index].group == group)
    gives_way =
      members.all(index => scene.gives_way_to(index).any(other => phases[other].group != group))
    if not gives_way { return group }
    skipped.extend(members)
  }

  none
}

// Returns the called phases that a ring would come to, in order, without crossing the barrier.
fn Visit.route(self, scene: Scene, ring: Ring) -> List<Int> {
  if @is_over { return [] }

  phases = scene.plan.phases
  line = scene.called.filter(index => phases[index].ring == ring and phases[index].group == @group)
  ahead = line.filter(index => index > @latest[Int(ring)])
  if scene.called.all(index => phases[index].group == @group) { ahead + line } else { ahead }
}

fn Visit.has_nothing_to_run(self, scene: Scene) -> Bool {
  Ring.all.all(ring => @route(scene, ring).is_empty())
}

// Goes through a ring's called phases, one at a time, and returns the one that it picks.
fn Visit.next_in_ring(self, scene: Scene, ring: Ring, edit skipped: List<Int>) -> Int? {
  route = @route(scene, ring)
  for step, index in route {
    if not scene.gives_way_to(index).any(other => route[step..].has(other)) { return index }
    skipped.push(index)
  }

  none
}

// A phase's turn has come once it would start if nothing gave way. The rings may keep it waiting,
// but don't go on without it unless its signal says that it was skipped.
fn Visit.check_turns(edit self, scene: Scene, free_rings: [Ring], signals: [Signal]) {
  phases = scene.plan.phases
  expect every index in @owed_a_turn { @route(scene, phases[index].ring).has(index) }

  for ring in free_rings {
    first = @route(scene, ring).first() else continue
    if scene.may_turn_green[first] { @owed_a_turn.add(first) }
  }

  @owed_a_turn.retain(index => {
    is_newly_skipped = signals[index].is_skipped and not scene.last[index].is_skipped
    signals[index].light is not :green and not is_newly_skipped
  })
}

// Works out which phases have to start at this tick and which are skipped, and expects just those.
pub fn Visit.check_order(edit self, scene: Scene, signals: [Signal]) {
  has_started = List.filled_by(
    signals.size,
    index => signals[index].light is :green and scene.last[index].light is not :green,
  )

  free_rings = Ring.all.filter(ring => every index, phase in scene.plan.phases {
    phase.ring != ring or signals[index].light is :red or has_started[index]
  })

  var skipped = List<Int>(), started = List<Int>()
  if free_rings.size == 2 and @has_nothing_to_run(scene) {
    if @next_group(scene, edit skipped) is some(group) {
      expect @owed_a_turn.is_empty()
      self = Visit { group, is_over: false }
    }
  }

  @check_turns(scene, free_rings, signals)
  for ring in free_rings {
    var passed = List<Int>()
    var index = @next_in_ring(scene, ring, edit passed) else continue
    if index <= @latest[Int(ring)] and not scene.may_turn_green[index] {
      (index, passed) = (@route(scene, ring)[0], [])
    }

    if not scene.may_turn_green[index] { continue }

    skipped.extend(passed)
    started.push(index)
    @latest[Int(ring)] = index
  }

  for index, signal in signals {
    expect has_started[index] == started.has(index)
    is_still_skipped = scene.last[index].is_skipped and signal.light is not :green
    expect signal.is_skipped == (is_still_skipped or skipped.has(index))
  }

  if signals.all(signal => signal.light is not :green) and @has_nothing_to_run(scene) {
    @is_over = true
  }
}
