// Runs random plans under random traffic, and checks the rules in NOTES.md as someone at the
// roadside would: from the lamps and the inputs, with none of the library's own bookkeeping.

import random
import ./junction { Controller }
import ./phase_state { Reading }
import ./plan { Conflict, Crosswalk, Movement, Phase, Plan, Ring }
import ./samples { crosswalk, traffic }
import ./signal { Reason, Signal }
import ./trams { Tram }

fn seconds(edit rng: random.Rng, low: Int, high: Int) -> Duration {
  1s * (low + rng.below(high - low + 1))
}

fn random_phase(edit rng: random.Rng, most_red: Int) -> Phase {
  min_green = seconds(edit rng, 1, 4)
  max_green = min_green + seconds(edit rng, 0, 8)
  Phase {
    name: "street",
    ring: Ring.all[rng.below(2)],
    group: rng.below(3),
    min_green,
    max_green,
    passage: seconds(edit rng, 0, 3),
    yellow: seconds(edit rng, 1, 3),
    red_clearance: seconds(edit rng, 0, 2),
    crosswalk: if rng.below(2) == 0 {
      Crosswalk { walk: seconds(edit rng, 1, 4), crossing: seconds(edit rng, 1, 9) }
    } else {
      none
    },
    is_on_recall: rng.below(5) == 0,
    tram_extension: seconds(edit rng, 0, 6),
    silent_after: if rng.below(3) == 0 { seconds(edit rng, 1, 60) } else { none },
    fallback_green: min_green + (max_green - min_green) / 2,
    skip_within: if rng.below(3) == 0 { 0s } else { seconds(edit rng, 1, 12) },
    min_red: if rng.below(3) == 0 { 0s } else { seconds(edit rng, 0, most_red) },
  }
}

// The plan lists every conflict that the library will accept in it.
fn random_plan(edit rng: random.Rng) -> Plan {
  var plan = Plan {
    phases: [],
    conflicts: [],
    tick: 1s,
    tram_lead: seconds(edit rng, 0, 10),
    stuck_after: seconds(edit rng, 5, 90),
  }

  // A long minimum red makes for a quiet run, so few plans have one.
  most_red = [0, 0, 8, 90][rng.below(4)]
  var movements = List<Movement>()
  for index in 0..=rng.below(8) {
    plan.phases.push(random_phase(edit rng, most_red))
    movements.extend([traffic(index), crosswalk(index)])
  }

  for index, first in movements {
    for second in movements[..index] {
      conflict = Conflict { first, second }
      _ = Controller.new(Plan { ..plan, conflicts: [conflict] }, Moment.epoch()) catch _ {
        continue
      }

      plan.conflicts.push(conflict)
    }
  }

  plan
}

// The chances, in percent, of each input on one phase at a tick. They change now and then, so that
// a run has quiet spells, jams and stuck detectors.
data Mood { vehicle: Int = 0, press: Int = 0, tram: Int = 0 }

const chances = [0, 0, 3, 30, 100]

fn random_mood(edit rng: random.Rng) -> Mood {
  Mood { vehicle: chances[rng.below(5)], press: chances[rng.below(5)], tram: chances[rng.below(5)] }
}

data Street {
  readings: List<Reading> = [],
  trams: List<Tram> = [],
  moods: List<Mood>,
  is_steady: Bool = false,
}

fn Street.change(edit self, edit rng: random.Rng, plan: Plan) {
  (@readings, @trams) = ([], [])
  for index, phase in plan.phases {
    if not @is_steady and rng.below(60) == 0 { @moods[index] = random_mood(edit rng) }

    mood = @moods[index]
    @readings.push(Reading {
      is_occupied: rng.below(100) < mood.vehicle,
      is_pressed: phase.crosswalk is not none and rng.below(100) < mood.press,
    })

    if rng.below(100) < mood.tram {
      @trams.push(Tram {
        id: index + 8 * rng.below(1 + index % 2),
        phase: index,
        arrives_in: seconds(edit rng, 0, 12),
      })
    }
  }
}

// What the monitor remembers of one phase.
data Watch {
  signal: Signal? = none,
  green_began: Moment = Moment.epoch(),
  yellow_began: Moment = Moment.epoch(),
  red_began: Moment? = none,
  traffic_clear_at: Moment = Moment.epoch(),
  crosswalk_clear_at: Moment = Moment.epoch(),
  driver_since: Moment? = none,
  walker_since: Moment? = none,
  vehicle_until: Moment = Moment.epoch(),
  // When the last tick was, if it showed a hold, and how long this green has been held in all.
  held_at: Moment? = none,
  held_for: Duration = 0s,
  // Whether this green has been held, or has stayed on beside one that was.
  has_seen_hold: Bool = false,
  // Whether the last turn was cut or skipped.
  lost_turn: Bool = false,
  // Whether a vehicle was on the detector all through this green, and whether the last green was
  // short in spite of that, or was skipped.
  is_busy: Bool = false,
  was_short: Bool = false,
}

fn Watch.is_skipped(self) -> Bool { @signal?.is_skipped == true }

fn Watch.may_turn_green(self, phase: Phase, now: Moment) -> Bool {
  @red_began is not some(began) or now >= began + phase.min_red
}

fn Watch.check_lamps(edit self, phase: Phase, signal: Signal, now: Moment) {
  (light, walk) = if @signal is some(last) { (last.light, last.walk) } else { (:red, :dont_walk) }
  if light is not :green and signal.light is :green {
    expect light is not :yellow and @may_turn_green(phase, now)
    (@green_began, @held_for) = (now, 0s)
  }

  if light is :green and signal.light is not :green {
    expect signal.light is :yellow and now - @green_began >= phase.min_green
    is_full_turn = now - @green_began >= phase.max_green
    expect is_full_turn or not (@lost_turn and signal.light_reason is :cut_for_tram)
    (@yellow_began, @lost_turn) = (now, signal.light_reason is :cut_for_tram)
  }

  if signal.is_skipped and not @is_skipped() {
    expect not @lost_turn and not @was_short
    (@lost_turn, @was_short) = (true, true)
  }

  if light is :yellow and signal.light is not :yellow {
    expect now - @yellow_began >= phase.yellow
    @red_began = now
  }

  // A lamp stays as it was until this tick, so its clearance counts from now.
  if light is :green | :yellow or signal.light is :green | :yellow {
    @traffic_clear_at = now + phase.red_clearance
  }

  if (walk is :walk or signal.walk is :walk) and phase.crosswalk is some(times) {
    @crosswalk_clear_at = now + times.crossing
  }

  if now < @crosswalk_clear_at {
    expect signal.walk is not :dont_walk and signal.light is :green
  }

  @signal = signal
}

fn Watch.is_going(self, movement: Movement) -> Bool {
  signal = @signal else return false
  if movement.kind is :traffic { signal.light is :green | :yellow } else { signal.walk is :walk }
}

fn Watch.is_clear(self, movement: Movement, now: Moment) -> Bool {
  not @is_going(movement)
    and now >= if movement.kind is :traffic { @traffic_clear_at } else { @crosswalk_clear_at }
}

fn Watch.check_hold(edit self, phase: Phase, signal: Signal, trams: [Tram], now: Moment) {
  if @held_at is some(then) { @held_for += now - then }
  @held_at = signal.hold.map(_ => now)
  hold = signal.hold else return
  expect signal.light is :green and hold.until <= now + phase.tram_extension
  expect trams.any(tram => tram.id == hold.tram and now + tram.arrives_in < hold.until)
  expect @held_for + (hold.until - now) == phase.tram_extension
}

// This goes by neither the reason that's given nor this tick's hold.
fn Watch.check_ending(
  edit self,
  phase: Phase,
  signal: Signal,
  is_occupied: Bool,
  trams: [Tram],
  now: Moment,
) {
  was_green = @signal is some(last) and last.light is :green
  @is_busy = is_occupied and (@is_busy or not was_green)
  if not was_green or signal.light is :green { return }

  is_short = @is_busy and now - @green_began < phase.fallback_green
  expect not (is_short and @was_short)
  @was_short = is_short

  left = phase.tram_extension - @held_for
  expect signal.has_stuck_tram or trams.all(tram => tram.arrives_in >= left)
}

fn Watch.check_waits(
  edit self,
  signal: Signal,
  has_driver: Bool,
  is_pressed: Bool,
  limit: Duration,
  now: Moment,
) {
  if has_driver { @driver_since = @driver_since else now }
  if is_pressed { @walker_since = @walker_since else now }
  if @driver_since is some(since) { expect now - since <= limit }
  if @walker_since is some(since) { expect now - since <= limit }
  if signal.light is :green { @driver_since = none }
  if signal.walk is :walk { @walker_since = none }
}

// A call's reason was true when it was placed, and a green's is its call's, or a tram. What a
// yellow says of the traffic is true as it starts.
fn Watch.check_reasons(
  edit self,
  phase: Phase,
  signal: Signal,
  reading: Reading,
  has_tram: Bool,
  now: Moment,
) {
  if reading.is_occupied { @vehicle_until = now + phase.passage }
  has_traffic = reading.is_occupied or now < @vehicle_until
  var causes = List<Reason>()
  if has_tram { causes.push(:tram) }
  if reading.is_pressed { causes.push(:button) }
  if has_traffic { causes.push(:vehicle) }
  if phase.is_on_recall { causes.push(:recall) }
  if signal.detector is not :working { causes.push(:failed_detector) }

  last = @signal else Signal { light_since: now, walk_since: now }
  if last.call is some(call) { causes = [call.reason] }
  expect signal.call is not some(call) or causes.has(call.reason)
  expect match signal.light {
    _ if signal.light == last.light => signal.light_reason == last.light_reason
    :green if has_tram => signal.light_reason is :tram
    :green => causes.has(signal.light_reason)
    :yellow if signal.light_reason is :gap_out => not has_traffic
    :yellow if signal.light_reason is :hold_over => has_traffic and @has_seen_hold
    :yellow => signal.light_reason is :max_out | :fallback_over | :cut_for_tram
    :red_clearance => signal.light_reason is :yellow_over
    :red => signal.light_reason is :clearance_over
  }

  expect match signal.walk {
    _ if signal.walk == last.walk => signal.walk_reason == last.walk_reason
    :walk => signal.walk_reason is :button
    :flashing => signal.walk_reason is :walk_over
    :dont_walk => signal.walk_reason is :crossing_over
  }
}

// A press during a green gets its walk in that green exactly if nobody is waiting for it to end.
fn Watch.check_late_walk(self, signal: Signal, is_awaited: Bool) {
  last = @signal else return
  if last.light is not :green or signal.light is not :green { return }

  if is_awaited {
    expect signal.walk is not :walk or last.walk is :walk
  } else {
    expect signal.call is none or signal.walk is :flashing
  }
}

// What the monitor remembers of this visit to a group.
data Visit {
  group: Int = -1,
  // The phase that each ring started last.
  latest: [Int; 2] = [-1, -1],
  // Whether the rings have set off for the barrier.
  is_over: Bool = true,
  // The phases whose turn has come, and that have neither turned green nor been skipped since.
  owed_a_turn: Set<Int> = Set(),
}

// What the rules for skipping go by at one tick, before any green has started.
data Scene {
  plan: Plan,
  watches: List<Watch>,
  called: List<Int>,
  trams: List<Tram>,
  overdue: Set<Int>,
}

fn Scene.may_turn_green(self, index: Int, now: Moment) -> Bool {
  @watches[index].may_turn_green(@plan.phases[index], now)
}

// Returns the phases that have a tram to which this one gives way.
fn Scene.gives_way_to(self, index: Int) -> List<Int> {
  near = @trams.filter(tram => tram.arrives_in <= @plan.tram_lead)
  if near.any(tram => tram.phase == index) or @watches[index].lost_turn { return [] }

  near.filter_map(tram => {
    own = @plan.phases[tram.phase]
    is_in_time =
      tram.arrives_in < min(@plan.phases[index].skip_within, own.min_green + own.tram_extension)
    if is_in_time and not @overdue.has(tram.id) { tram.phase } else { none }
  })
}

// Goes through the called groups, one at a time, and returns the one that the rings enter.
fn Visit.next_group(self, scene: Scene, edit skipped: List<Int>) -> Int? {
  phases = scene.plan.phases
  groups = Set.of(scene.called.map(index => phases[index].group)).keys().sorted()
  for group in groups.filter(group => group > @group) + groups {
    members = scene.called.filter(index => phases[index].group == group)
    gives_way =
      members.all(index => scene.gives_way_to(index).any(other => phases[other].group != group))
    if not gives_way { return group }
    skipped.extend(members)
  }

  none
}

// Returns the called phases that a ring would come to, in order, without crossing the barrier.
fn Visit.route(self, scene: Scene, ring: Ring) -> List<Int> {
  if @is_over { return [] }

  phases = scene.plan.phases
  line = scene.called.filter(index => phases[index].ring == ring and phases[index].group == @group)
  ahead = line.filter(index => index > @latest[Int(ring)])
  if scene.called.all(index => phases[index].group == @group) { ahead + line } else { ahead }
}

fn Visit.has_nothing_to_run(self, scene: Scene) -> Bool {
  Ring.all.all(ring => @route(scene, ring).is_empty())
}

// Goes through a ring's called phases, one at a time, and returns the one that it picks.
fn Visit.next_in_ring(self, scene: Scene, ring: Ring, edit skipped: List<Int>) -> Int? {
  route = @route(scene, ring)
  for step, index in route {
    if not scene.gives_way_to(index).any(other => route[step..].has(other)) { return index }
    skipped.push(index)
  }

  none
}

// A phase's turn has come once it would start if nothing gave way. The rings may keep it waiting,
// but don't go on without it unless its signal says that it was skipped.
fn Visit.check_turns(edit self, scene: Scene, free_rings: [Ring], signals: [Signal], now: Moment) {
  phases = scene.plan.phases
  expect every index in @owed_a_turn { @route(scene, phases[index].ring).has(index) }

  for ring in free_rings {
    first = @route(scene, ring).first() else continue
    if scene.may_turn_green(first, now) { @owed_a_turn.add(first) }
  }

  @owed_a_turn.retain(index => {
    is_newly_skipped = signals[index].is_skipped and not scene.watches[index].is_skipped()
    signals[index].light is not :green and not is_newly_skipped
  })
}

// Works out which phases have to start at this tick and which are skipped, and expects just those.
fn Visit.check_order(edit self, scene: Scene, signals: [Signal], now: Moment) {
  has_started = List.filled_by(
    signals.size,
    index => signals[index].light is :green and scene.watches[index].signal?.light != :green,
  )

  free_rings = Ring.all.filter(ring => every index, phase in scene.plan.phases {
    phase.ring != ring or signals[index].light is :red or has_started[index]
  })

  var skipped = List<Int>(), started = List<Int>()
  if free_rings.size == 2 and @has_nothing_to_run(scene) {
    if @next_group(scene, edit skipped) is some(group) {
      expect @owed_a_turn.is_empty()
      self = Visit { group, is_over: false }
    }
  }

  @check_turns(scene, free_rings, signals, now)
  for ring in free_rings {
    var passed = List<Int>()
    var index = @next_in_ring(scene, ring, edit passed) else continue
    if index <= @latest[Int(ring)] and not scene.may_turn_green(index, now) {
      (index, passed) = (@route(scene, ring)[0], [])
    }

    if not scene.may_turn_green(index, now) { continue }

    skipped.extend(passed)
    started.push(index)
    @latest[Int(ring)] = index
  }

  for index, signal in signals {
    expect has_started[index] == started.has(index)
    is_still_skipped = scene.watches[index].is_skipped() and signal.light is not :green
    expect signal.is_skipped == (is_still_skipped or skipped.has(index))
  }

  if signals.all(signal => signal.light is not :green) and @has_nothing_to_run(scene) {
    @is_over = true
  }
}

fn watch_a_run(edit rng: random.Rng, plan: Plan, edit street: Street, has_late_ticks: Bool) {
  var now = Moment.epoch(), controller = Controller.new(plan, now)
  var watches = List.filled(plan.phases.size, Watch {}), visit = Visit {}
  var first_expected = Map<Int, Moment>()
  for _ in 0..600 {
    now += if has_late_ticks and rng.below(10) == 0 {
      20s
    } else {
      [0s, 300ms, 1s, 1s][rng.below(4)]
    }

    street.change(edit rng, plan)
    signals = controller.tick(now, street.readings, street.trams)
    first_expected = Map.of(
      street.trams,
      tram => (tram.id, first_expected.get(tram.id) else (now + tram.arrives_in)),
    )

    var scene = Scene { plan, watches, called: [], trams: street.trams, overdue: Set() }
    for tram in street.trams {
      if (now + tram.arrives_in) - first_expected[tram.id] >= plan.stuck_after {
        scene.overdue.add(tram.id)
      }
    }

    for index, signal in signals {
      has_started = signal.light is :green and watches[index].signal?.light != :green
      if has_started or signal.call is not none { scene.called.push(index) }
    }

    visit.check_order(scene, signals, now)
    for index, phase in plan.phases {
      (signal, reading) = (signals[index], street.readings[index])
      trams = street.trams.filter(tram => tram.phase == index)
      has_tram = trams.any(tram => tram.arrives_in <= plan.tram_lead)
      is_awaited = any other, called in plan.phases {
        other != index
          and signals[other].call is not none
          and (called.ring == phase.ring or called.group != phase.group)
      }

      watches[index].check_reasons(phase, signal, reading, has_tram, now)
      watches[index].has_seen_hold = signal.light is :green
        and (watches[index].has_seen_hold or signals.any(other => other.hold is not none))
      watches[index].check_late_walk(signal, is_awaited)
      watches[index].check_hold(phase, signal, trams, now)
      watches[index].check_ending(phase, signal, reading.is_occupied, trams, now)
      watches[index].check_lamps(phase, signal, now)
      if has_late_ticks { continue }

      has_driver = reading.is_occupied or has_tram
      limit = controller.longest_wait(index) else panic("the phase is in the plan")
      watches[index].check_waits(signal, has_driver, reading.is_pressed, limit, now)
    }

    for conflict in plan.conflicts {
      (first, second) = (conflict.first, conflict.second)
      expect not watches[first.phase].is_going(first) or watches[second.phase].is_clear(second, now)
      expect not watches[second.phase].is_going(second) or watches[first.phase].is_clear(first, now)
    }
  }
}

fn watch_a_random_run(seed: u32, has_late_ticks: Bool) {
  var rng = random.new(seed)
  plan = random_plan(edit rng)
  var street = Street { moods: plan.phases.map(_ => random_mood(edit rng)) }
  watch_a_run(edit rng, plan, edit street, has_late_ticks)
}

test "the rules hold under random plans and traffic" (seed: u32) { watch_a_random_run(seed, false) }

test "late ticks are still safe" (seed: u32) { watch_a_random_run(seed, true) }

// In the runs above, another group is nearly always waiting, so a ring seldom goes back.
test "the rules hold where the rings keep going back, and another group is seldom called" (
  seed: u32,
) {
  var rng = random.new(seed)
  var plan = Plan { phases: [], conflicts: [], tick: 1s, tram_lead: 12s, stuck_after: 1h }
  var street = Street { moods: [], is_steady: true }
  for index in 0..3 + rng.below(4) {
    phase = Phase { ..random_phase(edit rng, 20), is_on_recall: false, silent_after: none }
    if index == 0 {
      plan.phases.push(Phase { ..phase, group: 1 })
      street.moods.push(Mood { vehicle: 3 })
    } else {
      plan.phases.push(Phase { ..phase, group: 0 })
      street.moods.push(Mood { vehicle: 30, tram: [0, 100][rng.below(2)] })
    }
  }

  watch_a_run(edit rng, plan, edit street, false)
}

test "a tram that's beyond both the lead and the extension changes nothing" (seed: u32) {
  var rng = random.new(seed)
  plan = random_plan(edit rng)
  var with_trams = Controller.new(plan, Moment.epoch())
  var without = Controller.new(plan, Moment.epoch())
  var street = Street { moods: plan.phases.map(_ => random_mood(edit rng)) }
  for second in 0..300 {
    now = Moment.epoch() + 1s * second
    street.change(edit rng, plan)
    far = List.filled_by(plan.phases.size, phase => Tram {
      id: second * 8 + phase,
      phase,
      arrives_in: max(plan.tram_lead + 1us, plan.phases[phase].tram_extension),
    })

    expect with_trams.tick(now, street.readings, far) == without.tick(now, street.readings, [])
  }
}

test "a green that would end without its trams only stays on for one that can reach it" (
  seed: u32,
) {
  var rng = random.new(seed)
  plan = random_plan(edit rng)
  var controller = Controller.new(plan, Moment.epoch())
  var street = Street { moods: plan.phases.map(_ => random_mood(edit rng)) }
  var greens = List<Int>()
  for second in 0..300 {
    now = Moment.epoch() + 1s * second
    street.change(edit rng, plan)
    others = street.trams.filter(
      tram => not greens.has(tram.phase) or tram.arrives_in < plan.phases[tram.phase].tram_extension
    )

    var twin = copy controller
    without = twin.tick(now, street.readings, others)
    signals = controller.tick(now, street.readings, street.trams)
    expect greens.all(phase => without[phase].light is :green or signals[phase].light is not :green)

    greens = []
    for phase, signal in signals {
      if signal.light is :green { greens.push(phase) }
    }
  }
}

// Each tram keeps its word once it has been held for, and stays at the stop line until it has a
// green.
data Timetabled { id: Int, phase: Int, arrives_at: Moment }

fn Timetabled.report(self, now: Moment) -> Tram {
  Tram { id: @id, phase: @phase, arrives_in: max(@arrives_at - now, 0s) }
}

test "a tram that was held for never has to stop" (seed: u32) {
  has_delays = each(false, true)
  var rng = random.new(seed)
  plan = random_plan(edit rng)
  var controller = Controller.new(plan, Moment.epoch())
  var street = Street { moods: plan.phases.map(_ => random_mood(edit rng)) }
  var coming = List<Timetabled>(), promised = Set<Int>()
  for second in 0..400 {
    now = Moment.epoch() + 1s * second
    street.change(edit rng, plan)
    if rng.below(3) == 0 {
      arrives_at = now + seconds(edit rng, 0, 15)
      coming.push(Timetabled { id: second, phase: rng.below(plan.phases.size), arrives_at })
    }

    for edit tram in coming {
      if has_delays and not promised.has(tram.id) and rng.below(8) == 0 {
        tram.arrives_at += seconds(edit rng, 1, 8)
      }
    }

    signals = controller.tick(now, street.readings, coming.map(tram => tram.report(now)))
    promised.extend(signals.filter_map(signal => signal.hold?.tram))
    expect coming.all(tram => signals[tram.phase].light is :green or not promised.has(tram.id))
    coming.retain(tram => tram.arrives_at > now or signals[tram.phase].light is not :green)
  }
}

// This doesn't know which tram a cut or a skip was for. It follows all those that were waiting
// within the lead, and one of them has to cross before it sees a green end. They're few, so that
// another seldom covers for the one that caused the cut.
test "a street is only cut or skipped for a tram that gets through on its next green" (seed: u32) {
  var rng = random.new(seed)
  plan = Plan { ..random_plan(edit rng), tram_lead: seconds(edit rng, 0, 30) }
  var now = Moment.epoch(), controller = Controller.new(plan, now)
  var street = Street { moods: plan.phases.map(_ => random_mood(edit rng)) }
  var coming = List<Timetabled>(), was_green = plan.phases.map(_ => false)
  var losses = List<List<Int>>(), was_skipped = plan.phases.map(_ => false)
  for id in 0..600 {
    now += [0s, 300ms, 1s, 1s, 1s, 4s][rng.below(6)]
    coming.retain(tram => tram.arrives_at >= now or not was_green[tram.phase])
    street.change(edit rng, plan)
    if rng.below(20) == 0 {
      arrives_at = now + seconds(edit rng, 0, 30)
      coming.push(Timetabled { id, phase: rng.below(plan.phases.size), arrives_at })
    }

    trams = coming.map(tram => tram.report(now))
    signals = controller.tick(now, street.readings, trams)
    is_green = signals.map(signal => signal.light is :green)
    for tram in trams {
      if was_green[tram.phase] and not is_green[tram.phase] {
        for edit waiting in losses { waiting.retain(other => other != tram.id) }
      }
    }

    for index, signal in signals {
      near = trams.filter(tram => tram.arrives_in <= plan.tram_lead)
      if was_green[index] and signal.light_reason is :cut_for_tram {
        losses.push(near.filter(tram => not is_green[tram.phase]).map(tram => tram.id))
      }

      if signal.is_skipped and not was_skipped[index] {
        losses.push(near.filter(tram => not was_green[tram.phase]).map(tram => tram.id))
      }

      was_skipped[index] = signal.is_skipped
    }

    expect losses.all(waiting => not waiting.is_empty())
    coming.retain(tram => tram.arrives_at > now or not is_green[tram.phase])
    was_green = is_green
  }
}

// Each tram comes long after the last. The lead gives the road time to clear, and isn't so long
// that the tram's green could come and go before it arrives.
test "no tram stops for a busy road that has had a full turn since the last one" (seed: u32) {
  var rng = random.new(seed)
  (road, rail) = (0, 1)
  var phases: List<Phase> = [road, rail].map(group => Phase {
    ..random_phase(edit rng, 0),
    group,
    is_on_recall: false,
    silent_after: none,
  })

  spare = seconds(edit rng, 1, 6)
  phases[rail].tram_extension += spare
  tram_lead = phases[road].yellow + phases[road].red_clearance + spare
  plan = Plan { phases, conflicts: [], tick: 1s, tram_lead, stuck_after: 1h }
  readings = [road, rail].map(phase => Reading { is_occupied: phase == road, is_pressed: false })
  var now = Moment.epoch(), controller = Controller.new(plan, now)
  for id in 0..6 {
    tram = Timetabled { id, phase: rail, arrives_at: now + seconds(edit rng, 60, 120) }
    while now < tram.arrives_at {
      _ = controller.tick(now, readings, [tram.report(now)])
      now += 1s
    }

    expect controller.tick(now, readings, [tram.report(now)])[rail].light is :green
  }
}

const longest = 1us * (1 << 60)

test "a negative arrival time gives exactly the signals that 0 would" (seed: u32) {
  var rng = random.new(seed)
  plan = random_plan(edit rng)
  var now = Moment.epoch(), with_zeros = Controller.new(plan, now)
  var with_negatives = Controller.new(plan, now)
  var street = Street { moods: plan.phases.map(_ => random_mood(edit rng)) }
  var coming = List<Timetabled>()
  for id in 0..400 {
    now += [0s, 300ms, 1s, 1s, 1s, 4s][rng.below(6)]
    street.change(edit rng, plan)
    if rng.below(3) == 0 {
      arrives_at = now + seconds(edit rng, -5, 10)
      coming.push(Timetabled { id, phase: rng.below(plan.phases.size), arrives_at })
    }

    trams = street.trams + coming.map(tram => tram.report(now))
    var negatives = copy trams
    for edit tram in negatives {
      if tram.arrives_in == 0s { tram.arrives_in = -[1us, 1s, 7s, 1h, longest][rng.below(5)] }
    }

    signals = with_zeros.tick(now, street.readings, trams)
    expect with_negatives.tick(now, street.readings, negatives) == signals

    // A tram may stand at a green for a while, so that some become overdue.
    coming.retain(
      tram => tram.arrives_at > now or signals[tram.phase].light is not :green or rng.below(4) > 0
    )
  }
}
