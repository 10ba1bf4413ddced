// Runs random plans under random traffic, and checks the rules in NOTES.md as someone at the
// roadside would: from the lamps and the inputs, with none of the library's own bookkeeping.

import random
import ../junction { Controller }
import ../phase_state { Reading }
import ../plan { Movement, Phase, Plan }
import ../signal { Reason, Signal }
import ../trams { Tram }
import ./order_model { Scene, Visit }
import ./random_inputs { Mood, Street, random_phase, random_plan, random_street }

// What can be seen of one phase at a tick.
data Sight {
  phase: Phase,
  now: Moment,
  last: Signal,
  signal: Signal,
  reading: Reading,
  trams: List<Tram>,
  // Whether one of those is within the lead.
  has_tram: Bool,
  // Whether anybody is waiting who can't go while this phase is green.
  is_awaited: Bool,
  is_any_green_held: Bool,
}

// What the monitor remembers of one phase. Its checks may run in any order.
data Watch {
  green_began: Moment = Moment.epoch(),
  yellow_began: Moment = Moment.epoch(),
  red_began: Moment? = none,
  traffic_clear_at: Moment = Moment.epoch(),
  crosswalk_clear_at: Moment = Moment.epoch(),
  driver_since: Moment? = none,
  walker_since: Moment? = none,
  vehicle_until: Moment = Moment.epoch(),
  // When the last tick was, if it showed a hold, and how long this green has been held in all.
  held_at: Moment? = none,
  held_for: Duration = 0s,
  // Whether this green has been held, or has stayed on beside one that was.
  has_seen_hold: Bool = false,
  // Whether the last turn was cut or skipped.
  lost_turn: Bool = false,
  // Whether a vehicle was on the detector all through this green, and whether the last green was
  // short in spite of that, or was skipped.
  is_busy: Bool = false,
  was_short: Bool = false,
}

fn Watch.may_turn_green(self, phase: Phase, now: Moment) -> Bool {
  @red_began is not some(began) or now >= began + phase.min_red
}

fn Watch.check_lamps(edit self, sight: Sight) {
  (phase, signal, now) = (sight.phase, sight.signal, sight.now)
  (light, walk) = (sight.last.light, sight.last.walk)
  if light is not :green and signal.light is :green {
    expect light is not :yellow and @may_turn_green(phase, now)
    @green_began = now
  }

  if light is :green and signal.light is not :green {
    expect signal.light is :yellow and now - @green_began >= phase.min_green
    is_full_turn = now - @green_began >= phase.max_green
    expect is_full_turn or not (@lost_turn and signal.light_reason is :cut_for_tram)
    (@yellow_began, @lost_turn) = (now, signal.light_reason is :cut_for_tram)
  }

  if signal.is_skipped and not sight.last.is_skipped {
    expect not @lost_turn and not @was_short
    (@lost_turn, @was_short) = (true, true)
  }

  if light is :yellow and signal.light is not :yellow {
    expect now - @yellow_began >= phase.yellow
    @red_began = now
  }

  // A lamp stays as it was until this tick, so its clearance counts from now.
  if light is :green | :yellow or signal.light is :green | :yellow {
    @traffic_clear_at = now + phase.red_clearance
  }

  if (walk is :walk or signal.walk is :walk) and phase.crosswalk is some(times) {
    @crosswalk_clear_at = now + times.crossing
  }

  if now < @crosswalk_clear_at {
    expect signal.walk is not :dont_walk and signal.light is :green
  }
}

fn is_going(signals: [Signal], movement: Movement) -> Bool {
  signal = signals[movement.phase]
  if movement.kind is :traffic { signal.light is :green | :yellow } else { signal.walk is :walk }
}

fn Watch.is_clear(self, signals: [Signal], movement: Movement, now: Moment) -> Bool {
  not is_going(signals, movement)
    and now >= if movement.kind is :traffic { @traffic_clear_at } else { @crosswalk_clear_at }
}

fn Watch.check_hold(edit self, sight: Sight) {
  (phase, signal, trams, now) = (sight.phase, sight.signal, sight.trams, sight.now)
  if sight.last.light is not :green { @held_for = 0s }
  if @held_at is some(then) { @held_for += now - then }
  @held_at = signal.hold.map(_ => now)
  if sight.last.light is :green and signal.light is not :green {
    left = phase.tram_extension - @held_for
    expect signal.has_stuck_tram or trams.all(tram => tram.arrives_in >= left)
  }

  hold = signal.hold else return
  expect signal.light is :green and hold.until <= now + phase.tram_extension
  expect trams.any(tram => tram.id == hold.tram and now + tram.arrives_in < hold.until)
  expect @held_for + (hold.until - now) == phase.tram_extension
}

// This goes by neither the reason that's given nor this tick's hold.
fn Watch.check_ending(edit self, sight: Sight) {
  (phase, signal, now) = (sight.phase, sight.signal, sight.now)
  was_green = sight.last.light is :green
  @is_busy = sight.reading.is_occupied and (@is_busy or not was_green)
  if not was_green or signal.light is :green { return }

  is_short = @is_busy and now - @green_began < phase.fallback_green
  expect not (is_short and @was_short)
  @was_short = is_short
}

fn Watch.check_waits(edit self, sight: Sight, limit: Duration) {
  (signal, now) = (sight.signal, sight.now)
  if sight.reading.is_occupied or sight.has_tram { @driver_since = @driver_since else now }
  if sight.reading.is_pressed { @walker_since = @walker_since else now }
  if @driver_since is some(since) { expect now - since <= limit }
  if @walker_since is some(since) { expect now - since <= limit }
  if signal.light is :green { @driver_since = none }
  if signal.walk is :walk { @walker_since = none }
}

// A call's reason was true when it was placed, and a green's is its call's, or a tram. What a
// yellow says of the traffic is true as it starts.
fn Watch.check_reasons(edit self, sight: Sight) {
  (phase, last, signal, now) = (sight.phase, sight.last, sight.signal, sight.now)
  (reading, has_tram) = (sight.reading, sight.has_tram)
  if reading.is_occupied { @vehicle_until = now + phase.passage }
  has_traffic = reading.is_occupied or now < @vehicle_until
  var causes = List<Reason>()
  if has_tram { causes.push(:tram) }
  if reading.is_pressed { causes.push(:button) }
  if has_traffic { causes.push(:vehicle) }
  if phase.is_on_recall { causes.push(:recall) }
  if signal.detector is not :working { causes.push(:failed_detector) }

  if last.call is some(call) { causes = [call.reason] }
  expect signal.call is not some(call) or causes.has(call.reason)
  expect match signal.light {
    _ if signal.light == last.light => signal.light_reason == last.light_reason
    :green if has_tram => signal.light_reason is :tram
    :green => causes.has(signal.light_reason)
    :yellow if signal.light_reason is :gap_out => not has_traffic
    :yellow if signal.light_reason is :hold_over => has_traffic and @has_seen_hold
    :yellow => signal.light_reason is :max_out | :fallback_over | :cut_for_tram
    :red_clearance => signal.light_reason is :yellow_over
    :red => signal.light_reason is :clearance_over
  }

  expect match signal.walk {
    _ if signal.walk == last.walk => signal.walk_reason == last.walk_reason
    :walk => signal.walk_reason is :button
    :flashing => signal.walk_reason is :walk_over
    :dont_walk => signal.walk_reason is :crossing_over
  }

  @has_seen_hold = signal.light is :green and (@has_seen_hold or sight.is_any_green_held)
}

// A press during a green gets its walk in that green exactly if nobody is waiting for it to end.
fn check_late_walk(sight: Sight) {
  (last, signal) = (sight.last, sight.signal)
  if last.light is not :green or signal.light is not :green { return }

  if sight.is_awaited {
    expect signal.walk is not :walk or last.walk is :walk
  } else {
    expect signal.call is none or signal.walk is :flashing
  }
}

data Monitor {
  plan: Plan,
  // Each phase's limit on waits, which only holds if no tick is late.
  limits: List<Duration>?,
  watches: List<Watch>,
  // The signals that the last tick gave.
  last: List<Signal>,
  visit: Visit = Visit {},
  // When each tram first said that it would arrive.
  first_expected: Map<Int, Moment> = Map(),
}

fn Monitor.new(plan: Plan, limits: List<Duration>?, now: Moment) -> Monitor {
  last = plan.phases.map(_ => Signal { light_since: now, walk_since: now })
  Monitor { plan, limits, watches: plan.phases.map(_ => Watch {}), last }
}

fn Monitor.check(edit self, street: Street, signals: [Signal], now: Moment) {
  // The model picks from how things stood before this tick, so its scene is taken first.
  overdue = @track_overdue(street.trams, now)
  scene = @scene(street.trams, overdue, signals, now)
  @visit.check_order(scene, signals)
  for index in 0..signals.size {
    sight = @sight(index, street, signals, now)
    @watches[index].check_lamps(sight)
    @watches[index].check_hold(sight)
    @watches[index].check_ending(sight)
    @watches[index].check_reasons(sight)
    check_late_walk(sight)
    if @limits is some(limits) { @watches[index].check_waits(sight, limits[index]) }
  }

  @check_conflicts(signals, now)
  @last = signals
}

// Returns the ids of the trams that are overdue.
fn Monitor.track_overdue(edit self, trams: [Tram], now: Moment) -> Set<Int> {
  @first_expected =
    Map.of(trams, tram => (tram.id, @first_expected.get(tram.id) else (now + tram.arrives_in)))
  late =
    trams.filter(tram => (now + tram.arrives_in) - @first_expected[tram.id] >= @plan.stuck_after)
  Set.of(late.map(tram => tram.id))
}

fn Monitor.scene(self, trams: [Tram], overdue: Set<Int>, signals: [Signal], now: Moment) -> Scene {
  var called = List<Int>(), may_turn_green = List<Bool>()
  for index, signal in signals {
    has_started = signal.light is :green and @last[index].light is not :green
    if has_started or signal.call is not none { called.push(index) }
    may_turn_green.push(@watches[index].may_turn_green(@plan.phases[index], now))
  }

  lost_turn = @watches.map(watch => watch.lost_turn)
  Scene { plan: @plan, last: @last, lost_turn, may_turn_green, called, trams, overdue }
}

fn Monitor.sight(self, index: Int, street: Street, signals: [Signal], now: Moment) -> Sight {
  phase = @plan.phases[index]
  trams = street.trams.filter(tram => tram.phase == index)
  is_awaited = any other, called in @plan.phases {
    other != index
      and signals[other].call is not none
      and (called.ring == phase.ring or called.group != phase.group)
  }

  Sight {
    phase,
    now,
    last: @last[index],
    signal: signals[index],
    reading: street.readings[index],
    has_tram: trams.any(tram => tram.arrives_in <= @plan.tram_lead),
    trams,
    is_awaited,
    is_any_green_held: signals.any(signal => signal.hold is not none),
  }
}

fn Monitor.check_conflicts(self, signals: [Signal], now: Moment) {
  for conflict in @plan.conflicts {
    (first, second) = (conflict.first, conflict.second)
    expect not is_going(signals, first) or @watches[second.phase].is_clear(signals, second, now)
    expect not is_going(signals, second) or @watches[first.phase].is_clear(signals, first, now)
  }
}

fn watch_a_run(edit rng: random.Rng, plan: Plan, edit street: Street, has_late_ticks: Bool) {
  var now = Moment.epoch(), controller = Controller.new(plan, now)
  limits = List.filled_by(
    plan.phases.size,
    index => controller.longest_wait(index) else panic("the phase is in the plan"),
  )

  var monitor = Monitor.new(plan, if has_late_ticks { none } else { limits }, now)
  for _ in 0..600 {
    now += if has_late_ticks and rng.below(10) == 0 {
      20s
    } else {
      [0s, 300ms, 1s, 1s][rng.below(4)]
    }

    street.change(edit rng, plan)
    monitor.check(street, controller.tick(now, street.readings, street.trams), now)
  }
}

fn watch_a_random_run(seed: u32, has_late_ticks: Bool) {
  var rng = random.new(seed)
  plan = random_plan(edit rng)
  var street = random_street(edit rng, plan)
  watch_a_run(edit rng, plan, edit street, has_late_ticks)
}

test "the rules hold under random plans and traffic" (seed: u32) { watch_a_random_run(seed, false) }

test "late ticks are still safe" (seed: u32) { watch_a_random_run(seed, true) }

// In the runs above, another group is nearly always waiting, so a ring seldom goes back.
test "the rules hold where the rings keep going back, and another group is seldom called" (
  seed: u32,
) {
  var rng = random.new(seed)
  var plan = Plan { phases: [], conflicts: [], tick: 1s, tram_lead: 12s, stuck_after: 1h }
  var street = Street { moods: [], is_steady: true }
  for index in 0..3 + rng.below(4) {
    phase = Phase { ..random_phase(edit rng, 20), is_on_recall: false, silent_after: none }
    if index == 0 {
      plan.phases.push(Phase { ..phase, group: 1 })
      street.moods.push(Mood { vehicle: 3 })
    } else {
      plan.phases.push(Phase { ..phase, group: 0 })
      street.moods.push(Mood { vehicle: 30, tram: [0, 100][rng.below(2)] })
    }
  }

  watch_a_run(edit rng, plan, edit street, false)
}
