// Takes the two rings through their phases, and across the barriers between groups.

part proofs/rings, proofs/progress, proofs/waiting, proofs/endings, proofs/skips, proofs/reds
part proofs/deciding

import ./phase_state { PhaseState, Reading }
import ./plan { Plan, Ring }
import ./signal { Reason }
import ./terms/calls
import ./terms/endings
import ./terms/holds
import ./terms/lamps
import ./terms/reds
import ./terms/ring_order { Latest }
import ./terms/skips
import ./trams { Tracker, Tram }
import ./wait_limit

pub type Rings {
  pub readonly plan: Plan,
  pub readonly now: Moment,
  // There's one for each of the plan's phases.
  pub readonly states: List<PhaseState>,
  pub readonly tracker: Tracker = Tracker.new(),
  // The group that's running. It starts above them all, so that the lowest comes next.
  pub readonly group: Int = Int.max_value(),
  // The phase that each ring started last, in this visit to the group.
  pub readonly latest: Latest = [none, none],
  // Once the rings have set off for the next group, a new call in this one has to wait.
  pub readonly is_between_groups: Bool = true,
}
  where states.size == plan.phases.size
    and every phase in latest { phase is not some(index) or index < states.size }

pub fn Rings.new(plan: Plan, now: Moment) -> Rings {
  proved require plan.is_valid()
  claim result.is_sound() and result.is_making_progress() and result.is_on_schedule()
  claim result.starts_on_time()

  Rings { plan, now, states: List.filled(plan.phases.size, PhaseState.new(now)) }
}

pub fn Rings.step(edit self, now: Moment, readings: [Reading], trams: [Tram]) {
  proved require @is_sound() and @is_making_progress() and @can_take(now, readings, trams)
  proved require @starts_on_time()
  proved require every tram in trams { tram.arrives_in >= 0s }
  claim @is_sound() and @plan == old @plan and @now == now
  claim @has_heard(readings, trams) and @is_making_progress()
  claim @tracker.follows(old @tracker, trams, now) and @has_read(old self, readings)
  claim @needs_its_holds(old self) and @only_ends_awaited_greens(old self)
  claim @skips_rightly(old self) and @starts_on_time()
  claim reds.wastes_no_time(@plan, @states, now)
  claim @waits_rightly(old self) and @only_skips_to_start(old self) and @keeps_its_place(old self)
  claim @gives_true_reasons(old self) and @ends_ready_greens(old self) and @dates_waits(old self)
  claim every index, state in @states {
    state.follows((old self).states[index], @plan.phases[index], now)
      and holds.counts_holds((old self).states[index], state, now - old @now)
  }

  claim every index, state in @states {
    spec was = (old self).states[index]
    if was.signal.light is :green and state.trams.nearest is some(tram) {
      spec used = holds.extension_used(was, now - old @now)
      state.signal.light is :green or not holds.can_reach(tram, @plan.phases[index], used, now)
    }
  }

  claim if (old self).is_on_schedule() and now - old @now <= @plan.tick {
    @is_on_schedule() and (old self).has_no_late_call(now)
  }

  spec before = self
  spec is_punctual = @is_on_schedule() and now - @now <= @plan.tick
  @sense(now, readings, trams)
  prove if is_punctual { @is_on_schedule() } by { sensing_keeps_schedule(before, self) }

  spec sensed = self
  @decide()
  proof sensing_changes_no_ending(before, sensed, self)
  proof sensing_changes_no_skip(before, sensed, self)
  prove every ring: Ring {
    if not @is_between_groups {
      reds.only_waits_for_min_red(@plan, before.states, @states, @latest, ring, @group, now)
    }
  } by {
    waiting_is_for_the_pick(before, sensed, self, ring)
  }

  prove if is_punctual { @is_on_schedule() } by { deciding_keeps_schedule(sensed, self) }
}

fn Rings.sense(edit self, now: Moment, readings: [Reading], trams: [Tram]) {
  proved require @is_sound() and @can_take(now, readings, trams)
  proved require every tram in trams { tram.arrives_in >= 0s }
  claim @is_sensed_from(old self) and @now == now and @has_heard(readings, trams)
  claim @tracker.follows(old @tracker, trams, now) and @has_read(old self, readings)

  elapsed = now - @now
  @now = now
  @tracker.record(trams, now)
  for index, phase in @plan.phases {
    approach = @tracker.approach(trams, index, @plan, now)
    @states[index].sense(phase, readings[index], approach, @plan.stuck_after, elapsed, now)
  }
}

fn Rings.decide(edit self) {
  proved require @is_sound()
  claim @is_decided_from(old self) and @delays_nobody(old self)
  claim @is_making_progress() and @gives_true_reasons(old self)
  claim @only_ends_awaited_greens(old self) and @shares_out_priority(old self)
  claim @skips_rightly(old self) and @starts_on_time()
  claim @only_skips_to_start(old self) and @keeps_its_place(old self)
  claim @ends_ready_greens(old self) and @dates_waits(old self) and @needs_its_holds(old self)

  // proofs/deciding.stet shows that the steps' claims add up to these.
  @cross_barrier()
  @start_next(:one)
  @start_next(:two)
  @rest_or_oppose(:one)
  @rest_or_oppose(:two)
  @end_greens()
}

// Moves on to the next group, once this one is finished and has cleared.
fn Rings.cross_barrier(edit self) {
  proved require @is_sound()
  claim @is_decided_from(old self) and @delays_nobody(old self)
  claim @has_work_if_called() and @is_prepared_from(old self) and @has_skipped_groups(old self)
  claim @latest == old @latest
    or (@latest == [none, none] and every state in @states { state.signal.light is :red })
  claim every ring: Ring { @picks_from(@place_after(old self), ring) }

  if not @is_finished(:one) or not @is_finished(:two) { return }

  group = @next_group() else return
  @skip_groups_before(group)
  @group = group
  @latest = [none, none]
  @is_between_groups = false
}

fn Rings.is_finished(self, ring: Ring) -> Bool {
  @running(ring) is none and not @has_phase_left(ring)
}

// Returns the first group with a called phase that doesn't give way to a tram. A tram's own phase
// never does, so there's one if anybody is waiting.
fn Rings.next_group(self) -> Int? {
  claim if result is some(group) {
    any index, phase in @plan.phases {
      phase.group == group and @is_called(index) and not @gives_way_at_barrier(index)
    }
  }

  claim every index, phase in @plan.phases {
    if @is_called(index) and not @gives_way_at_barrier(index) {
      result is some(group) and not @group_comes_sooner(phase.group, group)
    }
  }

  var best: Int? = none
  for index, phase in @plan.phases {
    is_sooner = best is not some(group) or @group_comes_sooner(phase.group, group)
    if @is_called(index) and is_sooner and not @gives_way_at_barrier(index) { best = phase.group }
  }

  best
}

// Groups come in rising order, from the one after this one and round to this one again.
fn Rings.group_comes_sooner(self, group: Int, other: Int) -> Bool {
  if (group > @group) == (other > @group) { group < other } else { group > @group }
}

// Whether a phase gives way to a tram in another group.
fn Rings.gives_way_at_barrier(self, index: Size) -> Bool {
  require index < @states.size

  own = @plan.phases[index]
  @states[index].can_give_way(own) and any other, phase in @plan.phases {
    phase.group != own.group and @states[other].wants_skip(phase, own.skip_within)
  }
}

fn Rings.skip_groups_before(edit self, next: Int) {
  claim identical(self, Rings { ..old self, states: @states })
  claim every index, was in old @states {
    spec is_passed =
      (old self).is_called(index) and @group_comes_sooner(@plan.phases[index].group, next)
    @states[index] == if is_passed { was.as_skipped() } else { was }
  }

  for index, phase in @plan.phases {
    if @is_called(index) and @group_comes_sooner(phase.group, next) { @states[index].skip() }
  }
}

fn Rings.start_next(edit self, ring: Ring) {
  proved require @is_sound()
  claim @is_decided_from(old self) and @delays_nobody(old self)
  claim @only_changes(ring, old self) and @is_prepared_from(old self)
  claim @starts_if_it_can(ring) and @is_finished(ring) == old @is_finished(ring)
  claim if old @is_finished(ring) { self == old self }
  claim @has_skipped_phases(ring, old self)
  claim self == old self or @has_started_from(ring, old self)

  if @running(ring) is not none { return }

  // A ring that waits picks afresh at the next tick, so it skips nothing yet.
  :start(index) = @pick(ring) else return
  proof pick_is_found(self, ring)
  @skip_phases_before(ring, index)
  @states[index].start_green(@now)
  @latest[Int(ring)] = index
}

// What a free ring does at a tick. When it waits, it's for that phase's minimum red.
type Pick = start(Size) | wait(Size) | wait_to_go_back(Size) | nothing

// Nothing gives way while the ring would have to wait to go back. It gives that up if another group
// is called, and a phase that had given way would then have lost its turn without being skipped.
fn Rings.pick(self, ring: Ring) -> Pick {
  pick = @pick_first(ring, may_skip: true)
  if pick is :wait_to_go_back(_) { @pick_first(ring, may_skip: false) } else { pick }
}

fn Rings.pick_first(self, ring: Ring, may_skip: Bool) -> Pick {
  index = @first_on_route(ring, may_skip) else return :nothing
  if @states[index].has_had_min_red(@plan.phases[index], @now) { return :start(index) }
  if @has_passed(ring, index) { :wait_to_go_back(index) } else { :wait(index) }
}

// Whether a phase gives way to a tram on its ring's route. A tram's own phase never does, so
// skipping can't take the ring over the barrier.
fn Rings.gives_way_on_route(self, index: Size) -> Bool {
  require index < @states.size

  own = @plan.phases[index]
  @states[index].can_give_way(own) and any other, phase in @plan.phases {
    @states[other].wants_skip(phase, own.skip_within) and @is_on_route(own.ring, other)
  }
}

fn Rings.skip_phases_before(edit self, ring: Ring, next: Size) {
  claim identical(self, Rings { ..old self, states: @states })
  claim every index, was in old @states {
    spec is_passed = (old self).is_called_in(ring, index) and @phase_comes_sooner(ring, index, next)
    @states[index] == if is_passed { was.as_skipped() } else { was }
  }

  for index in 0..@states.size {
    if @is_called_in(ring, index) and @phase_comes_sooner(ring, index, next) {
      @states[index].skip()
    }
  }
}

// Returns the first phase on a ring's route, or with `may_skip`, the first that doesn't give way.
fn Rings.first_on_route(self, ring: Ring, may_skip: Bool) -> Size? {
  claim if result is some(first) {
    first < @states.size
      and @is_on_route(ring, first)
      and not (may_skip and @gives_way_on_route(first))
  }

  claim every index in 0..@states.size {
    if @is_on_route(ring, index) and not (may_skip and @gives_way_on_route(index)) {
      result is some(first) and not @phase_comes_sooner(ring, index, first)
    }
  }

  if not @has_phase_left(ring) { return none }

  var best: Size? = none
  for index in 0..@states.size {
    if not @is_called_in(ring, index) { continue }

    is_sooner = best is not some(other) or @phase_comes_sooner(ring, index, other)
    if is_sooner and not (may_skip and @gives_way_on_route(index)) { best = index }
  }

  // If this one has missed its turn, so have all that come after it.
  first = try best
  if @has_missed_turn(ring, first) { none } else { first }
}

// Whether a ring has any phase on its route. If so, the last that's called is one.
fn Rings.has_phase_left(self, ring: Ring) -> Bool {
  claim result == any index in 0..@states.size { @is_on_route(ring, index) }

  if @is_between_groups { return false }

  for index in reverse 0..@states.size {
    if @is_called_in(ring, index) { return not @has_missed_turn(ring, index) }
  }

  false
}

// A ring's route is the called phases that it can still come to without crossing the barrier.
fn Rings.is_on_route(self, ring: Ring, index: Size) -> Bool {
  require index < @states.size

  not @is_between_groups and @is_called_in(ring, index) and not @has_missed_turn(ring, index)
}

// A ring may go back to a phase only if no other group is waiting.
fn Rings.has_missed_turn(self, ring: Ring, index: Size) -> Bool {
  @has_passed(ring, index) and @is_other_group_waiting()
}

// A ring takes the phases that are ahead of it in order, and then those that it has to go back for.
fn Rings.phase_comes_sooner(self, ring: Ring, index: Size, other: Size) -> Bool {
  is_behind = @has_passed(ring, index)
  if is_behind == @has_passed(ring, other) { index < other } else { not is_behind }
}

// Whether the ring has started this phase or a later one, in this visit to the group.
fn Rings.has_passed(self, ring: Ring, index: Size) -> Bool {
  @latest[Int(ring)] is some(latest) and index <= latest
}

fn Rings.is_called_in(self, ring: Ring, index: Size) -> Bool {
  require index < @states.size

  phase = @plan.phases[index]
  phase.ring == ring and phase.group == @group and @is_called(index)
}

// A green rests until it's opposed, and can give further walks meanwhile. After that it can't, or
// a steady stream of people would keep it for good.
fn Rings.rest_or_oppose(edit self, ring: Ring) {
  proved require @is_sound()
  claim @is_decided_from(old self) and @delays_nobody(old self)
  claim @only_changes(ring, old self) and @is_prepared_from(old self)
  claim @knows_who_waits(ring) and @running(ring) == old @running(ring)
  claim if @running(ring) is none { self == old self }
  claim @has_dated_wait(ring, old self)

  index = @green(ring) else return
  if @states[index].opposed_since is not none { return }

  if @is_opposed(index) {
    @states[index].opposed_since = @now
  } else {
    @states[index].start_late_walk(@now)
  }
}

// Whether anybody is waiting who can't go until this green ends.
fn Rings.is_opposed(self, green: Size) -> Bool {
  require green < @states.size

  any index, phase in @plan.phases {
    index != green and @is_called(index) and not phase.can_run_with(@plan.phases[green])
  }
}

// A ring that has another phase to run ends its green by itself. At the barrier, the rings stay
// green until both are ready, since nobody else could use the time.
fn Rings.end_greens(edit self) {
  proved require @is_sound()
  proved require @is_ready_to_end_greens()
  claim @is_decided_from(old self) and @delays_nobody(old self)
  claim @is_making_progress() and @gives_true_reasons(old self)
  claim @ends_ready_greens(old self) and @is_ended_from(old self) and @needs_its_holds(old self)
  claim @only_ends_awaited_greens(old self) and @group == old @group
  claim @latest == old @latest and (@is_between_groups or not old @is_between_groups)

  spec before = self
  if @is_at_barrier(:one) and @is_at_barrier(:two) {
    @leave_group()
    proof leaving_gives_true_reasons(before, self)
    proof leaving_ends_ready_greens(before, self)
    proof leaving_needs_its_holds(before, self)
  } else {
    @move_on(:one)
    spec between = self
    @move_on(:two)
    proof moving_on_gives_true_reasons(before, between, self)
    proof moving_on_ends_ready_greens(before, between, self)
    proof moving_on_needs_its_holds(before, between, self)

    // A ring that isn't at the barrier is on a timer, unless nobody is waiting for it.
    prove before.is_at_barrier(:one) or @is_timing(:one) or before.is_resting(:one)
    prove before.is_at_barrier(:two) or @is_timing(:two) or before.is_resting(:two)
  }
}

fn Rings.leave_group(edit self) {
  proved require @is_sound() and @is_at_barrier(:one) and @is_at_barrier(:two)
  proved require @is_ready_to_end_greens()
  claim @is_decided_from(old self) and @delays_nobody(old self)
  claim @is_making_progress()
    and @has_left(old self)
    and (@is_between_groups or not old @is_between_groups)

  @fall_due(:one)
  prove @is_at_barrier(:two) and @is_due(:one)
  prove if @green(:two) is some(green) { @reason_to_end(green) == (old self).reason_to_end(green) }
  @fall_due(:two)
  prove @has_acted_on_reason(:one, old self) and @has_acted_on_reason(:two, old self)
  prove @is_ended_from(old self)
  @hold_or_set_off()
}

fn Rings.hold_or_set_off(edit self) {
  proved require @is_sound() and @is_due(:one) and @is_due(:two)
  proved require not @has_phase_left(:one) and not @has_phase_left(:two)
  proved require @is_ready_to_end_greens()
  claim @is_decided_from(old self) and @delays_nobody(old self)
  claim @is_making_progress() and @keeps_reasons(old self) and @latest == old @latest
  claim @holds_or_ends_both(old self) and @starts_holds_together(old self)
  claim @is_between_groups or not old @is_between_groups

  // A hold only starts once no other is keeping the rings here, so waiting uses no extension.
  if @is_held(:one) or @is_held(:two) { return }

  @hold_for_tram(:one)
  @hold_for_tram(:two)
  prove @is_due(:one) and @is_due(:two)
  if @is_held(:one) or @is_held(:two) { return }

  @end_green(:one)
  prove @green(:one) is none
  prove not @is_held(:two) and @is_due(:two)
  @end_green(:two)
  prove @green(:one) is none and @green(:two) is none
  @is_between_groups = true
}

fn Rings.move_on(edit self, ring: Ring) {
  proved require @is_sound()
  claim @is_decided_from(old self) and @delays_nobody(old self)
  claim @has_moved_on(ring, old self)
  claim if old @is_resting(ring) { self == old self }
  claim if old (not @is_at_barrier(ring) and not @is_resting(ring)) { @is_timing(ring) }

  index = @green(ring) else return
  if not @has_phase_left(ring) {
    // It's the other ring that keeps this green now, so the rest of its extension is saved.
    @states[index].signal.hold = none
    return
  }

  @fall_due(ring)
  @hold_for_tram(ring)
  @end_green(ring)
}

fn Rings.is_at_barrier(self, ring: Ring) -> Bool {
  is_ready = @green(ring) is not some(index) or @reason_to_end(index) is not none
  is_ready and not @has_phase_left(ring)
}

fn Rings.reason_to_end(self, green: Size) -> Reason? {
  require green < @states.size

  @states[green].reason_to_end(@plan.phases[green], @is_in_trams_way(green), @now)
}

// Whether a tram can't get its green until this one ends. That includes a tram in the other ring
// that has missed its turn in this group, and has to wait for the rings to go all the way round.
// Phases that run in between count for nothing, since they can only make the tram's green later.
fn Rings.is_in_trams_way(self, green: Size) -> Bool {
  require green < @states.size

  clearing = @plan.phases[green].yellow + @plan.phases[green].red_clearance
  any index, phase in @plan.phases {
    @states[index].wants_early_green(phase, clearing)
      and (not phase.can_run_with(@plan.phases[green]) or @has_missed_turn(phase.ring, index))
  }
}

fn Rings.fall_due(edit self, ring: Ring) {
  proved require @is_sound()
  claim @is_decided_from(old self) and @delays_nobody(old self)
  claim @only_changes(ring, old self) and @latest == old @latest
  claim if old @is_at_barrier(ring) { @is_due(ring) }
  claim @is_ended_from(old self) and @has_acted_on_reason(ring, old self)

  index = @green(ring) else return
  @states[index].due = @reason_to_end(index)
}

fn Rings.hold_for_tram(edit self, ring: Ring) {
  proved require @is_sound()
  claim @is_decided_from(old self) and @delays_nobody(old self)
  claim @only_changes(ring, old self) and @latest == old @latest
  claim @is_due(ring) == old @is_due(ring) and @holds_if_it_can(ring)
  claim @keeps_reasons(old self)

  index = @green(ring) else return
  @states[index].hold_for_tram(@plan.phases[index], @now)
}

fn Rings.is_held(self, ring: Ring) -> Bool {
  @green(ring) is some(index) and @states[index].signal.hold is not none
}

fn Rings.end_green(edit self, ring: Ring) {
  proved require @is_sound() and @holds_if_it_can(ring)
  claim @is_decided_from(old self) and @delays_nobody(old self)
  claim @only_changes(ring, old self) and @latest == old @latest
  claim if old (@is_due(ring) and not @is_held(ring)) { @green(ring) is none }
  claim @keeps_reasons(old self)

  index = @green(ring) else return
  @states[index].end_green(@plan.phases[index], @now)
}

// Returns the ring's phase that's green or still clearing.
fn Rings.running(self, ring: Ring) -> Size? {
  index = try @latest[Int(ring)]
  if @states[index].signal.light is :red { none } else { index }
}

fn Rings.green(self, ring: Ring) -> Size? {
  index = try @latest[Int(ring)]
  if @states[index].signal.light is :green { index } else { none }
}

fn Rings.is_called(self, index: Size) -> Bool {
  require index < @states.size

  @states[index].signal.call is not none
}

fn Rings.is_other_group_waiting(self) -> Bool {
  any index, phase in @plan.phases { phase.group != @group and @is_called(index) }
}
