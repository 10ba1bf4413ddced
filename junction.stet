// Decides which lights are green at an intersection. The caller owns the lamps, the detectors and
// the clock.

// A panic would end the C program with the lamps as they were.
must not panic
must terminate

part negative_arrivals

import ./phase_state { Reading }
import ./plan { Plan, Refusal, Ring }
import ./rings { Rings }
import ./signal { Reason, Signal }
import ./terms/calls
import ./terms/endings
import ./terms/holds
import ./terms/lamps
import ./terms/reds
import ./terms/ring_order
import ./terms/skips
import ./trams { Tram }
import ./wait_limit

// Why a tick was refused. A refused tick changes nothing.
pub type BadTick =
  | time_went_back
  | wrong_reading_count
  | button_without_crosswalk
  | unknown_tram_phase

pub type Controller {
  rings: Rings,
  // Whether every tick so far has come within the plan's `tick` of the one before.
  is_punctual: ProofOnly<Bool> = proof_only(true),
}
  claim @rings.is_sound() and @rings.is_making_progress() and @rings.starts_on_time()
  claim if @is_punctual { @rings.is_on_schedule() }
  claim every state in @rings.states {
    if state.trams.nearest is some(tram) {
      @rings.tracker.knows(tram) and not @rings.tracker.is_overdue(tram, @rings.plan, @rings.now)
    }
  }

spec fn Controller.plan(self) -> Plan { @rings.plan }

// What the last tick returned.
spec fn Controller.signals(self) -> [Signal] { @rings.states.map(state => state.signal) }

// Starts with every signal red, or explains why the plan can't be run.
export fn Controller.new(plan: Plan, now: Moment) -> Controller fails Refusal {
  claim succeeds == plan.is_valid()
  claim if succeeds {
    result.plan() == plan
      and result.rings.now == now
      and result.is_punctual
      and result.rings.tracker.is_empty()
      and result.rings.latest == [none, none]
  }

  claim if succeeds {
    every signal in result.signals() {
      signal.light is :red and signal.walk is :dont_walk and not signal.is_skipped
    }
  }

  claim if succeeds {
    every state in result.rings.states { calls.knows_nothing(state, now) }
  }

  plan.check()
  Controller { rings: Rings.new(plan, now) }
}

// Takes a reading for each phase, and returns a signal for each, both in the plan's order.
export fn Controller.tick(
  edit self,
  now: Moment,
  readings: [Reading],
  trams: [Tram],
) -> List<Signal> fails BadTick {
  spec plan = old @plan()
  spec before = old @signals()
  spec was = old @rings.states
  spec elapsed = now - old @rings.now
  spec counted = calls.with_negatives_as_zero(trams)

  claim fails == not (old self).rings.can_take(now, readings, trams)
  claim if fails { identical(self, old self) } else { @rings.now == now }
  claim if succeeds {
    result == @signals() and result.size == plan.phases.size and @plan() == plan
  }

  // The rest follow the numbered rules of NOTES.md.

  // --- Rule 1: movements that conflict never go together.

  // **No conflicts.** Neither starts until the other has cleared.
  claim if succeeds {
    every conflict in plan.conflicts {
      not (lamps.is_in_use(result, conflict.first) and lamps.is_in_use(result, conflict.second))
    }
  }

  // --- Rules 2 and 3: crossings, greens and clearances get their full time.

  // **Full times.** No green, yellow, red clearance, walk or crossing time is skipped or shortened.
  claim if succeeds {
    every index, phase in plan.phases {
      lamps.light_is_in_order(phase, before[index], result[index], now)
        and lamps.walk_is_in_order(phase, before[index], result[index], now)
    }
  }

  // **Nobody is caught in the road.** While a walk signal is on or flashing, all traffic is stopped
  // but its own phase's, which stays green, and that of a phase which the plan runs beside it.
  claim if succeeds {
    every walk, signal in result {
      every other, phase in plan.phases {
        if signal.walk is not :dont_walk and not phase.can_run_with(plan.phases[walk]) {
          result[other].light == if other == walk { :green } else { :red }
        }
      }
    }
  }

  // --- Rule 4: a green is held for just the trams that can reach it.

  // **Useful holds.** All of a green's holds share one extension, and nothing else uses it up.
  claim if succeeds {
    every index, signal in result { holds.hold_is_useful(signal, index, counted, now) }
  }

  claim every index, state in @rings.states {
    if state.signal.hold is some(hold) {
      state.due is not none
        and state.held_for >= 0s
        and hold.until == @rings.now + (plan.phases[index].tram_extension - state.held_for)
    }
  }

  claim if succeeds {
    every index, state in @rings.states { holds.counts_holds(was[index], state, elapsed) }
  }

  // **Whole extensions.** Time spent waiting at the barrier is never shown as a hold.
  claim if succeeds {
    every index in 0..plan.phases.size {
      holds.holds_only_if_needed(plan, was, @rings.states, @rings.latest, index)
    }
  }

  // **Holds are given.** A green never ends in the face of a tram that can reach it.
  claim if succeeds {
    every tram in counted {
      spec used = holds.extension_used(was[tram.phase], elapsed)
      if before[tram.phase].light is :green
          and holds.can_reach(tram, plan.phases[tram.phase], used, now)
          and not @rings.tracker.is_overdue(tram, plan, now) {
        result[tram.phase].light is :green
      }
    }
  }

  // That includes any tram that arrives within the minimum and the extension, counted from the
  // start of the green. A cut relies on this.
  claim if succeeds {
    every tram in counted {
      spec (phase, signal) = (plan.phases[tram.phase], before[tram.phase])
      if signal.light is :green
          and holds.can_reach(tram, phase, (now - signal.light_since) - phase.min_green, now)
          and not @rings.tracker.is_overdue(tram, plan, now) {
        result[tram.phase].light is :green
      }
    }
  }

  // **Holds are kept.** A tram that was held for, and hasn't fallen behind since, gets through.
  claim if succeeds {
    every tram in counted {
      if was[tram.phase].signal.hold is some(hold)
          and was[tram.phase].trams.nearest is some(held)
          and tram.id == hold.tram
          and tram.arrives_in <= held.arrives_in - elapsed {
        result[tram.phase].light is :green
      }
    }
  }

  // **No needless greens, and cuts are given.** A tram can only keep a green on by a hold.
  claim if succeeds {
    every index in 0..plan.phases.size {
      endings.ends_when_ready(plan, was, @rings.states, @rings.latest, index, now)
        and endings.dates_wait(plan, was, @rings.states, index, now)
    }
  }

  // --- Rule 5: nobody is forgotten, and every wait has a limit.

  // **Nobody is forgotten.** Whoever is detected gets their signal or a call, and the call is kept.
  claim if succeeds {
    every index, signal in result {
      calls.call_is_kept(before[index], signal, now)
        and skips.skip_is_kept(before[index], signal)
        and (calls.is_green_or_called(signal) or not readings[index].is_occupied)
        and (calls.is_walk_or_called(signal) or not readings[index].is_pressed)
    }
  }

  claim if succeeds {
    every tram in counted {
      tram.arrives_in > plan.tram_lead or calls.is_green_or_called(result[tram.phase])
    }
  }

  // `longest_wait` has the limit on waits, which holds for as long as this does.
  claim if succeeds {
    @is_punctual == old (@is_punctual and now - @rings.now <= plan.tick)
  }

  // That includes the last stretch of a wait, up to the tick that serves it.
  claim if succeeds and @is_punctual {
    every index, signal in before {
      signal.call is not some(call)
        or (now - call.since).micros() <= wait_limit.wait_bound(plan, index)
    }
  }

  // --- Rule 6: trams never take two turns in a row from a street.

  // **Fair shares.** A green falls due only once, and no phase loses two turns in a row.
  claim every index, state in @rings.states {
    state.shares_out_priority(was[index], plan.phases[index])
  }

  // **No hidden lost turns.** A ring that has gone back for a phase never leaves it red for a tram.
  claim if succeeds and not @rings.is_between_groups {
    every ring: Ring {
      reds.risks_no_turn(plan, @rings.states, @rings.latest, ring, @rings.group, now)
    }
  }

  // --- Rule 7: a street is only cut or skipped for a tram that gets through.

  // **True reasons.** A green that ends before a gap, its maximum or its fallback is reported as
  // cut, and that only happens for a tram that it's keeping waiting, and that the cut would help.
  claim if succeeds {
    every index in 0..plan.phases.size {
      endings.ends_for_a_true_reason(plan, was, @rings.states, @rings.latest, index, now)
    }
  }

  // **Skips.** A phase is only skipped for a tram that it gives way to. One that gives way inside
  // its ring doesn't turn green, and a group that gives way isn't entered. Nothing gives way in a
  // ring that would have to wait to go back.
  claim if succeeds {
    every index in 0..plan.phases.size {
      spec place = @rings.place_after(old @rings)
      skips.is_skipped_rightly(plan, was, @rings.states, place, @rings.group, index, now)
    }
  }

  claim if @rings.group != old @rings.group {
    skips.must_be_entered(plan, was, @rings.states, @rings.group)
  }

  // --- Rule 8 compares two ticks, so it's in negative_arrivals.stet.

  // --- Rule 9: a red lasts for its `min_red`.

  // **A proper red.** No phase turns green until its `min_red` has passed since its last yellow.
  claim if succeeds {
    every index, state in @rings.states {
      lamps.dates_yellow(was[index], state, now)
        and not (lamps.turns_green(was[index], state)
          and lamps.is_owed_red(state, plan.phases[index], now))
    }
  }

  // --- Rule 10: a `min_red` that has passed delays no green.

  // **No needless reds.** A free ring only waits for the `min_red` of the phase that it picks.
  claim if succeeds and not @rings.is_between_groups {
    every ring: Ring {
      reds.only_waits_for_min_red(plan, was, @rings.states, @rings.latest, ring, @rings.group, now)
    }
  }

  claim if succeeds { reds.wastes_no_time(plan, @rings.states, now) }

  // A ring that waits skips nothing, and keeps its place.
  claim if succeeds {
    skips.only_skips_to_start(plan, was, @rings.states, @rings.group)
      and ring_order.follows_rings(plan, was, @rings.states, old @rings.latest, @rings.latest)
  }

  // --- Rule 12: "no more traffic" is true. Rule 11 is the bench's, and test/spells.sh tests it.

  // "No more traffic" is true at the tick when its yellow starts, even after a hold.
  claim if succeeds {
    every index, state in @rings.states {
      if before[index].light is :green and state.signal.light is :yellow {
        state.signal.light_reason is not :gap_out or not state.has_traffic
      }
    }
  }

  // --- The rules that have no number.

  // **Greens rest.** One only ends for somebody who can't go until it does.
  claim if succeeds {
    every index, signal in result {
      if before[index].light is :green and signal.light is not :green {
        endings.is_awaited(plan, @rings.states, index)
      }
    }
  }

  // **Detectors.** One that has failed is noticed, and its phase is called as if it were on recall.
  claim if succeeds {
    every index, state in @rings.states {
      spec phase = plan.phases[index]
      calls.reads_detectors(was[index], state, readings[index], phase, plan.stuck_after, now)
        and calls.invents_nobody(was[index], state, readings[index].is_pressed, phase)
        and (calls.is_green_or_called(state.signal) or not calls.needs_green(state, phase))
    }
  }

  // **Overdue trams.** Only a tram that's late by `stuck_after` loses its priority.
  claim if succeeds {
    @rings.tracker.follows(old @rings.tracker, counted, now)
      and every index, state in @rings.states {
        state.trams.sums_up(counted, index, @rings.tracker, plan, now)
          and state.signal.has_stuck_tram == state.trams.has_overdue_tram
      }
  }

  if @mistake_in(now, readings, trams) is some(mistake) { fail mistake }

  @is_punctual = proof_only(@is_punctual and now - @rings.now <= @rings.plan.tick)

  // A tram whose time has gone negative is waiting at the stop line.
  approaching = trams.map(tram => Tram { ..tram, arrives_in: max(tram.arrives_in, 0s) })
  @rings.step(now, readings, approaching)
  @rings.states.map(state => state.signal)
}

fn Controller.mistake_in(self, now: Moment, readings: [Reading], trams: [Tram]) -> BadTick? {
  phases = @rings.plan.phases
  if now < @rings.now { return :time_went_back }
  if readings.size != phases.size { return :wrong_reading_count }

  for index, reading in readings {
    if reading.is_pressed and phases[index].crosswalk is none { return :button_without_crosswalk }
  }

  for tram in trams {
    if not 0 <= tram.phase < phases.size { return :unknown_tram_phase }
  }

  none
}

// Returns the longest that a call on this phase can wait, whatever the trams and the detectors do,
// as long as no tick is late. It's none if there's no such phase.
export fn Controller.longest_wait(self, phase: Int) -> Duration? {
  claim (result is not none) == (0 <= phase < @plan().phases.size)
  claim if result is some(limit) {
    limit.micros() == min(wait_limit.wait_bound(@plan(), phase), wait_limit.most_micros)
  }

  // **Limited waits.** No call is ever older than this.
  claim if @is_punctual and result is some(limit) and @signals()[phase].call is some(call) {
    @rings.now - call.since <= limit
  }

  if not 0 <= phase < @rings.plan.phases.size { return none }

  prove if @is_punctual and @signals()[phase].call is some(call) {
    (@rings.now - call.since).micros() <= wait_limit.wait_bound(@plan(), phase)
  } by {
    rings.schedule_limits_age(@rings, phase)
  }

  wait_limit.longest_wait(@rings.plan, phase)
}

// Returns a few words for a timeline.
export fn describe(reason: Reason) -> Str { reason.words }
