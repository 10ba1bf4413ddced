// Properties of tram priority, each tried on random plans and traffic.

import random
import ../junction { Controller }
import ../phase_state { Reading }
import ../plan { Phase, Plan }
import ../signal { Signal }
import ../trams { Tram }
import ./random_inputs { Street, most_phases, random_phase, random_plan, random_street, seconds }

// A tram that stays at the stop line once it has arrived.
data Timetabled { id: Int, phase: Int, arrives_at: Moment }

fn Timetabled.report(self, now: Moment) -> Tram {
  Tram { id: @id, phase: @phase, arrives_in: max(@arrives_at - now, 0s) }
}

// A controller with a random plan, its random traffic, and the timetabled trams that are coming.
data Trial {
  rng: random.Rng,
  plan: Plan,
  controller: Controller,
  street: Street,
  coming: List<Timetabled> = [],
}

fn Trial.new(seed: u32, longest_lead: Int? = none) -> Trial {
  var rng = random.new(seed)
  var plan = random_plan(edit rng)
  if longest_lead is some(most) { plan.tram_lead = seconds(edit rng, 0, most) }

  street = random_street(edit rng, plan)
  Trial { rng, controller: Controller.new(plan, Moment.epoch()), plan, street }
}

fn Trial.change_street(edit self) { @street.change(edit @rng, @plan) }

fn Trial.uneven_gap(edit self) -> Duration { [0s, 300ms, 1s, 1s, 1s, 4s][@rng.below(6)] }

fn Trial.tick(edit self, now: Moment, trams: [Tram]) -> List<Signal> {
  @controller.tick(now, @street.readings, trams)
}

// By chance, adds a tram that arrives between `soonest` and `latest` seconds from now.
fn Trial.may_add_tram(edit self, id: Int, now: Moment, one_in: Int, soonest: Int, latest: Int) {
  if @rng.below(one_in) != 0 { return }

  arrives_at = now + seconds(edit @rng, soonest, latest)
  @coming.push(Timetabled { id, phase: @rng.below(@plan.phases.size), arrives_at })
}

fn Trial.reports(self, now: Moment) -> List<Tram> { @coming.map(tram => tram.report(now)) }

// The trams that have arrived at a green cross, and are gone.
fn Trial.let_through(edit self, signals: [Signal], now: Moment) {
  @coming.retain(tram => tram.arrives_at > now or signals[tram.phase].light is not :green)
}

test "a tram that's beyond both the lead and the extension changes nothing" (seed: u32) {
  var trial = Trial.new(seed)
  var without = copy trial.controller
  plan = trial.plan
  for second in 0..300 {
    now = Moment.epoch() + 1s * second
    trial.change_street()
    far = List.filled_by(plan.phases.size, phase => Tram {
      id: second * most_phases + phase,
      phase,
      arrives_in: max(plan.tram_lead + 1us, plan.phases[phase].tram_extension),
    })

    expect trial.tick(now, far) == without.tick(now, trial.street.readings, [])
  }
}

test "a green that would end without its trams only stays on for one that can reach it" (
  seed: u32,
) {
  var trial = Trial.new(seed)
  plan = trial.plan
  var greens = List<Int>()
  for second in 0..300 {
    now = Moment.epoch() + 1s * second
    trial.change_street()
    others = trial.street.trams.filter(
      tram => not greens.has(tram.phase) or tram.arrives_in < plan.phases[tram.phase].tram_extension
    )

    var twin = copy trial.controller
    without = twin.tick(now, trial.street.readings, others)
    signals = trial.tick(now, trial.street.trams)
    expect greens.all(phase => without[phase].light is :green or signals[phase].light is not :green)

    greens = []
    for phase, signal in signals {
      if signal.light is :green { greens.push(phase) }
    }
  }
}

// Each tram keeps its word once it has been held for.
test "a tram that was held for never has to stop" (seed: u32) {
  has_delays = each(false, true)
  var trial = Trial.new(seed), promised = Set<Int>()
  for second in 0..400 {
    now = Moment.epoch() + 1s * second
    trial.change_street()
    trial.may_add_tram(second, now, one_in: 3, soonest: 0, latest: 15)
    for edit tram in trial.coming {
      if has_delays and not promised.has(tram.id) and trial.rng.below(8) == 0 {
        tram.arrives_at += seconds(edit trial.rng, 1, 8)
      }
    }

    signals = trial.tick(now, trial.reports(now))
    promised.extend(signals.filter_map(signal => signal.hold?.tram))
    expect trial.coming.all(
      tram => signals[tram.phase].light is :green or not promised.has(tram.id)
    )
    trial.let_through(signals, now)
  }
}

// This doesn't know which tram a cut or a skip was for. It follows all those that were waiting
// within the lead, and one of them has to cross before it sees a green end. They're few, so that
// another seldom covers for the one that caused the cut.
test "a street is only cut or skipped for a tram that gets through on its next green" (seed: u32) {
  var trial = Trial.new(seed, longest_lead: 30), now = Moment.epoch()
  plan = trial.plan
  var was_green = plan.phases.map(_ => false)
  var losses = List<List<Int>>(), was_skipped = plan.phases.map(_ => false)
  for id in 0..600 {
    now += trial.uneven_gap()
    trial.coming.retain(tram => tram.arrives_at >= now or not was_green[tram.phase])
    trial.change_street()
    trial.may_add_tram(id, now, one_in: 20, soonest: 0, latest: 30)
    trams = trial.reports(now)
    signals = trial.tick(now, trams)
    is_green = signals.map(signal => signal.light is :green)
    for tram in trams {
      if was_green[tram.phase] and not is_green[tram.phase] {
        for edit waiting in losses { waiting.retain(other => other != tram.id) }
      }
    }

    for index, signal in signals {
      near = trams.filter(tram => tram.arrives_in <= plan.tram_lead)
      if was_green[index] and signal.light_reason is :cut_for_tram {
        losses.push(near.filter(tram => not is_green[tram.phase]).map(tram => tram.id))
      }

      if signal.is_skipped and not was_skipped[index] {
        losses.push(near.filter(tram => not was_green[tram.phase]).map(tram => tram.id))
      }

      was_skipped[index] = signal.is_skipped
    }

    expect losses.all(waiting => not waiting.is_empty())
    trial.let_through(signals, now)
    was_green = is_green
  }
}

// Each tram comes long after the last. The lead gives the road time to clear, and isn't so long
// that the tram's green could come and go before it arrives.
test "no tram stops for a busy road that has had a full turn since the last one" (seed: u32) {
  var rng = random.new(seed)
  (road, rail) = (0, 1)
  var phases: List<Phase> = [road, rail].map(group => Phase {
    ..random_phase(edit rng, 0),
    group,
    is_on_recall: false,
    silent_after: none,
  })

  spare = seconds(edit rng, 1, 6)
  phases[rail].tram_extension += spare
  tram_lead = phases[road].yellow + phases[road].red_clearance + spare
  plan = Plan { phases, conflicts: [], tick: 1s, tram_lead, stuck_after: 1h }
  readings = [road, rail].map(phase => Reading { is_occupied: phase == road, is_pressed: false })
  var now = Moment.epoch(), controller = Controller.new(plan, now)
  for id in 0..6 {
    tram = Timetabled { id, phase: rail, arrives_at: now + seconds(edit rng, 60, 120) }
    while now < tram.arrives_at {
      _ = controller.tick(now, readings, [tram.report(now)])
      now += 1s
    }

    expect controller.tick(now, readings, [tram.report(now)])[rail].light is :green
  }
}

const longest = 1us * (1 << 60)

test "a negative arrival time gives exactly the signals that 0 would" (seed: u32) {
  var trial = Trial.new(seed), now = Moment.epoch()
  var with_negatives = copy trial.controller
  for id in 0..400 {
    now += trial.uneven_gap()
    trial.change_street()
    trial.may_add_tram(id, now, one_in: 3, soonest: -5, latest: 10)
    trams = trial.street.trams + trial.reports(now)
    var negatives = copy trams
    for edit tram in negatives {
      if tram.arrives_in == 0s {
        tram.arrives_in = -[1us, 1s, 7s, 1h, longest][trial.rng.below(5)]
      }
    }

    signals = trial.tick(now, trams)
    expect with_negatives.tick(now, trial.street.readings, negatives) == signals

    // A tram may stand at a green for a while, so that some become overdue.
    trial.coming.retain(
      tram => tram.arrives_at > now
        or signals[tram.phase].light is not :green
        or trial.rng.below(4) > 0
    )
  }
}
