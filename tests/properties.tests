// Properties of tram priority, each tried on random plans and traffic.

import random
import ../junction { Controller }
import ../phase_state { Reading }
import ../plan { Phase, Plan }
import ../trams { Tram }
import ./random_inputs { most_phases, random_phase, random_plan, random_street, seconds }

test "a tram that's beyond both the lead and the extension changes nothing" (seed: u32) {
  var rng = random.new(seed)
  plan = random_plan(edit rng)
  var with_trams = Controller.new(plan, Moment.epoch())
  var without = Controller.new(plan, Moment.epoch())
  var street = random_street(edit rng, plan)
  for second in 0..300 {
    now = Moment.epoch() + 1s * second
    street.change(edit rng, plan)
    far = List.filled_by(plan.phases.size, phase => Tram {
      id: second * most_phases + phase,
      phase,
      arrives_in: max(plan.tram_lead + 1us, plan.phases[phase].tram_extension),
    })

    expect with_trams.tick(now, street.readings, far) == without.tick(now, street.readings, [])
  }
}

test "a green that would end without its trams only stays on for one that can reach it" (
  seed: u32,
) {
  var rng = random.new(seed)
  plan = random_plan(edit rng)
  var controller = Controller.new(plan, Moment.epoch())
  var street = random_street(edit rng, plan)
  var greens = List<Int>()
  for second in 0..300 {
    now = Moment.epoch() + 1s * second
    street.change(edit rng, plan)
    others = street.trams.filter(
      tram => not greens.has(tram.phase) or tram.arrives_in < plan.phases[tram.phase].tram_extension
    )

    var twin = copy controller
    without = twin.tick(now, street.readings, others)
    signals = controller.tick(now, street.readings, street.trams)
    expect greens.all(phase => without[phase].light is :green or signals[phase].light is not :green)

    greens = []
    for phase, signal in signals {
      if signal.light is :green { greens.push(phase) }
    }
  }
}

// Each tram keeps its word once it has been held for, and stays at the stop line until it has a
// green.
data Timetabled { id: Int, phase: Int, arrives_at: Moment }

fn Timetabled.report(self, now: Moment) -> Tram {
  Tram { id: @id, phase: @phase, arrives_in: max(@arrives_at - now, 0s) }
}

test "a tram that was held for never has to stop" (seed: u32) {
  has_delays = each(false, true)
  var rng = random.new(seed)
  plan = random_plan(edit rng)
  var controller = Controller.new(plan, Moment.epoch())
  var street = random_street(edit rng, plan)
  var coming = List<Timetabled>(), promised = Set<Int>()
  for second in 0..400 {
    now = Moment.epoch() + 1s * second
    street.change(edit rng, plan)
    if rng.below(3) == 0 {
      arrives_at = now + seconds(edit rng, 0, 15)
      coming.push(Timetabled { id: second, phase: rng.below(plan.phases.size), arrives_at })
    }

    for edit tram in coming {
      if has_delays and not promised.has(tram.id) and rng.below(8) == 0 {
        tram.arrives_at += seconds(edit rng, 1, 8)
      }
    }

    signals = controller.tick(now, street.readings, coming.map(tram => tram.report(now)))
    promised.extend(signals.filter_map(signal => signal.hold?.tram))
    expect coming.all(tram => signals[tram.phase].light is :green or not promised.has(tram.id))
    coming.retain(tram => tram.arrives_at > now or signals[tram.phase].light is not :green)
  }
}

// This doesn't know which tram a cut or a skip was for. It follows all those that were waiting
// within the lead, and one of them has to cross before it sees a green end. They're few, so that
// another seldom covers for the one that caused the cut.
test "a street is only cut or skipped for a tram that gets through on its next green" (seed: u32) {
  var rng = random.new(seed)
  plan = Plan { ..random_plan(edit rng), tram_lead: seconds(edit rng, 0, 30) }
  var now = Moment.epoch(), controller = Controller.new(plan, now)
  var street = random_street(edit rng, plan)
  var coming = List<Timetabled>(), was_green = plan.phases.map(_ => false)
  var losses = List<List<Int>>(), was_skipped = plan.phases.map(_ => false)
  for id in 0..600 {
    now += [0s, 300ms, 1s, 1s, 1s, 4s][rng.below(6)]
    coming.retain(tram => tram.arrives_at >= now or not was_green[tram.phase])
    street.change(edit rng, plan)
    if rng.below(20) == 0 {
      arrives_at = now + seconds(edit rng, 0, 30)
      coming.push(Timetabled { id, phase: rng.below(plan.phases.size), arrives_at })
    }

    trams = coming.map(tram => tram.report(now))
    signals = controller.tick(now, street.readings, trams)
    is_green = signals.map(signal => signal.light is :green)
    for tram in trams {
      if was_green[tram.phase] and not is_green[tram.phase] {
        for edit waiting in losses { waiting.retain(other => other != tram.id) }
      }
    }

    for index, signal in signals {
      near = trams.filter(tram => tram.arrives_in <= plan.tram_lead)
      if was_green[index] and signal.light_reason is :cut_for_tram {
        losses.push(near.filter(tram => not is_green[tram.phase]).map(tram => tram.id))
      }

      if signal.is_skipped and not was_skipped[index] {
        losses.push(near.filter(tram => not was_green[tram.phase]).map(tram => tram.id))
      }

      was_skipped[index] = signal.is_skipped
    }

    expect losses.all(waiting => not waiting.is_empty())
    coming.retain(tram => tram.arrives_at > now or not is_green[tram.phase])
    was_green = is_green
  }
}

// Each tram comes long after the last. The lead gives the road time to clear, and isn't so long
// that the tram's green could come and go before it arrives.
test "no tram stops for a busy road that has had a full turn since the last one" (seed: u32) {
  var rng = random.new(seed)
  (road, rail) = (0, 1)
  var phases: List<Phase> = [road, rail].map(group => Phase {
    ..random_phase(edit rng, 0),
    group,
    is_on_recall: false,
    silent_after: none,
  })

  spare = seconds(edit rng, 1, 6)
  phases[rail].tram_extension += spare
  tram_lead = phases[road].yellow + phases[road].red_clearance + spare
  plan = Plan { phases, conflicts: [], tick: 1s, tram_lead, stuck_after: 1h }
  readings = [road, rail].map(phase => Reading { is_occupied: phase == road, is_pressed: false })
  var now = Moment.epoch(), controller = Controller.new(plan, now)
  for id in 0..6 {
    tram = Timetabled { id, phase: rail, arrives_at: now + seconds(edit rng, 60, 120) }
    while now < tram.arrives_at {
      _ = controller.tick(now, readings, [tram.report(now)])
      now += 1s
    }

    expect controller.tick(now, readings, [tram.report(now)])[rail].light is :green
  }
}

const longest = 1us * (1 << 60)

test "a negative arrival time gives exactly the signals that 0 would" (seed: u32) {
  var rng = random.new(seed)
  plan = random_plan(edit rng)
  var now = Moment.epoch(), with_zeros = Controller.new(plan, now)
  var with_negatives = Controller.new(plan, now)
  var street = random_street(edit rng, plan)
  var coming = List<Timetabled>()
  for id in 0..400 {
    now += [0s, 300ms, 1s, 1s, 1s, 4s][rng.below(6)]
    street.change(edit rng, plan)
    if rng.below(3) == 0 {
      arrives_at = now + seconds(edit rng, -5, 10)
      coming.push(Timetabled { id, phase: rng.below(plan.phases.size), arrives_at })
    }

    trams = street.trams + coming.map(tram => tram.report(now))
    var negatives = copy trams
    for edit tram in negatives {
      if tram.arrives_in == 0s { tram.arrives_in = -[1us, 1s, 7s, 1h, longest][rng.below(5)] }
    }

    signals = with_zeros.tick(now, street.readings, trams)
    expect with_negatives.tick(now, street.readings, negatives) == signals

    // A tram may stand at a green for a while, so that some become overdue.
    coming.retain(
      tram => tram.arrives_at > now or signals[tram.phase].light is not :green or rng.below(4) > 0
    )
  }
}
