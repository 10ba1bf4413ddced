// Joins up the six steps of `decide`. The prover finds each lemma by its `about` line, so `decide`
// needn't name the states between its steps.

part of rings

// What holds once both rings have started what they can, and for the rest of the tick.
spec fn Rings.has_picked_rightly(self, sensed: Rings) -> Bool {
  sensed.is_sound()
    and @is_decided_from(sensed)
    and @shares_out_priority(sensed)
    and @skips_rightly(sensed)
    and @only_skips_to_start(sensed)
    and @keeps_its_place(sensed)
    and @starts_on_time()
}

// This covers `cross_barrier`, and `start_next` for each ring.
proof fn starting_adds_up(sensed: Rings, crossed: Rings, half_way: Rings, started: Rings) {
  about crossed.has_skipped_groups(sensed),
    half_way.has_skipped_phases(:one, crossed),
    started.has_skipped_phases(:two, half_way)

  require sensed.is_sound(), crossed.is_decided_from(sensed), crossed.has_skipped_groups(sensed)
  require half_way.is_decided_from(crossed), half_way.has_skipped_phases(:one, crossed)
  require started.is_decided_from(half_way), started.has_skipped_phases(:two, half_way)
  require half_way.only_changes(:one, crossed), started.only_changes(:two, half_way)
  require half_way.starts_if_it_can(:one), started.starts_if_it_can(:two)
  require half_way == crossed or half_way.has_started_from(:one, crossed)
  require started == half_way or started.has_started_from(:two, half_way)
  require every ring: Ring { crossed.picks_from(crossed.place_after(sensed), ring) }
  require crossed.latest == sensed.latest
    or (crossed.latest == [none, none]
      and every state in crossed.states { state.signal.light is :red })

  claim started.has_picked_rightly(sensed)
  claim every index, state in started.states {
    state.opposed_since == sensed.states[index].opposed_since
  }

  starting_shares_out_priority(sensed, crossed, half_way, started)
  starting_skips_rightly(sensed, crossed, half_way, started)
  pick_is_kept(half_way, started, :one)
  prove started.only_skips_to_start(sensed) and started.keeps_its_place(sensed)
}

// This covers `rest_or_oppose` for each ring, and `end_greens`.
proof fn ending_adds_up(
  sensed: Rings,
  started: Rings,
  half_way: Rings,
  ready: Rings,
  after: Rings,
) {
  about started.has_picked_rightly(sensed),
    half_way.has_dated_wait(:one, started),
    ready.has_dated_wait(:two, half_way),
    after.is_ended_from(ready)

  require started.has_picked_rightly(sensed)
  require every index, state in started.states {
    state.opposed_since == sensed.states[index].opposed_since
  }

  require half_way.is_decided_from(started), half_way.has_dated_wait(:one, started)
  require ready.is_decided_from(half_way), ready.has_dated_wait(:two, half_way)
  require ready.is_prepared_from(sensed), after.is_decided_from(ready), after.is_ended_from(ready)
  require after.gives_true_reasons(ready), after.ends_ready_greens(ready)
  require after.group == started.group, after.is_between_groups or not started.is_between_groups

  claim after.has_picked_rightly(sensed) and after.gives_true_reasons(sensed)
  claim after.ends_ready_greens(sensed) and after.dates_waits(sensed)

  prove ready.dates_waits(sensed) by { both_waits_are_dated(started, half_way, ready) }
  reasons_stay_true(sensed, ready, after)
  greens_stay_ready(sensed, ready, after)
  waits_stay_dated(sensed, ready, after)
  priority_stays_shared(sensed, started, after)
  skips_stay_right(sensed, started, after)
  place_stays_kept(sensed, started, after)
  pick_is_kept(started, after, :one)

  // The same goes for the other ring, though the prover can find that by itself.
  pick_is_kept(started, after, :two)
}
