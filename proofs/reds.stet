// Shows that a ring only waits as terms/reds.stet says.

part of rings

pub spec fn Rings.waits_rightly(self, before: Rings) -> Bool {
  @states.size == before.states.size == @plan.phases.size and every ring: Ring {
    @is_between_groups
      or reds.only_waits_for_min_red(@plan, before.states, @states, @latest, ring, @group, @now)
  }
}

proof fn waiting_is_for_the_pick(before: Rings, sensed: Rings, after: Rings, ring: Ring) {
  require before.is_sound(), sensed.is_sensed_from(before), after.is_decided_from(sensed)
  require after.shares_out_priority(sensed),
    after.starts_if_it_can(ring),
    not after.is_between_groups
  require after.only_skips_to_start(sensed)
  claim reds.only_waits_for_min_red(
    after.plan, before.states, after.states, after.latest, ring, after.group, after.now,
  )

  phase_left_is_phase_to_run(after, ring)
  if after.is_waiting(ring) and after.first_on_route(ring, may_skip: true) is some(pick) {
    prove every index in 0..after.states.size {
      if after.is_called_in(ring, index) {
        after.gives_way_in_ring(index)
          == skips.gives_way_in_ring(after.plan, before.states, after.states, index)
      }
    }

    prove skips.is_picked(after.plan, before.states, after.states, after.latest, pick)
    pick_is_found(after, ring)
    prove after.is_too_soon_to_go_back(ring) == skips.is_too_soon_to_go_back(
      after.plan, before.states, after.states, after.latest, ring, after.group, after.now,
    )

    if after.first_on_route(ring, may_skip: false) is some(first) {
      prove ring_order.is_first_called(after.plan, after.states, after.latest, first)
    }
  }
}

spec fn Rings.has_started_from(self, ring: Ring, before: Rings) -> Bool {
  require before.is_sound(), @is_decided_from(before)

  @latest[Int(ring)] is some(index) and lamps.turns_green(before.states[index], @states[index])
}

pub spec fn Rings.only_skips_to_start(self, before: Rings) -> Bool {
  @states.size == before.states.size == @plan.phases.size
    and skips.only_skips_to_start(@plan, before.states, @states, @group)
}

pub spec fn Rings.keeps_its_place(self, before: Rings) -> Bool {
  @states.size == before.states.size == @plan.phases.size
    and ring_order.follows_rings(@plan, before.states, @states, before.latest, @latest)
}

proof fn place_stays_kept(sensed: Rings, started: Rings, after: Rings) {
  require sensed.is_sound(), started.is_decided_from(sensed), started.keeps_its_place(sensed)
  require after.is_decided_from(started), after.only_changes_greens(started)
  require after.latest == started.latest, started.only_skips_to_start(sensed)
  claim after.keeps_its_place(sensed) and after.only_skips_to_start(sensed)

  prove every index, state in after.states {
    state.signal.light == started.states[index].signal.light
      or sensed.states[index].signal.light is :green
  }
}
