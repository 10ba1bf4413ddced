// Passes the library a late tram from C, and checks the codes that callers have compiled in.
#include <assert.h>

#include "junction.h"

#define SECOND 1000000LL

static_assert(junction_BadTick_time_went_back == 0 && junction_BadTick_wrong_reading_count == 1 &&
              junction_BadTick_button_without_crosswalk == 2 && junction_BadTick_unknown_tram_phase == 3,
              "a refusal's code has changed");
static_assert(junction_Reason_start_up == 0 && junction_Reason_gap_out == 6 && junction_Reason_cut_for_tram == 9 &&
              junction_Reason_crossing_over == 13 && junction_Reason_hold_over == 14,
              "a reason's code has changed");

int main(void) {
  junction_Phase phase = {
    .name = {"main", 4, 0}, .min_green = SECOND, .max_green = SECOND, .fallback_green = SECOND, .yellow = SECOND,
  };
  junction_Plan plan = {.phases = {&phase, 1, 0}, .tick = SECOND, .stuck_after = SECOND};
  junction_Reading reading = {0};

  // The last is the most negative time that the library has.
  junction_Duration times[] = {-1, -SECOND, -(1LL << 60)};
  for (int i = 0; i < 3; i++) {
    junction_ControllerOrRefusal made = junction_Controller_new(&plan, 0);
    assert(made.kind == junction_ControllerOrRefusal_ok);

    junction_Tram tram = {.id = 1, .phase = 0, .arrives_in = times[i]};
    junction_SignalListOrBadTick signals =
      junction_Controller_tick(&made.ok, 0, (junction_ReadingSlice){&reading, 1}, (junction_TramSlice){&tram, 1});
    assert(signals.kind == junction_SignalListOrBadTick_ok && signals.ok.data[0].light == junction_Light_green);
    junction_drop_SignalList(&signals.ok);
    junction_drop_Controller(&made.ok);
  }
}
