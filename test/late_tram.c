// Passes the library a late tram from C, and expects it to get its green.
#include <assert.h>

#include "junction.h"

#define SECOND 1000000LL

int main(void) {
  junction_Phase phase = {
    .name = {"main", 4, 0}, .min_green = SECOND, .max_green = SECOND, .fallback_green = SECOND, .yellow = SECOND,
  };
  junction_Plan plan = {.phases = {&phase, 1, 0}, .tick = SECOND, .stuck_after = SECOND};
  junction_Reading reading = {0};

  // The last is the most negative time that the library has.
  junction_Duration times[] = {-1, -SECOND, -(1LL << 60)};
  for (int i = 0; i < 3; i++) {
    junction_ControllerOrRefusal made = junction_Controller_new(&plan, 0);
    assert(made.kind == junction_ControllerOrRefusal_ok);

    junction_Tram tram = {.id = 1, .phase = 0, .arrives_in = times[i]};
    junction_SignalListOrBadTick signals =
      junction_Controller_tick(&made.ok, 0, (junction_ReadingSlice){&reading, 1}, (junction_TramSlice){&tram, 1});
    assert(signals.kind == junction_SignalListOrBadTick_ok && signals.ok.data[0].light == junction_Light_green);
    junction_drop_SignalList(&signals.ok);
    junction_drop_Controller(&made.ok);
  }
}
