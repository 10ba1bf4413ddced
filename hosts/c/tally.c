#include "tally.h"

static void add_wait(Waits *waits, junction_Duration wait) {
  waits->count++;
  waits->total += (double)wait;
  if (wait > waits->longest) waits->longest = wait;
}

void count_departure(Waits *waits, junction_Duration wait) {
  add_wait(waits, wait);
  if (wait > 0) waits->stopped++;
}

void count_still_waiting(Waits *waits, junction_Duration wait) {
  add_wait(waits, wait);
  waits->stopped++;  // Even one that only came at the last tick couldn't go.
  waits->still_waiting++;
}

void count_signal(Tally *tally, const junction_Signal *was, const junction_Signal *is, junction_Moment now) {
  if (was->call.is_some && now - was->call.value.since > tally->longest_call) tally->longest_call = now - was->call.value.since;
  if (is->hold.is_some && !tally->is_hold_counted) {
    tally->held++;
    tally->is_hold_counted = true;
  }
  if (was->light == junction_Light_green && is->light != junction_Light_green) {
    if (is->light_reason == junction_Reason_cut_for_tram) tally->cut++;
    tally->is_hold_counted = false;
  }
  if (is->is_skipped && !was->is_skipped) tally->skipped++;
}
