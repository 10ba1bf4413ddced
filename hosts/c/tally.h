// Everything that the bench counts for one phase. The functions are inline, since calls to another
// file make each tick a few percent slower.
#ifndef TALLY_H
#define TALLY_H

#include "scenario.h"

// The waits of a phase's cars, people or trams.
typedef struct {
  size_t count;
  size_t stopped;        // How many of those had to wait at all.
  size_t still_waiting;  // How many of those were there when the run ended.
  junction_Duration longest;
  double total;  // In microseconds. A long jam has more of them than an integer holds.
} Waits;

typedef struct {
  Waits waits[KIND_COUNT];
  junction_Duration longest_call;
  size_t held, cut, skipped;
  bool is_hold_counted;  // A green counts once, however often it's held.
} Tally;

static inline void add_wait(Waits *waits, junction_Duration wait) {
  waits->count++;
  waits->total += (double)wait;
  if (wait > waits->longest) waits->longest = wait;
}

static inline void count_departure(Waits *waits, junction_Duration wait) {
  add_wait(waits, wait);
  if (wait > 0) waits->stopped++;
}

static inline void count_still_waiting(Waits *waits, junction_Duration wait) {
  add_wait(waits, wait);
  waits->stopped++;  // Even one that only came at the last tick couldn't go.
  waits->still_waiting++;
}

// Counts what happened to a phase's signal in a tick.
static inline void count_signal(Tally *tally, const junction_Signal *was, const junction_Signal *is, junction_Moment now) {
  if (was->call.is_some && now - was->call.value.since > tally->longest_call) tally->longest_call = now - was->call.value.since;
  if (is->hold.is_some && !tally->is_hold_counted) {
    tally->held++;
    tally->is_hold_counted = true;
  }
  if (was->light == junction_Light_green && is->light != junction_Light_green) {
    if (is->light_reason == junction_Reason_cut_for_tram) tally->cut++;
    tally->is_hold_counted = false;
  }
  if (is->is_skipped && !was->is_skipped) tally->skipped++;
}

#endif
