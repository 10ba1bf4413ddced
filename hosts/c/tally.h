// Everything that the bench counts for one phase.
#ifndef TALLY_H
#define TALLY_H

#include "scenario.h"

// The waits of a phase's cars, people or trams.
typedef struct {
  size_t count;
  size_t stopped;        // How many of those had to wait at all.
  size_t still_waiting;  // How many of those were there when the run ended.
  junction_Duration longest;
  double total;  // In microseconds. A long jam has more of them than an integer holds.
} Waits;

typedef struct {
  Waits waits[KIND_COUNT];
  junction_Duration longest_call;
  size_t held, cut, skipped;
  bool is_hold_counted;  // A green counts once, however often it's held.
} Tally;

void count_departure(Waits *waits, junction_Duration wait);
void count_still_waiting(Waits *waits, junction_Duration wait);

// Counts what happened to a phase's signal in a tick.
void count_signal(Tally *tally, const junction_Signal *was, const junction_Signal *is, junction_Moment now);

#endif
