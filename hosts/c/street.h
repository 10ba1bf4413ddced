// The simulated cars, people and trams of one phase.
#ifndef STREET_H
#define STREET_H

#include "tally.h"

// When each member reached the stop line or the curb, or for a tram, will reach it. Those before
// `first` have gone.
typedef struct {
  junction_Moment *arrivals;
  size_t first, size, capacity;
} Queue;

typedef struct {
  Queue queues[KIND_COUNT];
  bool has_any_car_left;
  junction_Moment last_car_left;
  size_t next_spell;  // The detector's spells before this one are over.
} Street;

// The same seed gives the same arrivals, whatever the signals do.
void add_arrivals(Street *street, const Traffic *traffic, uint64_t *seed, junction_Moment now);

// Without priority, a tram is only seen at the stop line, by the cars' detector.
junction_Reading read_detectors(Street *street, const Traffic *traffic, bool has_priority, junction_Moment now);

// Lets go whoever the signal allows, and tells the tally how long each waited.
void move_traffic(Street *street, const junction_Signal *signal, Tally *tally, junction_Moment now);

// Tells the tally of those who are still there at the end of the run.
void tally_queues(const Street *street, Tally *tally, junction_Moment end);

#endif
