// The simulated cars, people and trams of one phase.
#ifndef STREET_H
#define STREET_H

#include "scenario.h"

// When each member reached the stop line or the curb, or for a tram, will reach it. Those before
// `first` have gone, and their waits are in the totals.
typedef struct {
  junction_Moment *arrivals;
  size_t first, size, capacity;
  size_t stopped;  // How many had to wait at all.
  junction_Duration longest_wait;
  double total_wait;  // In microseconds. A long jam has more of them than an integer holds.
} Queue;

typedef struct {
  Queue queues[KIND_COUNT];
  junction_Moment last_car_left;
  size_t next_spell;  // The detector's spells before this one are over.
} Street;

// The same seed gives the same arrivals, whatever the signals do.
void add_arrivals(Street *street, const Traffic *traffic, uint64_t *seed, junction_Moment now);

// Without priority, a tram is only seen at the stop line, by the cars' detector.
junction_Reading read_detectors(Street *street, const Traffic *traffic, bool has_priority, junction_Moment now);

void move_traffic(Street *street, const junction_Signal *signal, junction_Moment now);

// Counts the waits of those who are still there at the end, and returns how many they are.
size_t close_queue(Queue *queue, junction_Moment now);

bool is_waiting(const Queue *queue, junction_Moment now);

#endif
