// Prints the timeline, the waits and what priority did.
#ifndef REPORT_H
#define REPORT_H

#include "street.h"

// What priority has done to one phase's turns.
typedef struct {
  size_t held, cut, skipped;
  bool is_hold_counted;  // A green counts once, however often it's held.
} Priority;

void print_legend(const junction_Plan *plan);

// Prints a row for each thing that changed in a tick. Both arrays have a signal for each phase.
void print_changes(const junction_Plan *plan, const junction_Signal *before, const junction_Signal *after,
                   junction_Moment now);

// This empties the streets' queues.
void print_waits(const junction_Plan *plan, Street *streets, junction_Moment now);

void print_calls(const junction_Plan *plan, const junction_Controller *controller, const junction_Duration *longest_calls);

// Counts what happened to one phase in a tick.
void count_priority(Priority *priority, const junction_Signal *was, const junction_Signal *is);

// Call print_waits first, so that the trams that are still waiting count.
void print_priority(const junction_Plan *plan, const Street *streets, const Priority *priorities);

#endif
