// Prints the timeline and the waits.
#ifndef REPORT_H
#define REPORT_H

#include "street.h"

void print_legend(const junction_Plan *plan);

// Prints a row for each thing that changed in a tick. Both arrays have a signal for each phase.
void print_changes(const junction_Plan *plan, const junction_Signal *before, const junction_Signal *after,
                   junction_Moment now);

// This empties the streets' queues.
void print_waits(const junction_Plan *plan, Street *streets, junction_Moment now);

void print_calls(const junction_Plan *plan, const junction_Controller *controller, const junction_Duration *longest_calls);

#endif
