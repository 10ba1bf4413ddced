// Prints the timeline, the waits and what priority did.
#ifndef REPORT_H
#define REPORT_H

#include "tally.h"

void print_legend(const junction_Plan *plan);

// Prints a row for each thing that changed in a tick. Both arrays have a signal for each phase.
void print_changes(const junction_Plan *plan, const junction_Signal *before, const junction_Signal *after,
                   junction_Moment now);

// Each of these prints one table, from a tally for each phase.
void print_waits(const junction_Plan *plan, const Tally *tallies);
void print_calls(const junction_Plan *plan, const junction_Controller *controller, const Tally *tallies);
void print_priority(const junction_Plan *plan, const Tally *tallies);

#endif
