// Stands in for the roadside cabinet, and hands a plan to the library.
#include <stdio.h>
#include <stdlib.h>

#include "scenario.h"

static junction_Controller start_controller(const junction_Plan *plan) {
  // The call would stop the program if a name in the file weren't UTF-8.
  junction_ControllerOrRefusal made;
  if (junction_TRY(NULL, made = junction_Controller_new(plan, 0)) != junction_RETURNED) {
    fprintf(stderr, "The plan can't be read: %s\n", junction_stopped());
    exit(2);
  }
  if (made.kind == junction_ControllerOrRefusal_ok) return made.ok;

  junction_Text why = made.failed.explanation;
  fprintf(stderr, "The plan is refused: %.*s.\n", (int)why.size, why.data);
  junction_drop_Refusal(&made.failed);
  exit(1);
}

int main(int argc, char **argv) {
  if (argc != 2) {
    fprintf(stderr, "usage: bench PLAN\n");
    return 2;
  }

  Scenario scenario = read_scenario(argv[1]);
  junction_Controller controller = start_controller(&scenario.plan);
  puts("The plan is accepted.");
  junction_drop_Controller(&controller);
  free_scenario(&scenario);
}
