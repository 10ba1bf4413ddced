#include "report.h"

#include <inttypes.h>
#include <stdio.h>

static const char *const light_names[] = {
  [junction_Light_green] = "green", [junction_Light_yellow] = "yellow", [junction_Light_red_clearance] = "red",
};
static const char light_marks[] = {
  [junction_Light_red] = '.', [junction_Light_green] = 'G', [junction_Light_yellow] = 'y', [junction_Light_red_clearance] = 'r',
};
static const char *const walk_names[] = {
  [junction_Walk_dont_walk] = "don't walk", [junction_Walk_walk] = "walk", [junction_Walk_flashing] = "flashing",
};
static const char walk_marks[] = {[junction_Walk_dont_walk] = ' ', [junction_Walk_walk] = 'W', [junction_Walk_flashing] = 'f'};
static const char *const health_names[] = {
  [junction_Health_working] = "working again", [junction_Health_stuck_on] = "stuck on", [junction_Health_silent] = "silent",
};
static const char *const kind_names[] = {[CARS] = "cars", [PEOPLE] = "people", [TRAMS] = "trams"};

static double seconds(junction_Duration time) { return (double)time / SECOND; }

void print_legend(const junction_Plan *plan) {
  puts("G green, y yellow, r red and clearing, . red, W walk, f flashing don't walk\n");
  for (size_t i = 0; i < plan->phases.size; i++) printf("%3zu %s\n", i + 1, plan->phases.data[i].name.data);
  printf("\n     time  ");
  for (size_t i = 0; i < plan->phases.size; i++) printf("%-3zu", i + 1);
  puts("");
}

static void begin_row(const junction_Plan *plan, const junction_Signal *signals, size_t phase, junction_Moment now) {
  printf("%4" PRId64 ":%04.1f  ", now / (60 * SECOND), seconds(now % (60 * SECOND)));
  for (size_t i = 0; i < plan->phases.size; i++) printf("%c%c ", light_marks[signals[i].light], walk_marks[signals[i].walk]);
  printf(" %s: ", plan->phases.data[phase].name.data);
}

static void print_change(const char *lamp, junction_Reason reason) {
  junction_Str why = junction_describe(reason);
  printf("%s (%.*s)\n", lamp, (int)why.size, why.data);
}

void print_changes(const junction_Plan *plan, const junction_Signal *before, const junction_Signal *after,
                   junction_Moment now) {
  for (size_t i = 0; i < plan->phases.size; i++) {
    const junction_Signal *was = &before[i], *is = &after[i];

    // The end of a red clearance doesn't change the lamp.
    if (is->light != was->light && is->light != junction_Light_red) {
      begin_row(plan, after, i, now);
      print_change(light_names[is->light], is->light_reason);
    }
    if (is->walk != was->walk) {
      begin_row(plan, after, i, now);
      print_change(walk_names[is->walk], is->walk_reason);
    }
    if (is->hold.is_some && (!was->hold.is_some || is->hold.value.tram != was->hold.value.tram)) {
      begin_row(plan, after, i, now);
      printf("held for a tram, for up to %.1f s\n", seconds(is->hold.value.until - now));
    }
    if (is->is_skipped && !was->is_skipped) {
      begin_row(plan, after, i, now);
      puts("skipped for a tram");
    }
    if (is->detector != was->detector) {
      begin_row(plan, after, i, now);
      printf("the detector is %s\n", health_names[is->detector]);
    }
    if (is->is_button_stuck != was->is_button_stuck) {
      begin_row(plan, after, i, now);
      puts(is->is_button_stuck ? "the button is stuck" : "the button is working again");
    }
    if (is->has_stuck_tram != was->has_stuck_tram) {
      begin_row(plan, after, i, now);
      puts(is->has_stuck_tram ? "a tram is overdue, and has lost its priority" : "the overdue tram has gone");
    }
  }
}

void print_waits(const junction_Plan *plan, const Tally *tallies) {
  printf("\n%-21s %8s %8s %8s %14s\n", "Waits, in seconds", "count", "mean", "longest", "still waiting");
  for (Kind kind = 0; kind < KIND_COUNT; kind++) {
    for (size_t i = 0; i < plan->phases.size; i++) {
      const Waits *waits = &tallies[i].waits[kind];
      if (waits->count == 0) continue;
      printf("%-7s %-13s %8zu %8.1f %8.1f %14zu\n", kind_names[kind], plan->phases.data[i].name.data, waits->count,
             waits->total / SECOND / (double)waits->count, seconds(waits->longest), waits->still_waiting);
    }
  }
}

void print_calls(const junction_Plan *plan, const junction_Controller *controller, const Tally *tallies) {
  printf("\n%-21s %8s %8s\n", "Waits for a turn", "longest", "limit");
  for (size_t i = 0; i < plan->phases.size; i++) {
    junction_Duration limit = junction_Controller_longest_wait(controller, (int64_t)i).value;
    printf("%-7s %-13s %8.1f %8.1f\n", "calls", plan->phases.data[i].name.data, seconds(tallies[i].longest_call), seconds(limit));
  }
}

void print_priority(const junction_Plan *plan, const Tally *tallies) {
  printf("\n%-21s %8s %8s %8s %8s %8s\n", "Priority", "trams", "stopped", "held", "cut", "skipped");
  for (size_t i = 0; i < plan->phases.size; i++) {
    const Waits *trams = &tallies[i].waits[TRAMS];
    printf("priority %-12s %8zu %8zu %8zu %8zu %8zu\n", plan->phases.data[i].name.data, trams->count, trams->stopped,
           tallies[i].held, tallies[i].cut, tallies[i].skipped);
  }
}
