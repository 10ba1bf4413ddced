// Stands in for the roadside cabinet. It hands a plan to the library, and then on every tick tells
// it what the detectors see, and sets the lamps from its answer.
#include <stdio.h>
#include <stdlib.h>
#include <string.h>

#include "report.h"
#include "street.h"

static junction_Controller start_controller(const junction_Plan *plan) {
  // The call would stop the program if a name in the file weren't UTF-8.
  junction_ControllerOrRefusal made;
  if (junction_TRY(NULL, made = junction_Controller_new(plan, 0)) != junction_RETURNED) {
    fprintf(stderr, "The plan can't be read: %s\n", junction_stopped());
    exit(2);
  }
  if (made.kind == junction_ControllerOrRefusal_ok) return made.ok;

  junction_Text why = made.failed.explanation;
  fprintf(stderr, "The plan is refused: %.*s.\n", (int)why.size, why.data);
  junction_drop_Refusal(&made.failed);
  exit(1);
}

static void warn_of_unwatched_detectors(const junction_Plan *plan) {
  for (size_t i = 0; i < plan->phases.size; i++) {
    const junction_Phase *phase = &plan->phases.data[i];
    if (phase->is_on_recall || phase->silent_after.is_some) continue;
    fprintf(stderr, "Warning: a dead detector on %s would never be noticed. Give it recall or silent_after.\n", phase->name.data);
  }
}

static void warn_of_untried_spells(const Scenario *scenario) {
  for (size_t i = 0; i < scenario->plan.phases.size; i++) {
    const Traffic *traffic = &scenario->traffic[i];
    for (size_t j = 0; j < traffic->spell_count; j++) {
      const Spell *spell = &traffic->spells[j];
      junction_Moment first_tick = (spell->from + TICK - 1) / TICK * TICK;
      if (first_tick <= scenario->length && first_tick < spell->until) continue;
      fprintf(stderr, "Warning: the %s spell on %s at line %ld is never tried, since it %s.\n",
              spell->failure == STUCK ? "stuck" : "dead", scenario->plan.phases.data[i].name.data, spell->line,
              first_tick > scenario->length ? "starts after the run's last tick" : "falls between two ticks");
    }
  }
}

typedef struct {
  Scenario scenario;
  bool has_priority;
  junction_Controller controller;

  // Each of these has an item for each phase.
  Street *streets;
  junction_Reading *readings;
  junction_Signal *lamps;
  Tally *tallies;

  junction_Tram *trams;
  size_t tram_count, tram_capacity;
} Bench;

static void *zeroed(size_t count, size_t item_size) { return memset(resize(NULL, count, item_size), 0, count * item_size); }

static void detect_trams(Bench *bench, size_t phase, junction_Moment now) {
  const Queue *queue = &bench->streets[phase].queues[TRAMS];
  for (size_t i = queue->first; i < queue->size; i++) {
    if (bench->tram_count == bench->tram_capacity) {
      bench->tram_capacity = 2 * bench->tram_capacity + 16;
      bench->trams = resize(bench->trams, bench->tram_capacity, sizeof(junction_Tram));
    }
    bench->trams[bench->tram_count++] = (junction_Tram){
      .id = (int64_t)(i * bench->scenario.plan.phases.size + phase),
      .phase = (int64_t)phase,
      .arrives_in = queue->arrivals[i] - now,
    };
  }
}

static void tick(Bench *bench, junction_Moment now) {
  Scenario *scenario = &bench->scenario;
  size_t count = scenario->plan.phases.size;
  bench->tram_count = 0;
  for (size_t i = 0; i < count; i++) {
    add_arrivals(&bench->streets[i], &scenario->traffic[i], &scenario->seed, now);
    bench->readings[i] = read_detectors(&bench->streets[i], &scenario->traffic[i], bench->has_priority, now);
    if (bench->has_priority) detect_trams(bench, i, now);
  }

  junction_SignalListOrBadTick answer = junction_Controller_tick(
    &bench->controller, now, (junction_ReadingSlice){bench->readings, count}, (junction_TramSlice){bench->trams, bench->tram_count});
  if (answer.kind != junction_SignalListOrBadTick_ok) {
    fprintf(stderr, "The bench has a bug: its tick was refused, with code %d.\n", answer.failed);
    abort();
  }

  print_changes(&scenario->plan, bench->lamps, answer.ok.data, now);
  for (size_t i = 0; i < count; i++) {
    count_signal(&bench->tallies[i], &bench->lamps[i], &answer.ok.data[i], now);
    bench->lamps[i] = answer.ok.data[i];
    move_traffic(&bench->streets[i], &bench->lamps[i], &bench->tallies[i], now);
  }
  junction_drop_SignalList(&answer.ok);
}

static void free_bench(Bench *bench) {
  for (size_t i = 0; i < bench->scenario.plan.phases.size; i++) {
    for (Kind kind = 0; kind < KIND_COUNT; kind++) free(bench->streets[i].queues[kind].arrivals);
  }
  free(bench->streets);
  free(bench->readings);
  free(bench->lamps);
  free(bench->tallies);
  free(bench->trams);
  junction_drop_Controller(&bench->controller);
  free_scenario(&bench->scenario);
}

int main(int argc, char **argv) {
  bool has_priority = argc < 2 || strcmp(argv[1], "--no-priority");
  if (argc != (has_priority ? 2 : 3)) {
    fprintf(stderr, "usage: bench [--no-priority] PLAN\n");
    return 2;
  }

  Bench bench = {.scenario = read_scenario(argv[argc - 1]), .has_priority = has_priority};
  const junction_Plan *plan = &bench.scenario.plan;
  bench.controller = start_controller(plan);
  warn_of_unwatched_detectors(plan);
  warn_of_untried_spells(&bench.scenario);
  bench.streets = zeroed(plan->phases.size, sizeof(Street));
  bench.readings = zeroed(plan->phases.size, sizeof(junction_Reading));
  bench.lamps = zeroed(plan->phases.size, sizeof(junction_Signal));
  bench.tallies = zeroed(plan->phases.size, sizeof(Tally));

  print_legend(plan);
  for (junction_Moment now = 0; now <= bench.scenario.length; now += TICK) tick(&bench, now);
  for (size_t i = 0; i < plan->phases.size; i++) tally_queues(&bench.streets[i], &bench.tallies[i], bench.scenario.length);
  print_waits(plan, bench.tallies);
  print_calls(plan, &bench.controller, bench.tallies);
  print_priority(plan, bench.tallies);
  free_bench(&bench);
  if (fflush(stdout) == 0 && !ferror(stdout)) return 0;

  perror("bench: standard output");
  return 2;
}
