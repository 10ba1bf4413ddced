#include "scenario.h"

#include <stdio.h>
#include <stdlib.h>
#include <string.h>

#define BLANKS " \t\r\n"
#define CROSSWALK_PREFIX "walk:"

// The line that's being read. strtok keeps the position in it.
typedef struct { const char *path; long number; } Line;

void *resize(void *items, size_t count, size_t item_size) {
  items = realloc(items, count * item_size);
  if (items) return items;
  perror("bench");
  exit(2);
}

static _Noreturn void reject(Line line, const char *problem, const char *word) {
  fprintf(stderr, "%s:%ld: %s%s\n", line.path, line.number, problem, word);
  exit(2);
}

static const char *read_word(Line line) {
  const char *word = strtok(NULL, BLANKS);
  if (!word) reject(line, "the line ends too soon", "");
  return word;
}

// The limit keeps every time well inside the library's range.
static double read_number(Line line) {
  const char *word = read_word(line);
  char *end;
  double number = strtod(word, &end);
  if (*end || !(0 <= number && number <= 1e9)) reject(line, "expected a number from 0 to 1e9, not ", word);
  return number;
}

static int64_t read_whole_number(Line line) {
  double number = read_number(line);
  if (number != (int64_t)number) reject(line, "expected a whole number", "");
  return (int64_t)number;
}

static junction_Duration read_seconds(Line line) { return (junction_Duration)(read_number(line) * SECOND + 0.5); }

static double read_rate(Line line) {
  double per_hour = read_number(line);
  if (per_hour > 3600 * SECOND / TICK) reject(line, "the bench can't simulate more than one arrival in a tick", "");
  return per_hour;
}

static void read_spell(Line line, Failure failure, const char *name, Traffic *traffic) {
  Spell spell = {.failure = failure, .line = line.number};
  spell.from = read_seconds(line);
  spell.until = read_seconds(line);
  if (spell.until < spell.from) reject(line, "a spell can't end before it starts", "");
  if (spell.until == spell.from) return;

  for (size_t i = 0; i < traffic->spell_count; i++) {
    const Spell *other = &traffic->spells[i];
    if (other->failure != failure && other->from < spell.until && spell.from < other->until) {
      reject(line, "a stuck spell and a dead one overlap on ", name);
    }
  }
  traffic->spells = resize(traffic->spells, traffic->spell_count + 1, sizeof spell);
  traffic->spells[traffic->spell_count++] = spell;
}

static int compare_starts(const void *first, const void *second) {
  const Spell *a = first, *b = second;
  return (a->from > b->from) - (a->from < b->from);
}

static int64_t find_phase(const junction_Plan *plan, const char *name) {
  for (size_t i = 0; i < plan->phases.size; i++) {
    if (!strcmp(plan->phases.data[i].name.data, name)) return (int64_t)i;
  }
  return -1;
}

static int64_t named_phase(Line line, const junction_Plan *plan, const char *name) {
  int64_t index = find_phase(plan, name);
  if (index < 0) reject(line, "there's no phase called ", name);
  return index;
}

static bool names_crosswalk(const char *word) { return !strncmp(word, CROSSWALK_PREFIX, strlen(CROSSWALK_PREFIX)); }

static void read_phase(Line line, Scenario *scenario) {
  const char *name = read_word(line);
  if (names_crosswalk(name)) reject(line, "a phase's name can't begin with ", CROSSWALK_PREFIX);
  if (find_phase(&scenario->plan, name) >= 0) reject(line, "there's already a phase called ", name);
  int64_t ring = read_whole_number(line);
  if (ring != 1 && ring != 2) reject(line, "the ring must be 1 or 2", "");

  junction_Phase phase = {.ring = ring == 1 ? junction_Ring_one : junction_Ring_two};
  phase.group = read_whole_number(line);
  phase.min_green = read_seconds(line);
  phase.max_green = read_seconds(line);
  phase.passage = read_seconds(line);
  phase.yellow = read_seconds(line);
  phase.red_clearance = read_seconds(line);
  phase.fallback_green = read_seconds(line);
  phase.name = (junction_Text){strcpy(resize(NULL, strlen(name) + 1, 1), name), strlen(name), 0};

  junction_PhaseList *phases = &scenario->plan.phases;
  phases->data = resize(phases->data, phases->size + 1, sizeof phase);
  scenario->traffic = resize(scenario->traffic, phases->size + 1, sizeof(Traffic));
  scenario->traffic[phases->size] = (Traffic){0};
  phases->data[phases->size++] = phase;
}

static junction_Movement named_movement(Line line, const junction_Plan *plan, const char *word) {
  if (!names_crosswalk(word)) {
    return (junction_Movement){.phase = named_phase(line, plan, word), .kind = junction_MovementKind_traffic};
  }
  const char *beside = word + strlen(CROSSWALK_PREFIX);
  return (junction_Movement){.phase = named_phase(line, plan, beside), .kind = junction_MovementKind_crosswalk};
}

// The first movement on the line conflicts with each of the others.
static void read_conflicts(Line line, junction_Plan *plan) {
  junction_Movement first = named_movement(line, plan, read_word(line));
  junction_ConflictList *conflicts = &plan->conflicts;
  for (const char *word = read_word(line); word; word = strtok(NULL, BLANKS)) {
    conflicts->data = resize(conflicts->data, conflicts->size + 1, sizeof(junction_Conflict));
    conflicts->data[conflicts->size++] = (junction_Conflict){.first = first, .second = named_movement(line, plan, word)};
  }
}

// Reads a line such as "east recall crosswalk 7 14".
static void read_settings(Line line, junction_Phase *phase, Traffic *traffic) {
  for (const char *word = read_word(line); word; word = strtok(NULL, BLANKS)) {
    if (!strcmp(word, "recall")) phase->is_on_recall = true;
    else if (!strcmp(word, "tram_extension")) phase->tram_extension = read_seconds(line);
    else if (!strcmp(word, "skip_within")) phase->skip_within = read_seconds(line);
    else if (!strcmp(word, "min_red")) phase->min_red = read_seconds(line);
    else if (!strcmp(word, "silent_after")) phase->silent_after = (junction_DurationOrNone){true, read_seconds(line)};
    else if (!strcmp(word, "cars")) traffic->per_hour[CARS] = read_rate(line);
    else if (!strcmp(word, "people")) traffic->per_hour[PEOPLE] = read_rate(line);
    else if (!strcmp(word, "trams")) traffic->per_hour[TRAMS] = read_rate(line);
    else if (!strcmp(word, "stuck")) read_spell(line, STUCK, phase->name.data, traffic);
    else if (!strcmp(word, "dead")) read_spell(line, DEAD, phase->name.data, traffic);
    else if (!strcmp(word, "crosswalk")) {
      phase->crosswalk.is_some = true;
      phase->crosswalk.value.walk = read_seconds(line);
      phase->crosswalk.value.crossing = read_seconds(line);
    } else reject(line, "unknown setting ", word);
  }
  if (traffic->per_hour[PEOPLE] > 0 && !phase->crosswalk.is_some) reject(line, "people need a crosswalk", "");
}

static void read_line(Line line, char *text, Scenario *scenario) {
  text[strcspn(text, "#")] = '\0';
  const char *word = strtok(text, BLANKS);
  if (!word) return;

  junction_Plan *plan = &scenario->plan;
  if (!strcmp(word, "phase")) read_phase(line, scenario);
  else if (!strcmp(word, "conflict")) read_conflicts(line, plan);
  else if (!strcmp(word, "tram_lead")) plan->tram_lead = read_seconds(line);
  else if (!strcmp(word, "stuck_after")) plan->stuck_after = read_seconds(line);
  else if (!strcmp(word, "run_for")) scenario->length = read_seconds(line);
  else if (!strcmp(word, "seed")) scenario->seed = (uint64_t)read_whole_number(line);
  else {
    int64_t index = named_phase(line, plan, word);
    read_settings(line, &plan->phases.data[index], &scenario->traffic[index]);
  }

  if ((word = strtok(NULL, BLANKS))) reject(line, "unexpected ", word);
}

Scenario read_scenario(const char *path) {
  Scenario scenario = {
    .plan = {.tick = TICK, .tram_lead = 20 * SECOND, .stuck_after = 300 * SECOND},
    .length = 3600 * SECOND,
  };
  FILE *file = fopen(path, "r");
  char *text = NULL;
  size_t capacity = 0;
  for (Line line = {path, 1}; file && getline(&text, &capacity, file) >= 0; line.number++) {
    read_line(line, text, &scenario);
  }
  if (!file || ferror(file)) {
    perror(path);
    exit(2);
  }

  free(text);
  fclose(file);
  for (size_t i = 0; i < scenario.plan.phases.size; i++) {
    Traffic *traffic = &scenario.traffic[i];
    if (traffic->spells) qsort(traffic->spells, traffic->spell_count, sizeof(Spell), compare_starts);
  }
  return scenario;
}

void free_scenario(Scenario *scenario) {
  junction_Plan *plan = &scenario->plan;
  for (size_t i = 0; i < plan->phases.size; i++) {
    free((char *)plan->phases.data[i].name.data);
    free(scenario->traffic[i].spells);
  }
  free(plan->phases.data);
  free(plan->conflicts.data);
  free(scenario->traffic);
}
