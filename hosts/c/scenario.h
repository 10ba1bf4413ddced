// A plan for the library, and the traffic to try it on, as read from a file.
#ifndef SCENARIO_H
#define SCENARIO_H

#include "junction.h"

// The library's times are in microseconds.
#define SECOND ((junction_Duration)1000000)
#define TICK (SECOND / 10)

typedef enum { CARS, PEOPLE, TRAMS, KIND_COUNT } Kind;

// A stuck vehicle detector is always on, and a dead one is always off.
typedef enum { STUCK, DEAD } Failure;

// A time when a vehicle detector has failed. It includes its start and not its end.
typedef struct { Failure failure; junction_Moment from, until; long line; } Spell;

typedef struct {
  double per_hour[KIND_COUNT];
  Spell *spells;  // In order of their starts. None is empty, and only those of one kind overlap.
  size_t spell_count;
} Traffic;

typedef struct {
  junction_Plan plan;
  Traffic *traffic;  // There's one for each phase.
  junction_Duration length;
  uint64_t seed;
} Scenario;

// Exits with a message if the file can't be read. Judging the plan is left to the library.
Scenario read_scenario(const char *path);
void free_scenario(Scenario *scenario);

// Like realloc, but it exits if there's no memory.
void *resize(void *items, size_t count, size_t item_size);

#endif
