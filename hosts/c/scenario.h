// A plan for the library, and the traffic to try it on, as read from a file.
#ifndef SCENARIO_H
#define SCENARIO_H

#include "junction.h"

// The library's times are in microseconds.
#define SECOND ((junction_Duration)1000000)
#define TICK (SECOND / 10)

typedef enum { CARS, PEOPLE, TRAMS, KIND_COUNT } Kind;
typedef struct { junction_Moment from, until; } Spell;

typedef struct {
  double per_hour[KIND_COUNT];
  Spell stuck, dead;  // When the vehicle detector is always on, and when it's always off.
} Traffic;

typedef struct {
  junction_Plan plan;
  Traffic *traffic;  // There's one for each phase.
  junction_Duration length;
  uint64_t seed;
} Scenario;

// Exits with a message if the file can't be read. Judging the plan is left to the library.
Scenario read_scenario(const char *path);
void free_scenario(Scenario *scenario);

// Like realloc, but it exits if there's no memory.
void *resize(void *items, size_t count, size_t item_size);

#endif
