// Takes the place of the bench's random arrivals, so that its waits can be worked out by hand. Each
// line of standard input has a phase's index, a kind, and the second that it reaches the stop line.
#include <stdio.h>
#include <string.h>

#include "street.h"

// The bench's first call is for its first street. Everyone joins then, and waits from their time.
void listed_arrivals(Street *streets, const Traffic *traffic, uint64_t *seed, junction_Moment now) {
  (void)traffic, (void)seed, (void)now;
  size_t phase;
  char kind[8];
  double second;
  while (scanf("%zu %7s %lf", &phase, kind, &second) == 3) {
    Queue *queue = &streets[phase].queues[!strcmp(kind, "car") ? CARS : !strcmp(kind, "tram") ? TRAMS : PEOPLE];
    queue->capacity = queue->size + 1;
    queue->arrivals = resize(queue->arrivals, queue->capacity, sizeof(junction_Moment));
    queue->arrivals[queue->size++] = (junction_Moment)(second * SECOND + 0.5);
  }
}
