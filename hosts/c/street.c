#include "street.h"

// How long before the stop line a tram is first detected.
#define TRAM_NOTICE (40 * SECOND)
// The time between two cars that leave a queue, which is also how long the first takes to start.
#define HEADWAY (2 * SECOND)

// Returns a number from 0 up to 1, by SplitMix64.
static double draw(uint64_t *seed) {
  uint64_t bits = *seed += 0x9e3779b97f4a7c15;
  bits = (bits ^ bits >> 30) * 0xbf58476d1ce4e5b9;
  bits = (bits ^ bits >> 27) * 0x94d049bb133111eb;
  return (double)((bits ^ bits >> 31) >> 11) * 0x1p-53;
}

static void join(Queue *queue, junction_Moment arrival) {
  if (queue->size == queue->capacity) {
    queue->capacity = 2 * queue->capacity + 16;
    queue->arrivals = resize(queue->arrivals, queue->capacity, sizeof arrival);
  }
  queue->arrivals[queue->size++] = arrival;
}

static void leave(Queue *queue, Waits *waits, junction_Moment now) {
  count_departure(waits, now - queue->arrivals[queue->first++]);
}

static bool is_waiting(const Queue *queue, junction_Moment now) {
  return queue->first < queue->size && queue->arrivals[queue->first] <= now;
}

void add_arrivals(Street *street, const Traffic *traffic, uint64_t *seed, junction_Moment now) {
  for (Kind kind = 0; kind < KIND_COUNT; kind++) {
    double chance = traffic->per_hour[kind] * TICK / (3600 * SECOND);
    if (draw(seed) < chance) join(&street->queues[kind], kind == TRAMS ? now + TRAM_NOTICE : now);
  }
}

// Returns a spell that the detector is in, or NULL. The time never goes back from one call to the next.
static const Spell *current_spell(Street *street, const Traffic *traffic, junction_Moment now) {
  for (; street->next_spell < traffic->spell_count; street->next_spell++) {
    const Spell *spell = &traffic->spells[street->next_spell];
    if (now < spell->until) return spell->from <= now ? spell : NULL;
  }
  return NULL;
}

junction_Reading read_detectors(Street *street, const Traffic *traffic, bool has_priority, junction_Moment now) {
  // A working detector sees a short gap behind each car, even in a queue.
  bool is_in_gap = street->has_any_car_left && now <= street->last_car_left + TICK;
  bool has_car = is_waiting(&street->queues[CARS], now) && !is_in_gap;
  bool has_tram = !has_priority && is_waiting(&street->queues[TRAMS], now);
  const Spell *spell = current_spell(street, traffic, now);
  return (junction_Reading){
    .is_occupied = spell ? spell->failure == STUCK : has_car || has_tram,
    .is_pressed = is_waiting(&street->queues[PEOPLE], now),
  };
}

// Nobody enters on a yellow, and trams have a track of their own.
void move_traffic(Street *street, const junction_Signal *signal, Tally *tally, junction_Moment now) {
  Queue *cars = &street->queues[CARS], *people = &street->queues[PEOPLE], *trams = &street->queues[TRAMS];
  while (signal->walk == junction_Walk_walk && is_waiting(people, now)) leave(people, &tally->waits[PEOPLE], now);
  if (signal->light != junction_Light_green) return;

  while (is_waiting(trams, now)) leave(trams, &tally->waits[TRAMS], now);
  if (is_waiting(cars, now) && now >= signal->light_since + HEADWAY && now >= street->last_car_left + HEADWAY) {
    leave(cars, &tally->waits[CARS], now);
    street->has_any_car_left = true;
    street->last_car_left = now;
  }
}

void tally_queues(const Street *street, Tally *tally, junction_Moment end) {
  for (Kind kind = 0; kind < KIND_COUNT; kind++) {
    const Queue *queue = &street->queues[kind];
    for (size_t i = queue->first; i < queue->size && queue->arrivals[i] <= end; i++) {
      count_still_waiting(&tally->waits[kind], end - queue->arrivals[i]);
    }
  }
}
