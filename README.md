# Junction
Junction is a library, called from C, that decides which lights are green at a simulated intersection. It helps trams through, protects people on the crosswalks, and keeps side streets moving.

It's for a signal engineer who wants to watch a timing plan handle rush hour before using it. It comes with a *bench*, a small C program that stands in for the roadside cabinet and tries a plan on simulated traffic.

## The words it uses
- A **phase** is one stream of traffic with its own light, such as eastbound cars or a left turn. It may have a crosswalk beside it, which shows a **walk** signal and then flashes for the **crossing time**.
- A **call** is a request for a phase's turn. A vehicle on a detector, a button press or an approaching tram makes one, and the phase is then *called*. A phase on **recall** is called in every cycle, even if nobody is there.
- Each vehicle that's detected keeps its green on for the **passage** time. If that passes with no other vehicle, there's a **gap**. A green also has a minimum and a maximum.
- Each green is followed by a yellow, and then by a **red clearance**, in which the last vehicles leave the junction.
- A **ring** is a list of phases that take turns. There are two rings, so two phases can be green at once.
- Each phase is in a **group**, such as all of the main street's. The rings only run phases of the same group together. The change to the next group is the **barrier**, and they cross it together.
- To help a tram, the library may **hold** its green on for longer, **cut** another green short, or **skip** a called phase.
- A **tick** is one call to the library, with the time and what the detectors see.

## Run the bench
You need `stet` and a C compiler. Run these commands from this folder.
```sh
stet build --lib c junction.stet -o dist/c
cc -O2 -iquote dist/c hosts/c/*.c dist/c/junction_rt.c dist/c/libjunction.a -pthread -o dist/bench
dist/bench plans/rush-hour.plan
dist/bench --no-priority plans/rush-hour.plan
```
The bench prints a timeline with a column for each phase, then everyone's waits, and last what priority did for each phase. With `--no-priority` the same traffic arrives, but trams are treated as cars. Here are a few rows, in which `G` is green, `y` is yellow, `r` is a red clearance, `.` is red and `W` is a walk:
```text
     time  1  2  3  4  5  6  7  8
   3:12.5  .  .  .  .  .  y  .  y   north: yellow (cut short for a tram)
   3:16.0  .  .  .  .  .  r  .  r   north: red (the yellow is over)
   3:18.0  .  GW .  G  .  .  .  .   east: walk (the button was pressed)
   3:18.0  .  GW .  G  .  .  .  .   west: green (a tram is coming)
   7:54.0  .  .  G  .  .  .  .  .   north: skipped for a tram

Waits, in seconds        count     mean  longest  still waiting
cars    north              235     35.3    168.7              0
trams   east                14      1.0     14.6              0

Priority                 trams  stopped     held      cut  skipped
priority west               16        0        5        0        0
priority north               0        0        0        4        8
```
The last table counts a phase's trams, those of them that had to wait at all, its greens that were held or cut, and its skips.

To try your own plan, edit a copy of [plans/rush-hour.plan](plans/rush-hour.plan), which uses every setting. The bench exits with 1 if the library refuses the plan, and with 2 if the file can't be read. A detector that sees nothing for its phase's `silent_after` counts as failed. A phase may have neither that nor `recall`, but the bench warns of it on standard error, since a dead detector there would never be noticed.

A plan file may give a detector any number of *spells* in which it's `stuck` on or `dead`. Each includes its start and not its end. Those of one kind may overlap, but a `stuck` and a `dead` one that share any time are rejected, at the line that gives the second. A spell that no tick would see, because it starts after the last tick or falls between two, gets a warning on standard error.

## Call the library
Make a controller from a plan. Then on every tick, pass it the time, a reading for each phase, and the trams that are approaching. It returns a signal for each phase, with when and why each lamp last changed. Times are in microseconds, and a phase is named by its index in the plan. A tram with a negative arrival time is at the stop line, so you can pass its expected time minus the time now. dist/c/junction.h has all the types.
```c
#include <stdio.h>
#include "junction.h"

#define SECOND 1000000LL

static junction_Phase street(junction_Text name, int group) {
  return (junction_Phase){
    .name = name, .ring = junction_Ring_one, .group = group,
    .min_green = 5 * SECOND, .max_green = 30 * SECOND, .fallback_green = 15 * SECOND, .passage = 2 * SECOND,
    .yellow = 3 * SECOND, .red_clearance = 2 * SECOND, .tram_extension = 10 * SECOND,
  };
}

int main(void) {
  junction_Phase phases[] = {street((junction_Text){"main", 4, 0}, 1), street((junction_Text){"side", 4, 0}, 2)};
  junction_Conflict conflict = {.first = {.phase = 0}, .second = {.phase = 1}};
  junction_Plan plan = {
    .phases = {phases, 2, 0}, .conflicts = {&conflict, 1, 0},
    .tick = SECOND, .tram_lead = 20 * SECOND, .stuck_after = 300 * SECOND,
  };
  junction_ControllerOrRefusal made = junction_Controller_new(&plan, 0);
  if (made.kind == junction_ControllerOrRefusal_failed) {
    printf("%.*s\n", (int)made.failed.explanation.size, made.failed.explanation.data);
    junction_drop_Refusal(&made.failed);
    return 1;
  }

  // A car waits on the side street, and a tram reaches the main street's stop line at 12 s.
  for (int second = 0; second <= 20; second++) {
    junction_Reading readings[] = {{.is_occupied = false}, {.is_occupied = true}};
    junction_Tram tram = {.id = 1, .phase = 0, .arrives_in = (12 - second) * SECOND};
    junction_SignalListOrBadTick signals = junction_Controller_tick(
      &made.ok, second * SECOND, (junction_ReadingSlice){readings, 2}, (junction_TramSlice){&tram, second <= 12});
    if (signals.kind == junction_SignalListOrBadTick_failed) return 1;

    junction_Signal side = signals.ok.data[1];
    if (side.light == junction_Light_green && side.light_since == second * SECOND) {
      junction_Str why = junction_describe(side.light_reason);
      printf("side is green at %d s: %.*s\n", second, (int)why.size, why.data);
    }
    junction_drop_SignalList(&signals.ok);
  }
  junction_drop_Controller(&made.ok);
}
```
Build the library as above, save this program as dist/example.c, and run these commands.
```sh
cc -iquote dist/c dist/example.c dist/c/junction_rt.c dist/c/libjunction.a -pthread -o dist/example
dist/example
```
It prints `side is green at 18 s: a vehicle is waiting`.

## Limits
- **The time is taken on trust, so the clock must be steady.** A jump forward shortens a crossing. After one wrong time far ahead, ticks are refused until that time.
- **The list of conflicts is taken on trust too,** as are the readings and each tram's arrival time. The library has no map of the junction, so two movements that you forgot to list may be green together.
- **A new controller knows nothing of the lamps.** You must clear the junction before a restart or a change of plan.
- **One run is only one sample.** The table of what skipping gains, below, is of one lucky seed. Over seeds 1 to 40, 150 of the sample's 966 trams stop. Reordering the phases changes the arrivals, even with the same seed.
- **A phase that only has trams shouldn't get `silent_after`,** despite the bench's warning, since its empty detector would count as failed.
- **Recall alone serves a dead detector's phase, but never reports it.**

## How it decides
- **Taking turns.** Each ring runs its phases in the plan's order, leaving out those that nobody has called. It goes back to an earlier phase of its group only if no other group is waiting. A green ends at a gap or at its maximum, and only if somebody else is waiting. Otherwise it rests where it is.
- **Holding a green.** When a green would end, it's held if a tram will arrive within the phase's `tram_extension`. A string of trams shares that one extension, and only time that the green is held uses it up.
- **An early green.** A tram within `tram_lead` calls its phase. It cuts a green in its way down to its minimum, but only once its own green could last until it arrives. So it has to arrive in strictly less than the sum of that green's yellow and red clearance, and its own phase's minimum green and `tram_extension`. Each green is judged by its own yellow and red clearance, and nothing is counted for phases that run in between. A tram never cuts a walk, a crossing or a clearance.
- **Skipping.** A called phase with a `skip_within` may give way to a tram, as the next section says.
- **Never twice in a row.** A street that was cut or skipped can't be skipped on its next turn, and that green can't be cut until it has lasted its maximum, counted from when it turned green. A cut after that protects the next turn in the same way.
- **A proper red.** A phase doesn't turn green again until its `min_red` has passed, as "A minimum red" says.
- **Competing trams.** The one that has the green keeps it by a hold, if it can arrive within the extension, since it would otherwise lose a whole cycle. Only a hold keeps its green from another tram's cut. The rest are served in ring order.
- **Failed detectors.** A phase whose detector has been on for `stuck_after`, or off for `silent_after`, runs in every cycle with its `fallback_green`. A stuck button gets a walk in every cycle. A tram that's running `stuck_after` late is *overdue*, and keeps its turn and loses its priority. Each is reported in the phase's signal, where `has_stuck_tram` means that a tram is overdue.

NOTES.md has the finer points.

## Skipping a phase
Each phase has a time, `skip_within`, which is 0 if it's left out, and then the phase is never skipped. A called phase *gives way* to a tram on another phase when all of these hold:
- The tram is within `tram_lead`, and isn't overdue.
- It will arrive in strictly less than the called phase's `skip_within`, and in strictly less than its own phase's minimum green plus `tram_extension`.
- The called phase has no tram of its own within the lead, overdue or not.
- The called phase's last green wasn't cut, and it hasn't been skipped since.

Recall, a failed detector and a waiting walk make no difference.
- **Inside a group,** a phase that would turn green is skipped if it gives way to a tram that its own ring would reach without crossing the barrier. That includes going back, if no other group is waiting, with the exception in "A minimum red".
- **At the barrier,** a group is skipped whole if every called phase in it gives way to a tram in another group. Otherwise none of them is skipped for such a tram. The rings may come straight back to the group that they left, which starts afresh.

The next called phase or group is then judged in the same way, at the same tick. A skipped phase keeps its call, with its first time and any walk, and waits until its ring next comes to it. Its signal has `is_skipped` until it turns green.

**What it gains, and who pays.** The sample plan sets `skip_within` to 10 s for the main street's left turns, and to 22 s for all of the side street. Far fewer trams stop, and the cars on west gain a little. The side street and the west-left turn pay, and those who drive from south-left or walk beside north pay most. Here's the sample's hour, with times in seconds. Both runs have its `min_red` settings.

| | No skipping | With skipping |
|-|-:|-:|
| Trams that stop, of 30 | 11 | 1 |
| Mean wait of a tram on east, and on west | 8.3, 0.6 | 1.0, 0.0 |
| Mean wait of a car on east, and on west | 21.2, 21.0 | 21.4, 18.5 |
| Mean wait of a car on north, and on south | 31.3, 26.2 | 35.3, 34.0 |
| Mean wait of a car on west-left | 38.2 | 41.6 |
| Mean wait of a car on south-left | 33.9 | 44.1 |
| Mean wait to walk beside north | 38.2 | 48.4 |
| Longest wait for a turn, which is west-left's with skipping | 98.4 | 128.0 |
| North's limit on waits | 284.7 | 569.4 |

The limit doubles for every phase whose `skip_within` is above 0, and stays the same for the rest.

## A minimum red
When a group is skipped, a street could get its green back as soon as its red clearance is over, before the drivers who braked have stopped. So each phase has a time, `min_red`, which is 0 if it's left out. The phase doesn't turn green until that long after the tick when its last yellow ended. Its red clearance counts towards that, and its first green isn't delayed. A tram, recall or a failed detector makes no exception, and its walk waits with it.

A free ring picks its phase as usual, skips included. If that phase hasn't had its `min_red`, the ring starts nothing and skips nothing, and picks afresh at the next tick. It doesn't pass on to a later phase. A phase that gives way waits with it, and only loses its turn if it's skipped in the end. The other ring goes on with its own phases, but can't cross the barrier. Groups are entered and skipped, and cuts and holds are judged, with no regard to `min_red`.

There's one exception. If the pick is a phase that the ring is going back to, and it hasn't had its `min_red`, nothing in that ring gives way at that tick. The ring picks its first called phase, and waits if that one hasn't had its own. In a group that has just been entered, every phase lies ahead.

The sample plan sets it to 6 s for east and west, which would otherwise get nine shorter reds in the hour.

**A long `min_red` holds up the whole junction,** so it counts in every phase's limit on waits. Each one that's longer than its phase's red clearance adds the difference and a tick, before any doubling. In the sample that comes to 8.2 s.

## What's proved
The compiler proves these for every plan and every series of ticks. The proofs stop at the library's inputs, so they go by the times, conflicts and readings that you give it.

### Nobody is put in danger
- A plan is accepted exactly when it has a phase, its times make sense, and the rings keep its listed conflicts apart.
- Of two movements that are listed as conflicting, one stays stopped until the other has cleared.
- A walk signal is always followed by the full crossing time.
- No minimum green, yellow, red clearance or walk is left out or shortened, even by a late tick.
- After a yellow, a phase gets no green and no walk until its `min_red` has passed.

### Nobody waits forever
- A vehicle, a press or a tram within the lead gets its signal or makes a call, and a call stays until it's served.
- No call waits longer than `junction_Controller_longest_wait`, which is about one turn of every phase, or two for a phase that can be skipped.
- No street is reported as cut or skipped twice without a full turn in between.
- Inside a group, a free ring with a phase to run only stays red for the `min_red` of the phase that it picks.
- A ring that has to go back for its first called phase only waits if that phase hasn't had its own `min_red`.
- If every light is red and has cleared while somebody waits, then some called phase hasn't had its `min_red`.

The limit on waits holds until the first tick that comes more than the plan's `tick` after the one before, or after the controller was made. It's the wait for a green or a walk, so a car at the back of a queue can wait longer.

### Trams get priority only when it helps
- A green stays on for a tram that can reach it within its extension, unless the tram is overdue.
- A green that's ready to end only stays on for such a tram, or to wait for the other ring at the barrier.
- A green's holds share one extension, and waiting at the barrier uses none of it.
- A green is only cut for a tram that it keeps waiting, and that's as near as "An early green" says.
- Such a tram gets its cut, unless it's overdue or the street is owed a full turn. The minimum, a crossing, a hold or the barrier can put the cut off, and it may be a tick late if the tram has just lost its own green.
- A phase is only skipped if it gives way, as "Skipping a phase" says. It then stays red and called until its next green.
- A phase that gives way inside its ring doesn't turn green, and the rings don't move to a group that gives way whole.

### The signals tell the truth
- A green only ends for a called phase that can't go until it does.
- A yellow's reason is true when it starts, or was when a hold put it off. "No more traffic" is always true when its yellow starts.
- A detector or a button is reported as failed, and a tram as overdue, exactly when the plan's time is up.
- A phase that's on recall or has a failed detector is always green or called. No other is called unless somebody is detected, and there's no walk without a press.

### Odd input does no harm
- A negative arrival time gives exactly the signals that 0 would, at that tick and at every later one.
- A tick is refused only for a reason in `BadTick`, and then changes nothing.
- Once C's values have passed the checks below, the library never panics, and every call ends.

## What's only tested
Tests check these on hand-written cases, and most of them on random plans and traffic too.
- The tram that a street was cut or skipped for gets through on its next green.
- Called phases run in the right order, and each one that's passed over for a tram is reported as skipped.
- A press during a green gets its walk at the right time.
- A distant tram changes nothing at all.
- The reasons for changes other than a yellow are right, and so are a refused plan's explanation and a refused tick's `BadTick`.
- The bench reads plans, simulates traffic and counts waits correctly. None of the C is proved.

## What's checked at run time
C's values are tested as they come in. A bad enum, a name that isn't UTF-8 or a time beyond 18,000 years aborts the program, unless the call is inside `junction_TRY`. A length of time may be twice that, so one valid time minus another always passes, but an arrival time of `INT64_MIN` or `INT64_MAX` doesn't.

## Change the code
- junction.stet has the library's calls and their claims, in the order of the rules in NOTES.md. rings.stet makes the decisions, and phase_state.stet keeps one phase's timers.
- terms/ defines the words that the claims use, and proofs/ has the steps that prove them.
- tests/ has the library's tests, by subject. Those of plans are in plan.tests, and the plans that they share are in samples.tests.
- hosts/c/ is the bench, and test/ has the scripts that test it and the examples above.

To check a change, run `stet prove --thorough` and then `stet test --thorough --scripts`.
