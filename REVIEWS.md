# Reviews

## 2027-01-06, at b1f861c
**No bug found.**

### What I tried
- **The library, through its C interface.** About 10,000 random plans of 600 ticks each, with skips, `min_red`, walks, failed detectors and trams. None had a conflict, a short crossing time or red, a wait over its limit, or two reported cuts or skips in a row. After each of some 61,000 cuts and skips, a tram that was waiting got through on its next green.
- **Changing one argument.** The signals stayed the same with another origin for the clock, huge group numbers, the trams shuffled and renumbered, 0 for negative arrival times, and refused ticks in between. The plan was wiped and freed after each `new`. I also tried the edges of the range of times.
- **The bench, with address and overflow checks.** The sample with CRLF, a byte order mark, UTF-16, no last newline, twice over, through a link and a pipe, and cut short at 900 places. Also an empty file, a folder, its own output, odd names and numbers, and a full disk. The table of what skipping gains, in README.md, is right.
- **Size.** Ten days take 7 s, an hour with a tram at every tick 2 s, and an hour with 400 phases 4 s.

### Gaps for the owner to decide
Each is as README.md or NOTES.md says, but could hurt a user. In 1 to 5, the phases are those of the `min_red` ticket's cases: left and main in group 1 and side in group 2, all in ring one, with a minimum of 5 s, a yellow of 3 s, a red clearance of 2 s, an extension of 10 s and a lead of 30 s.

1. **One tram can cost a street two turns running, since the first isn't counted.** Left's `skip_within` is 10 s, and main's `min_red` is 6 s. Main's detector is on at 0 s only, left's from 1 s, and side's at 12 s only. A tram on main is reported from 6 s, to arrive at 18 s. Left gives way at 10 s, and the ring waits for main. At 12 s it gives that up for side. At 22 s left is skipped for the same tram, and it turns green at 32 s. With no tram it's green at 10 s. Should the first miss count under rule 6 of NOTES.md?
2. **A street is skipped for a tram that gains nothing.** Main's `min_red` is 60 s, and side's `skip_within` is 10 s. Main's detector is on at 0 s only and side's from 1 s, with the same tram. Side is skipped at 10 s, every light is red until 68 s, and side is green at 78 s. With no `skip_within`, side is green at 10 s, and the tram waits the same 50 s. A street is also skipped when the next group doesn't give way, and the tram stops for that one.
3. **Announcing a tram can make it wait longer.** Side's minimum and fallback are 20 s, and its detector is on except from 20 s to 24 s. A tram on main is reported from 15 s, to arrive at 45 s. Side ends at a gap for it at 21 s, main is green for nobody from 26 s to 31 s, and the tram waits 16 s. If it's first reported at the stop line, it waits 5 s.
4. **One long `min_red` stops everybody.** Left's is 120 s. Left's detector is on at 0 s and 12 s, side's at 1 s, and main's from 12 s. Every light is red from 18 s to 128 s, with a car waiting on main. With `north min_red 300` added to the sample, the mean wait of a car on east goes from 21 s to 949 s.
5. **One miswired button freezes the lamps.** A press on a phase with no crosswalk refused every tick for the ten minutes that I kept it on, and a walk signal stayed on throughout. An arrival time of `INT64_MAX`, which a caller might use for "unknown", aborts the program outside `junction_TRY`, as `INT64_MIN` does.
6. **A failure in a plan file can go untried, with no warning.** `south stuck 2000 2600`, added to the sample, replaces its spell from 600 s to 1500 s. With `south stuck 4000 5000`, which is after the run ends, the detector never sticks.
7. **The limit on waits is for a green, and not for each car.** With `north min_red 300`, a car on west-left waits 1329 s, and the bench prints a limit of 1125 s. With `west-left dead 60 3600` and no `silent_after` there, a car waits 3496 s. That one gets a warning.
8. **A conflict that isn't listed isn't caught.** With the sample's `conflict` lines left out and south moved to group 1, east and south are green together. A plan with no conflicts at all gets no warning.
9. **Trams that share an id lose their priority.** With a punctual tram every 30 s, all with id 0, one is reported as overdue at 290 s.

## 2027-01-06, a second review, at 072be59
**One small bug, in a count that the bench prints.** I found none in the library.

### The bug
**A tram that reaches a red at the last tick is still waiting, but isn't counted as stopped.**
- **Input:** the sample plan, with the line `run_for 2318.6` added. A tram reaches east's stop line at 38:38.6, while east is red.
- **Right answer:** `stopped` is 1 for east. NOTES.md says that in the `Priority` table, "a tram that's still waiting at the end has stopped".
- **What it did:** the waits have 1 tram on east still waiting, and the `Priority` table has 0 stopped. With `run_for 2318.7` both are 1.

```text
Waits, in seconds        count     mean  longest  still waiting
trams   east                 9      0.0      0.0              1
Priority                 trams  stopped     held      cut  skipped
priority east                9        0        0        0        0
```

### What I tried
- **The bench's output, against a separate model of its traffic.** 2,000 random plan files, with priority and without, and with address and overflow checks. From the timeline and the arrivals, I worked out the waits of cars, people and trams, the `Priority` table, and the tick of each row about a failed detector, a stuck button or an overdue tram. I also checked each walk, and each green that was put down to a tram, a button or recall. Only `stopped` differed, 14 times.
- **The C interface.** Four controllers on four threads, each moved in memory and with its answers overwritten, gave the same signals as one alone over 500,000 ticks, and nothing leaked. A controller carries on unchanged after a bad value inside `junction_TRY`. A tick's time grows in step with the number of trams, to 16 ms for 100,000, however far apart their ids are.
- **The cabinet's mistakes.** A clock that jumps, a restart during a walk, and times in the wrong unit.
- **Comparing runs.** The sample with 40 seeds, with two phases swapped, and with spells that overlap, and a phase that only has trams.

### More gaps for the owner to decide
None breaks a rule as it's written, but each could hurt a user. In 10 to 13, the plan is that of README.md's C example, with a crosswalk on side that conflicts with main, a walk of 4 s and a crossing time of 16 s. The button is pressed at 0 s, main's detector is on from 1 s, and ticks come each second. Normally main is green at 25 s.

10. **A clock that jumps forward cuts a crossing short.** With the clock set 60 s forward at 5 s, the flashing lasts for 1 real second, and main is green at 10 s. The header calls a time "Microseconds since 1970, in UTC", which invites the wall clock. Nothing asks for a steady clock, and README.md doesn't list the time among the things that the proofs take on trust.
11. **One wrong time freezes the lamps.** The tick at 2 s gives 3600 s by mistake, and is accepted. Every right tick is then refused until 3600 s, with side green throughout.
12. **A restart, or a change of plan, skips every clearance.** The controller is replaced at 3 s, while the walk is on. Main is green at that same tick, with no flashing, yellow or red clearance. There's no other way to change a plan, and nothing warns the caller to clear the junction first.
13. **A plan in the wrong unit is accepted.** With its times in milliseconds, and ticks every 0.1 s, the walk, the crossing time and the yellow last one tick each, and main is green at 0.4 s. Any yellow or crossing time above 0 passes.
14. **A street that was cut can't be cut during its next green, however long that lasts.** In the plan below, road is cut at 17:54.6, and is green again from 18:19.7. A tram that arrives eight minutes into that green gets no cut, and waits 46 s.
    ```text
    phase road 1 1  10 60 2.5 4 2 30
    phase rail 1 2  5  20 0   3 2 15
    road recall cars 1700
    rail trams 6 tram_extension 10
    ```
15. **The bench's warning gives bad advice for a phase that only has trams.** With `cars 900` in that plan, it says to give rail `recall` or `silent_after`. With `rail silent_after 300`, the empty detector counts as failed, and the mean wait of a car on road goes from 3.8 s to 17.3 s.
16. **Recall silences that warning, but a dead detector still isn't noticed.** With `east dead 0 3600` and `west dead 0 3600` added to the sample, the mean wait of a car on east goes from 21.4 s to 44.7 s, and neither detector is ever reported.
17. **The sample's hour is a lucky one.** README.md's table is right that skipping takes the trams that stop from 11 of 30 to 1. Over seeds 1 to 40, it takes them from 396 of 966 to 150, so about 16% stop, and not 3%.
18. **Changing the order of the phases changes their traffic.** With the sample's `phase` lines for west-left and east swapped, to try a lagging left turn, west-left gets 66 cars in place of 58. So the two plans aren't compared on the same arrivals, even with the same seed.
19. **A `dead` spell goes untried where it overlaps a `stuck` one.** `south dead 600 1500`, added to the sample, changes nothing in the output, and there's no warning.
