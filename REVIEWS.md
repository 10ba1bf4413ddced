# Reviews

## 2027-01-06, at b1f861c
**No bug found.**

### What I tried
- **The library, through its C interface.** About 10,000 random plans of 600 ticks each, with skips, `min_red`, walks, failed detectors and trams. None had a conflict, a short crossing time or red, a wait over its limit, or two reported cuts or skips in a row. After each of some 61,000 cuts and skips, a tram that was waiting got through on its next green.
- **Changing one argument.** The signals stayed the same with another origin for the clock, huge group numbers, the trams shuffled and renumbered, 0 for negative arrival times, and refused ticks in between. The plan was wiped and freed after each `new`. I also tried the edges of the range of times.
- **The bench, with address and overflow checks.** The sample with CRLF, a byte order mark, UTF-16, no last newline, twice over, through a link and a pipe, and cut short at 900 places. Also an empty file, a folder, its own output, odd names and numbers, and a full disk. The table of what skipping gains, in README.md, is right.
- **Size.** Ten days take 7 s, an hour with a tram at every tick 2 s, and an hour with 400 phases 4 s.

### Gaps for the owner to decide
Each is as README.md or NOTES.md says, but could hurt a user. In 1 to 5, the phases are those of the `min_red` ticket's cases: left and main in group 1 and side in group 2, all in ring one, with a minimum of 5 s, a yellow of 3 s, a red clearance of 2 s, an extension of 10 s and a lead of 30 s.

1. **One tram can cost a street two turns running, since the first isn't counted.** Left's `skip_within` is 10 s, and main's `min_red` is 6 s. Main's detector is on at 0 s only, left's from 1 s, and side's at 12 s only. A tram on main is reported from 6 s, to arrive at 18 s. Left gives way at 10 s, and the ring waits for main. At 12 s it gives that up for side. At 22 s left is skipped for the same tram, and it turns green at 32 s. With no tram it's green at 10 s. Should the first miss count under rule 6 of NOTES.md?
2. **A street is skipped for a tram that gains nothing.** Main's `min_red` is 60 s, and side's `skip_within` is 10 s. Main's detector is on at 0 s only and side's from 1 s, with the same tram. Side is skipped at 10 s, every light is red until 68 s, and side is green at 78 s. With no `skip_within`, side is green at 10 s, and the tram waits the same 50 s. A street is also skipped when the next group doesn't give way, and the tram stops for that one.
3. **Announcing a tram can make it wait longer.** Side's minimum and fallback are 20 s, and its detector is on except from 20 s to 24 s. A tram on main is reported from 15 s, to arrive at 45 s. Side ends at a gap for it at 21 s, main is green for nobody from 26 s to 31 s, and the tram waits 16 s. If it's first reported at the stop line, it waits 5 s.
4. **One long `min_red` stops everybody.** Left's is 120 s. Left's detector is on at 0 s and 12 s, side's at 1 s, and main's from 12 s. Every light is red from 18 s to 128 s, with a car waiting on main. With `north min_red 300` added to the sample, the mean wait of a car on east goes from 21 s to 949 s.
5. **One miswired button freezes the lamps.** A press on a phase with no crosswalk refused every tick for the ten minutes that I kept it on, and a walk signal stayed on throughout. An arrival time of `INT64_MAX`, which a caller might use for "unknown", aborts the program outside `junction_TRY`, as `INT64_MIN` does.
6. **A failure in a plan file can go untried, with no warning.** `south stuck 2000 2600`, added to the sample, replaces its spell from 600 s to 1500 s. With `south stuck 4000 5000`, which is after the run ends, the detector never sticks.
7. **The limit on waits is for a green, and not for each car.** With `north min_red 300`, a car on west-left waits 1329 s, and the bench prints a limit of 1125 s. With `west-left dead 60 3600` and no `silent_after` there, a car waits 3496 s. That one gets a warning.
8. **A conflict that isn't listed isn't caught.** With the sample's `conflict` lines left out and south moved to group 1, east and south are green together. A plan with no conflicts at all gets no warning.
9. **Trams that share an id lose their priority.** With a punctual tram every 30 s, all with id 0, one is reported as overdue at 290 s.
