# Notes

## Open questions
- **Is the plan's list of conflicts complete?** The library has no map of the junction, so it takes the list on trust. Two movements that the engineer forgot to list may be green together.
- **Is the crossing time counted from the end of the walk signal?** We take it that it is, since someone may step off at the signal's last moment, and that the yellow and the red clearance aren't part of it.
- **Is "never waiting forever" enough for a side street?** We take it that it isn't: its wait has a limit that's known from the plan, and trams can't keep it to its minimum green cycle after cycle.

## Rules that must always hold
1. Movements that conflict never go together, and neither starts until the other has cleared. A plan that would allow it is refused, with an explanation.
2. If I start across on a walk signal, I get the full crossing time, whatever the trams want.
3. Every green lasts its minimum, and is followed by a full yellow and a full red clearance.
4. A green is held for a tram only if that tram can reach it before the hold runs out.
5. Once I've been detected or have pressed the button, I'm not forgotten, and I get my turn within a time that's known from the plan, whatever the trams and the detectors do.
6. Trams never cut a street's green short twice in a row.
