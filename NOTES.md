# Notes

## Rules that must always hold
1. Movements that conflict never go together, and neither starts until the other has cleared. A plan that would allow it is refused, with an explanation.
2. If I start across on a walk signal, I get the full crossing time, whatever the trams want.
3. Every green lasts its minimum, and is followed by a full yellow and a full red clearance.
4. A green is held for a tram only if that tram can reach it before the hold runs out, and is never kept on for it in any other way. A tram that can reach it, and isn't overdue, gets its hold, and keeps it unless it falls behind.
5. Once I've been detected or have pressed the button, I'm not forgotten, and I get my turn within a time that's known from the plan, whatever the trams and the detectors do. That holds even if I'm skipped, or a ring waits for a `min_red`.
6. Trams never take two turns in a row from a street by cutting it or passing it over, reported or not. A green that has lasted its maximum is a full turn.
7. A street is cut or skipped only for a tram that, if it keeps to its time, gets through on its phase's next green.
8. A negative arrival time gives exactly the signals that 0 would.
9. After a yellow, drivers see red for at least their phase's `min_red`, whatever the trams want.
10. A `min_red` that has already passed never delays a green.
11. Every detector failure in a plan file is tried, or I'm told why not.
12. "No more traffic" is true at the tick when its yellow starts.

## Other rules
### Ticks
- Every signal starts red, with no start-up flash, and the first call is served at once. If several come at that tick, they can be skipped like any others.
- A tick may repeat the last one's time. Each interval counts from the tick that first showed it.
- A mistake in the wiring or the clock refuses the whole tick, so that the caller notices it. The lamps stay as they were for as long as the caller goes on making it.

### Greens and walks
- The maximum green counts from when somebody starts to wait for it to end.
- A vehicle that was detected within the passage time before a yellow calls the phase back, since the yellow may have stopped it.
- The crossing time counts from the end of the walk signal, since someone may step off at its last moment. The yellow and the red clearance aren't part of it, and a walk and its crossing time may outlast the maximum green.
- A press during a green gets a walk in that green only if nobody else is waiting. Otherwise it waits for the next one.
- A call in the running group waits for the next visit if the rings have already set off for the barrier. So does one that its ring would have to go back for while another group is called, even if that group was skipped, or the ring was already waiting for the phase's `min_red`.

### Holds
- A tram has to arrive strictly before the hold runs out. The hold is dropped as soon as no tram can, and what's left of the extension is kept for a later tram in the same green.
- At the barrier, a ring that's ready stays green until the other is too, even if the other is held. That wait isn't a hold, and uses none of its extension. So the two rings' holds can follow one another, and the next group then waits for both.
- Once a hold has put off the end of a green, or of the green beside it, traffic that comes later doesn't renew it. It ends as soon as the trams and the barrier allow, with the reason that it first had. But if that was a gap, and its detector is on or was within the passage time, it says "the hold for a tram is over".

### Cuts and skips
- A tram's call is like any other, so a green may end for it at a gap or at its maximum while its cut is put off. The tram's own green can then come and go before it arrives.
- A skip is only decided at the tick when a phase of its ring turns green, or the rings would enter a group. It stands even if the tram then falls behind or vanishes. The skipped phase is still waiting, so greens end for it.
- The phases of a skipped group may each give way to a different tram. Only those that are called count as skipped.
- A tram may still have to stop after a street was cut or skipped for it. A skip counts nothing for a phase or a group in between that doesn't give way, and a cut or a skip at the barrier counts nothing for a `min_red`.

### Failed detectors and overdue trams
- A car or a person that keeps a detector or a button on for `stuck_after`, by waiting at a red, makes it count as stuck. A failed detector is trusted again as soon as its reading changes.
- A dead detector is only noticed on a phase that has a `silent_after`, and a dead button or tram detector never is. Whoever isn't detected has no limit on their wait, unless their phase is on recall, which gives a green but no walk.
- A tram is overdue while the arrival time that it gives is `stuck_after` or more behind the one that its id first gave, even if it's still far off or is only waiting at a red. That's forgotten once a tick leaves the id out. Two trams with the same id, on any phases, aren't refused, and share one lateness.

### The bench
- A tick is 0.1 s, arrivals are random, a queue moves one car every 2 s and leaves the detector off for a tick behind each, nobody enters on a yellow, and trams have their own track and are seen 40 s ahead.
- Those still waiting at the end count in the waits, and a tram among them has stopped, even if it only came at the last tick.
- In the `Priority` table, a cut counts when its yellow starts, and a green that only stays on beside a held one isn't held.
- In a plan file, a negative time, or a phase's name that begins with `walk:`, is rejected at its line. Times are rounded to a microsecond. A setting that's given twice keeps its last value, except that each `stuck` or `dead` adds a spell.
- A spell that ends before it starts is rejected. One that ends as it starts is empty, so it clashes with nothing and gets no warning.
- Warnings come once the plan is accepted, and the bench then runs as usual. Those about phases are in the plan's order, and those about spells follow, by phase and then by start.
