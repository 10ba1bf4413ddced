# Notes

## Rules that must always hold
1. Movements that conflict never go together, and neither starts until the other has cleared. A plan that would allow it is refused, with an explanation.
2. If I start across on a walk signal, I get the full crossing time, whatever the trams want.
3. Every green lasts its minimum, and is followed by a full yellow and a full red clearance.
4. A green is held for a tram only if that tram can reach it before the hold runs out, and is never kept on for it in any other way. A tram that can reach it, and isn't overdue, gets its hold, and keeps it unless it falls behind.
5. Once I've been detected or have pressed the button, I'm not forgotten, and I get my turn within a time that's known from the plan, whatever the trams and the detectors do. That holds even if I'm skipped, or a ring waits for a `min_red`.
6. Trams never take two turns in a row from a street by cutting it or passing it over, reported or not. A green that has lasted its maximum is a full turn.
7. A street is cut or skipped only for a tram that, if it keeps to its time, gets through on its phase's next green.
8. A negative arrival time gives exactly the signals that 0 would.
9. After a yellow, drivers see red for at least their phase's `min_red`, whatever the trams want.
10. A `min_red` that has already passed never delays a green.
11. Every detector failure in a plan file is tried, or I'm told why not.
12. "No more traffic" is true at the tick when its yellow starts.

## Other rules
- The plan's list of conflicts is taken on trust, since the library has no map of the junction. Two movements that the engineer forgot to list may be green together.
- The crossing time counts from the end of the walk signal, since someone may step off at its last moment. The yellow and the red clearance aren't part of it.
- Only a hold keeps a green from another tram's cut.
- A tram's call is like any other, so a green may end for it at a gap or at its maximum while its cut is put off. The tram's own green can then come and go before it arrives.
- A skip is only decided at the tick when a phase of its ring turns green, or the rings would enter a group. It stands even if the tram then falls behind or vanishes.
- A skip counts nothing for what runs in between. So a phase or a group may be skipped although the next one doesn't give way, and the tram still has to stop.
- The phases of a skipped group may each give way to a different tram. Only those that are called count as skipped.
- A skipped phase is still waiting, so greens end for it, and a skipped group keeps the rings from going back in theirs.
- Cuts, and skips at the barrier, count nothing for a `min_red`. So a street may be cut, or a group skipped, for a tram whose own phase then has to stay red.
- A phase that gives way to a tram waits for the `min_red` of the phase that's picked in its place, if that one lies ahead. That isn't a lost turn, unless it's skipped in the end.
- A ring that's waiting for a `min_red` to go back to a phase gives that up if another group is called. The phase then waits for the next visit.
- Every signal starts red, and the first call is served at once. There's no start-up flash. If several come at that tick, they can be skipped like any others.
- With nobody else waiting, a green rests where it is. The maximum green counts from when somebody starts to wait for it to end.
- A walk and its crossing time may outlast the maximum green.
- A press during a green gets a walk in that green only if nobody else is waiting. Otherwise it waits for the next one.
- A vehicle that was detected within the passage time before a yellow calls the phase back, since the yellow may have stopped it.
- At the barrier, a ring that's ready stays green until the other is too. So the green beside a held one lasts longer as well, and time spent waiting there isn't taken from a tram's extension.
- Only time that a green is held uses its extension. A hold starts when the green would otherwise end, so not while the other ring is held, and what's left is kept for a later tram in the same green. So the two rings' holds can follow one another, and the next group then waits for both.
- A ring goes back to an earlier phase of its group only if no other group is waiting. Once the rings have set off for the barrier, a new call in the old group waits for its next visit.
- A tram has to arrive strictly before the hold runs out. The hold is dropped as soon as no tram can.
- Once a hold has put off the end of a green, traffic that comes later doesn't renew it. It ends as soon as the trams and the barrier allow, with the reason that it first had. But if that was a gap, and its detector is on or was within the passage time, it says "the hold for a tram is over". So does a green that stayed on beside the held one.
- A tram is overdue while the arrival time that it gives is `stuck_after` or more behind the one that it first gave, even if it's still far off or is only waiting at a red. That's forgotten once a tick leaves its id out.
- Trams are told apart by their ids alone, across all phases. Two with the same id aren't refused, and share one lateness.
- A car or a person that keeps a detector or a button on for `stuck_after`, by waiting at a red, makes it count as stuck.
- A failed detector is trusted again as soon as its reading changes.
- A dead detector is only noticed on a phase that has a `silent_after`, and a dead button or tram detector never is. Whoever isn't detected has no limit on their wait, unless their phase is on recall, which gives a green but no walk.
- A phase may have neither recall nor a `silent_after`, since a street may really be unused for hours. Once the plan is accepted, the bench warns of each such phase on standard error, in the plan's order, and then runs as usual.
- A mistake in the wiring or the clock refuses the whole tick, so that the caller notices it. The lamps stay as they were for as long as the caller goes on making it.
- A tick may repeat the last one's time. Each interval counts from the tick that first showed it.
- On the bench, a tick is 0.1 s, arrivals are random, a queue moves one car every 2 s and leaves the detector off for a tick behind each, nobody enters on a yellow, and trams have their own track and are seen 40 s ahead. Those still waiting at the end count in the waits.
- In the bench's `Priority` table, a tram that's still waiting at the end has stopped, even if it only came at the last tick, a cut counts when its yellow starts, and a green that only stays on beside a held one isn't held.
- In a plan file, a negative `skip_within` or `min_red` is rejected at its line, like any other negative time.
- In a plan file, a phase's name can't begin with `walk:`. Times are rounded to a microsecond. A setting that's given twice keeps its last value, except that each `stuck` or `dead` adds a spell.
- A spell that ends before it starts is rejected. One that ends as it starts is empty, so it clashes with nothing and gets no warning. Warnings about spells come once the plan is accepted, by phase and then by start.
