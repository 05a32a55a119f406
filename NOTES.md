# Notes

## Open questions
- **What do the real sensors and heaters speak?** SPEC.md doesn't say, so README.md defines a line protocol over TCP. The power cap depends on heaters ignoring a command that's older than one they've already seen.
- **Who loads a kiln?** Queueing a firing is taken to mean "this kiln is loaded and shut". So a kiln has at most one firing, and takes no other until its heater is off. Firings queue for power, and not for a kiln.
- **Should an interrupted firing resume?** Here it never does, since nobody knows what the kiln did meanwhile. It's cooled, and reported as failed.

## Rules that must always hold
1. The kilns together never draw more than the cap. A heater that hasn't confirmed turning down counts as still drawing.
2. Underfired tiles are never reported as done. Soak time counts only while fresh readings show the kiln in band.
3. A kiln that loses its sensor is cooled by its schedule, a step at a time, and is never turned up blind.
4. A firing that has started isn't starved of power by one that came later.
5. No load is fired twice, and no firing that was accepted is forgotten, even after a crash.
6. After a shutdown or a restart, every kiln that was hot is cooled by its schedule.
