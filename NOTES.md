# Notes

## Rules that must always hold
1. The kilns together never draw more than the cap. A heater that hasn't confirmed turning down counts as still drawing.
2. Underfired tiles are never reported as done. Soak time counts only while fresh readings show the kiln in band, and no firing is done unless a good reading came within 2 degrees of each of its peaks, or passed it. No restart credits a firing with time or a step that readings didn't vouch for.
3. A kiln that loses its sensor is cooled by its schedule, a step at a time, and is never turned up blind.
4. A firing that has started isn't starved of power by one that came later.
5. No load is fired twice, and no firing that was accepted is forgotten, even after a crash. Saved firings that can't be used are never overwritten.
6. Every shutdown, and every start that has a good config and a state folder of its own, cools each hot kiln whose heater works by its schedule, unless rule 8 switches it off or its firing is resumed. That holds even if the saved firings can't be used.
7. A cooling kiln with a working sensor isn't left on a step that has warmed it by more than 5 degrees. No step ends early for any other reason, except the cap and rule 8, and never once the sensor has been lost.
8. A kiln whose working sensor shows it above its maximum isn't left on because its heater is quiet. A sensor that was lost during this cooling doesn't count as working.
9. A firing is resumed only if it asked for that, was saved as running within `resume_within` of the start, and its kiln is measured in band.
10. A kiln that's out of service is never fired, and is protected as well after a restart as before it.
11. No restart undoes a `withdraw` or `reinstate` that exited with 0, while the config has that kiln.
12. The log never holds up a kiln or a command, wherever the output goes and however long a write takes.
13. A start has control of each heater within 5 s of its first answer, whatever the clock and the saved firings say, unless a later supervisor has taken it over.

## Other rules
Firings
- A waiting firing is passed over while its kiln's sensor or heater is down, or the kiln is on, above its `max_celsius` or being switched off, and keeps its place. One that only lacks power is never overtaken.
- A waiting firing fails at a restart if the new config would refuse its program.
- A firing's first ramp starts from the measured temperature, and a later one from the previous step's. That's what decides whether a ramp rises.
- The wait for a peak that's then reached doesn't count toward a stall of the next step.

Sensors and heaters
- A reading is dated by when it was asked for. So one that was asked for before the heater confirmed a cooling step isn't that step's starting temperature.
- With no reading for 5 s, a firing's power is held. Once the sensor is lost, its coming back doesn't revive the firing.
- A sensor that has given no good reading since the start is lost `lost_after` from the start. A loss that's over before a cooling begins doesn't count against that cooling.
- A heater that reports more than it was told counts at what it reports, and fails its firing after `lost_after`. For `reinstate`, that still counts as an answer.

The cap
- The cap comes before gradual cooling. If heaters report more than the cap between them, as after a restart under a lower one, they're cut to it at once. Firings that can be steered give way first, and then the other kilns, last in the config first. A resuming firing is cut like those others, and a quiet heater comes after them all. No cooling kiln is cut if the schedules alone would meet the cap.
- A borrower that ends before it's told to repay keeps the loan, and is cooled from there.

Cooling
- A heater that's found on outside a firing is cooled by the schedule.
- A turn-down that goes unanswered is sent again for as long as the heater has obeyed in the last 5 s. After that a cooling heater is asked for its power first, since it may have been reset, unless it's being switched off.
- While a heater is quiet, its cooling doesn't begin the next step. Warming can still end the present one, and the heater is turned down once it answers. If the step's time was up by then, that isn't logged as an early end.
- A switch-off goes by the latest good reading, for as long as that's fresh, so the heater may go quiet after it. One that has begun goes on even if the sensor is then lost.
- A quiet heater that last confirmed 0 is sent 0 too, if its kiln is too hot. It still counts as off, so a shutdown doesn't wait for it.

Saving
- Only each kiln's latest firing is saved. Earlier ones are in the log alone.
- Places are saved with every other save too, and as soon as a firing is resumed. A crash can cost a firing 5 s of its program, and 5 s of its `resume_within`.
- Which heaters last confirmed 0 is saved whenever that changes, and so is a run number that had to be raised. Only a shutdown waits for that save, for up to 5 s.
- No firing starts while saving fails, even if only a place failed to save, but those that are running go on. If a start is itself the first save to fail, that firing is shown as running and keeps its reserve, but its heat and its program wait until saving works. A crash before a firing's end is saved has it reported as failed, unless it's resumed.
- A firing that a restart reads and leaves unchanged counts as on the disk, so `status` doesn't mark it, and it can be resumed and heated, even while saving fails. But if the crash came during the save of its start, it's marked, and its heat and its program wait for a save (rule 5).
- Saved firings count as damaged if they have a place that its program doesn't, or an unfinished firing for a withdrawn kiln. If they're damaged or can't be read, every kiln is cooled and waited for as if it were in service.

Starting
- A start has to open the state folder and read the firings before it drives a heater, and it waits at most 2 s for its first save. Opening the folder and making the control socket have no time limit.
- A start that can't listen touches no heater if a supervisor answers on that socket within 2 s, as when the lock was removed. The folder is then another's.
- A start that only cools gives withdrawn kilns' heaters 2 s to answer, before it takes them to be off.
- A run's number is above the saved one, and no lower than the clock's milliseconds. A heater that has never obeyed this run, and names a later command, is at once sent the run after that one. But if that command's run is dated between this one's and the present, it may be a later supervisor's, and the heater is left to it until it has sent nothing for 2 s.

Resuming and handing over
- A place that's exactly `resume_within` old is still good. A running firing with no saved place fails as if it hadn't asked.
- A resumed firing's time counts from the first reading that's asked for after it's resumed.
- A resuming firing counts as running for `queue`, `cancel` and `handover`.
- Beside a heater that has never answered, a resumed firing gives way to the cap only if the heaters that have answered are over it.
- While a handover is saving, firings go on and none starts, and it's still refused if a shutdown or a switch-off begins. Handovers that overlap share one outcome. A signal that comes once one has been granted is too late to stop it.

Repairs
- `withdraw` and `reinstate` work during a shutdown. Asking for what's already so exits with 3, and marks the kiln's line, if this run hasn't been able to save that (rule 11). If two overlap, both may say that they worked, and the later one stands.
- No failed poll of a withdrawn kiln's equipment is logged, whatever its cause. One that still fails after `reinstate` is logged then, unless it was before `withdraw`.
- A withdrawn kiln that was saved as off begins no cooling until its heater reports power, even if it's only withdrawn after the restart. Any other kiln that isn't resuming begins one at the start, which lasts until its heater confirms 0.
- A dropped kiln's mark is forgotten by the first save under a config that lacks it.

The log
- Lines wait in order behind a write that's slow. Beyond 10,000 the oldest are dropped, and lines that can't be written are lost.
- A shutdown that has left everything off and saved gives a slow reader of the log 5 s. Any other exit waits for the output for 1 s, or about 3 s if a write has begun.
