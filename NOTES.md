# Notes

## Open questions
- **Should a kiln that's in service, and was saved as off, be protected like one under repair?** It isn't. If its sensor is dark for `lost_after` from a start and its heater hasn't answered, that cooling goes by time alone, since such a heater counts as possibly on (rules 1 and 8).
- **Should a clean shutdown give up on a log file that has stalled?** It waits, with every heater off and the state folder freed, so that it can exit with 0 and lose no line. Another signal ends it with 1.

## Rules that must always hold
1. The kilns together never draw more than the cap. A heater that hasn't confirmed turning down counts as still drawing.
2. Underfired tiles are never reported as done. Soak time counts only while fresh readings show the kiln in band, and no firing is done unless a good reading came within 2 degrees of each of its peaks, or passed it.
3. A kiln that loses its sensor is cooled by its schedule, a step at a time, and is never turned up blind.
4. A firing that has started isn't starved of power by one that came later.
5. No load is fired twice, and no firing that was accepted is forgotten, even after a crash.
6. After a shutdown or a restart, every kiln that was hot is cooled by its schedule, unless rule 9 switches it off or its firing is resumed.
7. A cooling kiln with a working sensor isn't left on a step that has warmed it by more than 5 degrees.
8. No cooling step ends early for any other reason, except the cap and rule 9, and never once the sensor has been lost.
9. A kiln whose working sensor shows it above its maximum isn't left on because its heater is quiet. A sensor that was lost during this cooling doesn't count as working.
10. Saved firings that can't be used are never overwritten, and never keep a hot kiln from being cooled.
11. A firing is resumed only if it asked for that, was saved as running within `resume_within` of the start, and its kiln is measured in band.
12. No restart credits a firing with time or a step that readings didn't vouch for.
13. A kiln that's out of service is never fired.
14. No restart undoes a `withdraw` or `reinstate` that exited with 0, while the config has that kiln.
15. A kiln under repair is protected as well after a restart as before it.
16. The log never holds up a kiln or a command, wherever the output goes and however long a write takes.
17. With a good config and a state folder of its own, a start cools or resumes every hot kiln whose heater works.
18. A start has control of each heater within 5 s of its first answer, whatever the clock and the saved firings say, unless a later supervisor has taken it over.

## Other rules
- Queueing a firing means that its kiln is loaded and shut. So a kiln has at most one firing, and takes no other until its heater is off.
- Places are saved every 5 s, with every other save, and as soon as a firing is resumed. So a crash can cost a firing 5 s of its program, and 5 s of its `resume_within`.
- A place that's exactly `resume_within` old is still good. A running firing with no saved place fails as if it hadn't asked, and a place that its program doesn't have counts as damage.
- A resumed firing's time counts from the first reading that's asked for after it's resumed.
- A resuming firing counts as running for `queue`, `cancel` and `handover`. If the cap is broken, it's cut like a firing that's out of touch.
- A handover is called off by the first of its saves to fail, or after 10 s. Meanwhile firings go on and none starts, and it's still refused if a shutdown or a switch-off begins. Handovers that overlap share one outcome.
- A signal that comes once a handover has been granted is too late to stop it.
- The cap comes before gradual cooling. If heaters report more than the cap between them, as after a restart under a lower one, they're cut to it at once. Firings that can be steered give way first, and then the other kilns, last in the config first. A quiet heater comes after them all. No cooling kiln is cut if the schedules alone would meet the cap.
- A heater that hasn't answered since the start counts at its full rating for as long as that lasts, and a shutdown waits for it, unless its kiln is out of service and it was saved as off.
- Beside such a heater, a firing that was resumed keeps the power that it has, until another firing needs it (rule 4) or the heaters that have answered are over the cap (rule 1).
- Which heaters last confirmed 0 is saved whenever that changes, and only a shutdown waits for that save, for up to 5 s. Saved firings from before `withdraw` name none.
- A withdrawn kiln's equipment is still polled, and rule 9 still applies. No failed poll is logged, whatever its cause. One that still fails after `reinstate` is logged then, unless it was before `withdraw`.
- For `reinstate`, a heater has answered if it confirmed one of this run's commands, even with more power than it was told.
- `withdraw` and `reinstate` work during a shutdown. Asking for what's already so exits with 3, and marks the kiln's line, if this run hasn't been able to save that (rule 14).
- A dropped kiln's mark is forgotten by the first save under a config that lacks it.
- Saved firings with an unfinished one for a withdrawn kiln count as damaged. If they're damaged or can't be read, every kiln is cooled and waited for as if it were in service.
- A turn-down that goes unanswered is sent again for as long as the heater has answered in the last 5 s. After that a cooling heater is asked for its power first, since it may have been reset, unless it's being switched off.
- A switch-off goes by the latest good reading, for as long as that's fresh, so the heater may go quiet after it. One that has begun goes on even if the sensor is then lost.
- A quiet heater that last confirmed 0 is sent 0 too, if its kiln is too hot. It still counts as off, so a shutdown doesn't wait for it.
- While a heater is quiet, its cooling doesn't begin the next step. Warming can still end the present one, and the heater is turned down once it answers. If the step's time was up by then, that isn't logged as an early end.
- A heater that reports more than it was told counts at what it reports, and fails its firing after `lost_after`.
- A heater that's found on outside a firing is cooled by the schedule.
- With no reading for 5 s, a firing's power is held. Once the sensor is lost, its coming back doesn't revive the firing.
- A reading more than 50 degrees from the last good one counts as a failed poll, until the sensor has been lost. The next reading is then believed, so it can start a waiting firing.
- A reading is dated by when it was asked for. So one that was asked for before the heater confirmed a cooling step isn't that step's starting temperature.
- A sensor that has given no good reading since the start is lost `lost_after` from the start. A loss that's over before a cooling begins doesn't count against that cooling.
- A withdrawn kiln that was saved as off begins no cooling until its heater reports power. That holds too if it's only withdrawn after the restart. Any other kiln's cooling begins at the start.
- A firing's first ramp starts from the measured temperature, and a later one from the previous step's. That's what decides whether a ramp rises.
- The wait for a peak that's then reached doesn't count toward a stall of the next step.
- A loan is called in at once, and not by the schedule. A borrower that ends before it's told to repay keeps the loan, and is cooled from there.
- A firing that's done is cooled by the schedule too. It's reported as done when its last step ends, while the kiln is still hot.
- A waiting firing is passed over while its kiln's sensor or heater is down, or the kiln is on or above its `max_celsius`, and keeps its place. One that only lacks power is never overtaken.
- A program is refused if it goes above its kiln's `max_celsius`, or reserves more than the kiln's rating or the cap. A waiting one fails at a restart if that has become so.
- No firing starts while saving fails, even if only a place failed to save, but those that are running go on. If a start is itself the first save to fail, that firing is shown as running and keeps its reserve, but its heat and its program wait until saving works. A crash before a firing's end is saved has it reported as failed, unless it's resumed.
- A restart has to open the state folder and read the firings before it drives a heater, but it waits at most 10 s for that read and 2 s for its first save. Opening the folder and making the control socket have no time limit.
- A start that can't listen touches no heater if a supervisor answers on that socket within 2 s, as when the lock was removed. The folder is then another's.
- A start that only cools gives withdrawn kilns' heaters 2 s to answer, before it takes them to be off.
- A run's number is above the saved one, and no lower than the clock's milliseconds. A heater that has never obeyed this run, and names a later command, is at once sent the run after that one, which is then saved. That happens at most once for each heater, so a later supervisor can take it over.
- If the run that such a heater names is dated between this one's and the present, it may be a later supervisor's. The heater is then left to it until it has sent nothing for 2 s.
- A firing that a restart reads and leaves unchanged counts as on the disk, so `status` doesn't mark it, and it can be resumed and heated, even while saving fails. But if the crash came during the save of its start, it's marked, and its heat and its program wait for a save (rule 5).
- Only each kiln's latest firing is saved. Earlier ones are in the log alone.
- Lines wait in order behind a write that's slow. Beyond 10,000 the oldest are dropped, and lines that can't be written are lost.
- A shutdown that has left everything off and saved gives a slow reader of the log 5 s. It waits out a write to a file, unless there's another signal, but frees the state folder first. Any other exit waits for the output for 1 s, or about 3 s if a write has begun.
