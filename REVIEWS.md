# Reviews

## 2027-01-07, at fca7614
**Tried:** the built program against toy kilns on real sockets, with the ticket's config and program unless a case says otherwise. That covered repairs across kills, shutdowns and handovers, overlapping commands, slow and failing disks, saved firings that were old, cut short or behind a link, an unread log, slow and CRLF devices, odd configs, times of 9999 years, a program of 50,000 steps, and most of the gaps that README.md and NOTES.md name. Thirty random stories of 200 s each mixed commands, silent equipment and restarts. None of those broke the cap, fired a withdrawn kiln, lost a mark or panicked. Not tried: real power cuts, a clock that's set back, and going back to an older release.

### Bugs, worst first
**1. After a restart during a repair, the kiln's working sensor no longer protects it.**
- *Input:* `withdraw east`, switch its equipment off, and kill and start the supervisor. After 35 s, switch the sensor on, and let it read 20 C for 10 s. Then switch the heater on, at 30000 W.
- *Right answer:* each step ends once it has warmed the kiln by 5 degrees (rule 7). East was taken to be off while its sensor was silent, and NOTES.md says that a loss that's over before a cooling begins doesn't count against it. Without the restart, that's what happens, and east peaks at 49 C.
- *What it did:* it held 30000 W for the step's whole 30 s, with good readings throughout. East reached **214 C, with a maximum of 180.** The log had just the ordinary cooling lines.
- *The same, with a heater that obeys but whose answers are lost:* it should be sent 0 above the maximum, since rule 9 "still applies" to a withdrawn kiln. Without the restart it is, at 187 C. With it, the heater was only ever sent `HOLD`. After 50 s east was at **263 C and rising,** the log had nothing on it, and `status` had `east: out of service` and `total: 0 W`.

**2. If the saved firings can't be used and the log isn't being read, no kiln is cooled.**
- *Input:* north's heater is at 30000 W and 150 C, and firings.json is cut short. Start `run` with standard output and standard error on one pipe that's full, as with `2>&1` to a logger that has stalled.
- *Right answer:* north is cooled. Unusable firings "never keep a hot kiln from being cooled" (rule 10), and "the log never holds up a kiln". With a good start, or with only standard output on that pipe, north peaks at 166 C and is turned off.
- *What it did:* it sent the heater nothing for the 60 s until the pipe was read, and north reached **297 C.** A config that lacks an unfinished firing's kiln does the same, and there two SIGTERMs didn't end it.

**3. With the log unread, a handover leaves the kilns unwatched for 12 s, and can cost the firing.**
- *Input:* the same full pipe. North is soaking, with a `resume_within` of 10s. Run `handover`, and start the supervisor as soon as it has exited.
- *Right answer:* it exits promptly and the firing is resumed, as it is when the log is read. "The log never holds up a kiln", and lines that can't be written are meant to be lost.
- *What it did:* it printed `handed over`, and then took 12 s to exit, sending the heater nothing. The next start said `firing 1 failed: it was interrupted for too long`.

### For the owner to decide
README.md or NOTES.md names each of these gaps. Each was seen, and could hurt.
- **Reinstating a kiln whose equipment is still off can ruin another's load.** North and south soak at 250 C and 23000 W each (maximum 1300), with sensors that vary by 0.1 degree. East has been withdrawn and dark since before the start. About a second after `reinstate east` exited with 0, south went from 23001 W straight to 0, since north wanted a little more. It fell to 85 C in 40 s, still `running`, with no log line. Should `reinstate` be refused, or wait, until the heater answers?
- **A kiln whose heater dies in a firing can't be withdrawn,** though that's a likely reason for a repair. After a restart it takes 40000 W and a shutdown never ends, as in the ticket. The ticket's own east, already dark under the old saved firings, is refused too. Should an operator be able to vouch that a heater is isolated?
- **A withdrawn kiln can still take a share, and hold up a shutdown.** Its heater is tried at 3000 W during the repair and then isolated, and the supervisor is restarted. `withdraw east` exits with 0 and its line is `east: out of service`, but it counts at 40000 W, south's firing waits, and SIGTERM doesn't end the supervisor. Damaged firings also leave it waiting for a withdrawn kiln.
- **A withdrawn kiln's sensor can block every handover.** With the heater isolated, the sensor reads 1372, as an unplugged thermocouple may. `handover` is then refused, even once that sensor is switched off. If it still reads so, the refusal is back 5 s after a restart.
- **A withdrawn heater that's on and silent breaks the cap unseen:** 107869 W were drawn, while `status` had `67869 W of 70000 W`.
- **A sensor that sticks is believed.** Stuck at 104 in the soak at 100, it let the kiln fall to 30 C, and the firing was reported as **done.** Stuck in the ramp, it had the kiln at full power and 405 C. Giving two kilns one sensor, as `localhost` and `127.0.0.1`, did much the same.
- **A sensor that's lost in a steep ramp overheats the kiln.** Lost at 138 C and 24468 W, it had that power held for `lost_after` and then for the first step's time, and reached 248 C.
- **A handover is granted for a firing that's lagging out of band,** which the next start then fails.
- **A cancel that wasn't saved is undone.** It exited with 3, and after a kill the firing was resumed.
- **A loan is called in at once:** a kiln at 250 C went from 22756 W to its reserve of 5000 W in one command.
- **One wild reading** just after a start sent a quiet heater from 8000 W to 0. Another, from a dead sensor, started a waiting firing, which then failed.
