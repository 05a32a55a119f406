# Reviews

## 2027-01-07, at fca7614
**Tried:** the built program against toy kilns on real sockets, with the ticket's config and program unless a case says otherwise. That covered repairs across kills, shutdowns and handovers, overlapping commands, slow and failing disks, saved firings that were old, cut short or behind a link, an unread log, slow and CRLF devices, odd configs, times of 9999 years, a program of 50,000 steps, and most of the gaps that README.md and NOTES.md name. Thirty random stories of 200 s each mixed commands, silent equipment and restarts. None of those broke the cap, fired a withdrawn kiln, lost a mark or panicked. Not tried: real power cuts, a clock that's set back, and going back to an older release.

### Bugs, worst first
**1. After a restart during a repair, the kiln's working sensor no longer protects it.**
- *Input:* `withdraw east`, switch its equipment off, and kill and start the supervisor. After 35 s, switch the sensor on, and let it read 20 C for 10 s. Then switch the heater on, at 30000 W.
- *Right answer:* each step ends once it has warmed the kiln by 5 degrees (rule 7). East was taken to be off while its sensor was silent, and NOTES.md says that a loss that's over before a cooling begins doesn't count against it. Without the restart, that's what happens, and east peaks at 49 C.
- *What it did:* it held 30000 W for the step's whole 30 s, with good readings throughout. East reached **214 C, with a maximum of 180.** The log had just the ordinary cooling lines.
- *The same, with a heater that obeys but whose answers are lost:* it should be sent 0 above the maximum, since rule 9 "still applies" to a withdrawn kiln. Without the restart it is, at 187 C. With it, the heater was only ever sent `HOLD`. After 50 s east was at **263 C and rising,** the log had nothing on it, and `status` had `east: out of service` and `total: 0 W`.

**2. If the saved firings can't be used and the log isn't being read, no kiln is cooled.**
- *Input:* north's heater is at 30000 W and 150 C, and firings.json is cut short. Start `run` with standard output and standard error on one pipe that's full, as with `2>&1` to a logger that has stalled.
- *Right answer:* north is cooled. Unusable firings "never keep a hot kiln from being cooled" (rule 10), and "the log never holds up a kiln". With a good start, or with only standard output on that pipe, north peaks at 166 C and is turned off.
- *What it did:* it sent the heater nothing for the 60 s until the pipe was read, and north reached **297 C.** A config that lacks an unfinished firing's kiln does the same, and there two SIGTERMs didn't end it.

**3. With the log unread, a handover leaves the kilns unwatched for 12 s, and can cost the firing.**
- *Input:* the same full pipe. North is soaking, with a `resume_within` of 10s. Run `handover`, and start the supervisor as soon as it has exited.
- *Right answer:* it exits promptly and the firing is resumed, as it is when the log is read. "The log never holds up a kiln", and lines that can't be written are meant to be lost.
- *What it did:* it printed `handed over`, and then took 12 s to exit, sending the heater nothing. The next start said `firing 1 failed: it was interrupted for too long`.

### For the owner to decide
README.md or NOTES.md names each of these gaps. Each was seen, and could hurt.
- **Reinstating a kiln whose equipment is still off can ruin another's load.** North and south soak at 250 C and 23000 W each (maximum 1300), with sensors that vary by 0.1 degree. East has been withdrawn and dark since before the start. About a second after `reinstate east` exited with 0, south went from 23001 W straight to 0, since north wanted a little more. It fell to 85 C in 40 s, still `running`, with no log line. Should `reinstate` be refused, or wait, until the heater answers?
- **A kiln whose heater dies in a firing can't be withdrawn,** though that's a likely reason for a repair. After a restart it takes 40000 W and a shutdown never ends, as in the ticket. The ticket's own east, already dark under the old saved firings, is refused too. Should an operator be able to vouch that a heater is isolated?
- **A withdrawn kiln can still take a share, and hold up a shutdown.** Its heater is tried at 3000 W during the repair and then isolated, and the supervisor is restarted. `withdraw east` exits with 0 and its line is `east: out of service`, but it counts at 40000 W, south's firing waits, and SIGTERM doesn't end the supervisor. Damaged firings also leave it waiting for a withdrawn kiln.
- **A withdrawn kiln's sensor can block every handover.** With the heater isolated, the sensor reads 1372, as an unplugged thermocouple may. `handover` is then refused, even once that sensor is switched off. If it still reads so, the refusal is back 5 s after a restart.
- **A withdrawn heater that's on and silent breaks the cap unseen:** 107869 W were drawn, while `status` had `67869 W of 70000 W`.
- **A sensor that sticks is believed.** Stuck at 104 in the soak at 100, it let the kiln fall to 30 C, and the firing was reported as **done.** Stuck in the ramp, it had the kiln at full power and 405 C. Giving two kilns one sensor, as `localhost` and `127.0.0.1`, did much the same.
- **A sensor that's lost in a steep ramp overheats the kiln.** Lost at 138 C and 24468 W, it had that power held for `lost_after` and then for the first step's time, and reached 248 C.
- **A handover is granted for a firing that's lagging out of band,** which the next start then fails.
- **A cancel that wasn't saved is undone.** It exited with 3, and after a kill the firing was resumed.
- **A loan is called in at once:** a kiln at 250 C went from 22756 W to its reserve of 5000 W in one command.
- **One wild reading** just after a start sent a quiet heater from 8000 W to 0. Another, from a dead sensor, started a waiting firing, which then failed.

## 2027-01-07, a second review, at 7ab0cb0
The code hasn't changed since the review above, so its bugs still stand, and aren't repeated here.

**Tried:** the built program against toy kilns on real sockets, with the ticket's config, where that review didn't look. Disk faults were injected with strace. The clock wasn't really set back: an hour was added to the saved `run`, as a start with a fast clock would have saved it. Nothing went wrong with the log on a stopped terminal, a full socket, a closed pipe or a full disk, or with 1,500 idle clients, garbage requests, a deleted lock, misspelled or repeated keys, odd times, control characters from a sensor, or heaters that go in stages of 4000 W. Slow kilns were run with the default tuning for up to nine minutes. Not tried: real power cuts, a slow name lookup, a firing of hours, and going back to an older release.

### Bugs, worst first
In each input, north is on a ramp to 150 at 14400 an hour, with a maximum of 180.

**1. If the log goes to a file whose disk stalls, every kiln goes unwatched.**
- *Input:* `run … >> log`. With north at 132 C and 23244 W, the next write to that file takes 60 s. Queue a firing for south, so that there's a line to log.
- *Right answer:* north's firing goes on, since "the log never holds up a kiln". When it's a save that stalls for those 60 s, the heater still gets a command each second, and north peaks at 157 C.
- *What it did:* it sent north's heater nothing for 60 s, and `queue` got no answer. North reached **247 C.** The log then said `firing 1 failed: the sensor was lost`, of a sensor that had nothing wrong with it, and north was cooled by time alone.

**2. A restart that can't make its control socket cools no kiln.**
- *Input:* kill the supervisor with north at 130 C and 22936 W. Start it again, with the socket's `bind` failing for lack of disk space. The folder opens, and the saved firings are good.
- *Right answer:* north is resumed or cooled (rule 6). README.md says that a restart cools the kilns on a full disk, and leaves the heaters alone only for a bad config, or a folder that can't be opened or is another's. When it's the saves that find the disk full, north is cooled, and peaks at 140 C.
- *What it did:* it printed `can't listen: the system refused it`, exited with 2, and left the heater on. After 40 s north was at **218 C and rising.** A plain file named control.sock also makes it exit so, with no fault injected.

**3. A `handover` that has exited with 3 can still stop the supervisor afterward.**
- *Input:* suspend the supervisor with SIGSTOP, and run `handover`. After 30 s that exits with 3 and `no answer from the supervisor`. Then let the supervisor go on.
- *Right answer:* the supervisor keeps running. README.md says that a handover which is too slow "exits with 3 and is called off, and the supervisor goes on", so an operator has no reason to start another. After the same pause with no `handover`, north is cooled and turned off.
- *What it did:* it failed north's firing, logged `cooling at 20613 W` and `handed over`, and exited with 4. A minute later north was at **221 C, with its heater still on.** A service manager that restarts it on 4 would hide this.

**4. Once the clock has been set back, a restart can lose control of every heater.**
- *Input:* one run starts with the clock an hour fast. It's killed with north at 122 C and 22324 W, the clock is put right, and firings.json is removed. Start it again.
- *Right answer:* north is cooled (rule 6). It is if just the file is missing, or if the clock was set back and the file is damaged.
- *What it did:* every heater answered each command, but ignored it as an earlier run's. The log blamed the heaters, and said that north was being switched off. After 60 s north was at **227 C, with its power unchanged.**
- *Two other ways in, with the same clock:* removing a damaged firings.json, once the supervisor has cooled the kilns and exited, leaves the next run unable to queue a firing or to finish a shutdown. And with the file kept, a run of 60 s that couldn't save had the next run ignored for 57 s, which failed a resuming firing with `the heater stopped answering or obeying`.

### For the owner to decide
Each was seen, and could hurt, but README.md or NOTES.md allows it or doesn't rule it out.
- **One missed poll of an idle heater, just after a handover, can cut a resumed firing to 0 W.** North and south soak, with sensors that vary by 0.1 degree. East is idle and was saved as off, and its heater misses only its first poll. In three handovers of four, south went from 23000 W to 0 for 2 or 3 s. With the default tuning, a slow kiln at 1000 C then fell to 985, and was still out of its band of 5 eight minutes later. The log had nothing on south's dip. The ticket keeps the rule on giving up power, but did it mean to cover a heater that's 3 s late?
- **A kiln that's still cooling can be dropped from the config without a word.** After `cancel north`, `handover`, and a start without north, it stayed at 22977 W and reached 222 C. With two other firings, 92977 W were drawn under the cap of 70000 W. README.md does say to list every heater, but the saved firings showed that north wasn't off, and an unfinished firing would have been caught.
- **A second `run` with another state folder takes the heaters from the first for good.** `--state data` from the wrong directory would do it. Even after the second had exited with 0, the first's next firing failed. When the second was stopped at once by two signals, in north's ramp, north reached 217 C while the first sent it 0 in vain.
