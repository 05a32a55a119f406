# kilns
`kilns` runs a tile factory's kilns when the electrical supply can't run them all at full power. You load a kiln and queue a firing program for it. A supervisor, which runs all the time, starts the firing when there's power for it, steers the heater through the program, and then cools the kiln. It keeps the kilns together under one power cap, times each soak by the measured temperature, and steps a kiln's power down gradually if its sensor fails.

Before you use it on real kilns, read [Limits](#limits) and [How sure it is](#how-sure-it-is).

## Firing a load
This example fires one load in a toy kiln, and takes about two minutes. Run it from the project's folder. Your times, temperatures and powers will differ a little.

First build the program, and switch on the three toy kilns. They stop by themselves after half an hour.

    stet build
    python3 demo/fake_kilns.py demo/factory.json &

Then check the config that describes them.

    $ tmp/main check --config demo/factory.json
    3 kilns, rated 120000 W in all, under a cap of 70000 W

Start the supervisor, and leave it running. It saves its firings in the state folder, here `data`, and the other commands find it by that folder. It prints a log, with the time at the start of each line.

    $ tmp/main run --config demo/factory.json --state data
    … supervisor: started, with a cap of 70000 W
    … north: heater off
    … south: heater off
    … east: heater off

In another terminal, queue a firing. **Do that only once the kiln is loaded and shut,** since the firing starts as soon as there's power. The program in demo/tiles.json ramps up to 200 degrees, soaks there for 20 s, and ramps down to 160.

    $ tmp/main queue north --program demo/tiles.json --state data
    firing 1 is queued for north

After about a minute, `status` shows north in its soak.

    $ tmp/main status --state data
    north: 201.2 C, 15677 W, step 2 of 3, aiming at 200.0 C, 7s in band; firing 1 running
    south: 20.0 C, 0 W, off
    east: 20.0 C, 0 W, off
    total: 15677 W of 70000 W

The firing is done when its last step ends. The kiln is still hot then, so the supervisor cools it by the config's schedule. The log tells the whole story.

    … north: firing 1 waiting
    … north: firing 1 running
    … north: finished step 1 of 3
    … north: finished step 2 of 3
    … north: finished step 3 of 3
    … north: firing 1 done
    … north: cooling at 7850 W
    … north: cooling at 4000 W
    … north: heater off

A kiln has one firing at a time, and can take its next once `status` shows it as `off`. That means that its heater is off, and not that it's cold.

    $ tmp/main status --state data
    north: 91.6 C, 0 W, off; firing 1 done
    south: 20.0 C, 0 W, off
    east: 20.0 C, 0 W, off
    total: 0 W of 70000 W

The examples further down go on from here. When you've finished, press Ctrl-C in the supervisor's terminal. The demo has power for two firings, so if you queue all three kilns, one waits its turn. To give a firing up, use `tmp/main cancel north --state data`, which also cools the kiln.

### If a command fails
A command exits with 1 if it's refused, with 2 for a bad option or file, and with 3 if the supervisor didn't answer or couldn't save the change. After a 3, `status` shows whether the change was made.

A kiln's line in `status` ends with ` (not saved)` whenever its firing, as shown, or a `withdraw` or `reinstate` of it isn't known to be on the disk. A restart can undo such a change, so don't open a kiln on an unsaved cancel.

## The config
The config is a JSON file like demo/factory.json. Times are text, such as `"90s"` or `"1h30m"`. List every heater that's on the supply. A heater counts at its full rating from each start until it answers, and a shutdown waits for it, unless its kiln is under repair and was saved as off.

| Field | Meaning |
|-|-|
| `cap_watts` | The most that all the kilns may draw together |
| `lost_after` | How long a sensor or a heater may be quiet before its firing fails. 30s by default |
| `stall_after` | How long a firing may stay out of band before it fails. 30m by default |
| a kiln's `rated_watts`, `max_celsius` | Its ratings. A reading above `max_celsius` fails the firing |
| a kiln's `sensor`, `heater` | Each one's HOST:PORT. Two kilns can't share one, but two names for the same host aren't noticed |
| a kiln's `cooling` | Steps of falling `watts`, each with a time to `hold`. After the last, the heater is off |
| a kiln's `tuning` | Optional: `proportional_band` (30 degrees), `integral_time` (10m), and `swing_time` (1m), the least time for the thermostat to go from off to full power or back |

A reading is *good* if it's at most 5 s old, and within 50 degrees of the last good one. Any other counts as a failed poll. A sensor is *lost* after `lost_after` without a good reading, which fails its firing. Its next reading is then believed, however far it has moved.

## A program
A firing program is a JSON file like demo/tiles.json. A `ramp` goes `to` a temperature at `per_hour` degrees, and waits while the kiln is more than `band` (20 by default) from its setpoint. A `soak` stays `at` the previous step's temperature until it has been within `band` for `hold` in all. Only the time between two successive good readings counts, and only if both are in band and at most 5 s apart.

A ramp's temperature must be within the kiln's `max_celsius`, and so must a soak's temperature plus its band. `queue` refuses a program that goes higher, or that reserves more than the kiln's rating or the cap.

A ramp ends when its setpoint arrives, unless it's a *peak*: a rising ramp that's followed by neither a soak nor a ramp to a higher temperature. A peak goes on aiming at `to` until a good reading is in band and at most 2 degrees below it. That wait counts as time out of band, so the firing fails after `stall_after`.

`reserve_watts` is the power that's set aside for the firing, so make it enough to hold the hottest soak.

`resume_within` is optional, and is a time such as `"10m"`. With it, a firing goes on after a short restart. Without it, a restart fails the firing.

## Sharing the power
Firings start in the order that they were queued. Each waits until its reserve fits under the cap beside the other firings' reserves, and beside the power that can't be taken back, which is that of any kiln that's cooling, is resuming or has quiet equipment.

Power that isn't reserved is lent to running firings, oldest first, and is taken back when another starts. If a borrower ends or its equipment fails before it has repaid, it's the newest firing that goes short, and it may get nothing.

## Cooling
Every firing that has started ends with cooling, whether it was done, failed or was canceled. Cooling joins the schedule at the lowest step that covers the heater's power, and keeps that power for the step's time. A heater above the first step goes down to it at once.

A step's power may be enough to go on heating the kiln. So each step has a starting temperature: the first good reading after the heater confirms the step. A good reading more than 5 degrees above that ends the step early, and logs `KILN: still warming, so this cooling step ends early`. The heater goes to the next lower step, which has its own starting temperature and its full time, or off after the last.

A heater is *quiet* once it hasn't answered and obeyed for over 5 s, counted from the start if it never has. If a good reading is above `max_celsius` while the heater is quiet, every command to it sets 0 until it confirms 0, whatever later readings say. That may crack the load, and is logged once, as `KILN: too hot with a quiet heater, so it's being switched off`. Its power counts as before until it confirms. A sensor that has been lost in that cooling begins no such switch-off.

A cooling kiln can still warm, and **`max_celsius` doesn't otherwise limit that,** so leave room below it:
- **With a sensor,** each step can add 5 degrees, and what the kiln gains in about four seconds: two until the starting reading, and two to see the rise and turn the heater down. That adds up over the steps. A toy kiln that's done at 150 while climbing 4 degrees a second peaks near 170. Failed polls lengthen those seconds, by up to `lost_after` at each end of a step, and a quiet heater keeps its power until the kiln is above `max_celsius`, or for good if it takes no commands.
- **Without one,** only the schedule limits it. Once there has been no good reading for `lost_after`, in the firing or while cooling, the rest of that cooling goes by time alone, whatever the sensor says later. The kiln gets as hot as each step's power makes it in the step's whole time: 30 s at 25 kW takes that toy kiln from 150 to about 230. So make the high steps short. A restart begins a new cooling, which uses the sensor again.

## Stopping and restarting
SIGTERM or Ctrl-C fails the running firings, cools them, and exits with 0 once every heater has confirmed that it's off, apart from those under repair. That takes as long as the schedules do, so give a service manager no stop timeout. A second signal exits at once with 1, and leaves the heaters as they are. SIGHUP is ignored.

On starting, it asks each heater for its power, and cools any that's on, unless its firing is resuming. Any other firing that was cut short is reported as failed, and waiting firings keep their order. **While no supervisor is running, nothing turns a heater down,** so have it restarted automatically, and fit each kiln with its own over-temperature cutout.

Some starts can only cool the kilns. That's so if the saved firings can't be read within 10 s, are damaged, or have an unfinished one for a kiln that the config lacks. It's also so if the supervisor can't listen for commands, as when the disk has no room for control.sock or a plain file has that name. It says why at once, cools the config's kilns as in a shutdown, and exits with 2 once every heater has confirmed that it's off, or at a second signal. Meanwhile nothing is fired, those files are left as they were found, and every command that needs the supervisor exits with 3. With a bad config, or a state folder that can't be opened or that another supervisor has, it exits with 2 at once and touches no heater.

### Resuming a firing
A firing's *place* is its step, its time in that step, its setpoint and its time counted toward a stall. If it has a `resume_within`, that's saved every 5 s with the clock's time. A place that isn't saved yet doesn't hold the firing up.

At a start, such a firing fails with `it was interrupted for too long` if its place is older than `resume_within` or is dated in the future. Otherwise it fails with `it doesn't fit the new config` if its program would now be refused, or its reserve doesn't fit beside those of the resuming firings that started before it. Otherwise `status` shows it as `resuming`:
- Its power is held, and it keeps its reserve and its rank among the firings.
- It runs again once its heater has answered and a good reading is in its step's band, both in the last 5 s.
- A good reading outside that band fails it with `the kiln was out of band after a restart`. A cancel, a shutdown, the maximum or lost equipment fails it as usual, with `lost_after` counted from the start. It's then cooled.
- Its place keeps its date, so more restarts don't lengthen `resume_within`.

It goes on from its place, and its thermostat from the heater's power. Time spent down or resuming counts toward no soak, ramp or stall.

### Changing the config in a firing
To change the config without losing a load, hand the kilns over to a new supervisor. Every running firing needs a `resume_within` for that, as demo/resumable_tiles.json has. This example queues one, and makes a config with a lower cap.

    $ tmp/main queue south --program demo/resumable_tiles.json --state data
    firing 2 is queued for south
    $ sed 's/70000/60000/' demo/factory.json > tmp/new.json
    $ tmp/main check --config tmp/new.json
    3 kilns, rated 120000 W in all, under a cap of 60000 W

Wait a little over a minute, until south has settled in its soak, and then hand over.

    $ tmp/main handover --state data
    handed over

The supervisor saves each place, logs `supervisor: handed over`, leaves every heater as it is, and exits with 4. Have a service manager restart it on that code, or start it yourself once it has exited. This program allows a minute for that.

    $ tmp/main run --config tmp/new.json --state data
    … supervisor: started, with a cap of 60000 W
    … north: found firing 1 done
    … south: found firing 2 resuming
    … north: heater off
    … south: firing 2 resumed at step 2 of 2
    … east: heater off

`check` doesn't look at the firings, so see for yourself that they fit the new config. `handover` exits with 1 during a shutdown, and while a running firing has no `resume_within` or a heater is being switched off. If its save fails or takes over 10 s, it exits with 3 and is called off, and the supervisor goes on.

## Repairing a kiln
**`withdraw` doesn't make a kiln safe to work on.** It only tells the supervisor, and cuts no power. The kiln may still be hot, and its heater is still live and being polled. Isolate it and let it cool, as for any other work.

Wait until `status` shows the kiln as `off`, and then withdraw it. Its line in `status` becomes `east: out of service`.

    $ tmp/main withdraw east --state data
    east is out of service

Now switch its equipment off, and do the repair. East takes no share of the cap, a shutdown doesn't wait for it, its silence isn't logged, and `queue` for it is refused. That outlasts a shutdown, a crash or a handover. If it won't be back, drop it from the config, and its mark is forgotten.

After the repair, switch its equipment on, give it five seconds to answer, and put it back in service.

    $ tmp/main reinstate east --state data
    east is back in service

The log has `east: out of service` and `east: back in service`. Asking for what's already so gives the same answer, and logs nothing.
- `withdraw` exits with 1 while the kiln's firing is waiting, running or resuming, and also **until its heater has confirmed that it's off,** since a heater that may be on has to be counted and cooled. A confirmation from before a restart will do. If there's none, as for equipment that has been off since before a release that had `withdraw`, let the heater answer once, or take the kiln out of the config.
- A withdrawn heater that reports power is counted in the total, cooled by its schedule and waited for, until it confirms 0. If it goes silent first, it counts at its rating after a restart. Its line in `status` doesn't change, so see the log.
- `reinstate` exits with 1 for a withdrawn kiln unless its heater has answered this supervisor in the last 5 s, since a silent one would count at its rating and take the running firings' power. Its sensor needn't be back.

## The equipment
Each device is sent one line a second over TCP, and has two seconds to answer. Anything else is a failure, after which the supervisor reconnects and tries again. A device should keep its connection open, since a firing moves on only between two successive good readings. There's no authentication, so keep the devices on a network of their own.

| To | Line | Answer |
|-|-|-|
| a sensor | `READ n` | `TEMP n 1012.5`, measured now, or `FAULT` |
| a heater | `SET run n watts`, or `HOLD run n` to change nothing | `POWER run n watts` |

A heater must ignore a command unless its `(run, n)` is above every one that it has seen, on any connection. It answers with the highest that it has seen, and the most that it will draw until its next command. It may draw less than it was told, but not more, and a `HOLD` mustn't let it draw more than it could before.

`run` comes from the clock and the saved firings. If a heater's answer shows that an earlier run went higher, as after the clock was set back, a start goes above that. It does so only once, so a supervisor that's started later takes the heater over.

## Limits
- **Nothing watches the kilns until the next start,** after a handover as after a crash. Each heater stays at its power, even in a ramp or in cooling.
- **A `handover` that got no answer can still be carried out.** If the supervisor was suspended, the command exits with 3, and the supervisor may hand over once it goes on. That leaves the heaters unwatched, so check that it's still running.
- **A clean shutdown waits for a stalled log file.** By then every heater is off and the state folder is free. It waits so that it can lose no line and exit with 0, and another signal ends it with 1.
- **A write that hangs in the system can delay any exit,** since a process may not be able to end while it has one under way. The state folder is freed first, so if a handover hangs that way, start the next supervisor yourself.
- **A kiln whose equipment is dark at a start is cooled by time alone.** That happens to a kiln in service, even one that was saved as off, once its sensor and heater have been silent for `lost_after` from the start. If its heater then turns out to be on, its sensor doesn't protect it in that cooling.
- **A restart can briefly take a resumed firing to 0 W,** which can spoil its soak. It's enough for another kiln's idle heater to miss its first poll, since that heater counts at its rating until it answers.
- **A kiln that's dropped from the config while it's still cooling is left on.** Its power isn't counted, and there's no warning. So wait until `status` shows it as `off`.
- **A second `run` with another state folder takes the heaters.** The first supervisor doesn't get them back without a restart, even once the second has exited. Running `--state data` from the wrong folder is enough to do that.
- **A heater whose answers are lost can't say that it's ignoring a run.** If the clock was set back and the saved firings are also old, missing or damaged, not even a switch-off reaches it until it answers.
- **Of two supervisors that are running, the later one doesn't always win.** If the clock was set back and a heater hadn't yet answered the earlier one, either may end up with it.
- **A firing whose end wasn't saved may be resumed,** even one that was canceled, if its last saved place is recent enough and its kiln is in band.
- **A silent heater that's out of service is taken to be off.** If someone turns it on and it doesn't answer, the cap can be broken unseen. The same goes after a restart, if it was found on but that was never saved.
- **A withdrawn kiln's sensor is still believed.** A reading above `max_celsius` begins a switch-off of its quiet heater, and `handover` is refused until that heater answers or the supervisor is restarted.
- **A release from before `withdraw` takes these saved firings to be damaged.** To go back to one, let the firings finish and remove firings.json.
- **No kiln is cut for a heater that has never answered.** It counts at its rating against every rise and start, but after a restart under a lower cap, the total can stay above the cap. A firing that was resumed keeps its power beside such a heater, but may be unable to rise, and gives way if another firing's rise needs the room.
- **A sensor needn't prove itself.** One wild reading from a lost sensor can start a waiting firing, which then fails and has to be queued again. The first reading after a start is believed too, so a wild one can switch a quiet heater off. A sensor that sticks in a ramp gets full power until `stall_after`, and one that sticks in band finishes the soak.
- **A loan is called in at once.** A borrower drops straight to its reserve, even if its sensor has been quiet for up to 5 s. That's gentle only if the reserve is enough to hold the kiln's temperature.

## How sure it is
You can rely on these five rules, which are proved for every reading, reply and request that the supervisor could get.
- **It never asks for more than the cap.** It counts each heater at the most that it has been told until the heater confirms less, and sends no command that takes that count over the cap, or adds to one that's already over.
- **It doesn't cut a soak short.** A soak ends only when good readings have shown the kiln in band for its whole time, counting any time that was saved before a restart.
- **It never turns a heater up blind.** That takes a running firing, and a good reading from the last 5 s. A firing whose sensor is lost is ended and cooled.
- **It cools a step at a time.** A cooling heater is never turned up, and skips no step of its schedule, unless it has to be cut to the cap or switched off.
- **It gives up a firing that's too hot.** No firing goes on, or is done, on a good reading above its kiln's `max_celsius`.

The proofs are about what the supervisor decides. **That it acts in time, talks to the equipment correctly and really saves to the disk is only tested.** Nothing proves what a real kiln does: the cap holds only if every heater is in the config and keeps to the protocol, and a silent one under repair is really off. A sensor that sticks at a believable value can't be told from a good one.

### What else is proved
- **Counting power.** A heater that hasn't answered since the start counts at its rating, or at 0 if its kiln is out of service and was saved as off. No operator's request adds to the count. If the heaters that have answered report more than the cap, they're asked to come down to it, but no cooling kiln is cut if the schedules alone would meet it.
- **Taking turns.** Of the waiting firings that are saved, and whose kilns are off, answering and not too hot, none starts before one that was queued earlier, or without room for its reserve. The first in line does start once it fits, unless the supervisor is shutting down, is handing over or is behind with saving.
- **Reserves.** The running firings' reserves always fit under the cap together. No firing is turned up into the reserve of one that started earlier, or borrows any reserve. A firing may have its reserve whenever that fits beside the earlier ones' and the power that can't be taken back.
- **Finishing.** A firing is never done without a good reading, or on one that's too cold for its last soak. A peak ends only on a good reading that's at most 2 degrees below it, or above it. The routine that ends firings is told "done" only once every step has ended. That nothing goes round that routine is only tested.
- **Cooling steps.** Each step has its full time from when the heater confirms it, unless a good reading is more than 5 degrees above the step's first. Then the next step down follows. Only a cut to the cap or a switch-off takes the heater lower meanwhile.
- **Switching off.** A switch-off begins exactly when a heater is quiet and a good reading from the last 5 s is above `max_celsius`. Every command then sets 0, until the heater confirms 0. Neither this rule nor the one on 5 degrees protects a kiln whose sensor was lost in its present cooling.
- **Keeping firings.** An unfinished firing is never dropped or replaced, and a firing gets no heat until its start counts as saved. A restart keeps every unfinished firing that it reads, and one that was saved as started never comes back as waiting or done.
- **Restarting.** A start cools every kiln, except one whose firing was saved as running within its `resume_within`. That firing isn't turned up until its heater has answered and its kiln is measured in band, and it then has just the steps and the time that were saved. A start that can only cool writes no file and queues no firing while it does so.
- **Handing over.** A handover is granted only after a save that began since it was asked for has worked, and only if every running firing has a `resume_within` and no shutdown or switch-off is under way.
- **Shutting down.** Once the supervisor is told to stop, no firing runs. It finds the kilns safe to leave only when every heater has confirmed that it's off, apart from those under repair that it takes to be off.
- **Repairs.** A kiln that's out of service has no waiting or running firing, and its heater is never turned up. It's taken out only if its heater last confirmed 0, and put back exactly if its heater has answered in the last 5 s. Either command says that it worked only once the kiln's present state counts as saved.
- **Run numbers.** If a heater that has never obeyed this run names a later one, the run is raised above that, after a wait of 2 s if that may be a later supervisor's. It's raised at most once for each heater.
- **Staying at work.** Once the supervisor has its config and its folder, no failure ends it unhandled. The code that tends the kilns and answers commands never writes to standard output or standard error itself. Each reading, command and reply is passed on unchanged, to or from its own kiln.

### What's only tested
The tests play the kilns, the clock and failing disks, and one script fires 100 toy kilns on real sockets. Drawn stories mix failing heaters and sensors with a full disk, crashes, shutdowns and repairs. Each second, they check the played kilns for the cap, soak time, reserves, cooling steps and loads that are fired twice. These things rest on such tests alone:
- **Timing.** The tasks run on time, report every poll, read the right clock and connect to the right addresses. So it's only tested how soon a heater is turned down or a loan repaid, how soon a quiet heater or a stall is noticed, how hot a kiln gets meanwhile, and that a shutdown does end.
- **Steering.** Ramps keep to their rates, those that aren't peaks end when they should, and the thermostat holds its temperature. The tests also cover which heater is cut when they're found over the cap, and how far.
- **The disk.** What the supervisor means to save is written in time, survives a crash and reads back. A save that fails is noticed, and no firing then starts. Saved firings that can't be used are noticed and kept. The kilns are cooled even then, or if the disk is full or hangs, or if the supervisor can't listen.
- **Commands and output.** Each request does what it names or is refused for the right reason, and `queue` and `cancel` answer only once they're saved. The protocol, the log, `status` and the exit codes are as this page says, and a stalled log holds nothing up.
- **Restarts.** A firing that can be resumed is, without a dip in its power if the heaters answer, and a handover leaves the heaters as they were. A start has control of a heater within 5 s of its first answer, and a later supervisor takes over.
- **Repairs.** An idle kiln can be withdrawn, and a kiln under repair is sent the same commands with and without a restart.

The config, each program, the saved firings and the range of each number that a device sends are checked as they're read. Indexes and sums are checked as the program runs, and one that failed would end the supervisor.

## Working on it
`stet test` runs the tests, and `stet prove` proves the claims. NOTES.md lists the rules that must always hold, and the finer ones that this page leaves out.

| In src/ | What's there |
|-|-|
| main.stet, control.stet | The commands, and the socket that takes them to the supervisor |
| daemon.stet | A start, which runs the tasks in polling.stet, saver.stet, news.stet and stopping.stet |
| supervisor.stet | The decisions about all the kilns, with scheduling.stet, saving.stet, repair.stet and handover.stet |
| kiln.stet, sensing.stet | One kiln, which follows progress.stet or cooling.stet |
| supply.stet | The count of each heater's power, and every command to one |
| scenes/ | Tests of the whole program on a simulated machine, with a file for each subject |
