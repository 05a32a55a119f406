// All the kilns and the supply that they share. It's told what the equipment said and what the time
// is, and it never waits, so each call is one indivisible step.
part handover, repair, saving, scheduling, scheduling_terms, proofs/scheduling

import error
import ./config { Config }
import ./cooling { Hold }
import ./firing { Firing }
import ./journal { Journal }
import ./kiln {
  Kiln, follows, is_blind, is_in_time, is_lost, is_same_but_for_limits, is_same_but_for_switch_off,
}
import ./ledger { Ledger }
import ./place { Place }
import ./program { Misfit, Program }
import ./report
import ./sharing { Need }
import ./supply { Command, Supply, Wish }
import ./units { Reading, Watts, max_watts }
import ./wakeup { plant_changed }

// A kiln and its heater have the same index, which is their position in the config.
pub type Supervisor {
  kilns: List<Kiln>,
  supply: Supply,
  log: Journal,
  run: Int,  // the highest that a heater has obeyed, or else this run's own
  next_id: Int,
  on_disk: Ledger,  // what was last saved, or else found at the start
  is_stopping: Bool = false,
  can_save: Bool = true,  // the latest save, if any, worked
  handover: Handover = :not_asked,
}
  // Each kiln's heater is in the account, and a kiln is off only if its heater has confirmed that.
  claim @supply.heaters.size == @kilns.size and every i, kiln in @kilns {
    heater = @supply.heaters[i]
    heater.rating == kiln.config.rated_watts
      and if kiln.mode is :cooling(:off) { heater.confirmed == 0 and heater.counted == 0 }
  }

  // Only a heater's own report can take the total over the cap, or add to one that's over it.
  claim every method {
    @supply.cap == old @supply.cap and @kilns.size == old @kilns.size
  }
  claim every method except [confirm] { drawn(@supply) <= max(@supply.cap, drawn(old @supply)) }

  // Power is taken up only by a command or a reply, so no operator's request leaves a firing short.
  claim every method except [command, confirm] { drawn(@supply) <= drawn(old @supply) }

  // Only those and a withdrawal change the account, and only queueing uses up an id.
  claim every method except [command, confirm, withdraw] { identical(@supply, old @supply) }
  claim every method except [queue] { @next_id == old @next_id }

  // Only the heater of a kiln that's out of service is taken to be off without having answered, and
  // that kiln's cooling hasn't begun.
  claim every i, kiln in @kilns {
    if @supply.heaters[i].is_excused { kiln.is_withdrawn and kiln.mode is :cooling(:asking) }
  }

  // A heater that has answered is counted at its own word.
  claim every i, kiln in @kilns {
    if kiln.heater_answered is not none { @supply.heaters[i].confirmed is not none }
  }

  // Only an operator takes a kiln out of service or puts it back, and only a save vouches for that.
  claim every method except [withdraw, reinstate] {
    every i, kiln in old @kilns { @kilns[i].is_withdrawn == kiln.is_withdrawn }
  }
  claim every method except [mark_saved] {
    every i, kiln in old @kilns {
      if @kilns[i].service_save is :saved {
        kiln.service_save is :saved and @kilns[i].is_withdrawn == kiln.is_withdrawn
      }
    }
  }

  // Only a save changes what the disk is taken to have.
  claim every method except [mark_saved] { identical(@on_disk, old @on_disk) }

  // The reserves of the running firings always fit under the cap together.
  claim @kilns.sum(kiln => kiln.reserve()) <= @supply.cap

  // No firing is forgotten, runs a second time or has its outcome changed, and only the saver can
  // mark a change as saved.
  claim every method {
    every i, kiln in old @kilns { follows(kiln.firing, @kilns[i].firing) }
  }
  claim every method except [mark_saved] {
    every i, kiln in old @kilns {
      if @kilns[i].is_saved() { kiln.is_saved() and @kilns[i].firing == kiln.firing }
    }
  }

  // Only its own sensor and heater move a kiln along its cooling schedule.
  claim every method except [sense, confirm] {
    every i, kiln in old @kilns {
      if kiln.mode is :cooling(stage) and stage is not :off {
        @kilns[i].mode is :cooling(after) and after == stage
      }
    }
  }

  // Only the check cuts a heater.
  claim every method except [tick, cut_to_cap] {
    every i, kiln in old @kilns { @kilns[i].cut_to == kiln.cut_to }
  }

  // Once it has been told to stop, no firing runs.
  claim if @is_stopping {
    every kiln in @kilns { kiln.mode is :cooling(_) }
  }
  claim every method {
    if old @is_stopping { @is_stopping }
  }

  // A handover that was called off stays off, and one is granted only by settling it.
  claim every method except [ask_for_handover] {
    if old @handover is :not_asked { @handover is :not_asked }
  }
  claim every method except [settle_handover] {
    (@handover is :granted) == (old @handover is :granted)
  }

  // It counts as saved only once a save has begun and then worked.
  claim every method except [begin_save] {
    if @handover is :saving { old @handover is :saving }
  }
  claim every method except [mark_saved] {
    if @handover is :saved { old @handover is :saved }
  }
  claim every method {
    if @handover is :saved { old @handover is :saving | :saved }
  }

spec fn drawn(supply: Supply) -> Int { supply.heaters.sum(heater => heater.counted) }

spec fn are_from(saved: Ledger, kilns: [Kiln]) -> Bool {
  every kiln in kilns {
    if kiln.firing is some(found) {
      saved.firings.get(kiln.config.name) is some(firing)
        and found.id == firing.id
        and found.program == firing.program
        and (found.status == firing.status or found.status is :failed(_))
    }
  }
}

spec fn has_firing_for(kilns: [Kiln], name: Str) -> Bool {
  any kiln in kilns { kiln.config.name == name and kiln.firing is not none }
}

// Each kiln is about to be cooled, or is resuming a firing that may be, from its own saved place.
spec fn cool_or_resume(saved: Ledger, kilns: [Kiln], date: Moment) -> Bool {
  every kiln in kilns {
    kiln.mode is :cooling(:asking)
      or (kiln.mode is :heating(run)
        and run.phase is :resuming(place)
        and saved.places.get(kiln.config.name) == place
        and saved.firings.get(kiln.config.name) is some(firing)
        and is_in_time(firing, place, date))
  }
}

// `date` is the clock's time at `now`.
pub fn Supervisor.new(
  factory: Config,
  saved: Ledger,
  run: Int,
  now: MonotonicTime,
  date: Moment,
) -> Supervisor {
  // Every heater in the config counts at its rating, until it has said what it's drawing, unless it
  // was saved as both out of service and off.
  claim if succeeds {
    result.supply.cap == factory.cap_watts
      and result.kilns.size == factory.kilns.size
      and every i, kiln in result.kilns {
        identical(kiln.config, factory.kilns[i])
          and result.supply.heaters[i].rating == factory.kilns[i].rated_watts
          and result.supply.heaters[i].is_excused
            == (saved.withdrawn.has(kiln.config.name) and saved.off.has(kiln.config.name))
          and result.supply.heaters[i].confirmed is none
      }
  }

  claim if succeeds { cool_or_resume(saved, result.kilns, date) }

  // Just the kilns that were saved as out of service still are.
  claim if succeeds {
    every kiln in result.kilns {
      kiln.is_withdrawn == saved.withdrawn.has(kiln.config.name) and kiln.service_save is :found
    }
  }

  claim if succeeds { identical(result.on_disk, saved) }

  // Nothing counts as saved yet, so the run's number is written at once.
  claim if succeeds {
    every kiln in result.kilns { not kiln.is_saved() }
  }

  // Each firing is as it was saved, or has failed, and none that's unfinished is left out.
  claim if succeeds {
    result.next_id == saved.next_id and are_from(saved, result.kilns)
  }

  claim if succeeds {
    every name, firing in saved.firings {
      if firing.status is :waiting | :running { has_firing_for(result.kilns, name) }
    }
  }

  var kilns =
    factory.kilns.map(config => Kiln.new(config, saved.withdrawn.has(config.name), factory, now))
  var log = Journal.new()
  log.add("supervisor", "started, with a cap of {factory.cap_watts} W")
  var unreserved: Int = factory.cap_watts
  names = saved.names_by_rank()
  for at, name in names {
    invariant are_from(saved, kilns) and cool_or_resume(saved, kilns, date)
    invariant unreserved >= 0
      and unreserved == factory.cap_watts - kilns.sum(kiln => kiln.reserve())
    invariant every done in names[..at] {
      if saved.firings.get(done)?.status is some(:waiting | :running) {
        has_firing_for(kilns, done)
      }
    }

    firing = saved.firings[name]
    if edit kilns.first_where(kiln => kiln.config.name == name) is some(kiln) {
      kiln.restore(firing, saved.places.get(name), date, factory.cap_watts, unreserved, edit log)
      unreserved -= kiln.reserve()
    } else if firing.status is :waiting | :running {
      // Its heater may be on, and wouldn't be counted.
      fail error.other("the config has no kiln {name}, but its firing {firing.id} isn't finished")
    }
  }

  var supply = Supply.new(factory.cap_watts, factory.kilns.map(config => config.rated_watts))
  for index, kiln in kilns {
    invariant supply.cap == factory.cap_watts and supply.heaters.size == kilns.size
    invariant every i, heater in supply.heaters {
      heater.rating == factory.kilns[i].rated_watts
        and heater.confirmed is none
        and heater.is_excused
          == (i < index and kilns[i].is_withdrawn and saved.off.has(kilns[i].config.name))
    }

    if kiln.is_withdrawn and saved.off.has(kiln.config.name) { supply.excuse(index) }
  }

  Supervisor { kilns, supply, log, run, next_id: saved.next_id, on_disk: saved }
}

pub type Refusal =
  | no_such_kiln
  | out_of_service
  | has_firing
  | not_finished
  | not_off
  | not_answering
  | has_no_firing
  | stopping
  | misfit(Misfit)
  | not_resumable(kiln: Text)
  | switching_off(kiln: Text)

pub fn Refusal.message(self) -> Text {
  match self {
    :no_such_kiln => "there's no kiln of that name"
    :out_of_service => "the kiln is out of service"
    :has_firing => "the kiln has a firing already"
    :not_finished => "the kiln's firing isn't finished"
    :not_off => "the kiln's heater hasn't confirmed that it's off"
    :not_answering => "the kiln's heater isn't answering"
    :has_no_firing => "the kiln has no firing to cancel"
    :stopping => "the supervisor is shutting down"
    :misfit(misfit) => misfit.message
    :not_resumable(name) => "{name}'s firing has no resume_within"
    :switching_off(name) => "{name}'s heater is being switched off"
  }
}

fn Supervisor.find(self, name: Str) -> Size {
  @kilns.find_where(kiln => kiln.config.name == name) else fail Refusal.no_such_kiln
}

// Queues a firing for a kiln that has been loaded, and returns its id.
pub fn Supervisor.queue(edit self, name: Str, program: Program) -> Int fails Refusal {
  // Ids rise, so they give the order of the queue.
  claim if succeeds {
    result == old @next_id and @next_id == result + 1 and any kiln in @kilns {
      kiln.config.name == name and kiln.firing == Firing { id: result, program }
    }
  } else {
    identical(self, old self)
  }

  edit kiln = @kilns[@find(name)]
  if kiln.is_withdrawn { fail Refusal.out_of_service }
  if @is_stopping { fail Refusal.stopping }
  if kiln.has_unfinished_firing() { fail Refusal.has_firing }
  if not kiln.is_off() { fail Refusal.not_off }
  if program.misfit(kiln.config.max_celsius, kiln.config.rated_watts, @supply.cap) is some(why) {
    fail Refusal.misfit(why)
  }

  kiln.load(Firing { id: @next_id, program }, edit @log)
  @next_id += 1
  @next_id - 1
}

pub fn Supervisor.cancel(edit self, name: Str) fails Refusal {
  // It ends the firing of the kiln that was named, and no other.
  claim if succeeds {
    any i, kiln in @kilns {
      kiln.config.name == name
        and kiln.firing?.status == :failed(:canceled)
        and are_others_same(old @kilns, @kilns, i)
    }
  } else {
    identical(self, old self)
  }

  edit kiln = @kilns[@find(name)]
  if not kiln.has_unfinished_firing() { fail Refusal.has_no_firing }
  kiln.end(:failed(:canceled), edit @log)
}

// Cools every kiln that's firing, and starts no more. Waiting firings are kept for the next run.
pub fn Supervisor.shut_down(edit self) {
  claim @is_stopping
  claim every i, kiln in old @kilns {
    if kiln.mode is :cooling(_) { identical(@kilns[i], kiln) }
  }

  @is_stopping = true
  for edit kiln in @kilns {
    if kiln.mode is :heating(_) { kiln.end(:failed(:shut_down), edit @log) }
  }
}

// The names of the kilns whose heaters haven't confirmed that they're off, and aren't excused.
pub fn Supervisor.still_on(self) -> List<Text> {
  claim if every i, kiln in @kilns { kiln.is_off() or @supply.heaters[i].is_excused } {
    result.is_empty()
  }

  claim if result.is_empty() {
    every heater in @supply.heaters {
      (heater.confirmed == 0 or heater.is_excused) and heater.counted == 0
    }
  }

  var names = List<Text>()
  for index, kiln in @kilns {
    if not kiln.is_off() and not @supply.heaters[index].is_excused { names.push(kiln.config.name) }
  }

  names
}

spec fn are_others_same(before: [Kiln], after: [Kiln], index: Int) -> Bool {
  before.size == after.size and every i, kiln in before { i == index or identical(after[i], kiln) }
}

pub fn Supervisor.sense(edit self, index: Size, poll: Reading?, now: MonotonicTime) {
  require index < @kilns.size

  // The poll goes once to its own kiln, as it is.
  claim Kiln.sense.calls.size == 1 and are_others_same(old @kilns, @kilns, index)
  claim before Kiln.sense(kiln, given, time, is_excused, _) {
    identical(kiln, (old @kilns)[index])
      and given == poll
      and time == now
      and is_excused == (old @supply).heaters[index].is_excused
  }

  @kilns[index].sense(poll, now, @supply.heaters[index].is_excused, edit @log)
}

// The part of a firing's reserve that its heater isn't counted as drawing.
spec fn unused(plant: Supervisor, index: Int) -> Int {
  :heating(run) = plant.kilns.get(index)?.mode else return 0
  max(run.reserve - (plant.supply.heaters.get(index)?.counted else 0), 0)
}

// Whether `first`'s firing started before `second`'s.
spec fn is_older(first: Kiln, second: Kiln) -> Bool {
  first.mode is :heating(a) and second.mode is :heating(b) and a.rank < b.rank
}

spec fn unused_by_older(plant: Supervisor, index: Int) -> Int {
  require 0 <= index < plant.kilns.size

  range_list(0, plant.kilns.size)
    .sum(i => if is_older(plant.kilns[i], plant.kilns[index]) { unused(plant, i) } else { 0 })
}

spec fn unused_by_others(plant: Supervisor, index: Int) -> Int {
  range_list(0, plant.kilns.size).sum(i => if i != index { unused(plant, i) } else { 0 })
}

// Returns the next command for a kiln's heater.
pub fn Supervisor.command(edit self, index: Size, now: MonotonicTime) -> Command {
  require index < @kilns.size
  spec kiln = (old @kilns)[index]
  spec before = (old @supply).heaters[index]
  spec is_in_touch =
    before.confirmed is not none and (before.is_settled or kiln.heater_is_obeying(now))

  // The command is counted against this kiln's heater.
  claim identical(@kilns, old @kilns) and @supply.heaters[index].last_sent == result
  claim @supply.heaters[index].counted
    == if result.order is :set(watts) { max(before.counted, watts) } else { before.counted }
  claim every i, heater in (old @supply).heaters {
    if i != index { identical(@supply.heaters[i], heater) }
  }

  // Unless its firing is running, saved as such and freshly measured, a heater is only turned down.
  claim if result.order is :set(watts) {
    (is_in_touch and watts <= before.least and watts < before.counted)
      or (kiln.is_switching_off and watts == 0)
      or (kiln.firing?.status == :running
        and not kiln.is_resuming()
        and kiln.firing_save.is_on_disk()
        and kiln.latest is some(reading)
        and now - reading.at <= 5s)
  }

  // A kiln that's out of service is given no power.
  claim if kiln.is_withdrawn and result.order is :set(watts) { watts <= before.least }

  // A heater that's being switched off is sent 0, even if it has never answered.
  claim if kiln.is_switching_off { result.order == :set(0) }

  // Any other cooling heater is sent its step, or less if it has been cut, and nothing else.
  claim if not kiln.is_switching_off and kiln.mode is :cooling(cooling) {
    most = min(cooling.limit() else before.counted, kiln.cut_to else before.counted)
    result.order
      == if is_in_touch and most <= before.least and most < before.counted {
        :set(most)
      } else {
        :hold
      }
  }

  // A rise leaves room for the reserves of all the firings that started earlier. One that goes
  // beyond the kiln's own reserve leaves room for every reserve.
  claim if @supply.heaters[index].counted > before.counted {
    drawn(@supply) + unused_by_older(old self, index) <= @supply.cap
      and if @supply.heaters[index].counted > kiln.reserve() {
        drawn(@supply) + unused_by_others(old self, index) <= @supply.cap
      }
  }

  // A firing is given what it wishes for, if that leaves this room.
  claim if kiln.wish(now) is :exactly(watts)
      and watts <= before.rating
      and before.confirmed is not none {
    kept = if watts <= kiln.reserve() {
      unused_by_older(old self, index)
    } else {
      unused_by_others(old self, index)
    }

    if drawn(old @supply) - before.counted + watts + kept <= @supply.cap {
      result.order == :set(watts)
    }
  }

  // A heater that has been quiet may have been reset, and then even a low setting would turn it up.
  is_power_known = @supply.heaters[index].is_settled or @kilns[index].heater_is_obeying(now)
  wish: Wish = match @kilns[index].wish(now) {
    :exactly(watts) => :exactly(min(watts, @ceiling(index)))
    :at_most(watts) => :at_most(if is_power_known { watts } else { max_watts })
    :off => :off
  }

  @supply.command(index, wish)
}

// The most that a firing may be told to draw just now. Its allowance counts on loans being repaid,
// and until they are, the room that's left under the cap may be another's unused reserve. So it has
// its own reserve only beside those that are ahead of it, and borrows only beside them all.
fn Supervisor.ceiling(self, index: Size) -> Watts {
  require index < @kilns.size
  spec present = @supply.heaters[index].counted
  spec room = @supply.cap - drawn(@supply) + present
  claim unused_by_older(self, index) <= unused_by_others(self, index)
  claim result == max(
    present,
    max(
      room - unused_by_others(self, index),
      min(room - unused_by_older(self, index), @kilns[index].reserve()),
    ),
  )

  counted = @supply.heaters[index].counted
  var beside_all = @supply.cap - @supply.total() + counted, beside_older = beside_all
  for other, kiln in @kilns {
    invariant beside_all
      == room - range_list(0, other).sum(i => if i != index { unused(self, i) } else { 0 })
    invariant beside_older
      == room - range_list(0, other)
        .sum(i => if is_older(@kilns[i], @kilns[index]) { unused(self, i) } else { 0 })
    invariant beside_all <= beside_older

    if other == index { continue }
    idle = max(kiln.reserve() - @supply.heaters[other].counted, 0)
    beside_all -= idle
    if kiln.is_ahead_of(@kilns[index]) { beside_older -= idle }
  }

  max(counted, max(beside_all, min(beside_older, @kilns[index].reserve())))
}

// Takes a heater's reply: it draws `watts`, after command `number`.
pub fn Supervisor.confirm(edit self, index: Size, number: Int, watts: Watts, now: MonotonicTime) {
  require index < @kilns.size

  // Only a reply to its latest command changes what a heater is counted at, and then to its word.
  claim if (old @supply).heaters[index].last_sent?.number == number {
    @supply.heaters[index].counted == watts and @supply.heaters[index].confirmed == watts
  } else {
    identical(self, old self)
  }

  claim every i, heater in (old @supply).heaters {
    if i != index { identical(@supply.heaters[i], heater) }
  }

  // Its own kiln then hears that power, and that it obeyed unless it was set lower.
  spec sent = (old @supply).heaters[index].last_sent
  claim Kiln.hear.calls.size == if sent?.number == number { 1 } else { 0 }
  claim are_others_same(old @kilns, @kilns, index)
  claim before Kiln.hear(kiln, heard, obeyed, time, is_excused, _) {
    identical(kiln, (old @kilns)[index])
      and heard == watts
      and time == now
      and is_excused == (old @supply).heaters[index].is_excused
      and obeyed == if sent?.order is some(:set(told)) { watts <= told } else { true }
  }

  was_excused = @supply.heaters[index].is_excused
  if not @supply.confirm(index, number, watts) { return }
  is_too_high = @supply.heaters[index].last_sent?.order is some(:set(told)) and watts > told
  @kilns[index].hear(watts, not is_too_high, now, was_excused, edit @log)
  if @is_off_unsaved(index) { plant_changed.wake_all() }
}

// Takes the run number that a heater has obeyed. The next start has to be above it, even for a
// heater whose answers are lost. One that no clock could have given isn't passed on to the other
// heaters.
pub fn Supervisor.note_run(edit self, run: Int) {
  if run <= @run or Moment.checked_from_ms(run) is none { return }
  @run = run
  plant_changed.wake_all()
}

pub fn Supervisor.status(self, now: MonotonicTime) -> Text { report.status(@kilns, @supply, now) }

pub fn Supervisor.note(edit self, subject: Str, event: Str) { @log.add(subject, event) }

pub fn Supervisor.has_news(self) -> Bool { not @log.is_empty() }

pub fn Supervisor.take_news(edit self) -> Text { @log.drain() }
