// All the kilns and the supply that they share. It's told what the equipment said and what the time
// is, and it never waits, so each call is one indivisible step.
import error
import ./config { Config }
import ./firing { Firing }
import ./journal { Journal }
import ./kiln { Kiln, is_same_but_for_allowance }
import ./ledger { Ledger }
import ./program { Misfit, Program }
import ./report
import ./sharing { Need }
import ./supply { Command, Supply, Wish }
import ./units { Reading, Watts }

// A kiln and its heater have the same index, which is their position in the config.
pub type Supervisor {
  kilns: List<Kiln>,
  supply: Supply,
  log: Journal,
  run: Int,
  next_id: Int,
  is_stopping: Bool = false,
}
  // Each kiln's heater is in the account, and a kiln is off only if its heater has confirmed that.
  claim @supply.heaters.size == @kilns.size and every i, kiln in @kilns {
    heater = @supply.heaters[i]
    heater.rating == kiln.config.rated_watts
      and if kiln.mode is :cooling(:off) { heater.confirmed == 0 and heater.counted == 0 }
  }

  // Only a heater's own report can take the total over the cap, or add to one that's over it.
  claim every method {
    @supply.cap == old @supply.cap and @kilns.size == old @kilns.size
  }
  claim every method except [confirm] { drawn(@supply) <= max(@supply.cap, drawn(old @supply)) }

  // Nor does anything else free power, or lose the record of what a heater may be drawing.
  claim every method except [command, confirm] { identical(@supply, old @supply) }

  // The reserves of the running firings always fit under the cap together.
  claim @kilns.sum(kiln => kiln.reserve()) <= @supply.cap

  // Once it has been told to stop, no firing runs.
  claim if @is_stopping {
    every kiln in @kilns { kiln.mode is :cooling(_) }
  }
  claim every method {
    if old @is_stopping { @is_stopping }
  }

spec fn drawn(supply: Supply) -> Int { supply.heaters.sum(heater => heater.counted) }

pub fn Supervisor.new(factory: Config, saved: Ledger, run: Int, now: MonotonicTime) -> Supervisor {
  // Every heater in the config counts at its rating, until it has said what it's drawing.
  claim if succeeds {
    result.supply.cap == factory.cap_watts
      and result.kilns.size == factory.kilns.size
      and every i, kiln in result.kilns {
        identical(kiln.config, factory.kilns[i])
          and kiln.mode is :cooling(:asking)
          and result.supply.heaters[i].counted == factory.kilns[i].rated_watts
          and result.supply.heaters[i].confirmed is none
      }
  }

  var kilns = factory.kilns.map(config => Kiln.new(config, factory, now)), log = Journal.new()
  log.add("supervisor", "started, with a cap of {factory.cap_watts} W")
  for name, firing in saved.firings {
    if edit kilns.first_where(kiln => kiln.config.name == name) is some(kiln) {
      kiln.restore(firing, factory.cap_watts, edit log)
    } else if firing.status is :waiting | :running {
      // Its heater may be on, and wouldn't be counted.
      fail error.other("the config has no kiln {name}, but its firing {firing.id} isn't finished")
    }
  }

  supply = Supply.new(factory.cap_watts, factory.kilns.map(config => config.rated_watts))
  Supervisor { kilns, supply, log, run, next_id: saved.next_id }
}

pub fn Supervisor.is_saved(self) -> Bool { @kilns.all(kiln => kiln.is_saved) }

pub fn Supervisor.ledger(self) -> Ledger {
  var firings = Map<Text, Firing>()
  for kiln in @kilns {
    if kiln.firing is some(firing) { firings[kiln.config.name] = firing }
  }

  Ledger { run: @run, next_id: @next_id, firings }
}

pub fn Supervisor.mark_saved(edit self, on_disk: Ledger) {
  for edit kiln in @kilns { kiln.mark_saved(on_disk.firings.get(kiln.config.name)) }
  journal.changed.wake_all()
}

pub type Refusal = no_such_kiln | has_firing | not_off | has_no_firing | stopping | misfit(Misfit)

pub fn Refusal.message(self) -> Text {
  match self {
    :no_such_kiln => "there's no kiln of that name"
    :has_firing => "the kiln has a firing already"
    :not_off => "the kiln's heater hasn't confirmed that it's off"
    :has_no_firing => "the kiln has no firing to cancel"
    :stopping => "the supervisor is shutting down"
    :misfit(misfit) => misfit.message
  }
}

fn Supervisor.find(self, name: Str) -> Size {
  @kilns.find_where(kiln => kiln.config.name == name) else fail Refusal.no_such_kiln
}

// Queues a firing for a kiln that has been loaded, and returns its id.
pub fn Supervisor.queue(edit self, name: Str, program: Program) -> Int fails Refusal {
  edit kiln = @kilns[@find(name)]
  if @is_stopping { fail Refusal.stopping }
  if kiln.has_unfinished_firing() { fail Refusal.has_firing }
  if not kiln.is_off() { fail Refusal.not_off }
  if program.misfit(kiln.config.max_celsius, kiln.config.rated_watts, @supply.cap) is some(why) {
    fail Refusal.misfit(why)
  }

  kiln.load(Firing { id: @next_id, program }, edit @log)
  @next_id += 1
  @next_id - 1
}

pub fn Supervisor.cancel(edit self, name: Str) fails Refusal {
  edit kiln = @kilns[@find(name)]
  if not kiln.has_unfinished_firing() { fail Refusal.has_no_firing }
  kiln.end(:failed(:canceled), edit @log)
}

// Cools every kiln that's firing, and starts no more. Waiting firings are kept for the next run.
pub fn Supervisor.shut_down(edit self) {
  claim @is_stopping
  claim every i, kiln in old @kilns {
    if kiln.mode is :cooling(_) { identical(@kilns[i], kiln) }
  }

  @is_stopping = true
  for edit kiln in @kilns {
    if kiln.mode is :heating(_) { kiln.end(:failed(:shut_down), edit @log) }
  }
}

// The names of the kilns whose heaters haven't confirmed that they're off.
pub fn Supervisor.still_on(self) -> List<Text> {
  claim if result.is_empty() {
    every heater in @supply.heaters { heater.confirmed == 0 and heater.counted == 0 }
  }

  @kilns.filter_map(kiln => if kiln.is_off() { none } else { copy kiln.config.name })
}

pub fn Supervisor.sense(edit self, index: Size, poll: Reading?, now: MonotonicTime) {
  @kilns[index].sense(poll, now, edit @log)
}

// The part of a firing's reserve that its heater isn't counted as drawing.
spec fn unused(plant: Supervisor, index: Int) -> Int {
  :heating(run) = plant.kilns.get(index)?.mode else return 0
  max(run.reserve - (plant.supply.heaters.get(index)?.counted else 0), 0)
}

// Whether `first`'s firing started before `second`'s, or with it and was queued before it.
spec fn is_older(first: Kiln, second: Kiln) -> Bool {
  first.mode is :heating(a)
    and second.mode is :heating(b)
    and first.firing is some(x)
    and second.firing is some(y)
    and (a.started < b.started or (a.started == b.started and x.id < y.id))
}

spec fn unused_by_older(plant: Supervisor, index: Int) -> Int {
  require 0 <= index < plant.kilns.size

  range_list(0, plant.kilns.size)
    .sum(i => if is_older(plant.kilns[i], plant.kilns[index]) { unused(plant, i) } else { 0 })
}

spec fn unused_by_others(plant: Supervisor, index: Int) -> Int {
  range_list(0, plant.kilns.size).sum(i => if i != index { unused(plant, i) } else { 0 })
}

// Returns the next command for a kiln's heater.
pub fn Supervisor.command(edit self, index: Size, now: MonotonicTime) -> Command {
  require index < @kilns.size
  spec kiln = (old @kilns)[index]
  spec before = (old @supply).heaters[index]

  // The command is counted against this kiln's heater.
  claim identical(@kilns, old @kilns) and @supply.heaters[index].last_sent == result
  claim @supply.heaters[index].counted
    == if result.order is :set(watts) { max(before.counted, watts) } else { before.counted }
  claim every i, heater in (old @supply).heaters {
    if i != index { identical(@supply.heaters[i], heater) }
  }

  // Unless its firing is running, saved as such and freshly measured, a heater is only turned down.
  claim if result.order is :set(watts) {
    (before.is_settled and watts < before.counted)
      or (kiln.firing?.status == :running
        and kiln.is_saved
        and kiln.latest is some(reading)
        and now - reading.at <= 5s)
  }

  // A cooling heater is sent its step, or less if its allowance is less, and nothing else.
  claim if kiln.mode is :cooling(cooling) {
    most = min(cooling.limit() else before.counted, kiln.allowance)
    result.order == if before.is_settled and before.counted > most { :set(most) } else { :hold }
  }

  // A rise leaves room for the reserves of all the firings that started earlier. One that goes
  // beyond the kiln's own reserve leaves room for every reserve.
  claim if @supply.heaters[index].counted > before.counted {
    drawn(@supply) + unused_by_older(old self, index) <= @supply.cap
      and if @supply.heaters[index].counted > kiln.reserve() {
        drawn(@supply) + unused_by_others(old self, index) <= @supply.cap
      }
  }

  // A firing is given what it wishes for, if that leaves this room.
  claim if kiln.wish(now) is :exactly(watts)
      and watts <= before.rating
      and before.confirmed is not none {
    kept = if watts <= kiln.reserve() {
      unused_by_older(old self, index)
    } else {
      unused_by_others(old self, index)
    }

    if drawn(old @supply) - before.counted + watts + kept <= @supply.cap {
      result.order == :set(watts)
    }
  }

  wish: Wish = match @kilns[index].wish(now) {
    :exactly(watts) => :exactly(min(watts, @ceiling(index)))
    :at_most(watts) => :at_most(watts)
  }

  @supply.command(index, wish)
}

// The most that a firing may be told to draw just now. Its allowance counts on loans being repaid,
// and until they are, the room that's left under the cap may be another's unused reserve. So it has
// its own reserve only beside those that are ahead of it, and borrows only beside them all.
fn Supervisor.ceiling(self, index: Size) -> Watts {
  require index < @kilns.size
  spec present = @supply.heaters[index].counted
  spec room = @supply.cap - drawn(@supply) + present
  claim unused_by_older(self, index) <= unused_by_others(self, index)
  claim result == max(
    present,
    max(
      room - unused_by_others(self, index),
      min(room - unused_by_older(self, index), @kilns[index].reserve()),
    ),
  )

  counted = @supply.heaters[index].counted
  var beside_all = @supply.cap - @supply.total() + counted, beside_older = beside_all
  for other, kiln in @kilns {
    invariant beside_all
      == room - range_list(0, other).sum(i => if i != index { unused(self, i) } else { 0 })
    invariant beside_older
      == room - range_list(0, other)
        .sum(i => if is_older(@kilns[i], @kilns[index]) { unused(self, i) } else { 0 })
    invariant beside_all <= beside_older

    if other == index { continue }
    idle = max(kiln.reserve() - @supply.heaters[other].counted, 0)
    beside_all -= idle
    if kiln.is_ahead_of(@kilns[index]) { beside_older -= idle }
  }

  max(counted, max(beside_all, min(beside_older, @kilns[index].reserve())))
}

// Takes a heater's reply: it draws `watts`, after command `number`.
pub fn Supervisor.confirm(edit self, index: Size, number: Int, watts: Watts, now: MonotonicTime) {
  // Only a reply to its latest command changes what a heater is counted at, and then to its word.
  claim if (old @supply).heaters[index].last_sent?.number == number {
    @supply.heaters[index].counted == watts and @supply.heaters[index].confirmed == watts
  } else {
    identical(self, old self)
  }

  claim every i, heater in (old @supply).heaters {
    if i != index { identical(@supply.heaters[i], heater) }
  }

  if not @supply.confirm(index, number, watts) { return }
  is_too_high = @supply.heaters[index].last_sent?.order is some(:set(told)) and watts > told
  @kilns[index].hear(watts, not is_too_high, now, edit @log)
}

pub fn Supervisor.status(self, now: MonotonicTime) -> Text { report.status(@kilns, @supply, now) }

pub fn Supervisor.note(edit self, subject: Str, event: Str) { @log.add(subject, event) }

pub fn Supervisor.has_news(self) -> Bool { not @log.is_empty() }

pub fn Supervisor.take_news(edit self) -> Text { @log.drain() }

// The power that a kiln keeps whatever it's allowed. This restates `tied_up`, to check it.
spec fn held(plant: Supervisor, index: Int, now: MonotonicTime) -> Int {
  kiln = plant.kilns.get(index) else return 0
  if kiln.can_be_steered(now) { 0 } else { plant.supply.heaters.get(index)?.counted else 0 }
}

// The power that's spoken for, by a reserve or by a heater that can't be asked to give it up.
spec fn committed(plant: Supervisor, now: MonotonicTime) -> Int {
  range_list(0, plant.kilns.size).sum(i => max(plant.kilns[i].reserve(), held(plant, i, now)))
}

spec fn id_of(kiln: Kiln) -> Int { kiln.firing?.id else 0 }

spec fn reserve_asked(kiln: Kiln) -> Int { kiln.firing?.program.reserve_watts else 0 }

// Whether a kiln that was waiting in `before` is firing in `after`.
spec fn has_started(before: Kiln, after: Kiln) -> Bool {
  before.mode is :cooling(_) and after.mode is :heating(_)
}

spec fn none_overtakes(before: [Kiln], after: [Kiln], now: MonotonicTime) -> Bool {
  before.size == after.size and every i, kiln in before {
    every j, later in before {
      if has_started(later, after[j]) and kiln.is_ready(now) and id_of(kiln) < id_of(later) {
        after[i].mode is :heating(_)
      }
    }
  }
}

// A kiln that's still ready lacks the power for its reserve, or is behind one that does.
spec fn none_waits_needlessly(plant: Supervisor, now: MonotonicTime) -> Bool {
  every kiln in plant.kilns {
    if kiln.is_ready(now) {
      any ahead in plant.kilns {
        ahead.is_ready(now)
          and id_of(ahead) <= id_of(kiln)
          and committed(plant, now) + reserve_asked(ahead) > plant.supply.cap
      }
    }
  }
}

// Does what time alone calls for. It should be called about once a second.
pub fn Supervisor.tick(edit self, now: MonotonicTime) {
  // Only a kiln that's ready starts, and none before a ready one that was queued earlier.
  claim every i, kiln in old @kilns {
    if has_started(kiln, @kilns[i]) { kiln.is_ready(now) }
  }

  claim none_overtakes(old @kilns, @kilns, now)

  // A firing starts only if its reserve fits beside the others, and beside all the power that
  // can't be taken back.
  claim every i, kiln in old @kilns {
    if has_started(kiln, @kilns[i]) { committed(self, now) <= @supply.cap }
  }

  // And it does start then, unless the supervisor is stopping or has a change to save.
  claim if not @is_stopping
      and every i, kiln in @kilns { kiln.is_saved or has_started((old @kilns)[i], kiln) } {
    none_waits_needlessly(self, now)
  }

  for edit kiln in @kilns { kiln.watch(now, edit @log) }

  // While saving fails, a firing that started would get no heat, and stall.
  if not @is_stopping and @is_saved() { @start_firings(now) }
  @share_among_firings(now)
  @share_among_cooling(now)
}

fn Supervisor.indexes_where(self, test: fn(Kiln) -> Bool) -> List<Size> {
  claim result == range_list(0, @kilns.size).filter(i => test(@kilns[i]))

  var indexes = List<Size>()
  for index, kiln in @kilns {
    if test(kiln) { indexes.push(index) }
  }

  indexes
}

// The power that a kiln can't be asked to give up, because it's cooling or out of touch.
fn Supervisor.tied_up(self, index: Size, now: MonotonicTime) -> Watts {
  if @kilns[index].can_be_steered(now) { 0 } else { @supply.heaters[index].counted }
}

// A kiln whose equipment is down is passed over, and keeps its place.
fn Supervisor.start_firings(edit self, now: MonotonicTime) {
  proved require not @is_stopping

  claim every i, kiln in old @kilns {
    identical(@kilns[i], kiln) or (kiln.is_ready(now) and @kilns[i].mode is :heating(_))
  }

  claim none_overtakes(old @kilns, @kilns, now)
  claim identical(@kilns, old @kilns) or committed(self, now) <= @supply.cap
  claim none_waits_needlessly(self, now)

  ready = @ready_in_order(now)
  reserves = ready.map(index => @firing_at(index).program.reserve_watts)
  starting = sharing.count_that_start(@uncommitted(now), reserves)
  prove every k, index in ready { reserves[k] == reserve_asked(@kilns[index]) }
  for at in 0..starting {
    invariant @kilns.size == old @kilns.size
      and identical(@supply, old @supply)
      and not @is_stopping
    invariant every k in 0..at { @kilns[ready[k]].mode is :heating(_) }
    invariant every k in at..ready.size { identical(@kilns[ready[k]], (old @kilns)[ready[k]]) }
    invariant every i, kiln in old @kilns {
      identical(@kilns[i], kiln) or (kiln.is_ready(now) and @kilns[i].mode is :heating(_))
    }

    invariant committed(self, now) == committed(old self, now) + reserves[..at].sum()
    invariant @kilns.sum(kiln => kiln.reserve()) <= @supply.cap

    spec before = self
    prove committed(before, now) + reserves[at] <= @supply.cap
    proof reserves_are_committed(before, now)
    @kilns[ready[at]].start(now, edit @log)
    prove @kilns[ready[at]].reserve() == reserves[at] and before.kilns[ready[at]].reserve() == 0
    prove @kilns.sum(kiln => kiln.reserve())
      == before.kilns.sum(kiln => kiln.reserve()) + reserves[at]
    proof start_commits(before, self, ready[at], now)
  }
}

proof fn start_commits(before: Supervisor, after: Supervisor, index: Int, now: MonotonicTime) {
  require before.kilns.size == after.kilns.size, 0 <= index < before.kilns.size
  require identical(before.supply, after.supply), before.kilns[index].mode is :cooling(:off)
  require every i, kiln in before.kilns { i == index or identical(after.kilns[i], kiln) }
  claim committed(after, now) == committed(before, now) + after.kilns[index].reserve()
}

proof fn reserves_are_committed(plant: Supervisor, now: MonotonicTime) {
  claim plant.kilns.sum(kiln => kiln.reserve()) <= committed(plant, now)
}

fn Supervisor.uncommitted(self, now: MonotonicTime) -> Int {
  claim result == @supply.cap - committed(self, now)

  var free: Int = @supply.cap
  for index, kiln in @kilns { free -= max(kiln.reserve(), @tied_up(index, now)) }
  free
}

// The kilns that could start, in the order that their firings were queued.
fn Supervisor.ready_in_order(self, now: MonotonicTime) -> List<Size> {
  claim every index in result { index < @kilns.size and @kilns[index].is_ready(now) }
  claim every index, kiln in @kilns {
    if kiln.is_ready(now) { result.has(index) }
  }

  claim every b in 0..result.size {
    every a in 0..b {
      result[a] != result[b] and id_of(@kilns[result[a]]) <= id_of(@kilns[result[b]])
    }
  }

  @indexes_where(kiln => kiln.is_ready(now)).sorted_by(index => @firing_at(index).id)
}

fn Supervisor.firing_at(self, index: Size) -> read Firing {
  @kilns[index].firing else panic("the caller chose a kiln that has a firing")
}

fn Supervisor.run_at(self, index: Size) -> read kiln.Run {
  :heating(run) = @kilns[index].mode else panic("the caller chose a kiln that's heating")
  run
}

// Whether nothing about the kilns has changed but their allowances.
spec fn only_allowances_differ(before: [Kiln], after: [Kiln]) -> Bool {
  before.size == after.size
    and every i, kiln in before { is_same_but_for_allowance(kiln, after[i]) }
}

fn Supervisor.share_among_firings(edit self, now: MonotonicTime) {
  claim only_allowances_differ(old @kilns, @kilns)

  tied = List.filled_by(@kilns.size, index => @tied_up(index, now))
  order = @indexes_where(kiln => kiln.mode is :heating(_))
    .sorted_by(index => (@run_at(index).started, @firing_at(index).id))
  needs = order.map(index => Need {
    reserve: max(@run_at(index).reserve - tied[index], 0),
    demand: max(@run_at(index).thermostat.demand() - tied[index], 0),
  })

  for position, share in sharing.allowances(max(@supply.cap - tied.sum(), 0), needs) {
    index = order[position]
    @kilns[index].allowance = tied[index] + share
  }
}

// Cooling kilns keep what they draw, unless their heaters' own reports add up to more than the cap,
// as after a restart under a lower one. Then the cap comes before the tiles. Quiet heaters are
// served first, since only the others can be turned down.
fn Supervisor.share_among_cooling(edit self, now: MonotonicTime) {
  claim only_allowances_differ(old @kilns, @kilns)

  order = @indexes_where(kiln => kiln.mode is :cooling(_))
    .sorted_by(index => @kilns[index].heater_is_fresh(now))
  needs = order.map(index => {
    reported = @supply.heaters[index].confirmed else 0
    Need { reserve: reported, demand: reported }
  })

  for position, share in sharing.allowances(@supply.cap, needs) {
    @kilns[order[position]].allowance = share
  }
}
