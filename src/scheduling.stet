// What the supervisor decides once a second: which firings start, and what each kiln may draw.
part of supervisor

// The power that a kiln keeps whatever it's allowed. This restates `tied_up`, to check it.
spec fn held(plant: Supervisor, index: Int, now: MonotonicTime) -> Int {
  kiln = plant.kilns.get(index) else return 0
  if kiln.can_be_steered(now) { 0 } else { plant.supply.heaters.get(index)?.counted else 0 }
}

// The power that's spoken for, by a reserve or by a heater that can't be asked to give it up.
spec fn committed(plant: Supervisor, now: MonotonicTime) -> Int {
  range_list(0, plant.kilns.size).sum(i => max(plant.kilns[i].reserve(), held(plant, i, now)))
}

spec fn id_of(kiln: Kiln) -> Int { kiln.firing?.id else 0 }

spec fn reserve_asked(kiln: Kiln) -> Int { kiln.firing?.program.reserve_watts else 0 }

// Whether a kiln that was waiting in `before` is firing in `after`.
spec fn has_started(before: Kiln, after: Kiln) -> Bool {
  before.mode is :cooling(_) and after.mode is :heating(_)
}

spec fn none_overtakes(before: [Kiln], after: [Kiln], now: MonotonicTime) -> Bool {
  before.size == after.size and every i, kiln in before {
    every j, later in before {
      if has_started(later, after[j]) and kiln.is_ready(now) and id_of(kiln) < id_of(later) {
        after[i].mode is :heating(_)
      }
    }
  }
}

// A kiln that's still ready lacks the power for its reserve, or is behind one that does.
spec fn none_waits_needlessly(plant: Supervisor, now: MonotonicTime) -> Bool {
  every kiln in plant.kilns {
    if kiln.is_ready(now) {
      any ahead in plant.kilns {
        ahead.is_ready(now)
          and id_of(ahead) <= id_of(kiln)
          and committed(plant, now) + reserve_asked(ahead) > plant.supply.cap
      }
    }
  }
}

// The power that's spoken for, leaving out the reserves of firings that came after `kiln`'s.
spec fn committed_up_to(plant: Supervisor, kiln: Kiln, now: MonotonicTime) -> Int {
  range_list(0, plant.kilns.size).sum(i => {
    reserve = if is_older(kiln, plant.kilns[i]) { 0 } else { plant.kilns[i].reserve() }
    max(reserve, held(plant, i, now))
  })
}

spec fn has_its_reserve(plant: Supervisor, kiln: Kiln, now: MonotonicTime) -> Bool {
  if committed_up_to(plant, kiln, now) <= plant.supply.cap {
    kiln.allowance >= kiln.reserve()
  } else {
    true
  }
}

// What a kiln would draw if its heater did as it's wished. Only a steered kiln is wished to change.
spec fn intended(plant: Supervisor, index: Int, now: MonotonicTime) -> Int {
  kiln = plant.kilns.get(index) else return 0
  :heating(run) = kiln.mode else return held(plant, index, now)
  max(held(plant, index, now), min(run.thermostat.demand(), kiln.allowance))
}

spec fn all_intended(plant: Supervisor, now: MonotonicTime) -> Int {
  range_list(0, plant.kilns.size).sum(i => intended(plant, i, now))
}

// What a cooling kiln's heater last said that it draws.
spec fn cooling_watts(plant: Supervisor, index: Int) -> Int {
  if plant.kilns.get(index)?.mode is not some(:cooling(_)) { return 0 }
  plant.supply.heaters.get(index)?.confirmed else 0
}

spec fn all_cooling_watts(plant: Supervisor) -> Int {
  range_list(0, plant.kilns.size).sum(i => cooling_watts(plant, i))
}

spec fn cooling_kept(plant: Supervisor, index: Int) -> Int {
  min(cooling_watts(plant, index), plant.kilns.get(index)?.allowance else 0)
}

spec fn all_cooling_kept(plant: Supervisor) -> Int {
  range_list(0, plant.kilns.size).sum(i => cooling_kept(plant, i))
}

// Does what time alone calls for. It should be called about once a second.
pub fn Supervisor.tick(edit self, now: MonotonicTime) {
  // No firing goes on once its sensor is lost.
  claim every kiln in @kilns {
    if kiln.mode is :heating(_) { not is_lost(kiln, now) }
  }

  // Only a kiln that's ready starts, and none before a ready one that was queued earlier.
  claim every i, kiln in old @kilns {
    if has_started(kiln, @kilns[i]) { kiln.is_ready(now) }
  }

  claim none_overtakes(old @kilns, @kilns, now)

  // A firing starts only if its reserve fits beside the others, and beside all the power that
  // can't be taken back.
  claim every i, kiln in old @kilns {
    if has_started(kiln, @kilns[i]) { committed(self, now) <= @supply.cap }
  }

  // And it does start then, unless the supervisor is stopping or has a change to save.
  claim if not @is_stopping
      and every i, kiln in @kilns { kiln.is_saved or has_started((old @kilns)[i], kiln) } {
    none_waits_needlessly(self, now)
  }

  // A firing is allowed its reserve, whatever later ones reserve or demand, if that fits beside
  // the earlier ones' and the power that can't be taken back.
  claim every kiln in @kilns { has_its_reserve(self, kiln, now) }

  // The firings can all have what they want of their allowances at once, so loans are called in.
  claim all_intended(self, now) <= max(@supply.cap, all_held(self, now))

  // No cooling kiln is allowed less than it draws, unless they've reported more than the cap
  // between them, and then they're cut to it.
  claim if all_cooling_watts(self) <= @supply.cap {
    every i, kiln in @kilns { kiln.allowance >= cooling_watts(self, i) }
  }

  claim all_cooling_kept(self) <= @supply.cap

  @watch_kilns(now)

  // While saving fails, a firing that started would get no heat, and stall.
  if not @is_stopping and @is_saved() { @start_firings(now) }
  spec started = self
  prove if not @is_stopping
      and every i, kiln in @kilns { kiln.is_saved or has_started((old @kilns)[i], kiln) } {
    none_waits_needlessly(self, now)
  }

  prove none_overtakes(old @kilns, @kilns, now)
  @share_among_firings(now)
  spec shared = self
  @share_among_cooling(now)
  proof same_queue(started, self, now)
  prove every i, kiln in @kilns { has_its_reserve(self, kiln, now) } by {
    same_commitments(shared, self, i, now)
  }

  prove all_held(self, now) == all_held(shared, now)
  prove all_intended(self, now) == all_intended(shared, now)
}

fn Supervisor.watch_kilns(edit self, now: MonotonicTime) {
  claim @is_stopping == old @is_stopping
  claim every i, kiln in old @kilns {
    (if kiln.is_off() or @kilns[i].is_off() { identical(@kilns[i], kiln) })
      and if @kilns[i].mode is :heating(_) { identical(@kilns[i], kiln) and not is_lost(kiln, now) }
  }

  for edit kiln in @kilns { kiln.watch(now, edit @log) }
}

proof fn same_queue(a: Supervisor, b: Supervisor, now: MonotonicTime) {
  require only_allowances_differ(a.kilns, b.kilns), identical(a.supply, b.supply)
  claim committed(a, now) == committed(b, now)
  claim if none_waits_needlessly(a, now) { none_waits_needlessly(b, now) }
}

fn Supervisor.indexes_where(self, test: fn(Kiln) -> Bool) -> List<Size> {
  claim result == range_list(0, @kilns.size).filter(i => test(@kilns[i]))

  var indexes = List<Size>()
  for index, kiln in @kilns {
    if test(kiln) { indexes.push(index) }
  }

  indexes
}

// The power that a kiln can't be asked to give up, because it's cooling or out of touch.
fn Supervisor.tied_up(self, index: Size, now: MonotonicTime) -> Watts {
  if @kilns[index].can_be_steered(now) { 0 } else { @supply.heaters[index].counted }
}

// A kiln whose equipment is down is passed over, and keeps its place.
fn Supervisor.start_firings(edit self, now: MonotonicTime) {
  proved require not @is_stopping

  claim every i, kiln in old @kilns {
    identical(@kilns[i], kiln)
      or (kiln.is_ready(now) and @kilns[i].mode is :heating(_) and not is_lost(@kilns[i], now))
  }

  claim none_overtakes(old @kilns, @kilns, now)
  claim identical(@kilns, old @kilns) or committed(self, now) <= @supply.cap
  claim none_waits_needlessly(self, now)

  ready = @ready_in_order(now)
  reserves = ready.map(index => @firing_at(index).program.reserve_watts)
  starting = sharing.count_that_start(@uncommitted(now), reserves)
  prove every k, index in ready { reserves[k] == reserve_asked(@kilns[index]) }
  for at in 0..starting {
    invariant every k in 0..at { @kilns[ready[k]].mode is :heating(_) }
    invariant every k in at..ready.size { identical(@kilns[ready[k]], (old @kilns)[ready[k]]) }
    invariant every i, kiln in old @kilns {
      identical(@kilns[i], kiln)
        or (kiln.is_ready(now) and @kilns[i].mode is :heating(_) and not is_lost(@kilns[i], now))
    }

    invariant committed(self, now) == committed(old self, now) + reserves[..at].sum()

    spec before = self
    prove committed(before, now) + reserves[at] <= @supply.cap
    proof reserves_are_committed(before, now)
    @kilns[ready[at]].start(now, edit @log)
    prove @kilns[ready[at]].reserve() == reserves[at] and before.kilns[ready[at]].reserve() == 0
    proof start_commits(before, self, ready[at], now)
  }
}

proof fn start_commits(before: Supervisor, after: Supervisor, index: Int, now: MonotonicTime) {
  require before.kilns.size == after.kilns.size, 0 <= index < before.kilns.size
  require identical(before.supply, after.supply), before.kilns[index].mode is :cooling(:off)
  require every i, kiln in before.kilns { i == index or identical(after.kilns[i], kiln) }
  claim committed(after, now) == committed(before, now) + after.kilns[index].reserve()
}

proof fn reserves_are_committed(plant: Supervisor, now: MonotonicTime) {
  claim plant.kilns.sum(kiln => kiln.reserve()) <= committed(plant, now)
}

fn Supervisor.uncommitted(self, now: MonotonicTime) -> Int {
  claim result == @supply.cap - committed(self, now)

  var free: Int = @supply.cap
  for index, kiln in @kilns { free -= max(kiln.reserve(), @tied_up(index, now)) }
  free
}

// The kilns that could start, in the order that their firings were queued.
fn Supervisor.ready_in_order(self, now: MonotonicTime) -> List<Size> {
  claim every index in result { index < @kilns.size and @kilns[index].is_ready(now) }
  claim every index, kiln in @kilns {
    if kiln.is_ready(now) { result.has(index) }
  }

  claim every b in 0..result.size {
    every a in 0..b {
      result[a] != result[b] and id_of(@kilns[result[a]]) <= id_of(@kilns[result[b]])
    }
  }

  @indexes_where(kiln => kiln.is_ready(now)).sorted_by(index => @firing_at(index).id)
}

fn Supervisor.firing_at(self, index: Size) -> read Firing {
  @kilns[index].firing else panic("the caller chose a kiln that has a firing")
}

fn Supervisor.run_at(self, index: Size) -> read kiln.Run {
  :heating(run) = @kilns[index].mode else panic("the caller chose a kiln that's heating")
  run
}

// Whether nothing about the kilns has changed but their allowances.
spec fn only_allowances_differ(before: [Kiln], after: [Kiln]) -> Bool {
  before.size == after.size
    and every i, kiln in before { is_same_but_for_allowance(kiln, after[i]) }
}

fn Supervisor.share_among_firings(edit self, now: MonotonicTime) {
  claim only_allowances_differ(old @kilns, @kilns)

  claim every kiln in @kilns { has_its_reserve(self, kiln, now) }

  claim all_intended(self, now) <= max(@supply.cap, all_held(self, now))

  tied = List.filled_by(@kilns.size, index => @tied_up(index, now))
  order = @firings_in_order()
  needs = order.map(index => Need {
    reserve: max(@run_at(index).reserve - tied[index], 0),
    demand: max(@run_at(index).thermostat.demand() - tied[index], 0),
  })

  shares = sharing.allowances(max(@supply.cap - tied.sum(), 0), needs)
  prove tied.sum() == all_held(self, now)
  prove every k, index in order { needs[k].reserve == loose_reserve(self, index, now) }
  prove every k, index in order {
    if committed_up_to(self, @kilns[index], now) <= @supply.cap {
      tied[index] + shares[k] >= @kilns[index].reserve()
    }
  } by {
    older_reserves_fit(self, order, k, now)
    prove needs[..k + 1].sum(need => need.reserve)
      == order[..k + 1].sum(i => loose_reserve(self, i, now))
  }

  for position, share in shares {
    invariant only_allowances_differ(old @kilns, @kilns) and identical(@supply, old @supply)
    invariant every k in 0..position { @kilns[order[k]].allowance == tied[order[k]] + shares[k] }

    index = order[position]
    @kilns[index].allowance = tied[index] + share
  }

  prove every i, kiln in @kilns { has_its_reserve(self, kiln, now) } by {
    same_commitments(old self, self, i, now)
  }

  prove all_held(self, now) == all_held(old self, now)
  prove every k, index in order {
    intended(self, index, now) - held(self, index, now) == min(needs[k].demand, shares[k])
  }

  prove order.sum(i => intended(self, i, now) - held(self, i, now))
    == range_list(0, needs.size).sum(k => min(needs[k].demand, shares[k]))
  prove range_list(0, @kilns.size).filter(i => @kilns[i].mode is :heating(_))
    == range_list(0, @kilns.size).filter(i => (old @kilns)[i].mode is :heating(_))
  proof only_firings_draw_more(self, order, now)
}

spec fn all_held(plant: Supervisor, now: MonotonicTime) -> Int {
  range_list(0, plant.kilns.size).sum(i => held(plant, i, now))
}

// The part of a kiln's reserve that it isn't holding already.
spec fn loose_reserve(plant: Supervisor, index: Int, now: MonotonicTime) -> Int {
  max((plant.kilns.get(index)?.reserve() else 0) - held(plant, index, now), 0)
}

spec fn is_by_age(kilns: [Kiln], order: [Size]) -> Bool {
  is_permutation(order, range_list(0, kilns.size).filter(i => kilns[i].mode is :heating(_)))
    and (every index in order { index < kilns.size and kilns[index].mode is :heating(_) })
    and every b in 0..order.size {
      every a in 0..b {
        order[a] != order[b] and not is_older(kilns[order[b]], kilns[order[a]])
      }
    }
}

proof fn older_reserves_fit(plant: Supervisor, order: [Size], k: Int, now: MonotonicTime) {
  require is_by_age(plant.kilns, order), 0 <= k < order.size
  claim all_held(plant, now) + order[..k + 1].sum(i => loose_reserve(plant, i, now))
    <= committed_up_to(plant, plant.kilns[order[k]], now)

  kiln = plant.kilns[order[k]]
  all = range_list(0, plant.kilns.size)
  firing = all.filter(i => plant.kilns[i].mode is :heating(_))
  prove order[..k + 1].sum(i => loose_reserve(plant, i, now))
    == order[..k + 1].sum(i => loose_unless_later(plant, kiln, i, now))
  prove order[..k + 1].sum(i => loose_unless_later(plant, kiln, i, now))
    <= order.sum(i => loose_unless_later(plant, kiln, i, now))
  prove order.sum(i => loose_unless_later(plant, kiln, i, now))
    == firing.sum(i => loose_unless_later(plant, kiln, i, now))
}

proof fn only_firings_draw_more(plant: Supervisor, order: [Size], now: MonotonicTime) {
  require is_permutation(
    order,
    range_list(0, plant.kilns.size).filter(i => plant.kilns[i].mode is :heating(_)),
  )
  claim all_intended(plant, now)
    == all_held(plant, now) + order.sum(i => intended(plant, i, now) - held(plant, i, now))

  all = range_list(0, plant.kilns.size)
  firing = all.filter(i => plant.kilns[i].mode is :heating(_))
  prove firing.sum(i => intended(plant, i, now) - held(plant, i, now))
    == all.sum(i => intended(plant, i, now) - held(plant, i, now))
}

spec fn loose_unless_later(plant: Supervisor, kiln: Kiln, index: Int, now: MonotonicTime) -> Int {
  other = plant.kilns.get(index) else return 0
  if is_older(kiln, other) { 0 } else { loose_reserve(plant, index, now) }
}

proof fn same_commitments(a: Supervisor, b: Supervisor, index: Int, now: MonotonicTime) {
  require only_allowances_differ(a.kilns, b.kilns),
    identical(a.supply, b.supply),
    0 <= index < a.kilns.size
  claim committed_up_to(a, a.kilns[index], now) == committed_up_to(b, b.kilns[index], now)
}

// The kilns that are firing, oldest firing first.
fn Supervisor.firings_in_order(self) -> List<Size> {
  claim is_by_age(@kilns, result)
  claim every index, kiln in @kilns {
    if kiln.mode is :heating(_) { result.has(index) }
  }

  @indexes_where(kiln => kiln.mode is :heating(_))
    .sorted_by(index => (@run_at(index).started, @firing_at(index).id))
}

// Cooling kilns keep what they draw, unless their heaters' own reports add up to more than the cap,
// as after a restart under a lower one. Then the cap comes before the tiles. Quiet heaters are
// served first, since only the others can be turned down.
fn Supervisor.share_among_cooling(edit self, now: MonotonicTime) {
  claim only_allowances_differ(old @kilns, @kilns)

  claim every i, kiln in old @kilns {
    if kiln.mode is :heating(_) { identical(@kilns[i], kiln) }
  }

  claim if all_cooling_watts(self) <= @supply.cap {
    every i, kiln in @kilns { kiln.allowance >= cooling_watts(self, i) }
  }

  claim all_cooling_kept(self) <= @supply.cap

  order = @cooling_quiet_first(now)
  needs = order.map(index => {
    reported = @supply.heaters[index].confirmed else 0
    Need { reserve: reported, demand: reported }
  })

  shares = sharing.allowances(@supply.cap, needs)
  for position, share in shares {
    invariant only_allowances_differ(old @kilns, @kilns) and identical(@supply, old @supply)
    invariant every i, kiln in old @kilns {
      if kiln.mode is :heating(_) { identical(@kilns[i], kiln) }
    }

    invariant every k in 0..position { @kilns[order[k]].allowance == shares[k] }

    @kilns[order[position]].allowance = share
  }

  prove range_list(0, @kilns.size).filter(i => @kilns[i].mode is :cooling(_))
    == range_list(0, @kilns.size).filter(i => (old @kilns)[i].mode is :cooling(_))
  proof only_cooling_counts(self, order)
  prove every k, index in order {
    needs[k].reserve == cooling_watts(self, index) and needs[k].demand == needs[k].reserve
  }

  prove needs.sum(need => need.reserve) == all_cooling_watts(self)
  prove every k, need in needs {
    needs[..k].sum(earlier => earlier.reserve) + need.reserve <= all_cooling_watts(self)
  }

  prove all_cooling_kept(self)
    == range_list(0, needs.size).sum(k => min(needs[k].demand, shares[k]))
}

fn Supervisor.cooling_quiet_first(self, now: MonotonicTime) -> List<Size> {
  claim is_permutation(
    result,
    range_list(0, @kilns.size).filter(i => @kilns[i].mode is :cooling(_)),
  )
  claim every index in result { index < @kilns.size and @kilns[index].mode is :cooling(_) }
  claim every index, kiln in @kilns {
    if kiln.mode is :cooling(_) { result.has(index) }
  }

  claim result.all_distinct(index => index)

  @indexes_where(kiln => kiln.mode is :cooling(_))
    .sorted_by(index => @kilns[index].heater_is_fresh(now))
}

proof fn only_cooling_counts(plant: Supervisor, order: [Size]) {
  require is_permutation(
    order,
    range_list(0, plant.kilns.size).filter(i => plant.kilns[i].mode is :cooling(_)),
  )
  claim all_cooling_watts(plant) == order.sum(i => cooling_watts(plant, i))
  claim all_cooling_kept(plant) == order.sum(i => cooling_kept(plant, i))
}
