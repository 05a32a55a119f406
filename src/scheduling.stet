// What the supervisor decides once a second: which firings start, and what each kiln may draw.
part of supervisor

// Does what time alone calls for. It should be called about once a second.
pub fn Supervisor.tick(edit self, now: MonotonicTime) {
  // No firing goes on once its sensor is lost.
  claim every kiln in @kilns {
    if kiln.mode is :heating(_) { not is_lost(kiln, now) }
  }

  // Only a kiln that's ready starts, and none before a ready one that was queued earlier.
  claim every i, kiln in old @kilns {
    if has_started(kiln, @kilns[i]) {
      kiln.is_ready(now) and old @can_save and old @handover is :not_asked
    }
  }

  claim none_overtakes(old @kilns, @kilns, now)

  // A firing ranks behind all that were running, and those that start together go by the queue.
  claim newcomers_rank_last(old @kilns, @kilns)

  // A firing starts only if its reserve fits beside the others, and beside all the power that
  // can't be taken back.
  claim every i, kiln in old @kilns {
    if has_started(kiln, @kilns[i]) { committed(self, now) <= @supply.cap }
  }

  // And it does start then, unless the supervisor is stopping, is handing over, can't save or has a
  // change to save.
  claim if not @is_stopping
      and @can_save
      and @handover is :not_asked
      and every i, kiln in @kilns { kiln.is_saved() or has_started((old @kilns)[i], kiln) } {
    none_waits_needlessly(self, now)
  }

  // A firing is allowed its reserve, whatever later ones reserve or demand, if that fits beside
  // the earlier ones' and the power that can't be taken back.
  claim every kiln in @kilns { has_its_reserve(self, kiln, now) }

  // The firings can all have what they want of their allowances at once, so loans are called in.
  // Only one that was resumed may keep more, beside a heater that has never answered, and at no
  // other's cost.
  claim all_intended(self, now) <= max(@supply.cap, all_held(self, now))
    or (@kilns.any(kiln => kiln.was_resumed()) and is_cut_needless(self, now))

  // No kiln is cut, unless those that can't be steered would have more than the cap between them
  // even on their cooling steps, and then they're cut to it.
  claim if all_uncut(self, now) <= @supply.cap {
    every kiln in @kilns { kiln.cut_to is none }
  }

  claim all_after_cuts(self, now) <= @supply.cap

  // Whatever the heaters have reported, they're within the cap once they do as they're now asked.
  claim all_wished(self, now) <= @supply.cap

  @watch_kilns(now)

  if @may_start_firings() and @are_kilns_saved() { @start_firings(now) }
  spec started = self
  prove if @may_start_firings()
      and every i, kiln in @kilns { kiln.is_saved() or has_started((old @kilns)[i], kiln) } {
    none_waits_needlessly(self, now)
  }

  @share_among_firings(now)
  spec shared = self
  @cut_to_cap(now)
  proof same_queue(started, self, now)
  prove every i, kiln in @kilns { has_its_reserve(self, kiln, now) } by {
    same_commitments(shared, self, i, now)
  }

  prove all_intended(self, now) == all_intended(shared, now)
  proof wishes_fit(self, now)

  if @is_only_short_on_paper(now) {
    spec cut = self
    @spare_firings()
    proof same_queue(cut, self, now)
    proof sparing_keeps_reserves(cut, self, now)
    proof sparing_adds_no_rise(cut, self, now)
    proof needless_cut_fits(self, now)
  }
}

// While saving fails, a firing that started would get no heat, and stall.
fn Supervisor.may_start_firings(self) -> Bool {
  not @is_stopping and @can_save and @handover is :not_asked
}

fn Supervisor.watch_kilns(edit self, now: MonotonicTime) {
  claim @is_stopping == old @is_stopping
    and @can_save == old @can_save
    and @handover == old @handover
  claim every i, kiln in old @kilns {
    (if kiln.is_off() or @kilns[i].is_off() { is_same_but_for_switch_off(kiln, @kilns[i]) })
      and kiln.is_ready(now) == @kilns[i].is_ready(now)
      and if @kilns[i].mode is :heating(_) { identical(@kilns[i], kiln) and not is_lost(kiln, now) }
  }

  claim every i, kiln in old @kilns {
    @kilns[i].is_cooling_blind == is_blind(kiln, now, @supply.heaters[i].is_excused)
  }

  for index, edit kiln in @kilns {
    kiln.watch(now, @supply.heaters[index].is_excused, edit @log)
  }
}

fn Supervisor.indexes_where(self, test: fn(Kiln) -> Bool) -> List<Size> {
  claim result == range_list(0, @kilns.size).filter(i => test(@kilns[i]))

  var indexes = List<Size>()
  for index, kiln in @kilns {
    if test(kiln) { indexes.push(index) }
  }

  indexes
}

// The power that a kiln can't be asked to give up, because it's cooling or out of touch.
fn Supervisor.tied_up(self, index: Size, now: MonotonicTime) -> Watts {
  if @kilns[index].can_be_steered(now) { 0 } else { @supply.heaters[index].counted }
}

// A kiln whose equipment is down is passed over, and keeps its place.
fn Supervisor.start_firings(edit self, now: MonotonicTime) {
  proved require not @is_stopping

  claim every i, kiln in old @kilns {
    identical(@kilns[i], kiln)
      or (kiln.is_ready(now) and @kilns[i].mode is :heating(_) and not is_lost(@kilns[i], now))
  }

  claim none_overtakes(old @kilns, @kilns, now)
  claim newcomers_rank_last(old @kilns, @kilns)
  claim identical(@kilns, old @kilns) or committed(self, now) <= @supply.cap
  claim none_waits_needlessly(self, now)

  ready = @ready_in_order(now)
  reserves = ready.map(index => @firing_at(index).program.reserve_watts)
  starting = sharing.count_that_start(@uncommitted(now), reserves)
  first_rank = @next_rank()
  prove every k, index in ready { reserves[k] == reserve_asked(@kilns[index]) }
  for at in 0..starting {
    invariant every k in 0..at {
      @kilns[ready[k]].mode is :heating(run) and run.rank == first_rank + k
    }

    invariant every k in at..ready.size { identical(@kilns[ready[k]], (old @kilns)[ready[k]]) }
    invariant every i, kiln in old @kilns {
      identical(@kilns[i], kiln)
        or (kiln.is_ready(now) and @kilns[i].mode is :heating(_) and not is_lost(@kilns[i], now))
    }

    invariant committed(self, now) == committed(old self, now) + reserves[..at].sum()

    spec before = self
    prove committed(before, now) + reserves[at] <= @supply.cap
    proof reserves_are_committed(before, now)
    @kilns[ready[at]].start(first_rank + at, now, edit @log)
    prove @kilns[ready[at]].reserve() == reserves[at] and before.kilns[ready[at]].reserve() == 0
    proof start_commits(before, self, ready[at], now)
  }
}

fn Supervisor.next_rank(self) -> Int {
  claim every kiln in @kilns {
    if kiln.mode is :heating(run) { run.rank < result }
  }

  var next = 0
  for kiln in @kilns {
    if kiln.mode is :heating(run) { next = max(next, run.rank + 1) }
  }

  next
}

fn Supervisor.uncommitted(self, now: MonotonicTime) -> Int {
  claim result == @supply.cap - committed(self, now)

  var free: Int = @supply.cap
  for index, kiln in @kilns { free -= max(kiln.reserve(), @tied_up(index, now)) }
  free
}

// The kilns that could start, in the order that their firings were queued.
fn Supervisor.ready_in_order(self, now: MonotonicTime) -> List<Size> {
  claim every index in result { index < @kilns.size and @kilns[index].is_ready(now) }
  claim every index, kiln in @kilns {
    if kiln.is_ready(now) { result.has(index) }
  }

  claim every b in 0..result.size {
    every a in 0..b {
      result[a] != result[b] and id_of(@kilns[result[a]]) <= id_of(@kilns[result[b]])
    }
  }

  @indexes_where(kiln => kiln.is_ready(now)).sorted_by(index => @firing_at(index).id)
}

fn Supervisor.firing_at(self, index: Size) -> read Firing {
  @kilns[index].firing else panic("the caller chose a kiln that has a firing")
}

fn Supervisor.run_at(self, index: Size) -> read kiln.Run {
  :heating(run) = @kilns[index].mode else panic("the caller chose a kiln that's heating")
  run
}

fn Supervisor.share_among_firings(edit self, now: MonotonicTime) {
  claim only_limits_differ(old @kilns, @kilns)
  claim every kiln in @kilns { has_its_reserve(self, kiln, now) }
  claim all_intended(self, now) <= max(@supply.cap, all_held(self, now))

  tied = List.filled_by(@kilns.size, index => @tied_up(index, now))
  order = @firings_in_order()
  needs = order.map(index => Need {
    reserve: max(@run_at(index).reserve - tied[index], 0),
    demand: max(@run_at(index).thermostat.demand() - tied[index], 0),
  })

  shares = sharing.allowances(max(@supply.cap - tied.sum(), 0), needs)
  prove tied.sum() == all_held(self, now)
  prove every k, index in order { needs[k].reserve == loose_reserve(self, index, now) }
  prove every k, index in order {
    if committed_up_to(self, @kilns[index], now) <= @supply.cap {
      tied[index] + shares[k] >= @kilns[index].reserve()
    }
  } by {
    older_reserves_fit(self, order, k, now)
    prove needs[..k + 1].sum(need => need.reserve)
      == order[..k + 1].sum(i => loose_reserve(self, i, now))
  }

  for position, share in shares {
    invariant only_limits_differ(old @kilns, @kilns) and identical(@supply, old @supply)
    invariant every k in 0..position { @kilns[order[k]].allowance == tied[order[k]] + shares[k] }

    index = order[position]
    @kilns[index].allowance = tied[index] + share
  }

  prove every i, kiln in @kilns { has_its_reserve(self, kiln, now) } by {
    same_commitments(old self, self, i, now)
  }

  prove all_held(self, now) == all_held(old self, now)
  prove every k, index in order {
    intended(self, index, now) - held(self, index, now) == min(needs[k].demand, shares[k])
  }

  prove order.sum(i => intended(self, i, now) - held(self, i, now))
    == range_list(0, needs.size).sum(k => min(needs[k].demand, shares[k]))
  prove range_list(0, @kilns.size).filter(i => @kilns[i].mode is :heating(_))
    == range_list(0, @kilns.size).filter(i => (old @kilns)[i].mode is :heating(_))
  proof only_firings_draw_more(self, order, now)
}

// The kilns that are firing, oldest firing first.
fn Supervisor.firings_in_order(self) -> List<Size> {
  claim is_by_age(@kilns, result)
  claim every index, kiln in @kilns {
    if kiln.mode is :heating(_) { result.has(index) }
  }

  @indexes_where(kiln => kiln.mode is :heating(_)).sorted_by(index => @run_at(index).rank)
}

// A heater that has never answered counts at its rating, and a firing that was resumed didn't have
// to fit beside that. Returns whether turning it down would then help nobody.
fn Supervisor.is_only_short_on_paper(self, now: MonotonicTime) -> Bool {
  claim result == is_cut_needless(self, now)

  var answered = 0, rises = 0
  for index, heater in @supply.heaters {
    invariant answered == range_list(0, index).sum(i => reported(self, i))
    invariant rises == range_list(0, index).sum(i => rise(self, i, now))

    if heater.confirmed is not none { answered += heater.counted }
    if @kilns[index].wish(now) is :exactly(watts) { rises += max(watts - heater.counted, 0) }
  }

  @supply.heaters.any(heater => heater.confirmed is none and not heater.is_excused)
    and answered <= @supply.cap
    and (rises == 0 or @supply.total() + rises <= @supply.cap)
}

fn Supervisor.spare_firings(edit self) {
  claim are_spared(old self, self)

  for index, heater in @supply.heaters {
    edit kiln = @kilns[index]
    if kiln.was_resumed() { kiln.allowance = max(kiln.allowance, heater.counted) }
  }
}

// What a kiln that can't be steered goes on drawing, unless it's cut. A heater that has never
// answered is left out, or each restart would cut the kilns that answered first.
fn Supervisor.standing(self, index: Size, now: MonotonicTime) -> Watts {
  if @supply.heaters[index].confirmed is none { return 0 }

  // One that's obeying is about to come down to its cooling step anyway.
  kiln = @kilns[index]
  if kiln.heater_is_obeying(now)
      and kiln.mode is :cooling(cooling)
      and cooling.limit() is some(step) {
    return min(@tied_up(index, now), step)
  }

  @tied_up(index, now)
}

// Kilns that can't be steered keep what they draw, unless that adds up to more than the cap, as
// after a restart under a lower one. Then the cap comes before the tiles. Quiet heaters are served
// first, since only the others can be turned down.
fn Supervisor.cut_to_cap(edit self, now: MonotonicTime) {
  claim only_limits_differ(old @kilns, @kilns)
  claim every i, kiln in old @kilns { @kilns[i].allowance == kiln.allowance }
  claim if all_uncut(self, now) <= @supply.cap {
    every kiln in @kilns { kiln.cut_to is none }
  }

  claim all_after_cuts(self, now) <= @supply.cap

  order = @quiet_first(now)
  needs = order.map(index => {
    watts = @standing(index, now)
    Need { reserve: watts, demand: watts }
  })

  shares = sharing.allowances(@supply.cap, needs)
  for position, share in shares {
    invariant only_limits_differ(old @kilns, @kilns) and identical(@supply, old @supply)
    invariant every i, kiln in old @kilns { @kilns[i].allowance == kiln.allowance }
    invariant every k in 0..position {
      @kilns[order[k]].cut_to == if shares[k] < needs[k].demand { shares[k] } else { none }
    }

    @kilns[order[position]].cut_to = if share < needs[position].demand { share } else { none }
  }

  proof order_is_irrelevant(self, order, now)
  prove every k, index in order {
    needs[k].reserve == uncut(self, index, now) and needs[k].demand == needs[k].reserve
  }

  prove needs.sum(need => need.reserve) == all_uncut(self, now)
  prove every k, need in needs {
    needs[..k].sum(earlier => earlier.reserve) + need.reserve <= all_uncut(self, now)
  }

  prove all_after_cuts(self, now)
    == range_list(0, needs.size).sum(k => min(needs[k].demand, shares[k]))
}

fn Supervisor.quiet_first(self, now: MonotonicTime) -> List<Size> {
  claim is_permutation(result, range_list(0, @kilns.size))
  claim every index in result { index < @kilns.size }
  claim every index in 0..@kilns.size { result.has(index) }
  claim result.all_distinct(index => index)

  @indexes_where(_ => true).sorted_by(index => @kilns[index].heater_is_obeying(now))
}
