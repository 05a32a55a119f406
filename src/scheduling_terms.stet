// The terms that the claims in scheduling.stet are written in. None of this is built.
part of supervisor

// The power that a kiln keeps whatever it's allowed. This restates `tied_up`, to check it.
spec fn held(plant: Supervisor, index: Int, now: MonotonicTime) -> Int {
  kiln = plant.kilns.get(index) else return 0
  if kiln.can_be_steered(now) { 0 } else { plant.supply.heaters.get(index)?.counted else 0 }
}

spec fn all_held(plant: Supervisor, now: MonotonicTime) -> Int {
  range_list(0, plant.kilns.size).sum(i => held(plant, i, now))
}

// The power that's spoken for, by a reserve or by a heater that can't be asked to give it up.
spec fn committed(plant: Supervisor, now: MonotonicTime) -> Int {
  range_list(0, plant.kilns.size).sum(i => max(plant.kilns[i].reserve(), held(plant, i, now)))
}

// The power that's spoken for, leaving out the reserves of firings that came after `kiln`'s.
spec fn committed_up_to(plant: Supervisor, kiln: Kiln, now: MonotonicTime) -> Int {
  range_list(0, plant.kilns.size).sum(i => {
    reserve = if is_older(kiln, plant.kilns[i]) { 0 } else { plant.kilns[i].reserve() }
    max(reserve, held(plant, i, now))
  })
}

spec fn has_its_reserve(plant: Supervisor, kiln: Kiln, now: MonotonicTime) -> Bool {
  if committed_up_to(plant, kiln, now) <= plant.supply.cap { kiln.allowance >= kiln.reserve() }
}

// What a kiln would be counted at if each firing had what it wants of its allowance.
spec fn intended(plant: Supervisor, index: Int, now: MonotonicTime) -> Int {
  kiln = plant.kilns.get(index) else return 0
  :heating(run) = kiln.mode else return held(plant, index, now)
  max(held(plant, index, now), min(run.thermostat.demand(), kiln.allowance))
}

spec fn all_intended(plant: Supervisor, now: MonotonicTime) -> Int {
  range_list(0, plant.kilns.size).sum(i => intended(plant, i, now))
}

// What a heater would draw if it did as its kiln wishes. One that has never answered is left out.
spec fn wished(plant: Supervisor, index: Int, now: MonotonicTime) -> Int {
  kiln = plant.kilns.get(index) else return 0
  heater = plant.supply.heaters.get(index) else return 0
  if heater.confirmed is none { return 0 }
  match kiln.wish(now) {
    :exactly(watts) => watts
    :at_most(watts) => min(watts, heater.counted)
    :off => 0
  }
}

spec fn all_wished(plant: Supervisor, now: MonotonicTime) -> Int {
  range_list(0, plant.kilns.size).sum(i => wished(plant, i, now))
}

spec fn id_of(kiln: Kiln) -> Int { kiln.firing?.id else 0 }

spec fn reserve_asked(kiln: Kiln) -> Int { kiln.firing?.program.reserve_watts else 0 }

// Whether a kiln that was waiting in `before` is firing in `after`.
spec fn has_started(before: Kiln, after: Kiln) -> Bool {
  before.mode is :cooling(_) and after.mode is :heating(_)
}

// No firing started while a ready one that was queued earlier was left waiting.
spec fn none_overtakes(before: [Kiln], after: [Kiln], now: MonotonicTime) -> Bool {
  before.size == after.size and every i, kiln in before {
    every j, later in before {
      if has_started(later, after[j]) and kiln.is_ready(now) and id_of(kiln) < id_of(later) {
        after[i].mode is :heating(_)
      }
    }
  }
}

spec fn newcomers_rank_last(before: [Kiln], after: [Kiln]) -> Bool {
  before.size == after.size and every i, kiln in after {
    every j, newcomer in after {
      if has_started(before[j], newcomer)
          and kiln.mode is :heating(_)
          and (not has_started(before[i], kiln) or id_of(before[i]) < id_of(before[j])) {
        is_older(kiln, newcomer)
      }
    }
  }
}

// A kiln that's still ready lacks the power for its reserve, or is behind one that does.
spec fn none_waits_needlessly(plant: Supervisor, now: MonotonicTime) -> Bool {
  every kiln in plant.kilns {
    if kiln.is_ready(now) {
      any ahead in plant.kilns {
        ahead.is_ready(now)
          and id_of(ahead) <= id_of(kiln)
          and committed(plant, now) + reserve_asked(ahead) > plant.supply.cap
      }
    }
  }
}

// What a kiln that can't be steered goes on drawing, unless it's cut. This restates `standing`.
spec fn uncut(plant: Supervisor, index: Int, now: MonotonicTime) -> Int {
  kiln = plant.kilns.get(index) else return 0
  if plant.supply.heaters.get(index)?.confirmed is none { return 0 }
  match kiln.mode {
    :cooling(:lowering(step) | :holding(Hold { limit: step, .. })) if kiln.heater_is_obeying(now) =>
      min(held(plant, index, now), step)
    else => held(plant, index, now)
  }
}

spec fn all_uncut(plant: Supervisor, now: MonotonicTime) -> Int {
  range_list(0, plant.kilns.size).sum(i => uncut(plant, i, now))
}

// What its cut leaves it of that.
spec fn after_cut(plant: Supervisor, index: Int, now: MonotonicTime) -> Int {
  min(uncut(plant, index, now), plant.kilns.get(index)?.cut_to else max_watts)
}

spec fn all_after_cuts(plant: Supervisor, now: MonotonicTime) -> Int {
  range_list(0, plant.kilns.size).sum(i => after_cut(plant, i, now))
}

// What a heater is counted at, leaving out one that has never answered.
spec fn reported(plant: Supervisor, index: Int) -> Int {
  heater = plant.supply.heaters.get(index) else return 0
  if heater.confirmed is none { 0 } else { heater.counted }
}

// How far a kiln wishes to be turned up.
spec fn rise(plant: Supervisor, index: Int, now: MonotonicTime) -> Int {
  kiln = plant.kilns.get(index) else return 0
  heater = plant.supply.heaters.get(index) else return 0
  if kiln.wish(now) is :exactly(watts) { max(watts - heater.counted, 0) } else { 0 }
}

// A heater counts at its rating for want of an answer, the others are within the cap, and no rise
// lacks room.
spec fn is_cut_needless(plant: Supervisor, now: MonotonicTime) -> Bool {
  all = range_list(0, plant.kilns.size)
  (any heater in plant.supply.heaters { heater.confirmed is none and not heater.is_excused })
    and all.sum(i => reported(plant, i)) <= plant.supply.cap
    and all.sum(i => rise(plant, i, now)) <= max(plant.supply.cap - drawn(plant.supply), 0)
}

// Nothing has changed, except that each resumed firing is now allowed the power that it has.
spec fn are_spared(before: Supervisor, after: Supervisor) -> Bool {
  only_limits_differ(before.kilns, after.kilns) and every i, kiln in before.kilns {
    kept = if kiln.was_resumed() { before.supply.heaters.get(i)?.counted else 0 } else { 0 }
    after.kilns[i].cut_to == kiln.cut_to and after.kilns[i].allowance == max(kiln.allowance, kept)
  }
}
