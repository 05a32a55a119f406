// Lemmas for the proofs in ../scheduling.stet.
part of supervisor

// Whether nothing about the kilns has changed but their allowances and cuts.
spec fn only_limits_differ(before: [Kiln], after: [Kiln]) -> Bool {
  before.size == after.size and every i, kiln in before { is_same_but_for_limits(kiln, after[i]) }
}

// A kiln that's off holds no power, so starting it commits just its reserve.
proof fn start_commits(before: Supervisor, after: Supervisor, index: Int, now: MonotonicTime) {
  require before.kilns.size == after.kilns.size, 0 <= index < before.kilns.size
  require identical(before.supply, after.supply), before.kilns[index].mode is :cooling(:off)
  require every i, kiln in before.kilns { i == index or identical(after.kilns[i], kiln) }
  claim committed(after, now) == committed(before, now) + after.kilns[index].reserve()
}

proof fn reserves_are_committed(plant: Supervisor, now: MonotonicTime) {
  claim plant.kilns.sum(kiln => kiln.reserve()) <= committed(plant, now)
}

proof fn same_queue(a: Supervisor, b: Supervisor, now: MonotonicTime) {
  require only_limits_differ(a.kilns, b.kilns), identical(a.supply, b.supply)
  claim committed(a, now) == committed(b, now)
  claim if none_waits_needlessly(a, now) { none_waits_needlessly(b, now) }
}

proof fn same_commitments(a: Supervisor, b: Supervisor, index: Int, now: MonotonicTime) {
  require only_limits_differ(a.kilns, b.kilns),
    identical(a.supply, b.supply),
    0 <= index < a.kilns.size
  claim committed_up_to(a, a.kilns[index], now) == committed_up_to(b, b.kilns[index], now)
}

// Whether `order` lists each kiln that's firing once, oldest firing first.
spec fn is_by_age(kilns: [Kiln], order: [Size]) -> Bool {
  is_permutation(order, range_list(0, kilns.size).filter(i => kilns[i].mode is :heating(_)))
    and (every index in order { index < kilns.size and kilns[index].mode is :heating(_) })
    and every b in 0..order.size {
      every a in 0..b {
        order[a] != order[b] and not is_older(kilns[order[b]], kilns[order[a]])
      }
    }
}

// The part of a kiln's reserve that it isn't holding already.
spec fn loose_reserve(plant: Supervisor, index: Int, now: MonotonicTime) -> Int {
  max((plant.kilns.get(index)?.reserve() else 0) - held(plant, index, now), 0)
}

spec fn loose_unless_later(plant: Supervisor, kiln: Kiln, index: Int, now: MonotonicTime) -> Int {
  other = plant.kilns.get(index) else return 0
  if is_older(kiln, other) { 0 } else { loose_reserve(plant, index, now) }
}

// The firings up to position `k` of the order are among those that `committed_up_to` counts.
proof fn older_reserves_fit(plant: Supervisor, order: [Size], k: Int, now: MonotonicTime) {
  require is_by_age(plant.kilns, order), 0 <= k < order.size
  claim all_held(plant, now) + order[..k + 1].sum(i => loose_reserve(plant, i, now))
    <= committed_up_to(plant, plant.kilns[order[k]], now)

  kiln = plant.kilns[order[k]]
  all = range_list(0, plant.kilns.size)
  firing = all.filter(i => plant.kilns[i].mode is :heating(_))
  prove order[..k + 1].sum(i => loose_reserve(plant, i, now))
    == order[..k + 1].sum(i => loose_unless_later(plant, kiln, i, now))
  prove order[..k + 1].sum(i => loose_unless_later(plant, kiln, i, now))
    <= order.sum(i => loose_unless_later(plant, kiln, i, now))
  prove order.sum(i => loose_unless_later(plant, kiln, i, now))
    == firing.sum(i => loose_unless_later(plant, kiln, i, now))
}

proof fn only_firings_draw_more(plant: Supervisor, order: [Size], now: MonotonicTime) {
  require is_permutation(
    order,
    range_list(0, plant.kilns.size).filter(i => plant.kilns[i].mode is :heating(_)),
  )
  claim all_intended(plant, now)
    == all_held(plant, now) + order.sum(i => intended(plant, i, now) - held(plant, i, now))

  all = range_list(0, plant.kilns.size)
  firing = all.filter(i => plant.kilns[i].mode is :heating(_))
  prove firing.sum(i => intended(plant, i, now) - held(plant, i, now))
    == all.sum(i => intended(plant, i, now) - held(plant, i, now))
}

proof fn order_is_irrelevant(plant: Supervisor, order: [Size], now: MonotonicTime) {
  require is_permutation(order, range_list(0, plant.kilns.size))
  claim all_uncut(plant, now) == order.sum(i => uncut(plant, i, now))
  claim all_after_cuts(plant, now) == order.sum(i => after_cut(plant, i, now))
}

// If the power that's held fits under the cap, the allowances keep the wishes within it. If not,
// the allowances add nothing to it, and the cuts do.
proof fn wishes_fit(plant: Supervisor, now: MonotonicTime) {
  require all_intended(plant, now) <= max(plant.supply.cap, all_held(plant, now))
  require all_after_cuts(plant, now) <= plant.supply.cap
  claim all_wished(plant, now) <= plant.supply.cap

  prove every i in 0..plant.kilns.size {
    wished(plant, i, now) <= intended(plant, i, now)
      and wished(plant, i, now) + held(plant, i, now)
        <= after_cut(plant, i, now) + intended(plant, i, now)
  }

  // This sum covers the second case.
  prove all_wished(plant, now) + all_held(plant, now)
    <= all_after_cuts(plant, now) + all_intended(plant, now)
}

proof fn sparing_keeps_reserves(a: Supervisor, b: Supervisor, now: MonotonicTime) {
  require are_spared(a, b), identical(a.supply, b.supply)
  require every kiln in a.kilns { has_its_reserve(a, kiln, now) }
  claim every kiln in b.kilns { has_its_reserve(b, kiln, now) }

  prove every i, kiln in b.kilns { has_its_reserve(b, kiln, now) } by {
    same_commitments(a, b, i, now)
  }
}

proof fn sparing_adds_no_rise(a: Supervisor, b: Supervisor, now: MonotonicTime) {
  require are_spared(a, b), identical(a.supply, b.supply), is_cut_needless(a, now)
  claim is_cut_needless(b, now)
  claim b.kilns.any(kiln => kiln.was_resumed()) or all_intended(b, now) == all_intended(a, now)

  prove every i in 0..a.kilns.size { rise(b, i, now) == rise(a, i, now) }
  prove every i, kiln in b.kilns {
    kiln.was_resumed() or intended(b, i, now) == intended(a, i, now)
  }
}

proof fn needless_cut_fits(plant: Supervisor, now: MonotonicTime) {
  require is_cut_needless(plant, now)
  claim all_wished(plant, now) <= plant.supply.cap

  all = range_list(0, plant.kilns.size)

  // No kiln wishes for more than it has and its rise.
  prove every i in 0..plant.kilns.size {
    wished(plant, i, now) <= reported(plant, i) + rise(plant, i, now)
  }

  prove all_wished(plant, now)
    <= all.sum(i => reported(plant, i)) + all.sum(i => rise(plant, i, now))
}
