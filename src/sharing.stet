// How scarce power is shared. Each firing has its reserve, and the rest is lent, oldest firing
// first. An unused reserve isn't lent, since a borrower that lost its sensor couldn't give it back
// until it had cooled.
import ./units { Watts }

pub data Need { reserve: Watts, demand: Watts }

spec fn reserved(needs: [Need]) -> Int { needs.sum(need => need.reserve) }

// Returns the most that each may draw. `needs` is in order of priority.
pub fn allowances(pool: Watts, needs: [Need]) -> List<Watts> {
  claim result.size == needs.size

  // Each gets its reserve if that fits beside those before it, whatever anyone demands.
  claim every i, need in needs {
    if reserved(needs[..i]) + need.reserve <= pool { result[i] >= need.reserve }
  }

  // Everyone can draw what they demand and are allowed, at once.
  claim range_list(0, needs.size).sum(i => min(needs[i].demand, result[i])) <= pool

  var allowed = List<Watts>(), left: Watts = pool, promised = needs.sum(need => need.reserve)
  for at, need in needs {
    invariant allowed.size == at and promised == reserved(needs[at..])
    invariant left >= min(pool - reserved(needs[..at]), promised)

    invariant range_list(0, at).sum(i => min(needs[i].demand, allowed[i])) + left <= pool

    promised -= need.reserve
    allowance = max(min(need.reserve, left), left - promised)
    allowed.push(allowance)
    left -= min(max(need.reserve, need.demand), allowance)
  }

  allowed
}

// Returns how many of the waiting firings can start, given their reserves in the order that they
// were queued. None overtakes another, or a run of small firings could keep a large one out.
pub fn count_that_start(free: Int, waiting: [Watts]) -> Size {
  claim result <= waiting.size
  claim result == 0 or waiting[..result].sum() <= free
  claim result == waiting.size or waiting[..result + 1].sum() > free

  var taken = 0
  for at, reserve in waiting {
    taken += reserve
    if taken > free { return at }
  }

  waiting.size
}
