// Taking a kiln out of service, and putting it back. Its equipment is polled all the while, so a
// heater that's found on is counted and cooled like any other.
part of supervisor

// Whether every kiln but the one at `index` has the service and the heater that it had.
spec fn are_others_unaffected(before: Supervisor, after: Supervisor, index: Int) -> Bool {
  every i in 0..before.kilns.size {
    i == index
      or (after.kilns.get(i)?.is_withdrawn == before.kilns[i].is_withdrawn
        and after.kilns.get(i)?.service_save == before.kilns[i].service_save
        and identical(after.supply.heaters.get(i), before.supply.heaters.get(i)))
  }
}

pub fn Supervisor.withdraw(edit self, name: Str) fails Refusal {
  // A heater that may be on is never taken out of service, and one that is has no share of the cap.
  claim if succeeds {
    any i, kiln in old @kilns {
      kiln.config.name == name
        and @kilns[i].is_withdrawn
        and (kiln.is_withdrawn or was_last_off(old self, i))
        and @supply.heaters[i].counted
          == (if was_last_off(old self, i) { 0 } else { (old @supply).heaters[i].counted })
        and are_others_unaffected(old self, self, i)
    }
  } else {
    identical(self, old self)
  }

  index = @find(name)
  if @kilns[index].has_unfinished_firing() { fail Refusal.not_finished }

  // The cap and the cooling schedule need a heater that may be on to stay in service.
  if not @is_withdrawn(index) and not @is_known_off(index) { fail Refusal.not_off }
  if @is_known_off(index) { @supply.excuse(index) }
  @kilns[index].set_service(true, edit @log)
}

pub fn Supervisor.reinstate(edit self, name: Str, now: MonotonicTime) fails Refusal {
  // A withdrawn kiln comes back only if its heater has answered in the last 5 s.
  claim if succeeds {
    any i, kiln in old @kilns {
      kiln.config.name == name
        and not @kilns[i].is_withdrawn
        and (not kiln.is_withdrawn or has_just_answered(kiln, now))
        and are_others_unaffected(old self, self, i)
    }
  } else {
    identical(self, old self)
  }

  // And nothing else holds it back.
  claim if fails {
    (every kiln in @kilns { kiln.config.name != name }) or any kiln in @kilns {
      kiln.config.name == name and kiln.is_withdrawn and not has_just_answered(kiln, now)
    }
  }

  edit kiln = @kilns[@find(name)]
  if kiln.is_withdrawn and not kiln.heater_is_answering(now) { fail Refusal.not_answering }
  kiln.set_service(false, edit @log)
}

spec fn has_just_answered(kiln: Kiln, now: MonotonicTime) -> Bool {
  kiln.heater_answered is some(heard) and now - heard <= 5s
}

pub fn Supervisor.is_withdrawn(self, index: Size) -> Bool { @kilns[index].is_withdrawn }
