// Taking a kiln out of service, and putting it back. Its equipment is polled all the while, so a
// heater that's found on is counted and cooled like any other.
part of supervisor

pub fn Supervisor.withdraw(edit self, name: Str) fails Refusal {
  edit kiln = @kilns[@find(name)]
  if kiln.has_unfinished_firing() { fail Refusal.not_finished }

  // The cap and the cooling schedule need a heater that may be on to stay in service.
  if not kiln.service.is_withdrawn and not kiln.is_off() { fail Refusal.not_off }
  kiln.set_service(true, edit @log)
}

pub fn Supervisor.reinstate(edit self, name: Str) fails Refusal {
  edit kiln = @kilns[@find(name)]
  kiln.set_service(false, edit @log)
}

pub fn Supervisor.is_withdrawn(self, index: Size) -> Bool { @kilns[index].service.is_withdrawn }

pub fn Supervisor.is_service_saved(self, name: Str) -> Bool fails Refusal {
  @kilns[@find(name)].service.record is :saved
}
