// Taking a kiln out of service, and putting it back. Its equipment is polled all the while, so a
// heater that's found on is counted and cooled like any other.
part of supervisor

pub fn Supervisor.withdraw(edit self, name: Str) fails Refusal {
  index = @find(name)
  if @kilns[index].has_unfinished_firing() { fail Refusal.not_finished }

  // The cap and the cooling schedule need a heater that may be on to stay in service.
  if not @is_withdrawn(index) and not @is_known_off(index) { fail Refusal.not_off }
  @supply.set_excused(index, @is_known_off(index))
  @kilns[index].set_service(true, edit @log)
}

pub fn Supervisor.reinstate(edit self, name: Str) fails Refusal {
  index = @find(name)
  if @supply.heaters[index].is_excused {
    for edit kiln in @kilns { kiln.predates_reinstating = true }
  }

  @supply.set_excused(index, false)
  @kilns[index].set_service(false, edit @log)
}

pub fn Supervisor.is_withdrawn(self, index: Size) -> Bool { @kilns[index].service.is_withdrawn }

pub fn Supervisor.is_service_saved(self, name: Str) -> Bool fails Refusal {
  @kilns[@find(name)].service.record is :saved
}

// Whether its heater last confirmed that it's off, to this run or else to an earlier one.
fn Supervisor.is_known_off(self, index: Size) -> Bool {
  kiln = @kilns[index]
  kiln.is_off()
    or (@supply.heaters[index].confirmed is none
      and kiln.mode is :cooling(_)
      and @off_on_disk.has(kiln.config.name))
}

fn Supervisor.is_off_unsaved(self, index: Size) -> Bool {
  @is_known_off(index) != @off_on_disk.has(@kilns[index].config.name)
}

// Whether a heater has come on or gone off since the last save. No firing waits for that.
pub fn Supervisor.has_unsaved_heater(self) -> Bool {
  for index in 0..@kilns.size {
    if @is_off_unsaved(index) { return true }
  }

  false
}
