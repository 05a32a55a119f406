// What the supervisor saves, and when a save is due. Requests and starts wait for a kiln's firing
// and its service, so each of those has a SaveState. Only a shutdown waits for which heaters are
// off and for the run number, and those are just compared with `on_disk`.
part of supervisor

// Whether this run has saved every kiln's firing and service. A save may be due even so.
pub fn Supervisor.are_kilns_saved(self) -> Bool {
  claim result == every kiln in @kilns { kiln.is_saved() }

  @kilns.all(kiln => kiln.is_saved())
}

pub fn Supervisor.is_service_saved(self, name: Str) -> Bool fails Refusal {
  claim if succeeds and result {
    any kiln in @kilns { kiln.config.name == name and kiln.service_save is :saved }
  }

  @kilns[@find(name)].service_save is :saved
}

// Whether anything but a place has changed since the last save. Places are saved on a timer.
pub fn Supervisor.needs_save(self) -> Bool {
  if not @are_kilns_saved() or @run > @on_disk.run { return true }
  for index in 0..@kilns.size {
    if @is_off_unsaved(index) { return true }
  }

  false
}

pub fn Supervisor.count_moving_places(self) -> Int { @kilns.count(kiln => kiln.has_moving_place()) }

// It isn't firing, and its heater last confirmed 0, to this run or else to an earlier one.
spec fn was_last_off(plant: Supervisor, index: Int) -> Bool {
  kiln = plant.kilns.get(index) else return false
  heater = plant.supply.heaters.get(index) else return false
  kiln.firing?.status != :running and match heater.confirmed {
    some(watts) => watts == 0 and heater.counted == 0
    none => plant.on_disk.off.has(kiln.config.name)
  }
}

// Whether its heater last confirmed that it's off, to this run or else to an earlier one.
fn Supervisor.is_known_off(self, index: Size) -> Bool {
  kiln = @kilns[index]
  kiln.is_off()
    or (@supply.heaters[index].confirmed is none
      and kiln.mode is :cooling(_)
      and @on_disk.off.has(kiln.config.name))
}

fn Supervisor.is_off_unsaved(self, index: Size) -> Bool {
  @is_known_off(index) != @on_disk.off.has(@kilns[index].config.name)
}

// `date` is the clock's time at `now`.
fn Supervisor.ledger(self, now: MonotonicTime, date: Moment) -> Ledger {
  // Each place is saved under its own kiln's name.
  claim every name, place in result.places {
    any kiln in @kilns { kiln.config.name == name and kiln.place(now, date) == place }
  }

  // It names just the kilns that are out of service.
  claim every kiln in @kilns {
    if kiln.is_withdrawn { result.withdrawn.has(kiln.config.name) }
  }

  claim every name in result.withdrawn {
    any kiln in @kilns { kiln.config.name == name and kiln.is_withdrawn }
  }

  // No kiln is saved as off while it's firing, or its heater's last word was that it's on.
  claim every name in result.off {
    any i, kiln in @kilns { kiln.config.name == name and was_last_off(self, i) }
  }

  var firings = Map<Text, Firing>(), places = Map<Text, Place>()
  var withdrawn = Set<Text>(), off = Set<Text>()
  for index, kiln in @kilns {
    if kiln.firing is some(firing) { firings[kiln.config.name] = firing }
    if kiln.place(now, date) is some(place) { places[kiln.config.name] = place }
    if kiln.is_withdrawn { withdrawn.add(kiln.config.name) }
    if @is_known_off(index) { off.add(kiln.config.name) }
  }

  Ledger { run: @run, next_id: @next_id, firings, places, withdrawn, off }
}

// Returns what to save. Saves take turns, and each ends with `mark_saved` or `mark_save_failed`.
pub fn Supervisor.begin_save(edit self, now: MonotonicTime, date: Moment) -> Ledger {
  if @handover is :asked { @handover = :saving }
  @ledger(now, date)
}

pub fn Supervisor.mark_saved(edit self, take on_disk: Ledger) {
  claim identical(@on_disk, on_disk)
  claim every kiln in @kilns {
    (kiln.firing_save is :saved) == (kiln.firing == on_disk.firings.get(kiln.config.name))
      and (kiln.service_save is :saved)
        == (kiln.is_withdrawn == on_disk.withdrawn.has(kiln.config.name))
  }

  for edit kiln in @kilns {
    kiln.mark_saved(on_disk.firings.get(kiln.config.name), on_disk.withdrawn.has(kiln.config.name))
  }

  @on_disk = on_disk
  @can_save = true
  if @handover is :saving { @handover = :saved }
  plant_changed.wake_all()
}

pub fn Supervisor.mark_save_failed(edit self) {
  @can_save = false
  if @handover is :saving | :saved { @handover = :not_asked }
  plant_changed.wake_all()
}
