// These tests use the played kilns in supervisor.tests.
import ./samples { at, date }

test "a waiting firing isn't started while saving fails, to stall without heat" {
  var site = works(30_000)
  for index in [0, 1] { site.queue(index) }
  site.run(1m)
  site.can_save = false
  site.run(2h)
  expect site.statuses() == ["done", "waiting", "-"]
  site.can_save = true
  site.run(2h)
  expect site.statuses() == ["done", "done", "-"]
}

test "a firing whose own start can't be saved waits for the disk, and is then fired" {
  var site = works(30_000, found_at: [0])
  site.queue(0)
  site.save()
  site.can_save = false
  site.run(1h)
  expect site.status(0) == :running and site.ovens[0].history.is_empty()
  site.can_save = true
  site.run(1h)
  expect site.status(0) == :done
}

test "a start that may not outlast a power cut is resumed, but has no heat until it's saved" {
  var site = resumable_works(55_000)
  site.queue(0)
  site.save()
  site.tick()

  // The save replaces the file, and then fails to sync it.
  site.disk = site.supervisor.begin_save(at(site.second), date(site.second))
  site.can_save = false
  site.restart()
  site.run(1h)
  expect site.status(0) == :running and site.ovens[0].history.is_empty()
  site.can_save = true
  site.run(1h)
  expect site.status(0) == :done
}

test "a save that began before a reinstate doesn't vouch for it" {
  var site = works(55_000)
  site.withdraw(0)
  under_way = site.supervisor.begin_save(at(site.second), date(site.second))
  site.reinstate(0)
  site.supervisor.mark_saved(under_way)
  expect not site.supervisor.is_service_saved("k0") and not site.supervisor.are_kilns_saved()
  site.save()
  expect site.supervisor.is_service_saved("k0") and site.disk.withdrawn.is_empty()
}
