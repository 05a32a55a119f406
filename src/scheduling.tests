// These tests use the played kilns in supervisor.tests.
import ./samples { at }

// Starting firings, and lending them power.

test "three firings share power for two, and all get done" {
  var site = works(55_000)
  for index in [2, 0, 1] { site.queue(index) }
  site.run(45m)
  expect site.statuses() == ["running", "waiting", "running"]
  site.run(2h)
  expect site.statuses() == ["done", "done", "done"] and site.total() == 0
}

test "a kiln with no sensor is passed over, but a firing that lacks power isn't" {
  var site = works(50_000)
  site.ovens[0].sensor = :quiet
  site.run(10s)
  site.queue(0)
  site.queue(1, 40_000)
  site.run(1s)
  site.queue(2, 5000)
  site.ovens[0].sensor = :ok
  site.supervisor.sense(0, Reading { temperature: 20_000, at: at(site.second) }, at(site.second))
  site.run(1m)
  expect site.statuses() == ["waiting", "running", "waiting"]
}

test "a heater that won't turn down keeps its power from the next firing" {
  var site = works(50_000)
  site.queue(0)
  site.run(35m)
  site.ovens[0].heater = each(:deaf, :mute, :stuck_on)
  site.run(6s)
  site.supervisor.cancel("k0")
  site.queue(1)
  site.run(1h)
  expect site.status(1) == :waiting

  site.ovens[0].heater = :ok
  site.run(2h)
  expect site.status(1) == :done
}

test "a new firing takes its reserve back from a borrower, once that has confirmed" {
  var site = works(50_000)
  site.queue(0)
  site.run(35m)
  expect site.ovens[0].watts > 26_000
  site.queue(1)
  site.run(2s)
  expect site.status(1) == :running and site.ovens[0].watts == 25_000
}

test "a new firing doesn't take an older one's reserve in place of a loan that isn't repaid" {
  var site = works(50_000)
  site.queue(0)
  site.run(10m)
  site.queue(1, 5000)
  site.run(33m)
  expect site.status(0) == :running and site.ovens[0].watts < 22_000
  expect site.ovens[1].watts == 25_000

  // The borrower fails just as it's asked to repay, and the newcomer a few seconds later.
  site.ovens[1].heater = each(:deaf, :stuck_on)
  site.queue(2, 20_000)
  site.run(4s)
  expect site.status(2) == :running
  site.ovens[2].heater = :deaf
  site.run(1m)
  expect site.ovens[1].watts + site.ovens[2].watts <= 25_000
}

test "a firing that ends just as its loan is called in is cooled by its schedule" {
  var site = works(40_000)
  site.queue(0, 5000)
  site.run(35m)
  site.ovens[0].history = []
  site.queue(1, 35_000)
  site.save()
  site.tick()
  site.shut_down()
  expect site.supervisor.command(0, at(site.second)).order == :hold
  site.run(21m)
  expect site.ovens[0].history == [24_000, 16_000, 8000, 0]
}

// The tasks keep their own time, so these can come in any order.
type Turn = check | poll | cancel | shutdown | newcomer_cancels
type Turns = List<Turn> where it.size <= 8

test "in whatever order things happen, a borrower's cooling keeps to its steps" (turns: Turns) {
  var site = works(40_000, found_at: [0, 0])
  site.queue(0, 5000)
  site.run(3m)
  site.queue(1, 35_000)
  for turn in turns {
    site.save()
    match turn {
      :check => site.tick()
      :poll => site.play(0, at(site.second))
      :cancel => site.supervisor.cancel("k0") catch _ {}
      :shutdown => site.shut_down()
      :newcomer_cancels => site.supervisor.cancel("k1") catch _ {}
    }
  }

  site.play(0, at(site.second))
}

test "beside a heater that hasn't answered, a resumed firing gives way to an older one" {
  var site = resumable_works(70_000)
  for index in [0, 1] { site.queue(index) }
  site.run(20m)
  site.ovens[2].heater = :deaf
  site.restart()
  site.run(40m)
  expect site.status(0) == :done
}

test "beside a heater that hasn't answered, a resumed firing gives way to the cap" {
  var site = resumable_works(40_000)
  site.queue(0)
  site.run(20m)
  site.ovens[2].heater = :deaf
  site.restart()
  site.run(5s)
  expect site.ovens[0].watts > 15_000
  site.ovens[1].watts = 30_000
  site.run(2s)
  expect site.total() <= 40_000 and site.ovens[1].watts == 30_000
}

// Cutting heaters that are found over the cap.

test "heaters that are found above the cap are cut to it" {
  var site = works(50_000, found_at: [30_000, 30_000, 0])
  site.run(1s)
  expect site.total() == 50_000
}

test "no kiln is cut to make room for power that another is about to give up" {
  var site = works(40_000, found_at: [40_000, 8000])
  for edit oven in site.ovens { oven.sensor = :quiet }  // so that warming ends no step
  site.run(4m)
  expect site.ovens[0].history == [32_000] and site.ovens[1].watts == 8000
}

test "it's cut after all if the other doesn't give that power up" {
  var site = works(44_000, found_at: [40_000, 8000])
  site.ovens[0].heater = each(:deaf, :stuck_on)
  site.run(6s)
  expect site.ovens[1].history == [4000]
}

test "if one of two heaters above the cap goes quiet, the other is cut in its place" {
  var site = works(50_000, found_at: [30_000, 30_000, 0])
  quiet = each(0, 1)
  site.ovens[quiet].heater = :deaf
  site.run(6s)
  expect site.ovens[quiet].watts == 30_000 and site.total() == 50_000
}

test "a heater that's found on beside a firing that's out of touch is cut to the cap" {
  var site = works(50_000)
  site.queue(0)
  site.run(35m)
  if each(true, false) { site.ovens[0].sensor = :quiet } else { site.ovens[0].heater = :deaf }
  site.run(6s)
  site.ovens[1].watts = 30_000
  site.run(2s)
  expect site.status(0) == :running and 49_000 < site.total() <= 50_000
}

test "a heater that runs away while its firing is blind or unsaved is cut to the cap" {
  var site = works(30_000, found_at: [0])
  site.queue(0)
  site.save()
  if each(true, false) { site.ovens[0].sensor = :quiet } else { site.can_save = false }
  site.run(6s)
  site.ovens[0].watts = 40_000
  site.run(2s)
  expect site.status(0) == :running and site.total() <= 30_000
}
