// These tests use the played kilns in supervisor.tests.

test "a kiln can be reinstated for 5 s after its heater answers, even if that didn't obey" {
  var site = works(55_000)
  site.supervisor.withdraw("k0")
  site.ovens[0] = Oven { watts: 40_000, heater: :stuck_on, sensor: :quiet }
  site.run(1m)
  site.ovens[0].heater = :deaf
  site.run(5s)
  var later = copy site
  site.reinstate(0)
  later.run(1s)
  expect later.reinstate(0) fails :not_answering
}

test "a kiln under repair is treated the same, whether or not there was a restart" (
  polls: Polls,
  is_withdrawn_first: Bool,
) {
  var unbroken = works(70_000, found_at: [0])
  unbroken.ovens[0] = Oven { sensor: :quiet, heater: :deaf }
  if is_withdrawn_first { unbroken.withdraw(0) }
  unbroken.save()
  var sites: List<Works> = [unbroken, unbroken]
  sites[1].restart()
  for edit site in sites {
    site.run(35s)
    site.withdraw(0)
    site.ovens[0].watts = 25_000
  }

  for poll in polls {
    var orders = List<supply.Order>()
    for edit site in sites {
      command = site.ask(poll)
      site.answer(command, poll.answer)
      orders.push(command.order)
    }

    expect orders[1] == orders[0]
  }
}
