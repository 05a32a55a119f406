// What each signal does to a supervisor.
import server/scenarios { wait }
import ./helpers/commands { becomes, queue, refusal, start_supervisor, status }
import ./helpers/floor { Floor, Ovens }
import ./helpers/log_disk { LogDisk, Stall }
import ./helpers/setup { with_tool }
import ./helpers/steps { wait_until_north_is_soaking }

with Floor = Ovens.new(), LogDisk = Stall {}

test "a shutdown cools the hot kilns first, and keeps the waiting firing" with scenarios {
  with_tool(() => {
    supervisor = start_supervisor()
    for kiln in ["north", "south", "east"] { _ = queue(kiln) }
    wait_until_north_is_soaking()
    supervisor.signal(each(:term, :int))
    wait(3s)
    changes = Floor.oven(0).history.size
    expect queue("north") == refusal("the supervisor is shutting down")

    expect supervisor.wait_for_exit(1m) == 0
    expect Floor.oven(0).history[changes..] == [10_000, 4000, 0]
    expect Floor.oven(1).watts == 0 and Floor.oven(2).history.is_empty()
    expect supervisor.stdout().ends_with("supervisor: stopped\n")

    _ = start_supervisor()
    expect status().count("failed: the supervisor was shut down") == 2
    expect becomes(10s, "firing 3 running")
  })
}

test "a shutdown waits for a quiet heater, until a second signal" with scenarios {
  with_tool(() => {
    Floor.set_heater(1, :deaf)
    supervisor = start_supervisor()
    supervisor.signal(:term)
    expect supervisor.wait_for_exit(2m) is none
    supervisor.signal(:term)
    expect supervisor.wait_for_exit(10s) == 1
    expect supervisor.stdout().ends_with("these may be on: south\n")
  })
}

test "a hangup doesn't disturb a firing" with scenarios {
  with_tool(() => {
    supervisor = start_supervisor()
    _ = queue("north")
    supervisor.signal(:hup)
    expect becomes(3m, "firing 1 done")
  })
}
