// A quiet heater is switched off if a working sensor shows its kiln above the maximum.
import server/scenarios { wait }
import ./helpers/commands { becomes, start_supervisor, status }
import ./helpers/floor { Floor, Ovens }
import ./helpers/log_disk { LogDisk, Stall }
import ./helpers/setup { with_hot_kiln }
import ./helpers/steps {
  fire_north_to, show_for, start_on_hot_kiln, switching_off, was_sent_no_setting,
}

with Floor = Ovens.new(), LogDisk = Stall {}

test "a heater whose answers are lost is switched off just above the maximum" with scenarios {
  with_hot_kiln(() => {
    supervisor = start_supervisor()
    fire_north_to(130.0)
    Floor.set_heater(0, :mute)
    wait(2m)
    oven = Floor.oven(0)
    expect oven.peak < 190.0 and oven.watts == 0
    expect supervisor.stdout().count(switching_off) == 1

    counted = status().words().list()[3].to_int() else panic("the power follows the reading")
    expect counted >= oven.history.last_items(2)[0] and status().contains(" W (unconfirmed)")
  })
}

test "a quiet heater is sent 0 from the first good reading above the maximum" with scenarios {
  with_hot_kiln(() => {
    supervisor = start_on_hot_kiln(178.0)
    Floor.set_heater(0, :mute)
    show_for(8s, 180.0)
    show_for(1s, 400.0)
    show_for(4s, 180.0)
    expect was_sent_no_setting()

    show_for(1s, 180.1)
    earlier = Floor.oven(0).settings.size
    show_for(12s, 170.0)
    expect Floor.oven(0).settings[earlier..] == [0, 0, 0, 0]
    expect status().starts_with("north: 170.0 C, 25000 W (unconfirmed), cooling\n")

    Floor.set_heater(0, :ok)
    expect becomes(6s, "north: 170.0 C, 0 W, off\n")
    expect supervisor.stdout().count(switching_off) == 1
  })
}

test "a heater that has never answered is switched off after 5 s in a hot kiln" with scenarios {
  with_hot_kiln(() => {
    Floor.set_heater(0, :mute)
    _ = start_on_hot_kiln(181.0)
    wait(3s)
    expect was_sent_no_setting()
    wait(5s)
    expect Floor.oven(0).watts == 0 and status().contains("40000 W (unconfirmed)")
  })
}

test "a sensor that was lost in this cooling gets no quiet heater switched off" with scenarios {
  with_hot_kiln(() => {
    _ = start_on_hot_kiln(178.0)
    Floor.set_heater(0, :mute)
    Floor.set_sensor(0, :deaf)
    wait(35s)
    Floor.set_sensor(0, :ok)
    show_for(20s, 180.1)
    expect status().starts_with("north: 180.1 C") and was_sent_no_setting()
  })
}
