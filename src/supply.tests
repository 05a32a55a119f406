// Sends a wish to a heater that obeys at once, and returns its new power.
fn Supply.settle(edit self, index: Size, wish: Wish) -> Watts {
  command = @command(index, wish)
  watts = if command.order is :set(told) { told } else { @heaters[index].confirmed else 0 }
  expect @confirm(index, command.number, watts)
  watts
}

// Three 40 W heaters under a cap of 70 W, which have all said that they're off.
fn all_off() -> Supply {
  var supply = Supply.new(70, [40, 40, 40])
  for index in 0..3 { _ = supply.settle(index, :at_most(0)) }
  supply
}

test "a heater that hasn't confirmed turning down counts as still drawing" {
  var supply = all_off()
  expect supply.settle(0, :exactly(40)) == 40
  down = supply.command(0, :exactly(10))
  expect supply.settle(1, :exactly(40)) == 30
  expect supply.confirm(0, down.number, 10)
  expect supply.settle(1, :exactly(40)) == 40
}

test "a rise counts from when it's sent, and a reply to an earlier command frees nothing" {
  var supply = all_off()
  first = supply.command(0, :exactly(5))
  _ = supply.command(0, :exactly(40))
  expect not supply.confirm(0, first.number, 5)
  expect supply.total() == 40
}

test "a heater that has never answered counts at its rating, and is only asked to hold" {
  var supply = Supply.new(70, [40, 40])
  expect supply.command(0, :exactly(1)).order == :hold
  _ = supply.settle(1, :at_most(0))
  expect supply.settle(1, :exactly(40)) == 30
}

test "a turn-down is sent again, and is never undone by a higher limit" {
  var supply = all_off()
  _ = supply.settle(0, :exactly(30))
  expect supply.settle(0, :at_most(35)) == 30
  expect supply.command(0, :at_most(20)).order == :set(20)
  expect supply.command(0, :at_most(20)).order == :set(20)
  expect supply.command(0, :at_most(21)).order == :hold
}

type Which = Int where 0 <= it <= 2
type Few = Int where 0 <= it <= 50
type Move = wish(Which, Few) | limit(Which, Few) | deliver(Which, Few) | reply(Which, Few)

data RealHeater {
  watts: Watts = 0,
  number: Int = 0,
  commands: List<Command> = [],
  replies: List<(Int, Watts)> = [],
}

test "real heaters stay under the cap, though messages are lost, repeated and reordered" (
  moves: List<Move>,
) {
  var supply = all_off(), real = List.filled(3, RealHeater { number: 1 })
  for move in moves {
    match move {
      :wish(i, watts) => real[i].commands.push(supply.command(i, :exactly(watts)))
      :limit(i, watts) => real[i].commands.push(supply.command(i, :at_most(watts)))
      :deliver(i, back) => if not real[i].commands.is_empty() {
        edit heater = real[i]
        command = heater.commands[heater.commands.size - 1 - back % heater.commands.size]
        if command.number > heater.number {
          heater.number = command.number
          if command.order is :set(watts) { heater.watts = watts }
        }

        heater.replies.push((heater.number, heater.watts))
      }
      :reply(i, back) => if not real[i].replies.is_empty() {
        (number, watts) = real[i].replies[real[i].replies.size - 1 - back % real[i].replies.size]
        _ = supply.confirm(i, number, watts)
      }
    }

    expect real.sum(heater => heater.watts) <= 70
    for i, heater in real { expect heater.watts <= supply.heaters[i].counted }
  }
}
