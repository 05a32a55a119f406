// The account of what each heater may be drawing. Every command to a heater is made here, so the
// cap holds however the rest of the program shares the power out.
//
// A command may be lost, or arrive late, and so may its reply. So a heater is counted at the most
// that it has been told, until it confirms its latest command. That settles the matter, because a
// heater ignores any command with a lower number than one that it has seen.
import ./units { Watts }

// What a kiln would like from its heater. `at_most` never turns it up, and `off` is the one
// setting that's safe to send whatever the heater is at.
pub type Wish = exactly(Watts) | at_most(Watts) | off

// `hold` leaves the power as it is, but it's confirmed like any other command.
pub type Order = hold | set(Watts)

// Only this module can make one, so none reaches a heater without being counted.
pub type Command { pub readonly number: Int, pub readonly order: Order }

pub type Heater {
  pub readonly rating: Watts,
  pub readonly counted: Watts,
  pub readonly confirmed: Watts? = none,
  pub readonly is_excused: Bool = false,  // It hasn't answered, and is taken to be off.
  pub readonly least: Watts = 0,          // the lowest that its commands may have left it at
  pub readonly last_sent: Command? = none,
  pub readonly is_settled: Bool = false,                 // It has confirmed `last_sent`.
  unconfirmed: ProofOnly<List<Watts>> = proof_only([]),  // each `set` since it last confirmed
}
  // It's counted at no less than any power that it could be at.
  claim every watts in @unconfirmed { watts <= @counted }
  claim match @confirmed {
    some(watts) => watts <= @counted and not @is_excused
    none => @counted == if @is_excused { 0 } else { @rating }
  }
  claim if @confirmed is none {
    every watts in @unconfirmed { watts == 0 }
  }
  claim if @is_settled {
    @confirmed == @counted and @least == @counted and @unconfirmed.size == 0
  }

  // Setting it to `least` or lower is no rise, whichever of its commands have arrived.
  claim @least <= (@confirmed else 0) and every watts in @unconfirmed { @least <= watts }

// `room` is the most that this heater can be raised to within the cap.
fn Heater.order_for(self, wish: Wish, room: Int) -> Order {
  match wish {
    :off => :set(0)
    // An earlier run may have left it anywhere, so even a low setting could turn it up.
    :exactly(_) | :at_most(_) if @confirmed is none => :hold
    :exactly(watts) => :set(min(min(watts, @rating), max(room, @counted)))
    :at_most(watts) => if watts <= @least and watts < @counted { :set(watts) } else { :hold }
  }
}

spec fn watts_of(order: Order) -> [Watts] {
  match order {
    :hold => []
    :set(watts) => [watts]
  }
}

pub type Supply { pub readonly cap: Watts, pub readonly heaters: List<Heater> }

// Until it's heard from, each heater is counted at its rating.
pub fn Supply.new(cap: Watts, ratings: [Watts]) -> Supply {
  claim result.cap == cap and result.heaters.size == ratings.size
  claim every i, heater in result.heaters {
    heater.rating == ratings[i] and heater.counted == ratings[i] and heater.confirmed is none
  }

  Supply { cap, heaters: ratings.map(rating => Heater { rating, counted: rating }) }
}

// Takes a heater to be off until it answers. One that has answered goes on counting at its own
// word.
pub fn Supply.excuse(edit self, index: Size) {
  require index < @heaters.size
  spec before = (old @heaters)[index]

  claim @cap == old @cap and @heaters.size == (old @heaters).size
  claim every i, heater in @heaters {
    if i != index { identical(heater, (old @heaters)[i]) }
  }

  claim if before.confirmed is none {
    after = @heaters[index]
    after.is_excused and after.confirmed is none and after.rating == before.rating
  } else {
    identical(self, old self)
  }

  heater = @heaters[index]
  if heater.confirmed is none {
    @heaters[index] = Heater { ..heater, is_excused: true, counted: 0 }
  }
}

pub fn Supply.total(self) -> Int { @heaters.sum(heater => heater.counted) }

spec fn counted_total(heaters: [Heater]) -> Int { heaters.sum(heater => heater.counted) }

// Returns the command to send to a heater, and counts it as obeyed if it's a rise.
pub fn Supply.command(edit self, index: Size, wish: Wish) -> Command {
  require index < @heaters.size
  spec before = (old @heaters)[index]

  // No command takes the total over the cap, or adds to a total that's over it already.
  claim @cap == old @cap
  claim counted_total(@heaters) <= max(@cap, counted_total(old @heaters))

  // Sending a command frees no power, and the command is remembered until it's confirmed.
  claim @heaters.size == (old @heaters).size
  claim every i, heater in @heaters {
    if i != index { identical(heater, (old @heaters)[i]) }
  }

  claim @heaters[index].counted
    == if result.order is :set(watts) { max(before.counted, watts) } else { before.counted }
  claim @heaters[index].confirmed == before.confirmed and @heaters[index].rating == before.rating
  claim @heaters[index].is_excused == before.is_excused
  claim @heaters[index].unconfirmed == before.unconfirmed + watts_of(result.order)
  claim @heaters[index].last_sent == result
  claim if before.last_sent is some(earlier) { result.number > earlier.number }

  // A wish that fits is granted in full, and none is exceeded.
  claim if wish is :exactly(watts)
      and before.confirmed is not none
      and watts <= before.rating
      and counted_total(old @heaters) - before.counted + watts <= @cap {
    result.order == :set(watts)
  }

  claim if wish is :exactly(watts) and result.order is :set(sent) {
    sent <= watts and sent <= before.rating
  }

  claim if wish is :off { result.order == :set(0) }

  // `at_most` never turns a heater up, from the power that it confirmed or any setting since.
  claim if wish is :at_most(watts) and result.order is :set(sent) {
    sent == watts
      and before.confirmed is some(present)
      and sent <= present
      and every earlier in before.unconfirmed { sent <= earlier }
  }

  // And it does turn down any heater that has confirmed a higher power, again if that goes
  // unanswered.
  claim @heaters[index].least
    == if result.order is :set(watts) { min(before.least, watts) } else { before.least }
  claim if wish is :at_most(watts)
      and before.confirmed is not none
      and watts <= before.least
      and watts < before.counted {
    result.order == :set(watts)
  }

  room = @cap - (@total() - @heaters[index].counted)
  heater = @heaters[index]
  order = heater.order_for(wish, room)
  command = Command { number: (heater.last_sent?.number else 0) + 1, order }
  @heaters[index] = Heater {
    ..heater,
    counted: if order is :set(watts) { max(heater.counted, watts) } else { heater.counted },
    least: if order is :set(watts) { min(heater.least, watts) } else { heater.least },
    last_sent: command,
    is_settled: false,
    unconfirmed: proof_only(heater.unconfirmed + watts_of(order)),
  }

  command
}

// Takes a heater's word that it draws `watts` after command `number`. Returns false, and changes
// nothing, unless that's its latest command, since a later one may yet turn it up.
pub fn Supply.confirm(edit self, index: Size, number: Int, watts: Watts) -> Bool {
  require index < @heaters.size

  claim result == ((old @heaters)[index].last_sent?.number == number)
  claim if result {
    heater = @heaters[index]
    heater.confirmed == watts and heater.counted == watts and heater.is_settled
  } else {
    identical(self, old self)
  }

  claim @cap == old @cap and @heaters.size == (old @heaters).size
  claim every i, heater in @heaters {
    if i != index { identical(heater, (old @heaters)[i]) }
  }

  claim @heaters[index].last_sent == (old @heaters)[index].last_sent
  claim @heaters[index].rating == (old @heaters)[index].rating

  heater = @heaters[index]
  if heater.last_sent?.number != number { return false }
  @heaters[index] = Heater {
    ..heater,
    counted: watts,
    confirmed: watts,
    is_excused: false,
    least: watts,
    is_settled: true,
    unconfirmed: proof_only([]),
  }

  true
}
