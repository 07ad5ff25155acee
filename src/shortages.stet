// Sets what the day's work needs against what the hotel has.

import ./bars { Drink }
import ./day { Day, Function }
import ./demand { Draw, Shortfall }
import ./furniture { Piece }
import ./hotel { Hotel }
import ./linens { Linen }
import ./staff { Shift }
import ./times { Time }
import ./turnovers { Turnover }

pub data Shortage {
  label: Text,
  stock: Size,
  shortfall: Shortfall,
  users: List<(Text, Int)>,  // the functions that have it at the peak, and how many each has
  overuse: Overuse?,         // none if the functions never use more than the stock while it lasts
}

// The first minute of a shortage at which the most is in use. No borrowing can make up for it.
pub data Overuse { at: Time, in_use: Int, users: List<(Text, Int)> }

// Furniture that no function is using at the peak: it's on its way out, or waiting for a later one.
pub fn Shortage.idle(self) -> Int { @shortfall.peak - @users.sum(((_, amount)) => amount) }

// One function's hold on something. Linen and drink don't come back the same day, so have no end.
data Hold { number: Size, amount: Int, from: Time, until: Time? = none }
  where from <= (until else from)

data Supply { label: Text, stock: Size, holds: List<Hold>, draws: List<Draw> }

pub fn find(hotel: Hotel, day: Day, plan: [Turnover]) -> List<Shortage> {
  var supplies = Piece.all.map(piece => furniture_supply(hotel, day, plan, piece))
  for colour in Set.of(day.functions.map(function => function.linen_colour)) {
    for linen in Linen.all { supplies.push(linen_supply(hotel, day, plan, colour, linen)) }
  }

  for drink in Drink.all { supplies.push(drink_supply(hotel, day, plan, drink)) }
  supplies.append(staff_supplies(hotel, day, plan))

  supplies.flat_map(supply => supply.shortages(day))
}

spec fn in_use_at(holds: [Hold], time: Time) -> Int {
  holds.sum(hold => if hold.is_held_at(time) { hold.amount } else { 0 })
}

// At no minute of the shortfall do the functions use more than this.
spec fn is_enough(amount: Int, holds: [Hold], shortfall: Shortfall) -> Bool {
  every time: Time {
    if demand.covers(shortfall, time) { in_use_at(holds, time) <= amount }
  }
}

fn Supply.shortages(self, day: Day) -> List<Shortage> {
  // A shortage without an overuse is one that borrowing cures, and an overuse is a real one.
  claim every shortage in result {
    if shortage.overuse is some(overuse) {
      overuse.in_use == in_use_at(@holds, overuse.at) and overuse.in_use > @stock
    } else {
      is_enough(@stock, @holds, shortage.shortfall)
    }
  }

  // Whatever is in use is out of the store, so each of these lies within one shortage.
  overuses = demand.shortfalls(draws_for(@holds), @stock)
  var shortages = List<Shortage>()
  for shortfall in demand.shortfalls(@draws, @stock) {
    during = overuses.filter(stretch => stretch.overlaps(shortfall))
    overuse = during.max_by(stretch => stretch.peak).map(worst => {
      Overuse { at: worst.peak_at, in_use: worst.peak, users: @users_at(day, worst.peak_at) }
    })

    users = @users_at(day, shortfall.peak_at)
    shortages.push(Shortage { label: @label, stock: @stock, shortfall, users, overuse })
  }

  shortages
}

fn Supply.users_at(self, day: Day, time: Time) -> List<(Text, Int)> {
  @holds
    .filter(hold => hold.amount > 0 and hold.is_held_at(time))
    .map(hold => (day.functions[hold.number].title(), hold.amount))
}

fn Hold.is_held_at(self, time: Time) -> Bool {
  @from <= time and if @until is some(until) { time < until } else { true }
}

fn Hold.for_shift(number: Size, shift: Shift) -> Hold {
  Hold { number, amount: shift.people, from: shift.from, until: shift.until }
}

fn Supply.of_holds(label: Str, stock: Size, take holds: List<Hold>) -> Supply {
  claim result.stock == stock and result.holds == old holds

  // At every minute, what's out of stock is what the holds have between them.
  claim every time: Time {
    demand.needed_at(result.draws, time) == in_use_at(result.holds, time)
  }

  draws = draws_for(holds)
  Supply { label, stock, holds, draws }
}

fn draws_for(holds: [Hold]) -> List<Draw> {
  claim every time: Time { demand.needed_at(result, time) == in_use_at(holds, time) }

  var draws = List<Draw>()
  for hold in holds {
    draws.push(Draw { at: hold.from, amount: hold.amount })
    if hold.until is some(until) { draws.push(Draw { at: until, amount: -hold.amount }) }
  }

  draws
}

// Furniture can stay in a room between functions, so its draws follow the crew's jobs. It leaves
// the store when the job that brings it begins, and is back when the job that removes it ends.
fn furniture_supply(hotel: Hotel, day: Day, plan: [Turnover], piece: Piece) -> Supply {
  var holds = List<Hold>(), draws = List<Draw>()
  for number, turnover in plan {
    changeover = turnover.changeover
    draws.push(Draw { at: turnover.take_out.until, amount: -changeover.outgoing.count(piece) })
    draws.push(Draw { at: turnover.set.from, amount: changeover.incoming.count(piece) })
    draws.push(Draw { at: turnover.clear.until, amount: -turnover.breakdown.cleared.count(piece) })

    amount = day.functions[number].setup.count(piece)
    holds.push(Hold { number, amount, from: turnover.set.from, until: turnover.timing.over })
  }

  Supply { label: piece.label, stock: hotel.furniture.get(piece) else 0, holds, draws }
}

fn linen_supply(hotel: Hotel, day: Day, plan: [Turnover], colour: Str, linen: Linen) -> Supply {
  var holds = List<Hold>()
  for number, function in day.functions {
    if function.linen_colour != colour { continue }
    holds.push(Hold { number, amount: linen.needed(function), from: plan[number].ready() })
  }

  Supply.of_holds(linen.in_colour(colour), hotel.linen.get(colour)?.get(linen) else 0, holds)
}

fn drink_supply(hotel: Hotel, day: Day, plan: [Turnover], drink: Drink) -> Supply {
  var holds = List<Hold>()
  for number, function in day.functions {
    bar = function.bar else continue
    shift = staff.bartenders(bar, plan[number].ready())
    holds.push(Hold { number, amount: bar.bottles(drink), from: shift.from })
  }

  Supply.of_holds(drink.label, hotel.cellar.get(drink) else 0, holds)
}

fn staff_supplies(hotel: Hotel, day: Day, plan: [Turnover]) -> List<Supply> {
  var porters = List<Hold>(), servers = List<Hold>(), bartenders = List<Hold>()
  for number, function in day.functions {
    for job in plan[number].jobs() {
      porters.push(Hold { number, amount: hotel.crew_size, from: job.from, until: job.until })
    }

    servers.push(Hold.for_shift(number, staff.servers(function, plan[number].timing)))
    if function.bar is some(bar) {
      bartenders.push(Hold.for_shift(number, staff.bartenders(bar, plan[number].ready())))
    }
  }

  [
    Supply.of_holds("porters", hotel.staff.porters, porters),
    Supply.of_holds("servers", hotel.staff.servers, servers),
    Supply.of_holds("bartenders", hotel.staff.bartenders, bartenders),
  ]
}
