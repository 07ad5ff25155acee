// Sets what the day's work needs against what the hotel has.

import ./bars { Drink }
import ./day { Day, Function }
import ./demand { Draw, Shortfall }
import ./furniture { Piece }
import ./hotel { Hotel }
import ./linens { Linen }
import ./staff { Shift }
import ./times { Time }
import ./turnovers { Turnover }

pub data Shortage {
  label: Text,
  stock: Size,
  shortfall: Shortfall,
  users: List<(Text, Int)>,  // the functions that have it at the peak, and how many each has
  borrowing: Borrowing,
}

// Furniture is idle if it's out of the store but no function is using it: it's on its way out of a
// room, or waiting in one for a later function.
pub type Borrowing =
  | nothing_idle          // the functions have all that's out at the peak
  | cures(idle: Int)      // this many are idle at the peak, and the stock is enough throughout
  | falls_short(Overuse)  // some are idle at the peak, but the functions need more than the stock

// The first minute of a shortage at which the most is in use. No borrowing can make up for it.
pub data Overuse { at: Time, in_use: Int, users: List<(Text, Int)> }

// One function's hold on something. Linen and drink don't come back the same day, so have no end.
data Hold { number: Size, amount: Int, from: Time, until: Time? = none }
  where from <= (until else from)

data Supply { label: Text, stock: Size, holds: List<Hold> }

pub fn find(hotel: Hotel, day: Day, plan: [Turnover]) -> List<Shortage> {
  furniture = Piece.all.flat_map(piece => {
    furniture_supply(hotel, day, plan, piece).shortages_with_idle(day, furniture_draws(plan, piece))
  })

  var others = List<Supply>()
  for colour in Set.of(day.functions.map(function => function.linen_colour)) {
    for linen in Linen.all { others.push(linen_supply(hotel, day, plan, colour, linen)) }
  }

  for drink in Drink.all { others.push(drink_supply(hotel, day, plan, drink)) }
  others.append(staff_supplies(hotel, day, plan))

  furniture + others.flat_map(supply => supply.shortages(day))
}

spec fn in_use_at(holds: [Hold], time: Time) -> Int {
  holds.sum(hold => if hold.is_held_at(time) { hold.amount } else { 0 })
}

// At no minute of the shortfall do the functions use more than this.
spec fn is_enough(amount: Int, holds: [Hold], shortfall: Shortfall) -> Bool {
  every time: Time {
    if demand.covers(shortfall, time) { in_use_at(holds, time) <= amount }
  }
}

// What the shortage says of borrowing is so. Either borrowing cures it, or it names a minute at
// which the functions do use more than the stock.
spec fn is_right_about_borrowing(shortage: Shortage, supply: Supply) -> Bool {
  shortfall = shortage.shortfall
  match shortage.borrowing {
    :nothing_idle => in_use_at(supply.holds, shortfall.peak_at) >= shortfall.peak > supply.stock
    :cures(idle) => 0 < idle == shortfall.peak - in_use_at(supply.holds, shortfall.peak_at)
      and is_enough(supply.stock, supply.holds, shortfall)
    :falls_short(overuse) =>
      overuse.in_use == in_use_at(supply.holds, overuse.at) and overuse.in_use > supply.stock
  }
}

// Linen, drink and staff are only out while a function holds them, so none is ever idle.
fn Supply.shortages(self, day: Day) -> List<Shortage> {
  claim every shortage in result { is_right_about_borrowing(shortage, self) }

  // At every minute, what's out of stock is what the holds have between them.
  claim every time: Time {
    (any shortage in result { demand.covers(shortage.shortfall, time) })
      == (in_use_at(@holds, time) > @stock)
  }

  @overuses().map(shortfall => @shortage(day, shortfall, :nothing_idle))
}

// Furniture is out of the store as the draws say, which is for longer than functions hold it.
fn Supply.shortages_with_idle(self, day: Day, draws: [Draw]) -> List<Shortage> {
  claim every shortage in result { is_right_about_borrowing(shortage, self) }

  // Whatever is in use is out of the store, so each of these lies within one shortage.
  overuses = @overuses()
  demand.shortfalls(draws, @stock).map(shortfall => {
    @shortage(day, shortfall, @borrowing(day, shortfall, overuses))
  })
}

// The stretches in which the functions hold more than the stock.
fn Supply.overuses(self) -> List<Shortfall> { demand.shortfalls(draws_for(@holds), @stock) }

fn Supply.borrowing(self, day: Day, shortfall: Shortfall, overuses: [Shortfall]) -> Borrowing {
  in_use = @holds.sum(hold => if hold.is_held_at(shortfall.peak_at) { hold.amount } else { 0 })
  if in_use >= shortfall.peak { return :nothing_idle }

  during = overuses.filter(stretch => stretch.overlaps(shortfall))
  worst = during.max_by(stretch => stretch.peak) else return :cures(shortfall.peak - in_use)
  :falls_short(Overuse {
    at: worst.peak_at,
    in_use: worst.peak,
    users: @users_at(day, worst.peak_at),
  })
}

fn Supply.shortage(self, day: Day, shortfall: Shortfall, take borrowing: Borrowing) -> Shortage {
  users = @users_at(day, shortfall.peak_at)
  Shortage { label: @label, stock: @stock, shortfall, users, borrowing }
}

fn Supply.users_at(self, day: Day, time: Time) -> List<(Text, Int)> {
  @holds
    .filter(hold => hold.amount > 0 and hold.is_held_at(time))
    .map(hold => (day.functions[hold.number].title(), hold.amount))
}

fn Hold.is_held_at(self, time: Time) -> Bool {
  @from <= time and if @until is some(until) { time < until } else { true }
}

fn Hold.for_shift(number: Size, shift: Shift) -> Hold {
  Hold { number, amount: shift.people, from: shift.from, until: shift.until }
}

fn draws_for(holds: [Hold]) -> List<Draw> {
  claim every time: Time { demand.needed_at(result, time) == in_use_at(holds, time) }

  var draws = List<Draw>()
  for hold in holds {
    draws.push(Draw { at: hold.from, amount: hold.amount })
    if hold.until is some(until) { draws.push(Draw { at: until, amount: -hold.amount }) }
  }

  draws
}

// Furniture can stay in a room between functions, so its draws follow the crew's jobs. It leaves
// the store when the job that brings it begins, and is back when the job that removes it ends.
fn furniture_draws(plan: [Turnover], piece: Piece) -> List<Draw> {
  var draws = List<Draw>()
  for turnover in plan {
    changeover = turnover.changeover
    draws.push(Draw { at: turnover.take_out.until, amount: -changeover.outgoing.count(piece) })
    draws.push(Draw { at: turnover.set.from, amount: changeover.incoming.count(piece) })
    draws.push(Draw { at: turnover.clear.until, amount: -turnover.breakdown.cleared.count(piece) })
  }

  draws
}

fn furniture_supply(hotel: Hotel, day: Day, plan: [Turnover], piece: Piece) -> Supply {
  var holds = List<Hold>()
  for number, turnover in plan {
    amount = day.functions[number].setup.count(piece)
    holds.push(Hold { number, amount, from: turnover.set.from, until: turnover.timing.over })
  }

  Supply { label: piece.label, stock: hotel.furniture.get(piece) else 0, holds }
}

fn linen_supply(hotel: Hotel, day: Day, plan: [Turnover], colour: Str, linen: Linen) -> Supply {
  var holds = List<Hold>()
  for number, function in day.functions {
    if function.linen_colour != colour { continue }
    holds.push(Hold { number, amount: linen.needed(function), from: plan[number].ready() })
  }

  stock = hotel.linen.get(colour)?.get(linen) else 0
  Supply { label: linen.in_colour(colour), stock, holds }
}

fn drink_supply(hotel: Hotel, day: Day, plan: [Turnover], drink: Drink) -> Supply {
  var holds = List<Hold>()
  for number, function in day.functions {
    bar = function.bar else continue
    shift = staff.bartenders(bar, plan[number].ready())
    holds.push(Hold { number, amount: bar.bottles(drink), from: shift.from })
  }

  Supply { label: drink.label, stock: hotel.cellar.get(drink) else 0, holds }
}

fn staff_supplies(hotel: Hotel, day: Day, plan: [Turnover]) -> List<Supply> {
  var porters = List<Hold>(), servers = List<Hold>(), bartenders = List<Hold>()
  for number, function in day.functions {
    for job in plan[number].jobs() {
      porters.push(Hold { number, amount: hotel.crew_size, from: job.from, until: job.until })
    }

    servers.push(Hold.for_shift(number, staff.servers(function, plan[number].timing)))
    if function.bar is some(bar) {
      bartenders.push(Hold.for_shift(number, staff.bartenders(bar, plan[number].ready())))
    }
  }

  [
    Supply { label: "porters", stock: hotel.staff.porters, holds: porters },
    Supply { label: "servers", stock: hotel.staff.servers, holds: servers },
    Supply { label: "bartenders", stock: hotel.staff.bartenders, holds: bartenders },
  ]
}
