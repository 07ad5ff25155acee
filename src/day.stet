// A day's orders, checked against the hotel and against each other.

import time
import ./bars { Bar }
import ./furniture { Furniture, Piece }
import ./hotel { Hotel }
import ./input { Count, Mistake, Name, Positive }
import ./meals { Meal }
import ./orders { Order, Orders }
import ./rooms { Place }
import ./setups { Seating }
import ./times { Time }

pub data Function {
  name: Name,
  place: Place,
  place_label: Text,
  area: Int,
  start: Time,
  end: Time,
  ready_by: Time?,
  guests: Positive,
  seating: Seating,
  setup: Furniture,
  layout: List<Furniture>,  // the part of the setup that's in each of its sections
  linen_colour: Name,
  meal: Meal?,
  bar: Bar?,
}
  where start < end,
    (ready_by else start) <= start,
    if meal is some(planned) { start <= planned.start and planned.end <= end }

pub fn Function.title(self) -> Text { "{@name} ({@place_label})" }

pub fn Function.hours(self) -> Text { times.show_span(@start, @end) }

// When the crew aims to finish setting its room.
pub fn Function.room_due(self, margin: Count) -> Time {
  min(@ready_by else @start, @start - margin)
}

pub fn Function.is_in(self, room: Size, section: Int) -> Bool {
  @place.room == room and @place.has(section)
}

pub fn Function.furniture_in(self, section: Int) -> Furniture { @layout[section - @place.first] }

pub spec fn occupies(function: Function, room: Int, section: Int, time: Time) -> Bool {
  function.place.room == room
    and function.place.first <= section < function.place.end
    and function.start <= time < function.end
}

// Two functions clash exactly if some section would hold both at some minute.
fn Function.clashes_with(self, other: Function) -> Bool {
  claim result == any room: Int, section: Int, time: Time {
    occupies(self, room, section, time) and occupies(other, room, section, time)
  }

  spec first_section = max(@place.first, other.place.first)
  spec first_minute = max(@start, other.start)
  prove if @place.overlaps(other.place) and @start < other.end and other.start < @end {
    occupies(self, @place.room, first_section, first_minute)
      and occupies(other, @place.room, first_section, first_minute)
  }

  @place.overlaps(other.place) and @start < other.end and other.start < @end
}

pub type Day { pub readonly date: time.Date, pub readonly functions: List<Function> }
  claim every later in 0..@functions.size {
    every earlier in 0..later {
      @functions[earlier].start <= @functions[later].start
        and not @functions[earlier].clashes_with(@functions[later])
    }
  }

pub fn Day.new(hotel: Hotel, orders: Orders) -> Day {
  claim if succeeds { result.functions.size == orders.functions.size }

  // No room is wanted a whole day before its function.
  claim if succeeds {
    every function in result.functions {
      function.start - (function.ready_by else function.start) < 24 * 60
    }
  }

  claim if succeeds {
    every order in orders.functions {
      any function in result.functions { is_as_ordered(hotel, order, function) }
    }
  }

  claim if succeeds {
    every function in result.functions {
      any order in orders.functions { is_as_ordered(hotel, order, function) }
    }
  }

  var functions = List<Function>()
  for order in orders.functions {
    function = check_order(hotel, order) catch e {
      fail Mistake { message: "{order.name}: {e.message}" }
    }

    functions.push(function)
  }

  functions.sort_by(function => function.start)
  for later, function in functions {
    if functions[..later].first_where(other => other.clashes_with(function)) is some(other) {
      fail Mistake {
        message: "double booking: {other.title()}, {other.hours()}, "
          + "and {function.title()}, {function.hours()}",
      }
    }
  }

  Day { date: orders.date, functions }
}

// The function has all that the order asks for, and nothing else.
pub spec fn is_as_ordered(hotel: Hotel, order: Order, function: Function) -> Bool {
  function.name == order.name
    and rooms.is_as_named(hotel.rooms, order.room, order.sections, function.place)
    and function.start == order.start.time
    and function.end == order.end.time
    and function.ready_by == order.ready_by?.time
    and function.guests == order.guests
    and function.seating == order.seating
    and function.linen_colour == order.linen
    and has_its_meal(hotel, order, function)
    and has_its_bar(order, function)
    and has_its_setup(order, function)
    and fits_its_floors(hotel, function)
}

spec fn has_its_meal(hotel: Hotel, order: Order, function: Function) -> Bool {
  ordered = order.meal else return function.meal is none
  function.meal is some(meal) and meals.is_as_ordered(ordered, order.guests, hotel.menus, meal)
}

spec fn has_its_bar(order: Order, function: Function) -> Bool {
  ordered = order.bar else return function.bar is none
  function.bar is some(bar)
    and bar.package == ordered.package
    and bar.guests == order.guests
    and bar.open == (ordered.open else order.start).time
    and bar.close == (ordered.close else order.end).time
}

// The function's sections hold its setup between them.
spec fn has_its_setup(order: Order, function: Function) -> Bool {
  setups.has_places_for(order.guests, order.seating, function.setup)
    and function.layout.size == function.place.end - function.place.first
    and every piece: Piece {
      usual =
        setups.usual_count(piece, order.guests, order.seating, order.meal?.style, function.bar)
      function.setup.count(piece) == usual + (order.extras.get(piece) else 0)
        and function.layout.sum(share => share.count(piece)) == function.setup.count(piece)
    }
}

// Only the last section can have more stage, lecterns, dance floor and bars than it holds.
spec fn fits_its_floors(hotel: Hotel, function: Function) -> Bool {
  room = hotel.rooms.get(function.place.room) else return false
  every at in 0..function.layout.size - 1 {
    room.sections.get(function.place.first + at) is some(section)
      and setups.floor_for_fixtures(function.layout[at]) <= section.area
  }
}

fn check_order(hotel: Hotel, order: Order) -> Function {
  claim if succeeds { is_as_ordered(hotel, order, result) }

  place = rooms.find_place(hotel.rooms, order.room, order.sections)
  order.check_times()
  start = order.start.time
  end = order.end.time

  meal = order.meal.map(meal_order => Meal(meal_order, order.guests, hotel.menus))
  if meal is some(planned) {
    planned.check_within(start, end)
    order.seating.check_suits(planned.style)
  }

  bar = order.bar.map(bar_order => Bar(bar_order, order.guests, start, end))
  setup = setups.furnish(order.guests, order.seating, meal?.style, bar, order.extras)
  room = hotel.rooms[place.room]
  areas = room.areas(place)

  Function {
    name: order.name,
    place,
    place_label: room.label(place.sections()),
    area: areas.sum(),
    start,
    end,
    ready_by: order.ready_by?.time,
    guests: order.guests,
    seating: order.seating,
    setup,
    layout: setups.lay_out(setup, order.seating, areas),
    linen_colour: order.linen,
    meal,
    bar,
  }
}
