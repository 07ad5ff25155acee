// Generated days in the small hotel, for the tests that follow a whole day through.

import /src/bars { BarOrder, Package }
import /src/furniture { Piece }
import /src/hotel { Hotel }
import /src/input { Count, Name, Positive }
import /src/meals { MealOrder, Style }
import /src/menus { Course, Menu }
import /src/orders { Order }
import /src/setups { Seating }
import /src/times { Time, WrittenTime }
import ./samples { order, refusal, small_hotel }

// The tests number the ballroom's sections 0 to 2, and the other room 3.
pub table Space | label: Str  | first: Int | end: Int {
  a             | "Grand A"   | 0          | 1
  b             | "Grand B"   | 1          | 2
  c             | "Grand C"   | 2          | 3
  ab            | "Grand A+B" | 0          | 2
  bc            | "Grand B+C" | 1          | 3
  whole         | "Grand"     | 0          | 3
  garden        | "Garden"    | 3          | 4
}

// The ballroom's sections' names, and each section's floor in m², by those numbers.
pub const section_names: List<Text> = ["A", "B", "C"]
pub const floors = [100, 200, 100, 100]

// A function is named after its space and its position in the orders, as in "ab-2".
pub fn space_of(name: Str) -> Space {
  Space.from_name(name.cut('-').0) else panic("{name} isn't named after a space")
}

// What the sheets should call an order's function.
pub fn title_of(order: Order) -> Text { "{order.name} ({space_of(order.name).label})" }

type HalfHours = Int where 0 <= it <= 30
type Length = Int where 1 <= it <= 6
pub type Few = Int where 0 <= it <= 400
type Minutes = Int where 0 <= it < 15  // Two of these leave some of the shortest booking.
type Wait = Int where 0 <= it <= 120   // The longest booking has this long to spare at dinner.
type Lead = Int where 0 <= it <= 800   // Half of these are inside the longest margin.
type Diners = Int where 0 <= it <= 40

type Colour = white | navy

data Catering {
  style: Style,
  is_served_after: Wait,
  spares: Few,
  vegan: Diners,
  halal: Diners,
  nut_free: Diners,
}

pub data Booking {
  space: Space,
  start: HalfHours,
  length: Length,
  is_wanted_early_by: Lead?,
  other_guests: Few,
  seating: Seating,
  colour: Colour,
  catering: Catering?,
  bar: Package?,
  bar_opens_late: Minutes,
  bar_closes_early: Minutes,
  extra: (Piece, Few),
}

// Tea fits into the shortest booking. It shares its dishes with dinner, gives one diet the standard
// dish by name, and leaves out another.
fn tea() -> Menu {
  special = Map<Name, Name>.of_pairs([("halal", "Bisque"), ("vegan", "Gazpacho")])
  courses: List<Course> = [
    Course { name: "Soup", dish: "Bisque", special, prep_minutes: 0, minutes: 6 },
    Course { name: "Cake", dish: "Scone", prep_minutes: 45, minutes: 10 },
  ]

  Menu { name: "Tea", courses }
}

fn Booking.meal(self, start: Time) -> MealOrder? {
  catering = try @catering
  has_no_seats_at_tables = @seating is :theatre | :reception
  is_brought_to_tables = catering.style is :plated | :family
  (menu, minutes) = if @length > 2 { ("Dinner", 60) } else { ("Tea", 16) }
  MealOrder {
    menu,
    style: if has_no_seats_at_tables and is_brought_to_tables { :passed } else { catering.style },
    serve: WrittenTime { time: start + min(catering.is_served_after, @length * 30 - minutes) },
    spares: catering.spares,
    special: Map<Name, Count>.of_pairs([
      ("vegan", Count(catering.vegan)),
      ("halal", Count(catering.halal)),
      ("nut-free", Count(catering.nut_free)),
    ]),
  }
}

fn Booking.as_order(self, number: Int, first_minute: Time) -> Order {
  start = first_minute + @start * 30
  end = start + @length * 30
  meal = @meal(start)
  bar = @bar.map(package => BarOrder {
    package,
    open: WrittenTime { time: start + @bar_opens_late },
    close: WrittenTime { time: end - @bar_closes_early },
  })

  on_diets: Int = if meal is some(ordered) { ordered.special.values().sum() } else { 0 }
  Order {
    ..order("{@space.name}-{number}", @space.label, times.show(start), times.show(end)),
    ready_by: @is_wanted_early_by.map(lead => WrittenTime { time: max(start - lead, 0) }),
    guests: max(@other_guests + 1, on_diets),
    seating: @seating,
    extras: Map.of_pairs([(@extra.0, Count(@extra.1))]),
    linen: @colour.name,
    meal,
    bar,
  }
}

fn Booking.collides_with(self, other: Booking) -> Bool {
  for section in @space.first..@space.end {
    for half_hour in @start..@start + @length {
      if other.space.first <= section < other.space.end
          and other.start <= half_hour < other.start + other.length {
        return true
      }
    }
  }

  false
}

type Hour = Int where 0 <= it < 30  // The last booking still ends before a second midnight.
type Crew = Int where 1 <= it <= 12
type Crews = Int where 1 <= it <= 3  // More than this would seldom have to wait.

pub data Scene {
  bookings: List<Booking>,
  first_hour: Hour,
  crew_size: Crew,
  margin: Few,
  crews: Crews,
}

// A test that calls this runs twice on each day, without --crews and with it.
pub fn Scene.each_crew_count(self) -> Positive? {
  if each(false, true) { @crews } else { none }
}

// It has as much furniture, white linen, drink and staff as the small hotel.
pub fn Scene.hotel(self) -> Hotel {
  hotel = small_hotel()
  Hotel { ..hotel, menus: hotel.menus + [tea()], crew_size: @crew_size, margin_minutes: @margin }
}

// Leaves out each booking that collides with an earlier one, after checking that it's refused.
pub fn Scene.orders(self) -> List<Order> {
  hotel = @hotel()
  var kept = List<Booking>(), orders = List<Order>()
  for booking in @bookings {
    next = booking.as_order(orders.size, @first_hour * 60)
    if kept.any(other => other.collides_with(booking)) {
      expect refusal(orders + [next], hotel).starts_with("double booking")
    } else {
      kept.push(booking)
      orders.push(next)
    }
  }

  orders
}
