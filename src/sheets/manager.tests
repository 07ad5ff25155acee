import /src/furniture { Furniture, Piece }
import /src/input { Count, Name }
import /src/meals { MealOrder }
import /src/orders { Order }
import /src/rooms { Room, Section }
import /src/setups { Seating }
import /src/tests/figures { footprints }
import /src/tests/samples { at, day_of, dinner, order, small_hotel }
import /src/usual_times

fn lines_of(title: Str, orders: [Order], hotel: Hotel = small_hotel()) -> List<Text> {
  day = day_of(orders, hotel)
  plan = usual_times.plan(hotel, day)
  all_blocks = blocks(hotel, day, plan, usual: plan)
  (all_blocks.first_where(block => block.title == title) else panic("no {title}")).lines
}

// Changing from the talk to the lunch takes 33 minutes.
fn lunch_at(start: Str, ready_by: Str? = none) -> List<Text> {
  talk = order("Talk", "Garden", "09:00", "10:00", 60, :classroom)
  lunch = order("Lunch", "Garden", start, "13:00")
  lines_of("Tight turnovers", [talk, Order { ..lunch, ready_by: ready_by.map(time => at(time)) }])
}

test "a turnover is tight once it eats into the margin" {
  expect lunch_at("11:03") == []
  expect lunch_at("11:02") == [
    "11:02  Lunch (Garden) is ready at 10:33: 29 minutes to spare",
    "         Follows Talk (Garden), which ends at 10:00",
    "         The crew can start at 10:00, and needs 33 minutes",
  ]
  expect lunch_at("10:33")[0] == "10:33  Lunch (Garden) is ready at 10:33: 0 minutes to spare"
  expect lunch_at("10:32")[0] == "10:32  Lunch (Garden) is ready at 10:33: 1 minute LATE"
}

test "a tight turnover only mentions a ready_by that's missed" {
  expect lunch_at("11:02", ready_by: "10:33") == lunch_at("11:02")
  expect lunch_at("11:02", ready_by: "10:32")[1].trim()
    == "Wanted by 10:32, and misses that by 1 minute"
}

test "a shortage says who has the stock" {
  var hotel = small_hotel()
  hotel.furniture[:chair] = 50
  orders = [
    order("First", "Garden", "09:00", "10:00"),
    order("Between", "Grand A", "13:00", "14:00"),
    order("Last", "Garden", "19:00", "20:00"),
  ]

  expect lines_of("Shortages", orders, hotel) == [
    "12:17  Short of chairs by 30 until 14:13: 80 needed at 12:17, and the hotel has 50",
    "         40  Between (Grand A)",
    "         40  in rooms between functions, and could be borrowed",
  ]
}

test "a shortage that borrowing can't cure gives the first minute at which the most is in use" {
  var hotel = small_hotel()
  hotel.furniture[:chair] = 50
  orders = [
    order("First", "Garden", "09:00", "10:00"),
    order("Long", "Grand A", "13:00", "21:00"),
    order("Second", "Garden", "14:00", "15:00"),
    order("Last", "Garden", "19:00", "20:00"),
  ]

  expect lines_of("Shortages", orders, hotel) == [
    "12:17  Short of chairs by 30 until 20:13: 80 needed at 12:17, and the hotel has 50",
    "         Even with borrowing, short by 30: 80 in use at 13:26",
    "         40  Long (Grand A)",
    "         40  Second (Garden)",
  ]
}

test "a room can be too small for its setup" {
  expect lines_of("Shortages", [order("Gala", "Grand A+B", "19:00", "20:00", 240)]) == []

  // These just fit the two sections together, but B gets 17 of their 25 tables.
  expect lines_of("Shortages", [order("Gala", "Grand A+B", "19:00", "20:00", 250)])
    == ["19:00  Short of space for Gala (Grand A+B) in B: 204 m² needed, and the section has 200"]
  expect lines_of("Shortages", [order("Gala", "Grand A+B", "19:00", "20:00", 251)])
    == ["19:00  Short of space for Gala (Grand A+B): 306 m² needed, and the room has 300"]
}

// Small sections are the ones that a table or two can overfill.
type Area = Int where 1 <= it <= 40
type Areas = List<Area> where 1 <= it.size <= 6
type Guests = Int where 1 <= it <= 60
type Extras = Int where 0 <= it <= 4

fn tenths_for(furniture: Furniture, standing: Int = 0) -> Int {
  7 * (furniture.count(:chair) + standing)
    + footprints.sum(((piece, footprint)) => furniture.count(piece) * footprint)
}

test "the manager hears of each section that's given more than it holds, or else of the whole" (
  areas: Areas,
  seating: Seating,
  guests: Guests,
  extras: Map<Piece, Extras>,
) {
  // The party has all of a ballroom but its first section.
  sections =
    List.filled_by(areas.size, number => Section { name: "S{number}", area: areas[number] })
  rooms = [Room { name: "Hall", sections: [Section { name: "Foyer", area: 50 }] + sections }]
  hotel = Hotel { ..small_hotel(), rooms }
  party = Order {
    ..order("Party", "Hall", "19:00", "21:00"),
    sections: sections.map(section => section.name),
    guests,
    seating,
    extras: Map.of(Piece.all, piece => (piece, Count(extras.get(piece) else 0))),
  }

  function = day_of([party], hotel).functions[0]
  short = "19:00  Short of space for {function.title()}"
  var expected = List<Text>()
  for number, section in sections {
    needed = tenths_for(function.layout[number]).ceil_div(10)
    if needed <= section.area { continue }
    expected.push(
      "{short} in {section.name}: {needed} m² needed, and the section has {section.area}"
    )
  }

  in_all = tenths_for(function.setup, max(guests - function.setup.count(:chair), 0)).ceil_div(10)
  floor: Int = areas.sum()
  if in_all > floor {
    expected = ["{short}: {in_all} m² needed, and the room has {floor}"]
  }

  expect lines_of("Shortages", [party], hotel) == expected
}

test "a diet with no dish is reported for each course that lacks one" {
  meal = MealOrder {
    ..dinner(:plated, "19:00"),
    special: Map<Name, Count>.of_pairs([("vegan", 3)]),
  }

  expect lines_of("Shortages", [Order { ..order("Gala", "Grand", "19:00", "20:00"), meal }])
    == ["19:20  No vegan Main on the menu for Gala (Grand): 3 guests"]
}
