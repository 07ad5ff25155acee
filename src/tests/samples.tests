// The two hotels and the order that tests vary, and the ways to run the program on them. A module's
// own tests and the generated days use the small hotel, and the whole sheets use the example's.

import time
import /src/bars { Drink }
import /src/day { Day }
import /src/furniture { Furniture, Piece }
import /src/hotel { Hotel, Staff }
import /src/input { Count, Name, Positive }
import /src/linens { Linen }
import /src/meals { MealOrder, Style }
import /src/menus { Course, Menu }
import /src/orders { Order, Orders }
import /src/report { Recipient }
import /src/rooms { Room, Section }
import /src/setups { Seating }
import /src/sheet { Block }
import /src/times { WrittenTime }

const plenty: Count = 1000
const example_hotel_file: [u8] = embed "../../example/hotel.json"

// It has plenty of everything, and two porters to a crew.
pub fn small_hotel() -> Hotel {
  sections: List<Section> = [
    Section { name: "A", area: 100 },
    Section { name: "B", area: 200 },
    Section { name: "C", area: 100 },
  ]

  courses: List<Course> = [
    Course {
      name: "Starter",
      dish: "Bisque",
      special: Map.of_pairs([("vegan", "Gazpacho")]),
      minutes: 20,
    },
    Course { name: "Main", dish: "Beef", prep_minutes: 120, minutes: 40 },
  ]

  Hotel {
    name: "Inn",
    rooms: [Room { name: "Grand", sections }, Room { name: "Garden", area: 100 }],
    menus: [Menu { name: "Dinner", courses }],
    furniture: Map.of(Piece.all, piece => (piece, plenty)),
    linen: Map.of_pairs([("white", Map.of(Linen.all, linen => (linen, plenty)))]),
    cellar: Map.of(Drink.all, drink => (drink, plenty)),
    staff: Staff { porters: plenty, servers: plenty, bartenders: plenty },
  }
}

// The Harbour Hotel of README.md's example, which has twelve porters and four to a crew.
pub fn example_hotel() -> Hotel { input.decode<Hotel>(example_hotel_file.utf8_lossy()) }

pub fn room(name: Name, area: Positive) -> Room { Room { name, area } }

// Its sections are called A, B and so on.
pub fn ballroom(name: Name, areas: [Positive]) -> Room {
  sections = List.filled_by(areas.size, number => {
    Section { name: "{Char(u8('A' + number))}", area: areas[number] }
  })

  Room { name, sections }
}

pub fn at(text: Str) -> WrittenTime { WrittenTime.read(text) else panic("not a time: {text}") }

// The place is written as on the sheets, such as "Garden Room" or "Grand Ballroom A+B".
pub fn order(
  name: Name,
  place: Str,
  start: Str,
  end: Str,
  guests: Positive = 40,
  seating: Seating = :rounds,
) -> Order {
  (room_name, sections) = read_place(place)
  Order { name, room: room_name, sections, start: at(start), end: at(end), guests, seating }
}

// The last word lists sections if it's made of single letters.
fn read_place(place: Str) -> (Name, List<Name>) {
  (room_name, some(last_word)) = place.cut_last(' ') else return (place, [])
  sections = last_word.split('+').map(section => Name(section))
  if sections.all(section => section.size == 1) { (room_name, sections) } else { (place, []) }
}

pub fn dinner(style: Style, serve: Str) -> MealOrder {
  MealOrder { menu: "Dinner", style, serve: at(serve) }
}

pub fn day_of(functions: [Order], hotel: Hotel = small_hotel()) -> Day {
  date = time.Date.of(2027, 6, 12) else panic("that's a date")
  Day(hotel, Orders { date, functions })
}

// The blocks as they're printed, without the sheet's title.
pub fn page(blocks: [Block]) -> Text { sheet.render("", blocks).trim() }

// What the program prints, less its last line break. Giving a number of crews stands for --crews.
pub fn sheets(
  hotel: Hotel,
  orders: [Order],
  recipients: [Recipient],
  crews: Positive? = none,
) -> Text {
  report.render(hotel, day_of(orders, hotel), recipients, crews).trim_suffix("\n")
}

pub fn refusal(functions: [Order], hotel: Hotel = small_hotel()) -> Text {
  _ = day_of(functions, hotel) catch e { return e.message }
  "accepted"
}

pub fn listed(furniture: Furniture) -> Text {
  furniture.pieces().map(piece => "{furniture.count(piece)} {piece.label}").join(", ")
}
