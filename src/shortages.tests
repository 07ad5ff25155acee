import ./bars { BarOrder }
import ./hotel { Staff }
import ./input { Count }
import ./orders { Order }
import ./tests/samples { day_of, order, small_hotel }
import ./usual_times

fn shortages_of(hotel: Hotel, orders: [Order]) -> List<Text> {
  day = day_of(orders, hotel)
  find(hotel, day, usual_times.plan(hotel, day)).map(shortage => {
    shortfall = shortage.shortfall
    until = shortfall.until.map(time => times.show(time)) else "the end"
    "{shortage.label} {shortfall.peak}/{shortage.stock} {times.show(shortfall.from)} to {until}, "
      + "{shortage.users.size} using, {shortage.idle()} idle"
  })
}

fn with_chairs(count: Count) -> Hotel {
  var hotel = small_hotel()
  hotel.furniture[:chair] = count
  hotel
}

test "furniture can serve one room after another, but not two at once" {
  first = order("First", "Garden", "09:00", "10:00")
  expect shortages_of(with_chairs(40), [first, order("Next", "Grand A", "10:56", "12:00")]) == []
  expect shortages_of(with_chairs(40), [first, order("Next", "Grand A", "10:55", "12:00")])
    == ["chairs 80/40 10:12 to 10:13, 1 using, 40 idle"]
  expect shortages_of(with_chairs(79), [first, order("Beside", "Grand A", "09:00", "12:00")])
    == ["chairs 80/79 08:17 to 10:13, 2 using, 0 idle"]
}

test "furniture that stays is counted once, and isn't in the store meanwhile" {
  both = [order("First", "Garden", "09:00", "10:00"), order("Last", "Garden", "19:00", "20:00")]
  expect shortages_of(with_chairs(40), both) == []
  expect shortages_of(with_chairs(40), both + [order("Between", "Grand A", "13:00", "14:00")])
    == ["chairs 80/40 12:17 to 14:13, 1 using, 40 idle"]
}

test "linen and drink aren't used twice in a day" {
  var hotel = small_hotel()
  hotel.linen["white"][:round_cloth] = 7
  hotel.cellar[:soft] = 39
  bar = BarOrder { package: :soft }
  expect shortages_of(hotel, [
    Order { ..order("First", "Garden", "09:00", "10:00"), bar },
    Order { ..order("Last", "Garden", "19:00", "20:00"), bar },
    Order { ..order("Smart", "Grand A", "13:00", "14:00"), linen: "gold" },
  ])
    == [
      "white round cloths 8/7 18:30 to the end, 2 using, 0 idle",
      "gold round cloths 4/0 12:30 to the end, 1 using, 0 idle",
      "bottles of soft drinks 40/39 18:30 to the end, 2 using, 0 idle",
    ]
}

test "staff can't be in two rooms at once" {
  hotel = Hotel { ..small_hotel(), staff: Staff { porters: 3, servers: 1, bartenders: 1 } }
  bar = BarOrder { package: :soft }
  expect shortages_of(hotel, [
    Order { ..order("One", "Garden", "09:00", "10:00"), bar },
    Order { ..order("Two", "Grand A", "09:10", "12:00"), bar },
  ])
    == [
      "porters 4/3 08:22 to 08:30, 2 using, 0 idle",
      "servers 2/1 08:40 to 10:00, 2 using, 0 idle",
      "bartenders 2/1 08:40 to 10:00, 2 using, 0 idle",
    ]
}
