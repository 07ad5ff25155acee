import ./bars { BarOrder }
import ./hotel { Staff }
import ./input { Count }
import ./orders { Order }
import ./tests/samples { day_of, order, small_hotel }
import ./usual_times

fn shortages_of(hotel: Hotel, orders: [Order]) -> List<Text> {
  day = day_of(orders, hotel)
  find(hotel, day, usual_times.plan(hotel, day)).map(shortage => {
    shortfall = shortage.shortfall
    until = shortfall.until.map(time => times.show(time)) else "the end"
    idle = shortfall.peak - shortage.users.sum(((_, amount)) => amount)
    borrowing = match shortage.borrowing {
      :nothing_idle => "nothing to borrow"
      :cures(amount) => "borrow {amount}"
      :falls_short(overuse) => "{overuse.in_use} in use at {times.show(overuse.at)}"
    }

    "{shortage.label} {shortfall.peak}/{shortage.stock} {times.show(shortfall.from)} to {until}, "
      + "{shortage.users.size} using, {idle} idle, {borrowing}"
  })
}

fn with_chairs(count: Count) -> Hotel {
  var hotel = small_hotel()
  hotel.furniture[:chair] = count
  hotel
}

test "furniture can serve one room after another, but not two at once" {
  first = order("First", "Garden", "09:00", "10:00")
  expect shortages_of(with_chairs(40), [first, order("Next", "Grand A", "10:56", "12:00")]) == []
  expect shortages_of(with_chairs(40), [first, order("Next", "Grand A", "10:55", "12:00")])
    == ["chairs 80/40 10:12 to 10:13, 1 using, 40 idle, borrow 40"]
  expect shortages_of(with_chairs(79), [first, order("Beside", "Grand A", "09:00", "12:00")])
    == ["chairs 80/79 08:17 to 10:13, 2 using, 0 idle, nothing to borrow"]
}

test "furniture that stays is counted once, and isn't in the store meanwhile" {
  both = [order("First", "Garden", "09:00", "10:00"), order("Last", "Garden", "19:00", "20:00")]
  expect shortages_of(with_chairs(40), both) == []
  expect shortages_of(with_chairs(40), both + [order("Between", "Grand A", "13:00", "14:00")])
    == ["chairs 80/40 12:17 to 14:13, 1 using, 40 idle, borrow 40"]
}

test "borrowing falls short if the functions come to use more than the stock" {
  expect shortages_of(with_chairs(40), [
    order("First", "Garden", "09:00", "10:00"),
    order("Long", "Grand A", "13:00", "21:00"),
    order("Last", "Garden", "19:00", "20:00"),
  ]) == ["chairs 80/40 12:17 to 20:13, 1 using, 40 idle, 80 in use at 18:26"]
}

test "linen and drink aren't used twice in a day" {
  var hotel = small_hotel()
  hotel.linen["white"][:round_cloth] = 7
  hotel.cellar[:soft] = 39
  bar = BarOrder { package: :soft }
  expect shortages_of(hotel, [
    Order { ..order("First", "Garden", "09:00", "10:00"), bar },
    Order { ..order("Last", "Garden", "19:00", "20:00"), bar },
    Order { ..order("Smart", "Grand A", "13:00", "14:00"), linen: "gold" },
  ])
    == [
      "white round cloths 8/7 18:30 to the end, 2 using, 0 idle, nothing to borrow",
      "gold round cloths 4/0 12:30 to the end, 1 using, 0 idle, nothing to borrow",
      "bottles of soft drinks 40/39 18:30 to the end, 2 using, 0 idle, nothing to borrow",
    ]
}

test "staff can't be in two rooms at once" {
  hotel = Hotel { ..small_hotel(), staff: Staff { porters: 3, servers: 1, bartenders: 1 } }
  bar = BarOrder { package: :soft }
  expect shortages_of(hotel, [
    Order { ..order("One", "Garden", "09:00", "10:00"), bar },
    Order { ..order("Two", "Grand A", "09:10", "12:00"), bar },
  ])
    == [
      "porters 4/3 08:22 to 08:30, 2 using, 0 idle, nothing to borrow",
      "servers 2/1 08:40 to 10:00, 2 using, 0 idle, nothing to borrow",
      "bartenders 2/1 08:40 to 10:00, 2 using, 0 idle, nothing to borrow",
    ]
}
