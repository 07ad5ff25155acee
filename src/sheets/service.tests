import /src/input { Count, Name }
import /src/meals { MealOrder }
import /src/orders { Order }
import /src/tests/samples { day_of, dinner, order, page, small_hotel }
import /src/usual_times

test "servers see each course's time and its special meals" {
  special = Map<Name, Count>.of_pairs([("vegan", 3)])
  day = day_of([
    order("Talk", "Garden", "15:00", "16:00"),
    Order {
      ..order("Gala", "Grand", "19:00", "22:00"),
      meal: MealOrder { ..dinner(:plated, "19:30"), special },
    },
  ])

  expect page(blocks(day, usual_times.plan(small_hotel(), day))) == """
    Schedule
    --------
    14:30  Brief 1 server for Talk (Garden)
    15:00  Open the doors for Talk (Garden): 40 guests
    16:00  See the guests out of Talk (Garden)
    18:30  Brief 3 servers for Gala (Grand)
             Dinner, plated
    19:00  Open the doors for Gala (Grand): 40 guests
    19:30  Serve Starter at Gala (Grand): Bisque
             3  Gazpacho (vegan)
    19:50  Serve Main at Gala (Grand): Beef
             3  NO DISH ON THE MENU (vegan)
    20:30  Clear the meal at Gala (Grand)
    22:00  See the guests out of Gala (Grand)
    """
}

test "the standard dish is served only if the kitchen makes some" {
  (vegans, spares, dish) = each((40, 0, ""), (39, 0, ": Bisque"), (40, 1, ": Bisque"))
  special = Map<Name, Count>.of_pairs([("vegan", Count(vegans))])
  meal = MealOrder { ..dinner(:buffet, "19:30"), special, spares }
  day = day_of([Order { ..order("Gala", "Grand", "19:00", "22:00"), meal }])

  expect blocks(day, usual_times.plan(small_hotel(), day))[0].lines[3..5]
    == ["19:30  Put out Starter at Gala (Grand){dish}", "         {vegans}  Gazpacho (vegan)"]
}
