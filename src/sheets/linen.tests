import /src/meals { MealOrder }
import /src/orders { Order }
import /src/tests/samples { day_of, dinner, order, page, small_hotel }
import /src/usual_times

test "every table gets a fresh cloth, and every meal a napkin" {
  day = day_of([
    Order { ..order("Talk", "Grand", "09:00", "10:00"), seating: :theatre },
    order("Quiz", "Garden", "09:00", "10:00"),
    Order {
      ..order("Lunch", "Garden", "12:00", "14:00"),
      meal: MealOrder { ..dinner(:buffet, "12:30"), spares: 2 },
    },
    Order { ..order("Drinks", "Grand", "18:00", "19:00"), seating: :reception, linen: "navy" },
  ])

  expect page(blocks(day, usual_times.plan(small_hotel(), day))) == """
    Schedule
    --------
    08:30  Lay Quiz (Garden)
             4  white round cloths
    10:00  Collect from Quiz (Garden): 4 pieces
    11:30  Lay Lunch (Garden)
              4  white round cloths
              3  white trestle cloths
             42  white napkins
    14:00  Collect from Lunch (Garden): 49 pieces
    17:30  Lay Drinks (Grand)
             5  navy cocktail cloths
    19:00  Collect from Drinks (Grand): 5 pieces

    Linen for the day
    -----------------
     5  navy cocktail cloths
    42  white napkins
     8  white round cloths
     3  white trestle cloths
    """
}
