import /src/input { Count, Name }
import /src/meals { MealOrder }
import /src/orders { Order }
import /src/tests/samples { day_of, dinner, order, page, small_hotel }
import /src/usual_times

test "courses are timed back from their serving, and added up over the day" {
  special = Map<Name, Count>.of_pairs([("vegan", 3)])
  day = day_of([
    Order { ..order("Lunch", "Garden", "12:00", "14:00"), meal: dinner(:buffet, "12:30") },
    order("Talk", "Garden", "15:00", "16:00"),
    Order {
      ..order("Gala", "Grand", "19:00", "22:00"),
      meal: MealOrder { ..dinner(:plated, "19:30"), spares: 2, special },
    },
  ])

  expect page(blocks(day, usual_times.plan(small_hotel(), day))) == """
    Schedule
    --------
    10:10  Start Main for Lunch (Garden): 40 + 0 spare
             40  Beef
    11:10  Start Starter for Lunch (Garden): 40 + 0 spare
             40  Bisque
    12:10  Send Starter to Lunch (Garden): 40 portions, buffet
    12:10  Send Main to Lunch (Garden): 40 portions, buffet
    17:40  Start Main for Gala (Grand): 40 + 2 spare
             39  Beef
              3  NO DISH ON THE MENU (vegan)
    18:20  Start Starter for Gala (Grand): 40 + 2 spare
             39  Bisque
              3  Gazpacho (vegan)
    19:20  Send Starter to Gala (Grand): 42 portions, plated
    19:40  Send Main to Gala (Grand): 42 portions, plated

    Portions for the day
    --------------------
    79  Beef
    79  Bisque
     3  Gazpacho (vegan)
     3  NO DISH ON THE MENU (vegan)
    """
}
