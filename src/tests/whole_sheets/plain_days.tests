// Whole sheets for days on which nothing is late or short.

import /src/bars { BarOrder }
import /src/input { Count, Name }
import /src/meals { MealOrder }
import /src/orders { Order }
import /src/report { Recipient }
import /src/tests/samples { at, example_hotel, order, sheets }

fn vegans(count: Count) -> Map<Name, Count> { Map<Name, Count>.of_pairs([("vegan", count)]) }

test "cabaret seating with a family meal and a full bar, in sections that are named backwards" {
  orders = [
    Order {
      ..order("Awards", "Grand Ballroom C+B", "19:00", "23:00", 76, :cabaret),
      meal: MealOrder {
        menu: "Wedding dinner",
        style: :family,
        serve: at("19:30"),
        spares: 3,
        special: vegans(4),
      },
      bar: BarOrder { package: :full, open: at("19:15"), close: at("22:45") },
    },
  ]

  expect sheets(example_hotel(), orders, Recipient.all) == """
    KITCHEN SHEET: Harbour Hotel, Saturday 2027-06-12
    =================================================

    Schedule
    --------
    16:45  Start Main for Awards (Grand Ballroom B+C): 76 + 3 spare
             75  Beef Wellington
              4  Stuffed squash (vegan)
    18:20  Start Starter for Awards (Grand Ballroom B+C): 76 + 3 spare
             75  Crab bisque
              4  Gazpacho (vegan)
    19:20  Send Starter to Awards (Grand Ballroom B+C): 79 portions, family
    19:30  Start Dessert for Awards (Grand Ballroom B+C): 76 + 3 spare
             75  Lemon tart
              4  Sorbet (vegan)
    19:45  Send Main to Awards (Grand Ballroom B+C): 79 portions, family
    20:30  Send Dessert to Awards (Grand Ballroom B+C): 79 portions, family

    Portions for the day
    --------------------
    75  Beef Wellington
    75  Crab bisque
     4  Gazpacho (vegan)
    75  Lemon tart
     4  Sorbet (vegan)
     4  Stuffed squash (vegan)


    BAR SHEET: Harbour Hotel, Saturday 2027-06-12
    =============================================

    Schedule
    --------
    18:45  Stock 1 counter for Awards (Grand Ballroom B+C): 2 bartenders
             22  bottles of soft drinks
             69  bottles of beer
             21  bottles of wine
              6  bottles of spirits
    19:15  Open the bar at Awards (Grand Ballroom B+C): full bar
    22:45  Close the bar at Awards (Grand Ballroom B+C)

    From the cellar
    ---------------
    69  bottles of beer
    22  bottles of soft drinks
     6  bottles of spirits
    21  bottles of wine


    SETUP SHEET: Harbour Hotel, Saturday 2027-06-12
    ===============================================

    Schedule
    --------
    17:59  Set Grand Ballroom B+C for Awards: cabaret, 76 guests (by 18:30)
             Open the wall between B and C
                           Found  Out  Stays  In  Total  in B  in C
             round tables      0    0      0  13     13     7     6
             chairs            0    0      0  76     76    40    36
             bar counters      0    0      0   1      1     1     0
    23:00  Divide Grand Ballroom B+C, after Awards (by 23:10)
             Close the wall between B and C
    23:10  Clear Grand Ballroom B+C, after Awards (by 23:31)
             13  round tables
             76  chairs
              1  bar counters


    LINEN SHEET: Harbour Hotel, Saturday 2027-06-12
    ===============================================

    Schedule
    --------
    18:30  Lay Awards (Grand Ballroom B+C)
             13  white round cloths
             79  white napkins
    23:00  Collect from Awards (Grand Ballroom B+C): 92 pieces

    Linen for the day
    -----------------
    79  white napkins
    13  white round cloths


    SERVICE SHEET: Harbour Hotel, Saturday 2027-06-12
    =================================================

    Schedule
    --------
    18:30  Brief 4 servers for Awards (Grand Ballroom B+C)
             Wedding dinner, family
    19:00  Open the doors for Awards (Grand Ballroom B+C): 76 guests
    19:30  Serve Starter at Awards (Grand Ballroom B+C): Crab bisque
             4  Gazpacho (vegan)
    19:55  Serve Main at Awards (Grand Ballroom B+C): Beef Wellington
             4  Stuffed squash (vegan)
    20:40  Serve Dessert at Awards (Grand Ballroom B+C): Lemon tart
             4  Sorbet (vegan)
    21:10  Clear the meal at Awards (Grand Ballroom B+C)
    23:00  See the guests out of Awards (Grand Ballroom B+C)


    MANAGER SHEET: Harbour Hotel, Saturday 2027-06-12
    =================================================

    Shortages
    ---------
    None.

    Tight turnovers
    ---------------
    None.

    Functions
    ---------
    19:00 to 23:00  Awards  Grand Ballroom B+C  76 guests
    """
}

test "canapés are passed, and a meal that's all special has no standard dish" {
  orders = [
    Order {
      ..order("Launch", "Garden Room", "17:00", "18:30", 51, :reception),
      meal: MealOrder { menu: "Canapés", style: :passed, serve: at("17:15") },
    },
    Order {
      ..order("Vegan society", "Grand Ballroom A", "12:00", "14:00", 12, :boardroom),
      meal: MealOrder {
        menu: "Working lunch",
        style: :plated,
        serve: at("12:30"),
        special: vegans(12),
      },
    },
  ]

  expect sheets(example_hotel(), orders, [:kitchen, :service]) == """
    KITCHEN SHEET: Harbour Hotel, Saturday 2027-06-12
    =================================================

    Schedule
    --------
    11:20  Start Main for Vegan society (Grand Ballroom A): 12 + 0 spare
             12  Lentil pie (vegan)
    12:20  Send Main to Vegan society (Grand Ballroom A): 12 portions, plated
    12:30  Start Dessert for Vegan society (Grand Ballroom A): 12 + 0 spare
             12  Fruit salad (vegan)
    13:00  Send Dessert to Vegan society (Grand Ballroom A): 12 portions, plated
    15:40  Start Canapés for Launch (Garden Room): 51 + 0 spare
             51  Canapé selection
    17:10  Send Canapés to Launch (Garden Room): 51 portions, passed

    Portions for the day
    --------------------
    51  Canapé selection
    12  Fruit salad (vegan)
    12  Lentil pie (vegan)


    SERVICE SHEET: Harbour Hotel, Saturday 2027-06-12
    =================================================

    Schedule
    --------
    11:30  Brief 1 server for Vegan society (Grand Ballroom A)
             Working lunch, plated
    12:00  Open the doors for Vegan society (Grand Ballroom A): 12 guests
    12:30  Serve Main at Vegan society (Grand Ballroom A)
             12  Lentil pie (vegan)
    13:10  Serve Dessert at Vegan society (Grand Ballroom A)
             12  Fruit salad (vegan)
    13:30  Clear the meal at Vegan society (Grand Ballroom A)
    14:00  See the guests out of Vegan society (Grand Ballroom A)
    16:30  Brief 3 servers for Launch (Garden Room)
             Canapés, passed
    17:00  Open the doors for Launch (Garden Room): 51 guests
    17:15  Serve Canapés at Launch (Garden Room): Canapé selection
    18:00  Clear the meal at Launch (Garden Room)
    18:30  See the guests out of Launch (Garden Room)
    """
}

test "a day with no functions still has all six sheets" {
  expect sheets(example_hotel(), [], Recipient.all) == """
    KITCHEN SHEET: Harbour Hotel, Saturday 2027-06-12
    =================================================

    Schedule
    --------
    None.

    Portions for the day
    --------------------
    None.


    BAR SHEET: Harbour Hotel, Saturday 2027-06-12
    =============================================

    Schedule
    --------
    None.

    From the cellar
    ---------------
    None.


    SETUP SHEET: Harbour Hotel, Saturday 2027-06-12
    ===============================================

    Schedule
    --------
    None.


    LINEN SHEET: Harbour Hotel, Saturday 2027-06-12
    ===============================================

    Schedule
    --------
    None.

    Linen for the day
    -----------------
    None.


    SERVICE SHEET: Harbour Hotel, Saturday 2027-06-12
    =================================================

    Schedule
    --------
    None.


    MANAGER SHEET: Harbour Hotel, Saturday 2027-06-12
    =================================================

    Shortages
    ---------
    None.

    Tight turnovers
    ---------------
    None.

    Functions
    ---------
    None.
    """
}
