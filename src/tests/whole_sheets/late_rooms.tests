// Whole sheets for days on which the Garden Room isn't ready when its next function should start.

import /src/bars { BarOrder }
import /src/hotel { Hotel }
import /src/input { Count, Name }
import /src/meals { MealOrder, Style }
import /src/menus { Course, Menu }
import /src/orders { Order }
import /src/tests/samples { at, example_hotel, order, room, sheets }

// Its dessert has no vegan dish.
fn lunch_menu() -> Menu {
  special = Map<Name, Name>.of_pairs([("vegan", "Lentil pie")])
  courses: List<Course> = [
    Course { name: "Main", dish: "Chicken pie", special, minutes: 40 },
    Course { name: "Dessert", dish: "Trifle", prep_minutes: 30, minutes: 20 },
  ]

  Menu { name: "Lunch", courses }
}

fn talk() -> Order {
  order("Talk", "Garden Room", "10:00", "12:00", 100, :classroom)
}

fn lunch(style: Style, serve: Str, end: Str = "14:00", vegans: Count = 0) -> Order {
  special = Map<Name, Count>.of_pairs([("vegan", vegans)])
  meal = MealOrder { menu: "Lunch", style, serve: at(serve), special }
  Order { ..order("Lunch", "Garden Room", "12:00", end, 100), meal }
}

test "the doors and the whole meal wait for the room" {
  hotel = Hotel { ..example_hotel(), menus: [lunch_menu()] }
  orders = [talk(), lunch(:plated, "12:00")]
  expect sheets(hotel, orders, [:kitchen]) == """
    KITCHEN SHEET: Harbour Hotel, Saturday 2027-06-12
    =================================================

    Schedule
    --------
    11:20  Start Main for Lunch (Garden Room): 100 + 0 spare (held from 10:50)
             100  Chicken pie
    12:20  Send Main to Lunch (Garden Room): 100 portions, plated (held from 11:50)
    12:30  Start Dessert for Lunch (Garden Room): 100 + 0 spare (held from 12:00)
             100  Trifle
    13:00  Send Dessert to Lunch (Garden Room): 100 portions, plated (held from 12:30)

    Portions for the day
    --------------------
    100  Chicken pie
    100  Trifle
    """

  expect sheets(hotel, orders, [:service]) == """
    SERVICE SHEET: Harbour Hotel, Saturday 2027-06-12
    =================================================

    Schedule
    --------
    09:30  Brief 1 server for Talk (Garden Room)
    10:00  Open the doors for Talk (Garden Room): 100 guests
    11:30  Brief 7 servers for Lunch (Garden Room)
             Lunch, plated
    12:00  See the guests out of Talk (Garden Room)
    12:30  Open the doors for Lunch (Garden Room): 100 guests (held from 12:00)
    12:30  Serve Main at Lunch (Garden Room): Chicken pie (held from 12:00)
    13:10  Serve Dessert at Lunch (Garden Room): Trifle (held from 12:40)
    13:30  Clear the meal at Lunch (Garden Room) (held from 13:00)
    14:00  See the guests out of Lunch (Garden Room)
    """
}

test "guests keep 15 minutes before their meal, and a missing dish moves with its course" {
  hotel = Hotel { ..example_hotel(), rooms: [room("Garden Room", 180)], menus: [lunch_menu()] }
  orders = [talk(), lunch(:plated, "12:30", vegans: 4)]
  expect sheets(hotel, orders, [:service]) == """
    SERVICE SHEET: Harbour Hotel, Saturday 2027-06-12
    =================================================

    Schedule
    --------
    09:30  Brief 1 server for Talk (Garden Room)
    10:00  Open the doors for Talk (Garden Room): 100 guests
    11:30  Brief 7 servers for Lunch (Garden Room)
             Lunch, plated
    12:00  See the guests out of Talk (Garden Room)
    12:30  Open the doors for Lunch (Garden Room): 100 guests (held from 12:00)
    12:45  Serve Main at Lunch (Garden Room): Chicken pie (held from 12:30)
             4  Lentil pie (vegan)
    13:25  Serve Dessert at Lunch (Garden Room): Trifle (held from 13:10)
             4  NO DISH ON THE MENU (vegan)
    13:45  Clear the meal at Lunch (Garden Room) (held from 13:30)
    14:00  See the guests out of Lunch (Garden Room)
    """

  expect sheets(hotel, orders, [:manager]) == """
    MANAGER SHEET: Harbour Hotel, Saturday 2027-06-12
    =================================================

    Shortages
    ---------
    13:25  No vegan Dessert on the menu for Lunch (Garden Room): 4 guests

    Tight turnovers
    ---------------
    12:00  Lunch (Garden Room) is ready at 12:30: 30 minutes LATE
             Follows Talk (Garden Room), which ends at 12:00
             The crew can start at 12:00, and needs 30 minutes

    Functions
    ---------
    10:00 to 12:00  Talk   Garden Room  100 guests
    12:00 to 14:00  Lunch  Garden Room  100 guests
    """
}

test "a meal that's late enough already isn't held" {
  hotel = Hotel { ..example_hotel(), menus: [lunch_menu()] }
  orders = [talk(), lunch(:buffet, "12:45")]
  expect sheets(hotel, orders, [:kitchen]) == """
    KITCHEN SHEET: Harbour Hotel, Saturday 2027-06-12
    =================================================

    Schedule
    --------
    11:25  Start Main for Lunch (Garden Room): 100 + 0 spare
             100  Chicken pie
    11:55  Start Dessert for Lunch (Garden Room): 100 + 0 spare
             100  Trifle
    12:25  Send Main to Lunch (Garden Room): 100 portions, buffet
    12:25  Send Dessert to Lunch (Garden Room): 100 portions, buffet

    Portions for the day
    --------------------
    100  Chicken pie
    100  Trifle
    """

  expect sheets(hotel, orders, [:service]) == """
    SERVICE SHEET: Harbour Hotel, Saturday 2027-06-12
    =================================================

    Schedule
    --------
    09:30  Brief 1 server for Talk (Garden Room)
    10:00  Open the doors for Talk (Garden Room): 100 guests
    11:30  Brief 4 servers for Lunch (Garden Room)
             Lunch, buffet
    12:00  See the guests out of Talk (Garden Room)
    12:27  Open the doors for Lunch (Garden Room): 100 guests (held from 12:00)
    12:45  Put out Main at Lunch (Garden Room): Chicken pie
    12:45  Put out Dessert at Lunch (Garden Room): Trifle
    13:45  Clear the meal at Lunch (Garden Room)
    14:00  See the guests out of Lunch (Garden Room)
    """
}

test "a function that runs over keeps its room, linen and servers, and makes the next one late" {
  var hotel = Hotel { ..example_hotel(), rooms: [room("Garden Room", 180)], menus: [lunch_menu()] }
  hotel.staff.servers = 7
  orders = [
    talk(),
    lunch(:plated, "12:00", end: "13:00"),
    order("Meeting", "Garden Room", "13:45", "15:00", 20, :boardroom),
  ]

  expect sheets(hotel, orders, [:setup]) == """
    SETUP SHEET: Harbour Hotel, Saturday 2027-06-12
    ===============================================

    Schedule
    --------
    09:06  Set Garden Room for Talk: classroom, 100 guests (by 09:30)
                             Found  Out  Stays   In  Total
             trestle tables      0    0      0   34     34
             chairs              0    0      0  100    100
    12:00  Take out of Garden Room, before Lunch (by 12:17)
             34  trestle tables
    12:17  Set Garden Room for Lunch: rounds, 100 guests (by 12:30)
                             Found  Out  Stays  In  Total
             round tables        0    0      0  10     10
             trestle tables     34   34      0   0      0
             chairs            100    0    100   0    100
    13:30  Take out of Garden Room, before Meeting (by 13:45)
             10  round tables
             80  chairs
    13:45  Set Garden Room for Meeting: boardroom, 20 guests (by 13:48)
                             Found  Out  Stays  In  Total
             round tables       10   10      0   0      0
             trestle tables      0    0      0   5      5
             chairs            100   80     20   0     20
    15:00  Clear Garden Room, after Meeting (by 15:04)
              5  trestle tables
             20  chairs
    """

  expect sheets(hotel, orders, [:linen]) == """
    LINEN SHEET: Harbour Hotel, Saturday 2027-06-12
    ===============================================

    Schedule
    --------
    09:30  Lay Talk (Garden Room)
             34  white trestle cloths
    12:00  Collect from Talk (Garden Room): 34 pieces
    12:30  Lay Lunch (Garden Room)
              10  white round cloths
             100  white napkins
    13:30  Collect from Lunch (Garden Room): 110 pieces
    13:48  Lay Meeting (Garden Room)
             5  white trestle cloths
    15:00  Collect from Meeting (Garden Room): 5 pieces

    Linen for the day
    -----------------
    100  white napkins
     10  white round cloths
     39  white trestle cloths
    """

  expect sheets(hotel, orders, [:service]) == """
    SERVICE SHEET: Harbour Hotel, Saturday 2027-06-12
    =================================================

    Schedule
    --------
    09:30  Brief 1 server for Talk (Garden Room)
    10:00  Open the doors for Talk (Garden Room): 100 guests
    11:30  Brief 7 servers for Lunch (Garden Room)
             Lunch, plated
    12:00  See the guests out of Talk (Garden Room)
    12:30  Open the doors for Lunch (Garden Room): 100 guests (held from 12:00)
    12:30  Serve Main at Lunch (Garden Room): Chicken pie (held from 12:00)
    13:10  Serve Dessert at Lunch (Garden Room): Trifle (held from 12:40)
    13:15  Brief 1 server for Meeting (Garden Room)
    13:30  Clear the meal at Lunch (Garden Room) (held from 13:00)
    13:30  See the guests out of Lunch (Garden Room) (held from 13:00)
    13:48  Open the doors for Meeting (Garden Room): 20 guests (held from 13:45)
    15:00  See the guests out of Meeting (Garden Room)
    """

  expect sheets(hotel, orders, [:manager]) == """
    MANAGER SHEET: Harbour Hotel, Saturday 2027-06-12
    =================================================

    Shortages
    ---------
    11:30  Short of servers by 1 until 12:00: 8 needed at 11:30, and the hotel has 7
             1  Talk (Garden Room)
             7  Lunch (Garden Room)
    13:15  Short of servers by 1 until 13:30: 8 needed at 13:15, and the hotel has 7
             7  Lunch (Garden Room)
             1  Meeting (Garden Room)

    Tight turnovers
    ---------------
    12:00  Lunch (Garden Room) is ready at 12:30: 30 minutes LATE
             Follows Talk (Garden Room), which ends at 12:00
             The crew can start at 12:00, and needs 30 minutes
             It runs over until 13:30
    13:45  Meeting (Garden Room) is ready at 13:48: 3 minutes LATE
             Follows Lunch (Garden Room), which ends at 13:30
             The crew can start at 13:30, and needs 18 minutes

    Functions
    ---------
    10:00 to 12:00  Talk     Garden Room  100 guests
    12:00 to 13:00  Lunch    Garden Room  100 guests
    13:45 to 15:00  Meeting  Garden Room  20 guests
    """
}

test "bartenders stay for a held close, and are missed at the next bar" {
  var hotel = example_hotel()
  hotel.rooms[1] = room("Garden Room", 180)
  hotel.furniture[:cocktail_table] = 26
  hotel.linen["white"][:cocktail_cloth] = 26
  hotel.staff.bartenders = 2
  bar = BarOrder { package: :soft }
  orders = [
    talk(),
    Order { ..order("Toast", "Garden Room", "12:00", "12:15", 100, :reception), bar },
    Order { ..order("Drinks", "Grand Ballroom", "12:45", "14:00", 100, :reception), bar },
  ]

  expect sheets(hotel, orders, [:bar]) == """
    BAR SHEET: Harbour Hotel, Saturday 2027-06-12
    =============================================

    Schedule
    --------
    12:15  Stock 1 counter for Drinks (Grand Ballroom): 2 bartenders
             57  bottles of soft drinks
    12:30  Stock 1 counter for Toast (Garden Room): 2 bartenders (held from 11:30)
             13  bottles of soft drinks
    12:30  Open the bar at Toast (Garden Room): soft drinks (held from 12:00)
    12:30  Close the bar at Toast (Garden Room) (held from 12:15)
    12:45  Open the bar at Drinks (Grand Ballroom): soft drinks
    14:00  Close the bar at Drinks (Grand Ballroom)

    From the cellar
    ---------------
    70  bottles of soft drinks
    """

  expect sheets(hotel, orders, [:service]) == """
    SERVICE SHEET: Harbour Hotel, Saturday 2027-06-12
    =================================================

    Schedule
    --------
    09:30  Brief 1 server for Talk (Garden Room)
    10:00  Open the doors for Talk (Garden Room): 100 guests
    11:30  Brief 1 server for Toast (Garden Room)
    12:00  See the guests out of Talk (Garden Room)
    12:15  Brief 1 server for Drinks (Grand Ballroom)
    12:30  Open the doors for Toast (Garden Room): 100 guests (held from 12:00)
    12:30  See the guests out of Toast (Garden Room) (held from 12:15)
    12:45  Open the doors for Drinks (Grand Ballroom): 100 guests
    14:00  See the guests out of Drinks (Grand Ballroom)
    """

  expect sheets(hotel, orders, [:manager]) == """
    MANAGER SHEET: Harbour Hotel, Saturday 2027-06-12
    =================================================

    Shortages
    ---------
    12:15  Short of bartenders by 2 until 12:30: 4 needed at 12:15, and the hotel has 2
             2  Toast (Garden Room)
             2  Drinks (Grand Ballroom)

    Tight turnovers
    ---------------
    12:00  Toast (Garden Room) is ready at 12:30: 30 minutes LATE
             Follows Talk (Garden Room), which ends at 12:00
             The crew can start at 12:00, and needs 30 minutes
             It runs over until 12:30

    Functions
    ---------
    10:00 to 12:00  Talk    Garden Room     100 guests
    12:00 to 12:15  Toast   Garden Room     100 guests
    12:45 to 14:00  Drinks  Grand Ballroom  100 guests
    """
}
