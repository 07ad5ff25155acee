// Whole sheets for days that are planned with --crews.

import /src/bars { BarOrder }
import /src/crews
import /src/meals { MealOrder }
import /src/menus { Course, Menu }
import /src/orders { Order }
import /src/tests/samples { at, ballroom, example_hotel, order, room, sheets }

test "four meetings at 09:00 are set in turn by one crew" {
  var hotel = example_hotel()
  hotel.rooms = ["Oak", "Elm", "Ash", "Yew"].map(name => room(name, 80))
  hotel.staff.porters = 4
  orders = [
    order("Audit", "Oak", "09:00", "12:00", 28, :boardroom),
    order("Board", "Elm", "09:00", "12:00", 28, :boardroom),
    order("Claims", "Ash", "09:00", "12:00", 28, :boardroom),
    order("Design", "Yew", "09:00", "12:00", 28, :boardroom),
  ]

  expect sheets(hotel, orders, [:setup, :manager], crews: 1) == """
    SETUP SHEET: Harbour Hotel, Saturday 2027-06-12
    ===============================================

    Schedule
    --------
    08:06  Set Oak for Audit: boardroom, 28 guests (crew 1, by 08:12)
                             Found  Out  Stays  In  Total
             trestle tables      0    0      0   7      7
             chairs              0    0      0  28     28
    08:12  Set Elm for Board: boardroom, 28 guests (crew 1, by 08:18)
                             Found  Out  Stays  In  Total
             trestle tables      0    0      0   7      7
             chairs              0    0      0  28     28
    08:18  Set Ash for Claims: boardroom, 28 guests (crew 1, by 08:24)
                             Found  Out  Stays  In  Total
             trestle tables      0    0      0   7      7
             chairs              0    0      0  28     28
    08:24  Set Yew for Design: boardroom, 28 guests (crew 1, by 08:30)
                             Found  Out  Stays  In  Total
             trestle tables      0    0      0   7      7
             chairs              0    0      0  28     28
    12:00  Clear Oak, after Audit (crew 1, by 12:06)
              7  trestle tables
             28  chairs
    12:06  Clear Elm, after Board (crew 1, by 12:12)
              7  trestle tables
             28  chairs
    12:12  Clear Ash, after Claims (crew 1, by 12:18)
              7  trestle tables
             28  chairs
    12:18  Clear Yew, after Design (crew 1, by 12:24)
              7  trestle tables
             28  chairs

    Crew 1: 08:06 to 12:24, 48 minutes of work
    ------------------------------------------
    08:06  Set Oak for Audit: boardroom, 28 guests (by 08:12)
    08:12  Set Elm for Board: boardroom, 28 guests (by 08:18)
    08:18  Set Ash for Claims: boardroom, 28 guests (by 08:24)
    08:24  Set Yew for Design: boardroom, 28 guests (by 08:30)
    12:00  Clear Oak, after Audit (by 12:06)
    12:06  Clear Elm, after Board (by 12:12)
    12:12  Clear Ash, after Claims (by 12:18)
    12:18  Clear Yew, after Design (by 12:24)


    MANAGER SHEET: Harbour Hotel, Saturday 2027-06-12
    =================================================

    Shortages
    ---------
    None.

    Tight turnovers
    ---------------
    None.

    Functions
    ---------
    09:00 to 12:00  Audit   Oak  28 guests
    09:00 to 12:00  Board   Elm  28 guests
    09:00 to 12:00  Claims  Ash  28 guests
    09:00 to 12:00  Design  Yew  28 guests
    """
}

test "eleven porters make two crews of four" {
  var hotel = example_hotel()
  hotel.rooms = ["Oak", "Elm", "Ash", "Yew"].map(name => room(name, 80))
  hotel.staff.porters = 11
  orders = [
    order("Audit", "Oak", "09:00", "12:00", 28, :boardroom),
    order("Board", "Elm", "09:00", "12:00", 28, :boardroom),
    order("Claims", "Ash", "09:00", "12:00", 28, :boardroom),
    order("Design", "Yew", "09:00", "12:00", 28, :boardroom),
  ]

  expect sheets(hotel, orders, [:setup], crews: crews.count(hotel)) == """
    SETUP SHEET: Harbour Hotel, Saturday 2027-06-12
    ===============================================

    Schedule
    --------
    08:18  Set Oak for Audit: boardroom, 28 guests (crew 1, by 08:24)
                             Found  Out  Stays  In  Total
             trestle tables      0    0      0   7      7
             chairs              0    0      0  28     28
    08:18  Set Elm for Board: boardroom, 28 guests (crew 2, by 08:24)
                             Found  Out  Stays  In  Total
             trestle tables      0    0      0   7      7
             chairs              0    0      0  28     28
    08:24  Set Ash for Claims: boardroom, 28 guests (crew 1, by 08:30)
                             Found  Out  Stays  In  Total
             trestle tables      0    0      0   7      7
             chairs              0    0      0  28     28
    08:24  Set Yew for Design: boardroom, 28 guests (crew 2, by 08:30)
                             Found  Out  Stays  In  Total
             trestle tables      0    0      0   7      7
             chairs              0    0      0  28     28
    12:00  Clear Oak, after Audit (crew 1, by 12:06)
              7  trestle tables
             28  chairs
    12:00  Clear Elm, after Board (crew 2, by 12:06)
              7  trestle tables
             28  chairs
    12:06  Clear Ash, after Claims (crew 1, by 12:12)
              7  trestle tables
             28  chairs
    12:06  Clear Yew, after Design (crew 2, by 12:12)
              7  trestle tables
             28  chairs

    Crew 1: 08:18 to 12:12, 24 minutes of work
    ------------------------------------------
    08:18  Set Oak for Audit: boardroom, 28 guests (by 08:24)
    08:24  Set Ash for Claims: boardroom, 28 guests (by 08:30)
    12:00  Clear Oak, after Audit (by 12:06)
    12:06  Clear Ash, after Claims (by 12:12)

    Crew 2: 08:18 to 12:12, 24 minutes of work
    ------------------------------------------
    08:18  Set Elm for Board: boardroom, 28 guests (by 08:24)
    08:24  Set Yew for Design: boardroom, 28 guests (by 08:30)
    12:00  Clear Elm, after Board (by 12:06)
    12:06  Clear Yew, after Design (by 12:12)
    """
}

test "three crews share four rooms that are all due at once" {
  orders = [
    Order { ..order("North", "Grand Ballroom A", "12:00", "14:00", 60, :rounds), linen: "gold" },
    Order {
      ..order("South", "Grand Ballroom C", "12:00", "14:00", 15, :classroom),
      linen: "ivory",
    },
    order("Terrace", "Garden Room", "12:00", "14:00", 100, :rounds),
    order("Middle", "Grand Ballroom B", "12:00", "14:00", 80, :theatre),
  ]

  expect sheets(example_hotel(), orders, [:setup], crews: 3) == """
    SETUP SHEET: Harbour Hotel, Saturday 2027-06-12
    ===============================================

    Schedule
    --------
    11:13  Set Garden Room for Terrace: rounds, 100 guests (crew 1, by 11:30)
                           Found  Out  Stays   In  Total
             round tables      0    0      0   10     10
             chairs            0    0      0  100    100
    11:16  Set Grand Ballroom A for North: rounds, 60 guests (crew 2, by 11:26)
                           Found  Out  Stays  In  Total
             round tables      0    0      0   6      6
             chairs            0    0      0  60     60
    11:25  Set Grand Ballroom B for Middle: theatre, 80 guests (crew 3, by 11:30)
                     Found  Out  Stays  In  Total
             chairs      0    0      0  80     80
    11:26  Set Grand Ballroom C for South: classroom, 15 guests (crew 2, by 11:30)
                             Found  Out  Stays  In  Total
             trestle tables      0    0      0   5      5
             chairs              0    0      0  15     15
    14:00  Clear Grand Ballroom A, after North (crew 2, by 14:10)
              6  round tables
             60  chairs
    14:00  Clear Grand Ballroom C, after South (crew 1, by 14:04)
              5  trestle tables
             15  chairs
    14:00  Clear Garden Room, after Terrace (crew 3, by 14:17)
              10  round tables
             100  chairs
    14:04  Clear Grand Ballroom B, after Middle (crew 1, by 14:09)
             80  chairs

    Crew 1: 11:13 to 14:09, 26 minutes of work
    ------------------------------------------
    11:13  Set Garden Room for Terrace: rounds, 100 guests (by 11:30)
    14:00  Clear Grand Ballroom C, after South (by 14:04)
    14:04  Clear Grand Ballroom B, after Middle (by 14:09)

    Crew 2: 11:16 to 14:10, 24 minutes of work
    ------------------------------------------
    11:16  Set Grand Ballroom A for North: rounds, 60 guests (by 11:26)
    11:26  Set Grand Ballroom C for South: classroom, 15 guests (by 11:30)
    14:00  Clear Grand Ballroom A, after North (by 14:10)

    Crew 3: 11:25 to 14:17, 22 minutes of work
    ------------------------------------------
    11:25  Set Grand Ballroom B for Middle: theatre, 80 guests (by 11:30)
    14:00  Clear Garden Room, after Terrace (by 14:17)
    """
}

test "a function keeps its crew while that's free" {
  var hotel = example_hotel()
  hotel.rooms = [room("Oak", 200), room("Elm", 200), ballroom("Ballroom", [150, 150])]
  hotel.staff.porters = 8
  hotel.furniture[:trestle_table] = 50
  orders = [
    order("Class", "Oak", "08:00", "12:00", 90, :classroom),
    order("Lunch", "Oak", "13:30", "15:00", 60, :rounds),
    order("Course", "Elm", "08:30", "12:00", 60, :classroom),
    order("Tea", "Elm", "13:00", "15:00", 90, :rounds),
    order("Plenary", "Ballroom", "09:30", "12:00", 90, :theatre),
    order("Banquet", "Ballroom", "13:00", "15:30", 90, :rounds),
  ]

  expect sheets(hotel, orders, [:setup, :manager], crews: 2) == """
    SETUP SHEET: Harbour Hotel, Saturday 2027-06-12
    ===============================================

    Schedule
    --------
    07:09  Set Oak for Class: classroom, 90 guests (crew 1, by 07:30)
                             Found  Out  Stays  In  Total
             trestle tables      0    0      0  30     30
             chairs              0    0      0  90     90
    07:46  Set Elm for Course: classroom, 60 guests (crew 1, by 08:00)
                             Found  Out  Stays  In  Total
             trestle tables      0    0      0  20     20
             chairs              0    0      0  60     60
    08:44  Set Ballroom for Plenary: theatre, 90 guests (crew 1, by 09:00)
             Open the wall between A and B
                     Found  Out  Stays  In  Total  in A  in B
             chairs      0    0      0  90     90    45    45
    12:00  Take out of Elm, before Tea (crew 1, by 12:10)
             20  trestle tables
    12:00  Take out of Oak, before Lunch (crew 2, by 12:17)
             30  trestle tables
             30  chairs
    12:17  Set Elm for Tea: rounds, 90 guests (crew 1, by 12:30)
                             Found  Out  Stays  In  Total
             round tables        0    0      0   9      9
             trestle tables     20   20      0   0      0
             chairs             60    0     60  30     90
    12:19  Set Ballroom for Banquet: rounds, 90 guests (crew 2, by 12:30)
                           Found  Out  Stays  In  Total  in A  in B
             round tables      0    0      0   9      9     4     5
             chairs           90    0     90   0     90    40    50
    12:52  Set Oak for Lunch: rounds, 60 guests (crew 2, by 13:00)
                             Found  Out  Stays  In  Total
             round tables        0    0      0   6      6
             trestle tables     30   30      0   0      0
             chairs             90   30     60   0     60
    15:00  Clear Elm, after Tea (crew 1, by 15:15)
              9  round tables
             90  chairs
    15:00  Clear Oak, after Lunch (crew 2, by 15:10)
              6  round tables
             60  chairs
    15:30  Divide Ballroom, after Banquet (crew 2, by 15:40)
             Close the wall between A and B
    15:40  Clear Ballroom, after Banquet (crew 2, by 15:55)
              9  round tables
             90  chairs

    Crew 1: 07:09 to 15:15, 89 minutes of work
    ------------------------------------------
    07:09  Set Oak for Class: classroom, 90 guests (by 07:30)
    07:46  Set Elm for Course: classroom, 60 guests (by 08:00)
    08:44  Set Ballroom for Plenary: theatre, 90 guests (by 09:00)
    12:00  Take out of Elm, before Tea (by 12:10)
    12:17  Set Elm for Tea: rounds, 90 guests (by 12:30)
    15:00  Clear Elm, after Tea (by 15:15)

    Crew 2: 12:00 to 15:55, 71 minutes of work
    ------------------------------------------
    12:00  Take out of Oak, before Lunch (by 12:17)
    12:19  Set Ballroom for Banquet: rounds, 90 guests (by 12:30)
    12:52  Set Oak for Lunch: rounds, 60 guests (by 13:00)
    15:00  Clear Oak, after Lunch (by 15:10)
    15:30  Divide Ballroom, after Banquet (by 15:40)
    15:40  Clear Ballroom, after Banquet (by 15:55)


    MANAGER SHEET: Harbour Hotel, Saturday 2027-06-12
    =================================================

    Shortages
    ---------
    None.

    Tight turnovers
    ---------------
    None.

    Functions
    ---------
    08:00 to 12:00  Class    Oak       90 guests
    08:30 to 12:00  Course   Elm       60 guests
    09:30 to 12:00  Plenary  Ballroom  90 guests
    13:00 to 15:00  Tea      Elm       90 guests
    13:00 to 15:30  Banquet  Ballroom  90 guests
    13:30 to 15:00  Lunch    Oak       60 guests
    """
}

test "a set goes earlier to make way for another room's take-out" {
  var hotel = example_hotel()
  hotel.rooms = [room("Oak", 200), room("Elm", 200)]
  hotel.staff.porters = 4
  hotel.furniture[:trestle_table] = 60
  hotel.linen["white"][:trestle_cloth] = 60
  orders = [
    order("Breakfast", "Oak", "08:00", "10:00", 60, :rounds),
    order("Class", "Elm", "09:00", "13:15", 90, :classroom),
    order("Workshop", "Oak", "14:00", "17:00", 90, :classroom),
    order("Tea", "Elm", "14:15", "17:00", 100, :rounds),
  ]

  expect sheets(hotel, orders, [:setup, :linen, :manager], crews: 1) == """
    SETUP SHEET: Harbour Hotel, Saturday 2027-06-12
    ===============================================

    Schedule
    --------
    07:20  Set Oak for Breakfast: rounds, 60 guests (crew 1, by 07:30)
                           Found  Out  Stays  In  Total
             round tables      0    0      0   6      6
             chairs            0    0      0  60     60
    08:09  Set Elm for Class: classroom, 90 guests (crew 1, by 08:30)
                             Found  Out  Stays  In  Total
             trestle tables      0    0      0  30     30
             chairs              0    0      0  90     90
    10:00  Take out of Oak, before Workshop (crew 1, by 10:06)
             6  round tables
    12:56  Set Oak for Workshop: classroom, 90 guests (crew 1, by 13:15)
                             Found  Out  Stays  In  Total
             round tables        6    6      0   0      0
             trestle tables      0    0      0  30     30
             chairs             60    0     60  30     90
    13:15  Take out of Elm, before Tea (crew 1, by 13:30)
             30  trestle tables
    13:32  Set Elm for Tea: rounds, 100 guests (crew 1, by 13:45)
                             Found  Out  Stays  In  Total
             round tables        0    0      0  10     10
             trestle tables     30   30      0   0      0
             chairs             90    0     90  10    100
    17:00  Clear Oak, after Workshop (crew 1, by 17:21)
             30  trestle tables
             90  chairs
    17:21  Clear Elm, after Tea (crew 1, by 17:38)
              10  round tables
             100  chairs

    Crew 1: 07:20 to 17:38, 122 minutes of work
    -------------------------------------------
    07:20  Set Oak for Breakfast: rounds, 60 guests (by 07:30)
    08:09  Set Elm for Class: classroom, 90 guests (by 08:30)
    10:00  Take out of Oak, before Workshop (by 10:06)
    12:56  Set Oak for Workshop: classroom, 90 guests (by 13:15)
    13:15  Take out of Elm, before Tea (by 13:30)
    13:32  Set Elm for Tea: rounds, 100 guests (by 13:45)
    17:00  Clear Oak, after Workshop (by 17:21)
    17:21  Clear Elm, after Tea (by 17:38)


    LINEN SHEET: Harbour Hotel, Saturday 2027-06-12
    ===============================================

    Schedule
    --------
    07:30  Lay Breakfast (Oak)
             6  white round cloths
    08:30  Lay Class (Elm)
             30  white trestle cloths
    10:00  Collect from Breakfast (Oak): 6 pieces
    13:15  Collect from Class (Elm): 30 pieces
    13:15  Lay Workshop (Oak)
             30  white trestle cloths
    13:45  Lay Tea (Elm)
             10  white round cloths
    17:00  Collect from Workshop (Oak): 30 pieces
    17:00  Collect from Tea (Elm): 10 pieces

    Linen for the day
    -----------------
    16  white round cloths
    60  white trestle cloths


    MANAGER SHEET: Harbour Hotel, Saturday 2027-06-12
    =================================================

    Shortages
    ---------
    None.

    Tight turnovers
    ---------------
    None.

    Functions
    ---------
    08:00 to 10:00  Breakfast  Oak  60 guests
    09:00 to 13:15  Class      Elm  90 guests
    14:00 to 17:00  Workshop   Oak  90 guests
    14:15 to 17:00  Tea        Elm  100 guests
    """
}

test "shortages go by the new times, and no job moves to suit the stock" {
  var hotel = example_hotel()
  hotel.rooms = [room("Oak", 200), room("Elm", 200), room("Ash", 250)]
  hotel.staff.porters = 4
  hotel.furniture[:cocktail_table] = 30
  hotel.linen["white"][:cocktail_cloth] = 30
  hotel.furniture[:chair] = 200
  var orders = [
    order("Lecture", "Oak", "09:00", "11:25", 120, :theatre),
    order("Lunch", "Elm", "12:30", "14:00", 100, :rounds),
    order("Drinks", "Ash", "12:30", "14:00", 240, :reception),
  ]
  orders[2].extras[:bar_counter] = 4

  expect sheets(hotel, orders, [:setup, :manager], crews: 1) == """
    SETUP SHEET: Harbour Hotel, Saturday 2027-06-12
    ===============================================

    Schedule
    --------
    08:22  Set Oak for Lecture: theatre, 120 guests (crew 1, by 08:30)
                     Found  Out  Stays   In  Total
             chairs      0    0      0  120    120
    11:25  Set Elm for Lunch: rounds, 100 guests (crew 1, by 11:42)
                           Found  Out  Stays   In  Total
             round tables      0    0      0   10     10
             chairs            0    0      0  100    100
    11:42  Set Ash for Drinks: reception, 240 guests (crew 1, by 12:00)
                              Found  Out  Stays  In  Total
             cocktail tables      0    0      0  30     30
             bar counters         0    0      0   4      4
    12:00  Clear Oak, after Lecture (crew 1, by 12:08)
             120  chairs
    14:00  Clear Elm, after Lunch (crew 1, by 14:17)
              10  round tables
             100  chairs
    14:17  Clear Ash, after Drinks (crew 1, by 14:35)
             30  cocktail tables
              4  bar counters

    Crew 1: 08:22 to 14:35, 86 minutes of work
    ------------------------------------------
    08:22  Set Oak for Lecture: theatre, 120 guests (by 08:30)
    11:25  Set Elm for Lunch: rounds, 100 guests (by 11:42)
    11:42  Set Ash for Drinks: reception, 240 guests (by 12:00)
    12:00  Clear Oak, after Lecture (by 12:08)
    14:00  Clear Elm, after Lunch (by 14:17)
    14:17  Clear Ash, after Drinks (by 14:35)


    MANAGER SHEET: Harbour Hotel, Saturday 2027-06-12
    =================================================

    Shortages
    ---------
    11:25  Short of chairs by 20 until 12:08: 220 needed at 11:25, and the hotel has 200
             100  Lunch (Elm)
             120  in rooms between functions, and could be borrowed

    Tight turnovers
    ---------------
    None.

    Functions
    ---------
    09:00 to 11:25  Lecture  Oak  120 guests
    12:30 to 14:00  Lunch    Elm  100 guests
    12:30 to 14:00  Drinks   Ash  240 guests
    """
}

test "a room that waits for the crew holds its doors, meal and bar" {
  var hotel = example_hotel()
  hotel.rooms = [room("Oak", 200), room("Elm", 200)]
  hotel.staff.porters = 7
  hotel.furniture[:trestle_table] = 60
  hotel.linen["white"][:trestle_cloth] = 60
  hotel.menus = [
    Menu { name: "Lunch", courses: [Course { name: "Main", dish: "Chicken pie", minutes: 45 }] },
  ]
  var orders = [
    order("Class", "Oak", "09:00", "12:00", 90, :classroom),
    order("Course", "Elm", "09:00", "12:00", 90, :classroom),
    order("Rotary lunch", "Oak", "12:45", "14:00", 90, :rounds),
    order("Club lunch", "Elm", "12:45", "13:45", 90, :rounds),
  ]
  orders[3].meal = MealOrder { menu: "Lunch", style: :plated, serve: at("13:00") }
  orders[3].bar = BarOrder { package: :soft }

  expect sheets(
    hotel,
    orders,
    [:setup, :kitchen, :bar, :service, :manager],
    crews: crews.count(hotel),
  ) == """
    SETUP SHEET: Harbour Hotel, Saturday 2027-06-12
    ===============================================

    Schedule
    --------
    07:48  Set Oak for Class: classroom, 90 guests (crew 1, by 08:09)
                             Found  Out  Stays  In  Total
             trestle tables      0    0      0  30     30
             chairs              0    0      0  90     90
    08:09  Set Elm for Course: classroom, 90 guests (crew 1, by 08:30)
                             Found  Out  Stays  In  Total
             trestle tables      0    0      0  30     30
             chairs              0    0      0  90     90
    12:00  Take out of Oak, before Rotary lunch (crew 1, by 12:15)
             30  trestle tables
    12:15  Set Oak for Rotary lunch: rounds, 90 guests (crew 1, by 12:26)
                             Found  Out  Stays  In  Total
             round tables        0    0      0   9      9
             trestle tables     30   30      0   0      0
             chairs             90    0     90   0     90
    12:26  Take out of Elm, before Club lunch (crew 1, by 12:41)
             30  trestle tables
    12:41  Set Elm for Club lunch: rounds, 90 guests (crew 1, by 12:55)
                             Found  Out  Stays  In  Total
             round tables        0    0      0   9      9
             trestle tables     30   30      0   0      0
             chairs             90    0     90   0     90
             bar counters        0    0      0   1      1
    14:00  Clear Oak, after Rotary lunch (crew 1, by 14:15)
              9  round tables
             90  chairs
    14:15  Clear Elm, after Club lunch (crew 1, by 14:33)
              9  round tables
             90  chairs
              1  bar counters

    Crew 1: 07:48 to 14:33, 130 minutes of work
    -------------------------------------------
    07:48  Set Oak for Class: classroom, 90 guests (by 08:09)
    08:09  Set Elm for Course: classroom, 90 guests (by 08:30)
    12:00  Take out of Oak, before Rotary lunch (by 12:15)
    12:15  Set Oak for Rotary lunch: rounds, 90 guests (by 12:26)
    12:26  Take out of Elm, before Club lunch (by 12:41)
    12:41  Set Elm for Club lunch: rounds, 90 guests (by 12:55)
    14:00  Clear Oak, after Rotary lunch (by 14:15)
    14:15  Clear Elm, after Club lunch (by 14:33)


    KITCHEN SHEET: Harbour Hotel, Saturday 2027-06-12
    =================================================

    Schedule
    --------
    12:00  Start Main for Club lunch (Elm): 90 + 0 spare (held from 11:50)
             90  Chicken pie
    13:00  Send Main to Club lunch (Elm): 90 portions, plated (held from 12:50)

    Portions for the day
    --------------------
    90  Chicken pie


    BAR SHEET: Harbour Hotel, Saturday 2027-06-12
    =============================================

    Schedule
    --------
    12:55  Stock 1 counter for Club lunch (Elm): 2 bartenders (held from 12:15)
             45  bottles of soft drinks
    12:55  Open the bar at Club lunch (Elm): soft drinks (held from 12:45)
    13:45  Close the bar at Club lunch (Elm)

    From the cellar
    ---------------
    45  bottles of soft drinks


    SERVICE SHEET: Harbour Hotel, Saturday 2027-06-12
    =================================================

    Schedule
    --------
    08:30  Brief 1 server for Class (Oak)
    08:30  Brief 1 server for Course (Elm)
    09:00  Open the doors for Class (Oak): 90 guests
    09:00  Open the doors for Course (Elm): 90 guests
    12:00  See the guests out of Class (Oak)
    12:00  See the guests out of Course (Elm)
    12:15  Brief 1 server for Rotary lunch (Oak)
    12:15  Brief 6 servers for Club lunch (Elm)
             Lunch, plated
    12:45  Open the doors for Rotary lunch (Oak): 90 guests
    12:55  Open the doors for Club lunch (Elm): 90 guests (held from 12:45)
    13:10  Serve Main at Club lunch (Elm): Chicken pie (held from 13:00)
    13:55  Clear the meal at Club lunch (Elm) (held from 13:45)
    13:55  See the guests out of Club lunch (Elm) (held from 13:45)
    14:00  See the guests out of Rotary lunch (Oak)


    MANAGER SHEET: Harbour Hotel, Saturday 2027-06-12
    =================================================

    Shortages
    ---------
    None.

    Tight turnovers
    ---------------
    12:45  Rotary lunch (Oak) is ready at 12:26: 19 minutes to spare
             Follows Class (Oak), which ends at 12:00
             The crew can start at 12:00, and needs 26 minutes
    12:45  Club lunch (Elm) is ready at 12:55: 10 minutes LATE
             Follows Course (Elm), which ends at 12:00
             The crew can start at 12:26, and needs 29 minutes
             With enough crews it would be ready at 12:29
             It runs over until 13:55

    Functions
    ---------
    09:00 to 12:00  Class         Oak  90 guests
    09:00 to 12:00  Course        Elm  90 guests
    12:45 to 14:00  Rotary lunch  Oak  90 guests
    12:45 to 13:45  Club lunch    Elm  90 guests
    """
}

test "a divide waits for the crew, and its clear for the next function's set" {
  var hotel = example_hotel()
  hotel.rooms = [ballroom("Ballroom", [150, 150]), room("Oak", 200)]
  hotel.staff.porters = 4
  orders = [
    order("Class", "Oak", "09:00", "12:00", 90, :classroom),
    order("Plenary", "Ballroom", "09:30", "12:10", 200, :rounds),
    order("Lunch", "Oak", "13:00", "15:00", 90, :rounds),
    order("Panel", "Ballroom A", "13:15", "15:00", 60, :theatre),
  ]

  expect sheets(hotel, orders, [:setup, :linen, :manager], crews: 1) == """
    SETUP SHEET: Harbour Hotel, Saturday 2027-06-12
    ===============================================

    Schedule
    --------
    07:56  Set Oak for Class: classroom, 90 guests (crew 1, by 08:17)
                             Found  Out  Stays  In  Total
             trestle tables      0    0      0  30     30
             chairs              0    0      0  90     90
    08:17  Set Ballroom for Plenary: rounds, 200 guests (crew 1, by 09:00)
             Open the wall between A and B
                           Found  Out  Stays   In  Total  in A  in B
             round tables      0    0      0   20     20    10    10
             chairs            0    0      0  200    200   100   100
    12:00  Take out of Oak, before Lunch (crew 1, by 12:15)
             30  trestle tables
    12:15  Set Oak for Lunch: rounds, 90 guests (crew 1, by 12:26)
                             Found  Out  Stays  In  Total
             round tables        0    0      0   9      9
             trestle tables     30   30      0   0      0
             chairs             90    0     90   0     90
    12:26  Divide Ballroom, after Plenary (crew 1, by 12:36)
             Close the wall between A and B
    12:36  Take out of Ballroom A, before Panel (crew 1, by 12:49)
             10  round tables
             40  chairs
    12:49  Set Ballroom A for Panel: theatre, 60 guests (crew 1, by 12:51)
                           Found  Out  Stays  In  Total
             round tables     10   10      0   0      0
             chairs          100   40     60   0     60
    12:51  Clear Ballroom B, after Plenary (crew 1, by 13:08)
              10  round tables
             100  chairs
    15:00  Clear Oak, after Lunch (crew 1, by 15:15)
              9  round tables
             90  chairs
    15:15  Clear Ballroom A, after Panel (crew 1, by 15:19)
             60  chairs

    Crew 1: 07:56 to 15:19, 151 minutes of work
    -------------------------------------------
    07:56  Set Oak for Class: classroom, 90 guests (by 08:17)
    08:17  Set Ballroom for Plenary: rounds, 200 guests (by 09:00)
    12:00  Take out of Oak, before Lunch (by 12:15)
    12:15  Set Oak for Lunch: rounds, 90 guests (by 12:26)
    12:26  Divide Ballroom, after Plenary (by 12:36)
    12:36  Take out of Ballroom A, before Panel (by 12:49)
    12:49  Set Ballroom A for Panel: theatre, 60 guests (by 12:51)
    12:51  Clear Ballroom B, after Plenary (by 13:08)
    15:00  Clear Oak, after Lunch (by 15:15)
    15:15  Clear Ballroom A, after Panel (by 15:19)


    LINEN SHEET: Harbour Hotel, Saturday 2027-06-12
    ===============================================

    Schedule
    --------
    08:17  Lay Class (Oak)
             30  white trestle cloths
    09:00  Lay Plenary (Ballroom)
             20  white round cloths
    12:00  Collect from Class (Oak): 30 pieces
    12:10  Collect from Plenary (Ballroom): 20 pieces
    12:26  Lay Lunch (Oak)
             9  white round cloths
    15:00  Collect from Lunch (Oak): 9 pieces

    Linen for the day
    -----------------
    29  white round cloths
    30  white trestle cloths


    MANAGER SHEET: Harbour Hotel, Saturday 2027-06-12
    =================================================

    Shortages
    ---------
    None.

    Tight turnovers
    ---------------
    13:15  Panel (Ballroom A) is ready at 12:51: 24 minutes to spare
             Follows Plenary (Ballroom), which ends at 12:10
             The crew can start at 12:36, and needs 15 minutes
             With enough crews it would be ready at 12:45

    Functions
    ---------
    09:00 to 12:00  Class    Oak         90 guests
    09:30 to 12:10  Plenary  Ballroom    200 guests
    13:00 to 15:00  Lunch    Oak         90 guests
    13:15 to 15:00  Panel    Ballroom A  60 guests
    """
}

test "if nothing goes out, the crew starts with the set, and its wait isn't counted" {
  var hotel = example_hotel()
  hotel.rooms = [room("Oak", 200), room("Elm", 200)]
  hotel.staff.porters = 4
  orders = [
    order("Class", "Oak", "09:00", "12:00", 90, :classroom),
    order("Talk", "Elm", "09:00", "12:00", 60, :theatre),
    order("Lunch", "Oak", "12:45", "14:00", 90, :rounds),
    order("Lecture", "Elm", "12:45", "14:00", 120, :theatre),
  ]

  expect sheets(hotel, orders, [:manager], crews: 1).contains("""
    12:45  Lecture (Elm) is ready at 12:31: 14 minutes to spare
             Follows Talk (Elm), which ends at 12:00
             The crew can start at 12:26, and needs 5 minutes
             With enough crews it would be ready at 12:15
    """)
}

test "with --crews, a clash between two first sets doesn't make an afternoon room late" {
  var hotel = example_hotel()
  hotel.crew_size = 1
  hotel.staff.porters = 1
  orders = [
    order("Class", "Grand Ballroom", "08:00", "10:00", 120, :classroom),
    order("Meeting", "Garden Room", "08:00", "11:15", 10, :theatre),
    order("Lunch", "Garden Room", "13:00", "15:00", 100, :rounds),
    order("Talk", "Grand Ballroom", "13:15", "17:00", 120, :theatre),
  ]

  expect sheets(hotel, orders, [:setup, :manager], crews: 1) == """
    SETUP SHEET: Harbour Hotel, Saturday 2027-06-12
    ===============================================

    Schedule
    --------
    05:17  Set Grand Ballroom for Class: classroom, 120 guests (crew 1, by 07:27)
             Open the wall between A and B
             Open the wall between B and C
                             Found  Out  Stays   In  Total  in A  in B  in C
             trestle tables      0    0      0   40     40    12    16    12
             chairs              0    0      0  120    120    36    48    36
    07:27  Set Garden Room for Meeting: theatre, 10 guests (crew 1, by 07:30)
                     Found  Out  Stays  In  Total
             chairs      0    0      0  10     10
    10:00  Take out of Grand Ballroom, before Talk (crew 1, by 11:20)
             40  trestle tables
    11:26  Set Garden Room for Lunch: rounds, 100 guests (crew 1, by 12:30)
                           Found  Out  Stays  In  Total
             round tables      0    0      0  10     10
             chairs           10    0     10  90    100
    12:35  Set Grand Ballroom for Talk: theatre, 120 guests (crew 1, by 12:45)
                             Found  Out  Stays  In  Total  in A  in B  in C
             trestle tables     40   40      0   0      0     0     0     0
             chairs            120    0    120   0    120    36    48    36
    15:00  Clear Garden Room, after Lunch (crew 1, by 16:05)
              10  round tables
             100  chairs
    17:00  Divide Grand Ballroom, after Talk (crew 1, by 17:20)
             Close the wall between A and B
             Close the wall between B and C
    17:20  Clear Grand Ballroom, after Talk (crew 1, by 17:50)
             120  chairs

    Crew 1: 05:17 to 17:50, 402 minutes of work
    -------------------------------------------
    05:17  Set Grand Ballroom for Class: classroom, 120 guests (by 07:27)
    07:27  Set Garden Room for Meeting: theatre, 10 guests (by 07:30)
    10:00  Take out of Grand Ballroom, before Talk (by 11:20)
    11:26  Set Garden Room for Lunch: rounds, 100 guests (by 12:30)
    12:35  Set Grand Ballroom for Talk: theatre, 120 guests (by 12:45)
    15:00  Clear Garden Room, after Lunch (by 16:05)
    17:00  Divide Grand Ballroom, after Talk (by 17:20)
    17:20  Clear Grand Ballroom, after Talk (by 17:50)


    MANAGER SHEET: Harbour Hotel, Saturday 2027-06-12
    =================================================

    Shortages
    ---------
    None.

    Tight turnovers
    ---------------
    None.

    Functions
    ---------
    08:00 to 10:00  Class    Grand Ballroom  120 guests
    08:00 to 11:15  Meeting  Garden Room     10 guests
    13:00 to 15:00  Lunch    Garden Room     100 guests
    13:15 to 17:00  Talk     Grand Ballroom  120 guests
    """
}
