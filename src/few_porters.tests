// Whole sheets for days that are planned with --crews.

import ./crews
import ./hotel { Hotel }
import ./input { Count, Name, Positive }
import ./orders { Order }
import ./report { Recipient }
import ./rooms { Room, Section }
import ./samples { day_of, order }
import ./setups { Seating }

fn harbour(porters: Count, rooms: [Room]) -> Hotel {
  var hotel = input.decode<Hotel>(`
    {
      "name": "Harbour Hotel",
      "rooms": [],
      "menus": [{"name": "Lunch", "courses": [{"name": "Main", "dish": "Chicken pie", "minutes": 45}]}],
      "furniture": {
        "round_table": 40, "trestle_table": 80, "cocktail_table": 30, "chair": 600, "bar_counter": 4
      },
      "linen": {"white": {"round_cloth": 60, "trestle_cloth": 120, "cocktail_cloth": 40, "napkin": 400}},
      "cellar": {"soft": 300, "beer": 300, "wine": 200},
      "staff": {"porters": 0, "servers": 30, "bartenders": 6},
      "crew_size": 4
    }
    `)
  hotel.staff.porters = porters
  Hotel { ..hotel, rooms }
}

fn room(name: Name, area: Positive = 200) -> Room { Room { name, area } }

fn ballroom() -> Room {
  Room {
    name: "Ballroom",
    sections: [Section { name: "A", area: 150 }, Section { name: "B", area: 150 }],
  }
}

fn booked(
  name: Name,
  place: Str,
  start: Str,
  end: Str,
  guests: Positive,
  seating: Seating,
) -> Order {
  Order { ..order(name, place, start, end), guests, seating }
}

fn sheets(hotel: Hotel, orders: [Order], recipients: [Recipient]) -> Text {
  report.render(hotel, day_of(orders, hotel), recipients, crews.count(hotel)).trim_suffix("\n")
}

test "four meetings at 09:00 are set in turn by one crew" {
  hotel = harbour(4, [room("Oak", 80), room("Elm", 80), room("Ash", 80), room("Yew", 80)])
  orders = [
    booked("Audit", "Oak", "09:00", "12:00", 28, :boardroom),
    booked("Board", "Elm", "09:00", "12:00", 28, :boardroom),
    booked("Claims", "Ash", "09:00", "12:00", 28, :boardroom),
    booked("Design", "Yew", "09:00", "12:00", 28, :boardroom),
  ]

  expect sheets(hotel, orders, [:setup, :manager]) == """
    SETUP SHEET: Harbour Hotel, Saturday 2027-06-12
    ===============================================

    Schedule
    --------
    08:06  Set Oak for Audit: boardroom, 28 guests (crew 1, by 08:12)
                             Found  Out  Stays  In  Total
             trestle tables      0    0      0   7      7
             chairs              0    0      0  28     28
    08:12  Set Elm for Board: boardroom, 28 guests (crew 1, by 08:18)
                             Found  Out  Stays  In  Total
             trestle tables      0    0      0   7      7
             chairs              0    0      0  28     28
    08:18  Set Ash for Claims: boardroom, 28 guests (crew 1, by 08:24)
                             Found  Out  Stays  In  Total
             trestle tables      0    0      0   7      7
             chairs              0    0      0  28     28
    08:24  Set Yew for Design: boardroom, 28 guests (crew 1, by 08:30)
                             Found  Out  Stays  In  Total
             trestle tables      0    0      0   7      7
             chairs              0    0      0  28     28
    12:00  Clear Oak, after Audit (crew 1, by 12:06)
              7  trestle tables
             28  chairs
    12:06  Clear Elm, after Board (crew 1, by 12:12)
              7  trestle tables
             28  chairs
    12:12  Clear Ash, after Claims (crew 1, by 12:18)
              7  trestle tables
             28  chairs
    12:18  Clear Yew, after Design (crew 1, by 12:24)
              7  trestle tables
             28  chairs

    Crew 1: 08:06 to 12:24, 48 minutes of work
    ------------------------------------------
    08:06  Set Oak for Audit: boardroom, 28 guests (by 08:12)
    08:12  Set Elm for Board: boardroom, 28 guests (by 08:18)
    08:18  Set Ash for Claims: boardroom, 28 guests (by 08:24)
    08:24  Set Yew for Design: boardroom, 28 guests (by 08:30)
    12:00  Clear Oak, after Audit (by 12:06)
    12:06  Clear Elm, after Board (by 12:12)
    12:12  Clear Ash, after Claims (by 12:18)
    12:18  Clear Yew, after Design (by 12:24)


    MANAGER SHEET: Harbour Hotel, Saturday 2027-06-12
    =================================================

    Shortages
    ---------
    None.

    Tight turnovers
    ---------------
    None.

    Functions
    ---------
    09:00 to 12:00  Audit   Oak  28 guests
    09:00 to 12:00  Board   Elm  28 guests
    09:00 to 12:00  Claims  Ash  28 guests
    09:00 to 12:00  Design  Yew  28 guests
    """
}

test "eleven porters make two crews of four" {
  hotel = harbour(11, [room("Oak", 80), room("Elm", 80), room("Ash", 80), room("Yew", 80)])
  orders = [
    booked("Audit", "Oak", "09:00", "12:00", 28, :boardroom),
    booked("Board", "Elm", "09:00", "12:00", 28, :boardroom),
    booked("Claims", "Ash", "09:00", "12:00", 28, :boardroom),
    booked("Design", "Yew", "09:00", "12:00", 28, :boardroom),
  ]

  expect sheets(hotel, orders, [:setup]) == """
    SETUP SHEET: Harbour Hotel, Saturday 2027-06-12
    ===============================================

    Schedule
    --------
    08:18  Set Oak for Audit: boardroom, 28 guests (crew 1, by 08:24)
                             Found  Out  Stays  In  Total
             trestle tables      0    0      0   7      7
             chairs              0    0      0  28     28
    08:18  Set Elm for Board: boardroom, 28 guests (crew 2, by 08:24)
                             Found  Out  Stays  In  Total
             trestle tables      0    0      0   7      7
             chairs              0    0      0  28     28
    08:24  Set Ash for Claims: boardroom, 28 guests (crew 1, by 08:30)
                             Found  Out  Stays  In  Total
             trestle tables      0    0      0   7      7
             chairs              0    0      0  28     28
    08:24  Set Yew for Design: boardroom, 28 guests (crew 2, by 08:30)
                             Found  Out  Stays  In  Total
             trestle tables      0    0      0   7      7
             chairs              0    0      0  28     28
    12:00  Clear Oak, after Audit (crew 1, by 12:06)
              7  trestle tables
             28  chairs
    12:00  Clear Elm, after Board (crew 2, by 12:06)
              7  trestle tables
             28  chairs
    12:06  Clear Ash, after Claims (crew 1, by 12:12)
              7  trestle tables
             28  chairs
    12:06  Clear Yew, after Design (crew 2, by 12:12)
              7  trestle tables
             28  chairs

    Crew 1: 08:18 to 12:12, 24 minutes of work
    ------------------------------------------
    08:18  Set Oak for Audit: boardroom, 28 guests (by 08:24)
    08:24  Set Ash for Claims: boardroom, 28 guests (by 08:30)
    12:00  Clear Oak, after Audit (by 12:06)
    12:06  Clear Ash, after Claims (by 12:12)

    Crew 2: 08:18 to 12:12, 24 minutes of work
    ------------------------------------------
    08:18  Set Elm for Board: boardroom, 28 guests (by 08:24)
    08:24  Set Yew for Design: boardroom, 28 guests (by 08:30)
    12:00  Clear Elm, after Board (by 12:06)
    12:06  Clear Yew, after Design (by 12:12)
    """
}

test "a function keeps its crew while that's free" {
  hotel = harbour(8, [room("Oak"), room("Elm"), ballroom()])
  orders = [
    booked("Class", "Oak", "08:00", "12:00", 90, :classroom),
    booked("Lunch", "Oak", "13:30", "15:00", 60, :rounds),
    booked("Course", "Elm", "08:30", "12:00", 60, :classroom),
    booked("Tea", "Elm", "13:00", "15:00", 90, :rounds),
    booked("Plenary", "Ballroom", "09:30", "12:00", 90, :theatre),
    booked("Banquet", "Ballroom", "13:00", "15:30", 90, :rounds),
  ]

  expect sheets(hotel, orders, [:setup, :manager]) == """
    SETUP SHEET: Harbour Hotel, Saturday 2027-06-12
    ===============================================

    Schedule
    --------
    07:09  Set Oak for Class: classroom, 90 guests (crew 1, by 07:30)
                             Found  Out  Stays  In  Total
             trestle tables      0    0      0  30     30
             chairs              0    0      0  90     90
    07:46  Set Elm for Course: classroom, 60 guests (crew 1, by 08:00)
                             Found  Out  Stays  In  Total
             trestle tables      0    0      0  20     20
             chairs              0    0      0  60     60
    08:44  Set Ballroom for Plenary: theatre, 90 guests (crew 1, by 09:00)
             Open the wall between A and B
                     Found  Out  Stays  In  Total  in A  in B
             chairs      0    0      0  90     90    45    45
    12:00  Take out of Elm, before Tea (crew 1, by 12:10)
             20  trestle tables
    12:00  Take out of Oak, before Lunch (crew 2, by 12:17)
             30  trestle tables
             30  chairs
    12:17  Set Elm for Tea: rounds, 90 guests (crew 1, by 12:30)
                             Found  Out  Stays  In  Total
             round tables        0    0      0   9      9
             trestle tables     20   20      0   0      0
             chairs             60    0     60  30     90
    12:19  Set Ballroom for Banquet: rounds, 90 guests (crew 2, by 12:30)
                           Found  Out  Stays  In  Total  in A  in B
             round tables      0    0      0   9      9     4     5
             chairs           90    0     90   0     90    40    50
    12:52  Set Oak for Lunch: rounds, 60 guests (crew 2, by 13:00)
                             Found  Out  Stays  In  Total
             round tables        0    0      0   6      6
             trestle tables     30   30      0   0      0
             chairs             90   30     60   0     60
    15:00  Clear Elm, after Tea (crew 1, by 15:15)
              9  round tables
             90  chairs
    15:00  Clear Oak, after Lunch (crew 2, by 15:10)
              6  round tables
             60  chairs
    15:30  Divide Ballroom, after Banquet (crew 2, by 15:40)
             Close the wall between A and B
    15:40  Clear Ballroom, after Banquet (crew 2, by 15:55)
              9  round tables
             90  chairs

    Crew 1: 07:09 to 15:15, 89 minutes of work
    ------------------------------------------
    07:09  Set Oak for Class: classroom, 90 guests (by 07:30)
    07:46  Set Elm for Course: classroom, 60 guests (by 08:00)
    08:44  Set Ballroom for Plenary: theatre, 90 guests (by 09:00)
    12:00  Take out of Elm, before Tea (by 12:10)
    12:17  Set Elm for Tea: rounds, 90 guests (by 12:30)
    15:00  Clear Elm, after Tea (by 15:15)

    Crew 2: 12:00 to 15:55, 71 minutes of work
    ------------------------------------------
    12:00  Take out of Oak, before Lunch (by 12:17)
    12:19  Set Ballroom for Banquet: rounds, 90 guests (by 12:30)
    12:52  Set Oak for Lunch: rounds, 60 guests (by 13:00)
    15:00  Clear Oak, after Lunch (by 15:10)
    15:30  Divide Ballroom, after Banquet (by 15:40)
    15:40  Clear Ballroom, after Banquet (by 15:55)


    MANAGER SHEET: Harbour Hotel, Saturday 2027-06-12
    =================================================

    Shortages
    ---------
    None.

    Tight turnovers
    ---------------
    None.

    Functions
    ---------
    08:00 to 12:00  Class    Oak       90 guests
    08:30 to 12:00  Course   Elm       60 guests
    09:30 to 12:00  Plenary  Ballroom  90 guests
    13:00 to 15:00  Tea      Elm       90 guests
    13:00 to 15:30  Banquet  Ballroom  90 guests
    13:30 to 15:00  Lunch    Oak       60 guests
    """
}

test "a set goes earlier to make way for another room's take-out" {
  hotel = harbour(4, [room("Oak"), room("Elm")])
  orders = [
    booked("Breakfast", "Oak", "08:00", "10:00", 60, :rounds),
    booked("Class", "Elm", "09:00", "13:15", 90, :classroom),
    booked("Workshop", "Oak", "14:00", "17:00", 90, :classroom),
    booked("Tea", "Elm", "14:15", "17:00", 100, :rounds),
  ]

  expect sheets(hotel, orders, [:setup, :linen, :manager]) == """
    SETUP SHEET: Harbour Hotel, Saturday 2027-06-12
    ===============================================

    Schedule
    --------
    07:20  Set Oak for Breakfast: rounds, 60 guests (crew 1, by 07:30)
                           Found  Out  Stays  In  Total
             round tables      0    0      0   6      6
             chairs            0    0      0  60     60
    08:09  Set Elm for Class: classroom, 90 guests (crew 1, by 08:30)
                             Found  Out  Stays  In  Total
             trestle tables      0    0      0  30     30
             chairs              0    0      0  90     90
    10:00  Take out of Oak, before Workshop (crew 1, by 10:06)
             6  round tables
    12:56  Set Oak for Workshop: classroom, 90 guests (crew 1, by 13:15)
                             Found  Out  Stays  In  Total
             round tables        6    6      0   0      0
             trestle tables      0    0      0  30     30
             chairs             60    0     60  30     90
    13:15  Take out of Elm, before Tea (crew 1, by 13:30)
             30  trestle tables
    13:32  Set Elm for Tea: rounds, 100 guests (crew 1, by 13:45)
                             Found  Out  Stays  In  Total
             round tables        0    0      0  10     10
             trestle tables     30   30      0   0      0
             chairs             90    0     90  10    100
    17:00  Clear Oak, after Workshop (crew 1, by 17:21)
             30  trestle tables
             90  chairs
    17:21  Clear Elm, after Tea (crew 1, by 17:38)
              10  round tables
             100  chairs

    Crew 1: 07:20 to 17:38, 122 minutes of work
    -------------------------------------------
    07:20  Set Oak for Breakfast: rounds, 60 guests (by 07:30)
    08:09  Set Elm for Class: classroom, 90 guests (by 08:30)
    10:00  Take out of Oak, before Workshop (by 10:06)
    12:56  Set Oak for Workshop: classroom, 90 guests (by 13:15)
    13:15  Take out of Elm, before Tea (by 13:30)
    13:32  Set Elm for Tea: rounds, 100 guests (by 13:45)
    17:00  Clear Oak, after Workshop (by 17:21)
    17:21  Clear Elm, after Tea (by 17:38)


    LINEN SHEET: Harbour Hotel, Saturday 2027-06-12
    ===============================================

    Schedule
    --------
    07:30  Lay Breakfast (Oak)
             6  white round cloths
    08:30  Lay Class (Elm)
             30  white trestle cloths
    10:00  Collect from Breakfast (Oak): 6 pieces
    13:15  Collect from Class (Elm): 30 pieces
    13:15  Lay Workshop (Oak)
             30  white trestle cloths
    13:45  Lay Tea (Elm)
             10  white round cloths
    17:00  Collect from Workshop (Oak): 30 pieces
    17:00  Collect from Tea (Elm): 10 pieces

    Linen for the day
    -----------------
    16  white round cloths
    60  white trestle cloths


    MANAGER SHEET: Harbour Hotel, Saturday 2027-06-12
    =================================================

    Shortages
    ---------
    None.

    Tight turnovers
    ---------------
    None.

    Functions
    ---------
    08:00 to 10:00  Breakfast  Oak  60 guests
    09:00 to 13:15  Class      Elm  90 guests
    14:00 to 17:00  Workshop   Oak  90 guests
    14:15 to 17:00  Tea        Elm  100 guests
    """
}

test "shortages go by the new times, and no job moves to suit the stock" {
  var hotel = harbour(4, [room("Oak"), room("Elm"), room("Ash", 250)])
  hotel.furniture[:chair] = 200
  var orders = [
    booked("Lecture", "Oak", "09:00", "11:25", 120, :theatre),
    booked("Lunch", "Elm", "12:30", "14:00", 100, :rounds),
    booked("Drinks", "Ash", "12:30", "14:00", 240, :reception),
  ]
  orders[2].extras[:bar_counter] = 4

  expect sheets(hotel, orders, [:setup, :manager]) == """
    SETUP SHEET: Harbour Hotel, Saturday 2027-06-12
    ===============================================

    Schedule
    --------
    08:22  Set Oak for Lecture: theatre, 120 guests (crew 1, by 08:30)
                     Found  Out  Stays   In  Total
             chairs      0    0      0  120    120
    11:25  Set Elm for Lunch: rounds, 100 guests (crew 1, by 11:42)
                           Found  Out  Stays   In  Total
             round tables      0    0      0   10     10
             chairs            0    0      0  100    100
    11:42  Set Ash for Drinks: reception, 240 guests (crew 1, by 12:00)
                              Found  Out  Stays  In  Total
             cocktail tables      0    0      0  30     30
             bar counters         0    0      0   4      4
    12:00  Clear Oak, after Lecture (crew 1, by 12:08)
             120  chairs
    14:00  Clear Elm, after Lunch (crew 1, by 14:17)
              10  round tables
             100  chairs
    14:17  Clear Ash, after Drinks (crew 1, by 14:35)
             30  cocktail tables
              4  bar counters

    Crew 1: 08:22 to 14:35, 86 minutes of work
    ------------------------------------------
    08:22  Set Oak for Lecture: theatre, 120 guests (by 08:30)
    11:25  Set Elm for Lunch: rounds, 100 guests (by 11:42)
    11:42  Set Ash for Drinks: reception, 240 guests (by 12:00)
    12:00  Clear Oak, after Lecture (by 12:08)
    14:00  Clear Elm, after Lunch (by 14:17)
    14:17  Clear Ash, after Drinks (by 14:35)


    MANAGER SHEET: Harbour Hotel, Saturday 2027-06-12
    =================================================

    Shortages
    ---------
    11:25  Short of chairs by 20 until 12:08: 220 needed at 11:25, and the hotel has 200
             100  Lunch (Elm)
             120  in rooms between functions, and could be borrowed

    Tight turnovers
    ---------------
    None.

    Functions
    ---------
    09:00 to 11:25  Lecture  Oak  120 guests
    12:30 to 14:00  Lunch    Elm  100 guests
    12:30 to 14:00  Drinks   Ash  240 guests
    """
}
