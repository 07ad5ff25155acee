// Whole sheets for days on which the manager could be misled, in the example's hotel.

import /src/bars { BarOrder }
import /src/hotel { Hotel }
import /src/input
import /src/meals { MealOrder }
import /src/orders { Order, Orders }
import /src/tests/samples { at, ballroom, example_hotel, order, refusal, sheets }

test "chairs that guests will sit on aren't offered for borrowing" {
  orders = [
    order("Talk", "Grand Ballroom", "09:00", "11:00", 240, :theatre),
    order("Class", "Garden Room", "13:00", "17:00", 150, :theatre),
    order("Lecture", "Grand Ballroom", "13:00", "17:00", 240, :theatre),
  ]

  expect sheets(example_hotel(), orders, [:manager]) == """
    MANAGER SHEET: Harbour Hotel, Saturday 2027-06-12
    =================================================

    Shortages
    ---------
    12:20  Short of chairs by 70 until 17:10: 390 needed at 12:20, and the hotel has 320
             Even with borrowing, short by 70: 390 in use at 12:25
             150  Class (Garden Room)
             240  Lecture (Grand Ballroom)

    Tight turnovers
    ---------------
    None.

    Functions
    ---------
    09:00 to 11:00  Talk     Grand Ballroom  240 guests
    13:00 to 17:00  Class    Garden Room     150 guests
    13:00 to 17:00  Lecture  Grand Ballroom  240 guests
    """
}

test "borrowing can cure one of a day's shortages, and not another" {
  orders = [
    order("Talk", "Grand Ballroom", "07:00", "08:00", 240, :theatre),
    order("Class", "Garden Room", "09:00", "12:00", 150, :theatre),
    order("Lecture", "Grand Ballroom A+B", "11:00", "13:00", 170, :theatre),
    order("Drinks", "Garden Room", "13:00", "14:00", 50, :reception),
    order("Vote", "Garden Room", "16:00", "18:00", 180, :theatre),
    order("Debate", "Grand Ballroom A+B", "16:00", "18:00", 170, :theatre),
    order("Concert", "Grand Ballroom", "20:00", "21:00", 240, :theatre),
  ]

  expect sheets(example_hotel(), orders, [:manager]) == """
    MANAGER SHEET: Harbour Hotel, Saturday 2027-06-12
    =================================================

    Shortages
    ---------
    08:20  Short of chairs by 72 until 12:10: 392 needed at 10:26, and the hotel has 320
             150  Class (Garden Room)
             170  Lecture (Grand Ballroom A+B)
              72  in rooms between functions, and could be borrowed
    15:18  Short of chairs by 102 until 18:12: 422 needed at 15:18, and the hotel has 320
             Even with borrowing, short by 30: 350 in use at 15:26
             180  Vote (Garden Room)
             170  Debate (Grand Ballroom A+B)

    Tight turnovers
    ---------------
    None.

    Functions
    ---------
    07:00 to 08:00  Talk     Grand Ballroom      240 guests
    09:00 to 12:00  Class    Garden Room         150 guests
    11:00 to 13:00  Lecture  Grand Ballroom A+B  170 guests
    13:00 to 14:00  Drinks   Garden Room         50 guests
    16:00 to 18:00  Vote     Garden Room         180 guests
    16:00 to 18:00  Debate   Grand Ballroom A+B  170 guests
    20:00 to 21:00  Concert  Grand Ballroom      240 guests
    """
}

test "a room that keeps the margin and misses its ready_by is a tight turnover" {
  orders = input.decode<Orders>(`
    {"date": "2027-06-12", "functions": [
      {
        "name": "Surveyors' seminar", "room": "Grand Ballroom", "sections": ["A", "B"],
        "start": "09:00", "end": "16:00", "guests": 90, "seating": "classroom",
        "extras": {"stage_deck": 2, "lectern": 1},
        "meal": {
          "menu": "Working lunch", "style": "buffet", "serve": "12:30", "spares": 4,
          "special": {"vegan": 6}
        }
      },
      {
        "name": "Wedding drinks", "room": "Garden Room",
        "start": "16:30", "end": "18:00", "guests": 170, "seating": "reception",
        "meal": {"menu": "Canapés", "style": "passed", "serve": "16:45"},
        "bar": {"package": "beer_and_wine"}
      },
      {
        "name": "Wedding dinner", "room": "Grand Ballroom", "ready_by": "14:00",
        "start": "18:00", "end": "00:30+1", "guests": 180, "seating": "rounds", "linen": "ivory",
        "extras": {"stage_deck": 4, "dance_floor_panel": 36, "trestle_table": 1},
        "meal": {
          "menu": "Wedding dinner", "style": "plated", "serve": "18:30", "spares": 6,
          "special": {"vegan": 8, "gluten-free": 5}
        },
        "bar": {"package": "full", "close": "00:00+1"}
      }
    ]}
    `).functions

  expect sheets(example_hotel(), orders, [:manager]) == """
    MANAGER SHEET: Harbour Hotel, Saturday 2027-06-12
    =================================================

    Shortages
    ---------
    17:16  Short of ivory napkins by 6: 186 needed at 17:16, and the hotel has 180
             186  Wedding dinner (Grand Ballroom)
    19:40  No gluten-free Dessert on the menu for Wedding dinner (Grand Ballroom): 5 guests

    Tight turnovers
    ---------------
    18:00  Wedding dinner (Grand Ballroom) is ready at 17:16: 44 minutes to spare
             Wanted by 14:00, and misses that by 196 minutes
             Follows Surveyors' seminar (Grand Ballroom A+B), which ends at 16:00
             The crew can start at 16:00, and needs 76 minutes

    Functions
    ---------
    09:00 to 16:00    Surveyors' seminar  Grand Ballroom A+B  90 guests
    16:30 to 18:00    Wedding drinks      Garden Room         170 guests
    18:00 to 00:30+1  Wedding dinner      Grand Ballroom      180 guests
    """
}

test "a ready_by is missed by a minute, and not by being ready at that very minute" {
  orders = [
    order("Class", "Grand Ballroom", "09:00", "12:00", 120, :classroom),
    Order {
      ..order("Drinks", "Grand Ballroom", "12:15", "14:00", 150, :reception),
      ready_by: at("12:15"),
    },
    order("Talk", "Garden Room", "09:00", "12:00", 60, :theatre),
    Order { ..order("Lunch", "Garden Room", "12:30", "14:00", 60, :rounds), ready_by: at("12:09") },
    Order { ..order("Tea", "Garden Room", "17:00", "18:00", 60, :rounds), ready_by: at("14:02") },
    Order {
      ..order("Supper", "Garden Room", "20:00", "22:00", 60, :rounds),
      ready_by: at("18:03"),
    },
  ]

  expect sheets(example_hotel(), orders, [:manager]) == """
    MANAGER SHEET: Harbour Hotel, Saturday 2027-06-12
    =================================================

    Shortages
    ---------
    None.

    Tight turnovers
    ---------------
    12:15  Drinks (Grand Ballroom) is ready at 12:33: 18 minutes LATE
             Wanted by 12:15, and misses that by 18 minutes
             Follows Class (Grand Ballroom), which ends at 12:00
             The crew can start at 12:00, and needs 33 minutes
    12:30  Lunch (Garden Room) is ready at 12:08: 22 minutes to spare
             Follows Talk (Garden Room), which ends at 12:00
             The crew can start at 12:00, and needs 8 minutes
    17:00  Tea (Garden Room) is ready at 14:03: 177 minutes to spare
             Wanted by 14:02, and misses that by 1 minute
             Follows Lunch (Garden Room), which ends at 14:00
             The crew can start at 14:00, and needs 3 minutes

    Functions
    ---------
    09:00 to 12:00  Class   Grand Ballroom  120 guests
    09:00 to 12:00  Talk    Garden Room     60 guests
    12:15 to 14:00  Drinks  Grand Ballroom  150 guests
    12:30 to 14:00  Lunch   Garden Room     60 guests
    17:00 to 18:00  Tea     Garden Room     60 guests
    20:00 to 22:00  Supper  Garden Room     60 guests
    """
}

test "with --crews, a clash between two first sets doesn't make an afternoon room late" {
  var hotel = Hotel { ..example_hotel(), crew_size: 1 }
  hotel.staff.porters = 1
  orders = [
    order("Class", "Grand Ballroom", "08:00", "10:00", 120, :classroom),
    order("Meeting", "Garden Room", "08:00", "11:15", 10, :theatre),
    order("Lunch", "Garden Room", "13:00", "15:00", 100, :rounds),
    order("Talk", "Grand Ballroom", "13:15", "17:00", 120, :theatre),
  ]

  expect sheets(hotel, orders, [:setup, :manager], crews: 1) == """
    SETUP SHEET: Harbour Hotel, Saturday 2027-06-12
    ===============================================

    Schedule
    --------
    05:17  Set Grand Ballroom for Class: classroom, 120 guests (crew 1, by 07:27)
             Open the wall between A and B
             Open the wall between B and C
                             Found  Out  Stays   In  Total  in A  in B  in C
             trestle tables      0    0      0   40     40    12    16    12
             chairs              0    0      0  120    120    36    48    36
    07:27  Set Garden Room for Meeting: theatre, 10 guests (crew 1, by 07:30)
                     Found  Out  Stays  In  Total
             chairs      0    0      0  10     10
    10:00  Take out of Grand Ballroom, before Talk (crew 1, by 11:20)
             40  trestle tables
    11:26  Set Garden Room for Lunch: rounds, 100 guests (crew 1, by 12:30)
                           Found  Out  Stays  In  Total
             round tables      0    0      0  10     10
             chairs           10    0     10  90    100
    12:35  Set Grand Ballroom for Talk: theatre, 120 guests (crew 1, by 12:45)
                             Found  Out  Stays  In  Total  in A  in B  in C
             trestle tables     40   40      0   0      0     0     0     0
             chairs            120    0    120   0    120    36    48    36
    15:00  Clear Garden Room, after Lunch (crew 1, by 16:05)
              10  round tables
             100  chairs
    17:00  Divide Grand Ballroom, after Talk (crew 1, by 17:20)
             Close the wall between A and B
             Close the wall between B and C
    17:20  Clear Grand Ballroom, after Talk (crew 1, by 17:50)
             120  chairs

    Crew 1: 05:17 to 17:50, 402 minutes of work
    -------------------------------------------
    05:17  Set Grand Ballroom for Class: classroom, 120 guests (by 07:27)
    07:27  Set Garden Room for Meeting: theatre, 10 guests (by 07:30)
    10:00  Take out of Grand Ballroom, before Talk (by 11:20)
    11:26  Set Garden Room for Lunch: rounds, 100 guests (by 12:30)
    12:35  Set Grand Ballroom for Talk: theatre, 120 guests (by 12:45)
    15:00  Clear Garden Room, after Lunch (by 16:05)
    17:00  Divide Grand Ballroom, after Talk (by 17:20)
    17:20  Clear Grand Ballroom, after Talk (by 17:50)


    MANAGER SHEET: Harbour Hotel, Saturday 2027-06-12
    =================================================

    Shortages
    ---------
    None.

    Tight turnovers
    ---------------
    None.

    Functions
    ---------
    08:00 to 10:00  Class    Grand Ballroom  120 guests
    08:00 to 11:15  Meeting  Garden Room     10 guests
    13:00 to 15:00  Lunch    Garden Room     100 guests
    13:15 to 17:00  Talk     Grand Ballroom  120 guests
    """
}

test "a section that's given more than it holds is a shortage of space" {
  var hotel = example_hotel()
  hotel.rooms = [ballroom("Grand Ballroom", [110, 15])]
  orders = [
    Order {
      ..order("Lunch", "Grand Ballroom", "12:00", "14:00", 80, :rounds),
      meal: MealOrder { menu: "Working lunch", style: :buffet, serve: at("12:00") },
      bar: BarOrder { package: :full },
    },
    order("Dinner", "Grand Ballroom", "19:00", "22:00", 120, :rounds),
  ]

  expect sheets(hotel, orders, [:setup, :manager]) == """
    SETUP SHEET: Harbour Hotel, Saturday 2027-06-12
    ===============================================

    Schedule
    --------
    11:01  Set Grand Ballroom for Lunch: rounds, 80 guests (by 11:30)
             Open the wall between A and B
                             Found  Out  Stays  In  Total  in A  in B
             round tables        0    0      0   8      8     6     2
             trestle tables      0    0      0   6      6     5     1
             chairs              0    0      0  80     80    60    20
             bar counters        0    0      0   1      1     1     0
    14:00  Take out of Grand Ballroom, before Dinner (by 14:06)
             6  trestle tables
             1  bar counters
    18:19  Set Grand Ballroom for Dinner: rounds, 120 guests (by 18:30)
                             Found  Out  Stays  In  Total  in A  in B
             round tables        8    0      8   4     12    10     2
             trestle tables      6    6      0   0      0     0     0
             chairs             80    0     80  40    120   100    20
             bar counters        1    1      0   0      0     0     0
    22:00  Divide Grand Ballroom, after Dinner (by 22:10)
             Close the wall between A and B
    22:10  Clear Grand Ballroom, after Dinner (by 22:30)
              12  round tables
             120  chairs


    MANAGER SHEET: Harbour Hotel, Saturday 2027-06-12
    =================================================

    Shortages
    ---------
    12:00  Short of space for Lunch (Grand Ballroom) in B: 27 m² needed, and the section has 15
    19:00  Short of space for Dinner (Grand Ballroom): 144 m² needed, and the room has 125

    Tight turnovers
    ---------------
    None.

    Functions
    ---------
    12:00 to 14:00  Lunch   Grand Ballroom  80 guests
    19:00 to 22:00  Dinner  Grand Ballroom  120 guests
    """
}

test "a ready_by that lacks its +1 is a mistake, and doesn't set the room a day early" {
  party = order("Afterparty", "Grand Ballroom", "00:30+1", "03:00+1", 80, :rounds)
  expect refusal([Order { ..party, ready_by: at("00:30") }], example_hotel())
    == "Afterparty: ready_by is 00:30, which is 24 hours or more before it starts at 00:30+1 "
      + "(write 01:00+1 for after midnight)"

  expect sheets(example_hotel(), [Order { ..party, ready_by: at("00:31") }], [:setup]) == """
    SETUP SHEET: Harbour Hotel, Saturday 2027-06-12
    ===============================================

    Schedule
    --------
    23:58-1  Set Grand Ballroom for Afterparty: rounds, 80 guests (by 00:31)
               Wanted by 00:31
               Open the wall between A and B
               Open the wall between B and C
                             Found  Out  Stays  In  Total  in A  in B  in C
               round tables      0    0      0   8      8     2     3     3
               chairs            0    0      0  80     80    20    30    30
    03:00+1  Divide Grand Ballroom, after Afterparty (by 03:20+1)
               Close the wall between A and B
               Close the wall between B and C
    03:20+1  Clear Grand Ballroom, after Afterparty (by 03:33+1)
                8  round tables
               80  chairs
    """
}
