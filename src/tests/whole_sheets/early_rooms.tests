// Whole sheets for days on which a room is wanted early.

import /src/bars { BarOrder }
import /src/hotel { Hotel }
import /src/input
import /src/orders { Order, Orders }
import /src/tests/samples { at, ballroom, example_hotel, order, refusal, room, sheets }

test "a time inside the margin is printed, and moves nothing" {
  hotel = Hotel {
    ..example_hotel(),
    rooms: [room("Oak Room", 120), room("Elm Room", 120)],
    crew_size: 2,
  }

  orders = [
    Order { ..order("Talk", "Oak Room", "10:00", "11:00", 40, :theatre), ready_by: at("09:50") },
    Order { ..order("Board", "Elm Room", "14:00", "15:00", 12, :boardroom), ready_by: at("14:00") },
  ]

  expect sheets(hotel, orders, [:setup, :manager]) == """
    SETUP SHEET: Harbour Hotel, Saturday 2027-06-12
    ===============================================

    Schedule
    --------
    09:25  Set Oak Room for Talk: theatre, 40 guests (by 09:30)
             Wanted by 09:50
                     Found  Out  Stays  In  Total
             chairs      0    0      0  40     40
    11:00  Clear Oak Room, after Talk (by 11:05)
             40  chairs
    13:25  Set Elm Room for Board: boardroom, 12 guests (by 13:30)
             Wanted by 14:00
                             Found  Out  Stays  In  Total
             trestle tables      0    0      0   3      3
             chairs              0    0      0  12     12
    15:00  Clear Elm Room, after Board (by 15:05)
              3  trestle tables
             12  chairs


    MANAGER SHEET: Harbour Hotel, Saturday 2027-06-12
    =================================================

    Shortages
    ---------
    None.

    Tight turnovers
    ---------------
    None.

    Functions
    ---------
    10:00 to 11:00  Talk   Oak Room  40 guests
    14:00 to 15:00  Board  Elm Room  12 guests
    """
}

test "the room and its linen are early, and the bar and the servers aren't" {
  hotel = Hotel { ..example_hotel(), rooms: [ballroom("Ballroom", [150, 150])], crew_size: 2 }
  orders = [
    Order {
      ..order("Wedding dinner", "Ballroom", "18:00", "23:00", 120),
      ready_by: at("14:00"),
      bar: BarOrder { package: :beer_and_wine },
    },
  ]

  expect sheets(hotel, orders, [:setup, :linen, :bar, :service, :manager]) == """
    SETUP SHEET: Harbour Hotel, Saturday 2027-06-12
    ===============================================

    Schedule
    --------
    13:06  Set Ballroom for Wedding dinner: rounds, 120 guests (by 14:00)
             Wanted by 14:00
             Open the wall between A and B
                           Found  Out  Stays   In  Total  in A  in B
             round tables      0    0      0   12     12     5     7
             chairs            0    0      0  120    120    50    70
             bar counters      0    0      0    1      1     1     0
    23:00  Divide Ballroom, after Wedding dinner (by 23:10)
             Close the wall between A and B
    23:10  Clear Ballroom, after Wedding dinner (by 23:54)
              12  round tables
             120  chairs
               1  bar counters


    LINEN SHEET: Harbour Hotel, Saturday 2027-06-12
    ===============================================

    Schedule
    --------
    14:00  Lay Wedding dinner (Ballroom)
             12  white round cloths
    23:00  Collect from Wedding dinner (Ballroom): 12 pieces

    Linen for the day
    -----------------
    12  white round cloths


    BAR SHEET: Harbour Hotel, Saturday 2027-06-12
    =============================================

    Schedule
    --------
    17:30  Stock 1 counter for Wedding dinner (Ballroom): 2 bartenders
              45  bottles of soft drinks
             216  bottles of beer
              65  bottles of wine
    18:00  Open the bar at Wedding dinner (Ballroom): beer and wine
    23:00  Close the bar at Wedding dinner (Ballroom)

    From the cellar
    ---------------
    216  bottles of beer
     45  bottles of soft drinks
     65  bottles of wine


    SERVICE SHEET: Harbour Hotel, Saturday 2027-06-12
    =================================================

    Schedule
    --------
    17:30  Brief 2 servers for Wedding dinner (Ballroom)
    18:00  Open the doors for Wedding dinner (Ballroom): 120 guests
    23:00  See the guests out of Wedding dinner (Ballroom)


    MANAGER SHEET: Harbour Hotel, Saturday 2027-06-12
    =================================================

    Shortages
    ---------
    None.

    Tight turnovers
    ---------------
    None.

    Functions
    ---------
    18:00 to 23:00  Wedding dinner  Ballroom  120 guests
    """
}

test "a room that's used earlier is emptied as usual, and set for the time that's wanted" {
  hotel = Hotel { ..example_hotel(), rooms: [room("Oak Room", 120)], crew_size: 2 }
  orders = [
    order("Seminar", "Oak Room", "09:00", "11:00", 30, :classroom),
    Order { ..order("Dinner", "Oak Room", "19:00", "22:00", 40), ready_by: at("15:00") },
  ]

  expect sheets(hotel, orders, [:setup, :linen]) == """
    SETUP SHEET: Harbour Hotel, Saturday 2027-06-12
    ===============================================

    Schedule
    --------
    08:16  Set Oak Room for Seminar: classroom, 30 guests (by 08:30)
                             Found  Out  Stays  In  Total
             trestle tables      0    0      0  10     10
             chairs              0    0      0  30     30
    11:00  Take out of Oak Room, before Dinner (by 11:10)
             10  trestle tables
    14:49  Set Oak Room for Dinner: rounds, 40 guests (by 15:00)
             Wanted by 15:00
                             Found  Out  Stays  In  Total
             round tables        0    0      0   4      4
             trestle tables     10   10      0   0      0
             chairs             30    0     30  10     40
    22:00  Clear Oak Room, after Dinner (by 22:13)
              4  round tables
             40  chairs


    LINEN SHEET: Harbour Hotel, Saturday 2027-06-12
    ===============================================

    Schedule
    --------
    08:30  Lay Seminar (Oak Room)
             10  white trestle cloths
    11:00  Collect from Seminar (Oak Room): 10 pieces
    15:00  Lay Dinner (Oak Room)
             4  white round cloths
    22:00  Collect from Dinner (Oak Room): 4 pieces

    Linen for the day
    -----------------
     4  white round cloths
    10  white trestle cloths
    """
}

test "furniture that comes in early can leave another room short" {
  var hotel = Hotel {
    ..example_hotel(),
    rooms: [ballroom("Ballroom", [150, 150]), room("Oak Room", 120)],
    crew_size: 2,
  }

  hotel.furniture[:chair] = 150
  orders = [
    order("Lecture", "Oak Room", "14:00", "16:00", 60, :theatre),
    Order { ..order("Wedding dinner", "Ballroom", "18:00", "23:00", 120), ready_by: at("15:00") },
  ]

  expect sheets(hotel, orders, [:setup, :manager]) == """
    SETUP SHEET: Harbour Hotel, Saturday 2027-06-12
    ===============================================

    Schedule
    --------
    13:22  Set Oak Room for Lecture: theatre, 60 guests (by 13:30)
                     Found  Out  Stays  In  Total
             chairs      0    0      0  60     60
    14:11  Set Ballroom for Wedding dinner: rounds, 120 guests (by 15:00)
             Wanted by 15:00
             Open the wall between A and B
                           Found  Out  Stays   In  Total  in A  in B
             round tables      0    0      0   12     12     6     6
             chairs            0    0      0  120    120    60    60
    16:00  Clear Oak Room, after Lecture (by 16:08)
             60  chairs
    23:00  Divide Ballroom, after Wedding dinner (by 23:10)
             Close the wall between A and B
    23:10  Clear Ballroom, after Wedding dinner (by 23:49)
              12  round tables
             120  chairs


    MANAGER SHEET: Harbour Hotel, Saturday 2027-06-12
    =================================================

    Shortages
    ---------
    14:11  Short of chairs by 30 until 16:08: 180 needed at 14:11, and the hotel has 150
              60  Lecture (Oak Room)
             120  Wedding dinner (Ballroom)

    Tight turnovers
    ---------------
    None.

    Functions
    ---------
    14:00 to 16:00  Lecture         Oak Room  60 guests
    18:00 to 23:00  Wedding dinner  Ballroom  120 guests
    """
}

test "a room can be wanted at midnight or after it" {
  hotel = Hotel {
    ..example_hotel(),
    rooms: [room("Oak Room", 120), room("Elm Room", 120)],
    crew_size: 2,
  }

  orders = [
    Order { ..order("Breakfast", "Oak Room", "06:00", "08:00", 40), ready_by: at("00:00") },
    Order {
      ..order("Late party", "Elm Room", "01:00+1", "03:00+1", 40, :reception),
      ready_by: at("00:15+1"),
    },
  ]

  expect sheets(hotel, orders, [:setup]) == """
    SETUP SHEET: Harbour Hotel, Saturday 2027-06-12
    ===============================================

    Schedule
    --------
    23:47-1  Set Oak Room for Breakfast: rounds, 40 guests (by 00:00)
               Wanted by 00:00
                             Found  Out  Stays  In  Total
               round tables      0    0      0   4      4
               chairs            0    0      0  40     40
    08:00    Clear Oak Room, after Breakfast (by 08:13)
                4  round tables
               40  chairs
    00:12+1  Set Elm Room for Late party: reception, 40 guests (by 00:15+1)
               Wanted by 00:15+1
                                Found  Out  Stays  In  Total
               cocktail tables      0    0      0   5      5
    03:00+1  Clear Elm Room, after Late party (by 03:03+1)
               5  cocktail tables
    """
}

test "a room that's still in use is set as soon as it's free, and the manager is told" {
  hotel = Hotel { ..example_hotel(), rooms: [room("Oak Room", 120)], crew_size: 2 }
  orders = [
    order("Lunch", "Oak Room", "12:00", "15:00", 40),
    Order { ..order("Dinner", "Oak Room", "19:00", "22:00", 40), ready_by: at("11:00") },
  ]

  printed = sheets(hotel, orders, [:setup, :manager])
  expect printed.contains("15:00  Set Oak Room for Dinner: rounds, 40 guests (by 15:04)\n")
  expect printed.contains("(by 15:04)\n         Wanted by 11:00\n")
  expect printed.contains("""
    Tight turnovers
    ---------------
    19:00  Dinner (Oak Room) is ready at 15:04: 236 minutes to spare
             Wanted by 11:00, and misses that by 244 minutes
             Follows Lunch (Oak Room), which ends at 15:00
             The crew can start at 15:00, and needs 4 minutes

    Functions
    """)
}

test "a bar that a short margin holds is stocked at its usual time in an early room" {
  hotel = Hotel {
    ..example_hotel(),
    rooms: [room("Oak Room", 120)],
    crew_size: 2,
    margin_minutes: 10,
  }

  party = Order {
    ..order("Party", "Oak Room", "19:00", "22:00", 40),
    bar: BarOrder { package: :soft },
  }

  stocking = "Stock 1 counter for Party (Oak Room): 1 bartender"
  expect sheets(hotel, [party], [:bar]).contains("18:50  {stocking} (held from 18:30)\n")
  expect sheets(hotel, [Order { ..party, ready_by: at("14:00") }], [:bar])
    .contains("18:30  {stocking}\n")
}

test "with --crews, an early set keeps its function's place in the order" {
  var hotel = Hotel {
    ..example_hotel(),
    rooms: [room("Oak Room", 120), room("Elm Room", 120)],
    crew_size: 2,
  }

  hotel.staff.porters = 2
  orders = [
    order("Lunch", "Oak Room", "12:00", "14:00", 40),
    Order { ..order("Dinner", "Elm Room", "19:00", "22:00", 60), ready_by: at("11:30") },
  ]

  expect sheets(hotel, orders, [:setup, :linen, :manager], crews: 1) == """
    SETUP SHEET: Harbour Hotel, Saturday 2027-06-12
    ===============================================

    Schedule
    --------
    10:57  Set Oak Room for Lunch: rounds, 40 guests (crew 1, by 11:10)
                           Found  Out  Stays  In  Total
             round tables      0    0      0   4      4
             chairs            0    0      0  40     40
    11:10  Set Elm Room for Dinner: rounds, 60 guests (crew 1, by 11:30)
             Wanted by 11:30
                           Found  Out  Stays  In  Total
             round tables      0    0      0   6      6
             chairs            0    0      0  60     60
    14:00  Clear Oak Room, after Lunch (crew 1, by 14:13)
              4  round tables
             40  chairs
    22:00  Clear Elm Room, after Dinner (crew 1, by 22:20)
              6  round tables
             60  chairs

    Crew 1: 10:57 to 22:20, 66 minutes of work
    ------------------------------------------
    10:57  Set Oak Room for Lunch: rounds, 40 guests (by 11:10)
    11:10  Set Elm Room for Dinner: rounds, 60 guests (by 11:30)
    14:00  Clear Oak Room, after Lunch (by 14:13)
    22:00  Clear Elm Room, after Dinner (by 22:20)


    LINEN SHEET: Harbour Hotel, Saturday 2027-06-12
    ===============================================

    Schedule
    --------
    11:10  Lay Lunch (Oak Room)
             4  white round cloths
    11:30  Lay Dinner (Elm Room)
             6  white round cloths
    14:00  Collect from Lunch (Oak Room): 4 pieces
    22:00  Collect from Dinner (Elm Room): 6 pieces

    Linen for the day
    -----------------
    10  white round cloths


    MANAGER SHEET: Harbour Hotel, Saturday 2027-06-12
    =================================================

    Shortages
    ---------
    None.

    Tight turnovers
    ---------------
    None.

    Functions
    ---------
    12:00 to 14:00  Lunch   Oak Room  40 guests
    19:00 to 22:00  Dinner  Elm Room  60 guests
    """
}

test "a room that keeps the margin and misses its ready_by is a tight turnover" {
  orders = input.decode<Orders>(`
    {"date": "2027-06-12", "functions": [
      {
        "name": "Surveyors' seminar", "room": "Grand Ballroom", "sections": ["A", "B"],
        "start": "09:00", "end": "16:00", "guests": 90, "seating": "classroom",
        "extras": {"stage_deck": 2, "lectern": 1},
        "meal": {
          "menu": "Working lunch", "style": "buffet", "serve": "12:30", "spares": 4,
          "special": {"vegan": 6}
        }
      },
      {
        "name": "Wedding drinks", "room": "Garden Room",
        "start": "16:30", "end": "18:00", "guests": 170, "seating": "reception",
        "meal": {"menu": "Canapés", "style": "passed", "serve": "16:45"},
        "bar": {"package": "beer_and_wine"}
      },
      {
        "name": "Wedding dinner", "room": "Grand Ballroom", "ready_by": "14:00",
        "start": "18:00", "end": "00:30+1", "guests": 180, "seating": "rounds", "linen": "ivory",
        "extras": {"stage_deck": 4, "dance_floor_panel": 36, "trestle_table": 1},
        "meal": {
          "menu": "Wedding dinner", "style": "plated", "serve": "18:30", "spares": 6,
          "special": {"vegan": 8, "gluten-free": 5}
        },
        "bar": {"package": "full", "close": "00:00+1"}
      }
    ]}
    `).functions

  expect sheets(example_hotel(), orders, [:manager]) == """
    MANAGER SHEET: Harbour Hotel, Saturday 2027-06-12
    =================================================

    Shortages
    ---------
    17:16  Short of ivory napkins by 6: 186 needed at 17:16, and the hotel has 180
             186  Wedding dinner (Grand Ballroom)
    19:40  No gluten-free Dessert on the menu for Wedding dinner (Grand Ballroom): 5 guests

    Tight turnovers
    ---------------
    18:00  Wedding dinner (Grand Ballroom) is ready at 17:16: 44 minutes to spare
             Wanted by 14:00, and misses that by 196 minutes
             Follows Surveyors' seminar (Grand Ballroom A+B), which ends at 16:00
             The crew can start at 16:00, and needs 76 minutes

    Functions
    ---------
    09:00 to 16:00    Surveyors' seminar  Grand Ballroom A+B  90 guests
    16:30 to 18:00    Wedding drinks      Garden Room         170 guests
    18:00 to 00:30+1  Wedding dinner      Grand Ballroom      180 guests
    """
}

test "a ready_by is missed by a minute, and not by being ready at that very minute" {
  orders = [
    order("Class", "Grand Ballroom", "09:00", "12:00", 120, :classroom),
    Order {
      ..order("Drinks", "Grand Ballroom", "12:15", "14:00", 150, :reception),
      ready_by: at("12:15"),
    },
    order("Talk", "Garden Room", "09:00", "12:00", 60, :theatre),
    Order { ..order("Lunch", "Garden Room", "12:30", "14:00", 60, :rounds), ready_by: at("12:09") },
    Order { ..order("Tea", "Garden Room", "17:00", "18:00", 60, :rounds), ready_by: at("14:02") },
    Order {
      ..order("Supper", "Garden Room", "20:00", "22:00", 60, :rounds),
      ready_by: at("18:03"),
    },
  ]

  expect sheets(example_hotel(), orders, [:manager]) == """
    MANAGER SHEET: Harbour Hotel, Saturday 2027-06-12
    =================================================

    Shortages
    ---------
    None.

    Tight turnovers
    ---------------
    12:15  Drinks (Grand Ballroom) is ready at 12:33: 18 minutes LATE
             Wanted by 12:15, and misses that by 18 minutes
             Follows Class (Grand Ballroom), which ends at 12:00
             The crew can start at 12:00, and needs 33 minutes
    12:30  Lunch (Garden Room) is ready at 12:08: 22 minutes to spare
             Follows Talk (Garden Room), which ends at 12:00
             The crew can start at 12:00, and needs 8 minutes
    17:00  Tea (Garden Room) is ready at 14:03: 177 minutes to spare
             Wanted by 14:02, and misses that by 1 minute
             Follows Lunch (Garden Room), which ends at 14:00
             The crew can start at 14:00, and needs 3 minutes

    Functions
    ---------
    09:00 to 12:00  Class   Grand Ballroom  120 guests
    09:00 to 12:00  Talk    Garden Room     60 guests
    12:15 to 14:00  Drinks  Grand Ballroom  150 guests
    12:30 to 14:00  Lunch   Garden Room     60 guests
    17:00 to 18:00  Tea     Garden Room     60 guests
    20:00 to 22:00  Supper  Garden Room     60 guests
    """
}

test "a ready_by that lacks its +1 is a mistake, and doesn't set the room a day early" {
  party = order("Afterparty", "Grand Ballroom", "00:30+1", "03:00+1", 80, :rounds)
  expect refusal([Order { ..party, ready_by: at("00:30") }], example_hotel())
    == "Afterparty: ready_by is 00:30, which is 24 hours or more before it starts at 00:30+1 "
      + "(write 01:00+1 for after midnight)"

  expect sheets(example_hotel(), [Order { ..party, ready_by: at("00:31") }], [:setup]) == """
    SETUP SHEET: Harbour Hotel, Saturday 2027-06-12
    ===============================================

    Schedule
    --------
    23:58-1  Set Grand Ballroom for Afterparty: rounds, 80 guests (by 00:31)
               Wanted by 00:31
               Open the wall between A and B
               Open the wall between B and C
                             Found  Out  Stays  In  Total  in A  in B  in C
               round tables      0    0      0   8      8     2     3     3
               chairs            0    0      0  80     80    20    30    30
    03:00+1  Divide Grand Ballroom, after Afterparty (by 03:20+1)
               Close the wall between A and B
               Close the wall between B and C
    03:20+1  Clear Grand Ballroom, after Afterparty (by 03:33+1)
                8  round tables
               80  chairs
    """
}
