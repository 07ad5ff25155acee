// Whole sheets for setups that are too large for one of a ballroom's sections.

import /src/bars { BarOrder }
import /src/furniture { Piece }
import /src/input { Count }
import /src/meals { MealOrder }
import /src/orders { Order }
import /src/tests/samples { at, ballroom, example_hotel, order, sheets }

fn dance_floor(panels: Count) -> Map<Piece, Count> {
  Map.of_pairs([(Piece.dance_floor_panel, panels)])
}

test "a dance floor that doesn't fit in the first section runs on into the next" {
  orders = [
    Order { ..order("Ball", "Grand Ballroom", "19:00", "23:00", 100), extras: dance_floor(150) },
  ]
  expect sheets(example_hotel(), orders, [:setup]) == """
    SETUP SHEET: Harbour Hotel, Saturday 2027-06-12
    ===============================================

    Schedule
    --------
    16:57  Set Grand Ballroom for Ball: rounds, 100 guests (by 18:30)
             Open the wall between A and B
             Open the wall between B and C
                                 Found  Out  Stays   In  Total  in A  in B  in C
             round tables            0    0      0   10     10     0     5     5
             chairs                  0    0      0  100    100     0    50    50
             dance floor panels      0    0      0  150    150   120    30     0
    23:00  Divide Grand Ballroom, after Ball (by 23:20)
             Close the wall between A and B
             Close the wall between B and C
    23:20  Clear Grand Ballroom, after Ball (by 00:33+1)
              10  round tables
             100  chairs
             150  dance floor panels
    """
}

test "the stage and lectern are placed first, and the next function finds what ran on" {
  var extras = dance_floor(100)
  extras[:stage_deck] = 12
  extras[:lectern] = 1
  bar = BarOrder { package: :soft }
  orders = [
    Order { ..order("Show", "Grand Ballroom A+B", "14:00", "16:00", 80), extras, bar },
    order("Class", "Grand Ballroom B", "19:00", "21:00", 30, :classroom),
  ]

  expect sheets(example_hotel(), orders, [:setup]) == """
    SETUP SHEET: Harbour Hotel, Saturday 2027-06-12
    ===============================================

    Schedule
    --------
    12:08  Set Grand Ballroom A+B for Show: rounds, 80 guests (by 13:30)
             Open the wall between A and B
                                 Found  Out  Stays   In  Total  in A  in B
             round tables            0    0      0    8      8     0     8
             chairs                  0    0      0   80     80     0    80
             bar counters            0    0      0    1      1     0     1
             stage decks             0    0      0   12     12    12     0
             dance floor panels      0    0      0  100    100    95     5
             lecterns                0    0      0    1      1     1     0
    16:00  Divide Grand Ballroom A+B, after Show (by 16:10)
             Close the wall between A and B
    16:10  Clear Grand Ballroom A, after Show (by 17:05)
             12  stage decks
             95  dance floor panels
              1  lecterns
    16:10  Take out of Grand Ballroom B, before Class (by 16:26)
              8  round tables
             50  chairs
              1  bar counters
              5  dance floor panels
    18:24  Set Grand Ballroom B for Class: classroom, 30 guests (by 18:30)
                                 Found  Out  Stays  In  Total
             round tables            8    8      0   0      0
             trestle tables          0    0      0  10     10
             chairs                 80   50     30   0     30
             bar counters            1    1      0   0      0
             dance floor panels      5    5      0   0      0
    21:00  Clear Grand Ballroom B, after Class (by 21:07)
             10  trestle tables
             30  chairs
    """
}

test "the last section takes what fits nowhere, and the manager hears of the space" {
  var hotel = example_hotel()
  hotel.furniture[:dance_floor_panel] = 200
  contest = order("Contest", "Grand Ballroom B+C", "19:00", "22:00", 20)
  orders = [Order { ..contest, extras: dance_floor(300) }]
  expect sheets(hotel, orders, [:setup]) == """
    SETUP SHEET: Harbour Hotel, Saturday 2027-06-12
    ===============================================

    Schedule
    --------
    16:24  Set Grand Ballroom B+C for Contest: rounds, 20 guests (by 18:30)
             Open the wall between B and C
                                 Found  Out  Stays   In  Total  in B  in C
             round tables            0    0      0    2      2     0     2
             chairs                  0    0      0   20     20     0    20
             dance floor panels      0    0      0  300    300   160   140
    22:00  Divide Grand Ballroom B+C, after Contest (by 22:10)
             Close the wall between B and C
    22:10  Clear Grand Ballroom B+C, after Contest (by 00:06+1)
               2  round tables
              20  chairs
             300  dance floor panels
    """

  expect sheets(hotel, orders, [:manager]) == """
    MANAGER SHEET: Harbour Hotel, Saturday 2027-06-12
    =================================================

    Shortages
    ---------
    16:24  Short of dance floor panels by 100 until 00:06+1: 300 needed at 16:24, and the hotel has 200
             300  Contest (Grand Ballroom B+C)
    19:00  Short of space for Contest (Grand Ballroom B+C): 324 m² needed, and the room has 280

    Tight turnovers
    ---------------
    None.

    Functions
    ---------
    19:00 to 22:00  Contest  Grand Ballroom B+C  20 guests
    """
}

test "a section that's given more than it holds is a shortage of space" {
  var hotel = example_hotel()
  hotel.rooms = [ballroom("Grand Ballroom", [110, 15])]
  orders = [
    Order {
      ..order("Lunch", "Grand Ballroom", "12:00", "14:00", 80, :rounds),
      meal: MealOrder { menu: "Working lunch", style: :buffet, serve: at("12:00") },
      bar: BarOrder { package: :full },
    },
    order("Dinner", "Grand Ballroom", "19:00", "22:00", 120, :rounds),
  ]

  expect sheets(hotel, orders, [:setup, :manager]) == """
    SETUP SHEET: Harbour Hotel, Saturday 2027-06-12
    ===============================================

    Schedule
    --------
    11:01  Set Grand Ballroom for Lunch: rounds, 80 guests (by 11:30)
             Open the wall between A and B
                             Found  Out  Stays  In  Total  in A  in B
             round tables        0    0      0   8      8     6     2
             trestle tables      0    0      0   6      6     5     1
             chairs              0    0      0  80     80    60    20
             bar counters        0    0      0   1      1     1     0
    14:00  Take out of Grand Ballroom, before Dinner (by 14:06)
             6  trestle tables
             1  bar counters
    18:19  Set Grand Ballroom for Dinner: rounds, 120 guests (by 18:30)
                             Found  Out  Stays  In  Total  in A  in B
             round tables        8    0      8   4     12    10     2
             trestle tables      6    6      0   0      0     0     0
             chairs             80    0     80  40    120   100    20
             bar counters        1    1      0   0      0     0     0
    22:00  Divide Grand Ballroom, after Dinner (by 22:10)
             Close the wall between A and B
    22:10  Clear Grand Ballroom, after Dinner (by 22:30)
              12  round tables
             120  chairs


    MANAGER SHEET: Harbour Hotel, Saturday 2027-06-12
    =================================================

    Shortages
    ---------
    12:00  Short of space for Lunch (Grand Ballroom) in B: 27 m² needed, and the section has 15
    19:00  Short of space for Dinner (Grand Ballroom): 144 m² needed, and the room has 125

    Tight turnovers
    ---------------
    None.

    Functions
    ---------
    12:00 to 14:00  Lunch   Grand Ballroom  80 guests
    19:00 to 22:00  Dinner  Grand Ballroom  120 guests
    """
}
