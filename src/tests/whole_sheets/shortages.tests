// Whole sheets for days on which the hotel is short of something.

import /src/orders { Order }
import /src/tests/samples { example_hotel, order, sheets }

test "chairs that guests will sit on aren't offered for borrowing" {
  orders = [
    order("Talk", "Grand Ballroom", "09:00", "11:00", 240, :theatre),
    order("Class", "Garden Room", "13:00", "17:00", 150, :theatre),
    order("Lecture", "Grand Ballroom", "13:00", "17:00", 240, :theatre),
  ]

  expect sheets(example_hotel(), orders, [:manager]) == """
    MANAGER SHEET: Harbour Hotel, Saturday 2027-06-12
    =================================================

    Shortages
    ---------
    12:20  Short of chairs by 70 until 17:10: 390 needed at 12:20, and the hotel has 320
             Even with borrowing, short by 70: 390 in use at 12:25
             150  Class (Garden Room)
             240  Lecture (Grand Ballroom)

    Tight turnovers
    ---------------
    None.

    Functions
    ---------
    09:00 to 11:00  Talk     Grand Ballroom  240 guests
    13:00 to 17:00  Class    Garden Room     150 guests
    13:00 to 17:00  Lecture  Grand Ballroom  240 guests
    """
}

test "borrowing can cure one of a day's shortages, and not another" {
  orders = [
    order("Talk", "Grand Ballroom", "07:00", "08:00", 240, :theatre),
    order("Class", "Garden Room", "09:00", "12:00", 150, :theatre),
    order("Lecture", "Grand Ballroom A+B", "11:00", "13:00", 170, :theatre),
    order("Drinks", "Garden Room", "13:00", "14:00", 50, :reception),
    order("Vote", "Garden Room", "16:00", "18:00", 180, :theatre),
    order("Debate", "Grand Ballroom A+B", "16:00", "18:00", 170, :theatre),
    order("Concert", "Grand Ballroom", "20:00", "21:00", 240, :theatre),
  ]

  expect sheets(example_hotel(), orders, [:manager]) == """
    MANAGER SHEET: Harbour Hotel, Saturday 2027-06-12
    =================================================

    Shortages
    ---------
    08:20  Short of chairs by 72 until 12:10: 392 needed at 10:26, and the hotel has 320
             150  Class (Garden Room)
             170  Lecture (Grand Ballroom A+B)
              72  in rooms between functions, and could be borrowed
    15:18  Short of chairs by 102 until 18:12: 422 needed at 15:18, and the hotel has 320
             Even with borrowing, short by 30: 350 in use at 15:26
             180  Vote (Garden Room)
             170  Debate (Grand Ballroom A+B)

    Tight turnovers
    ---------------
    None.

    Functions
    ---------
    07:00 to 08:00  Talk     Grand Ballroom      240 guests
    09:00 to 12:00  Class    Garden Room         150 guests
    11:00 to 13:00  Lecture  Grand Ballroom A+B  170 guests
    13:00 to 14:00  Drinks   Garden Room         50 guests
    16:00 to 18:00  Vote     Garden Room         180 guests
    16:00 to 18:00  Debate   Grand Ballroom A+B  170 guests
    20:00 to 21:00  Concert  Grand Ballroom      240 guests
    """
}

test "porters run short while jobs overlap, and cloths for the rest of the day" {
  var hotel = example_hotel()
  hotel.staff.porters = 7
  orders = [
    Order { ..order("North", "Grand Ballroom A", "12:00", "14:00", 60, :rounds), linen: "gold" },
    Order {
      ..order("South", "Grand Ballroom C", "12:00", "14:00", 15, :classroom),
      linen: "ivory",
    },
    order("Terrace", "Garden Room", "12:00", "14:00", 100, :rounds),
  ]

  expect sheets(hotel, orders, [:manager]) == """
    MANAGER SHEET: Harbour Hotel, Saturday 2027-06-12
    =================================================

    Shortages
    ---------
    11:20  Short of porters by 5 until 11:30: 12 needed at 11:26, and the hotel has 7
             4  North (Grand Ballroom A)
             4  South (Grand Ballroom C)
             4  Terrace (Garden Room)
    11:30  Short of gold round cloths by 6: 6 needed at 11:30, and the hotel has 0
             6  North (Grand Ballroom A)
    11:30  Short of ivory trestle cloths by 1: 5 needed at 11:30, and the hotel has 4
             5  South (Grand Ballroom C)
    14:00  Short of porters by 5 until 14:10: 12 needed at 14:00, and the hotel has 7
             4  North (Grand Ballroom A)
             4  South (Grand Ballroom C)
             4  Terrace (Garden Room)

    Tight turnovers
    ---------------
    None.

    Functions
    ---------
    12:00 to 14:00  North    Grand Ballroom A  60 guests
    12:00 to 14:00  South    Grand Ballroom C  15 guests
    12:00 to 14:00  Terrace  Garden Room       100 guests
    """
}
