// Whole sheets for days on which the hotel is short of something.

import /src/tests/samples { example_hotel, order, sheets }

test "chairs that guests will sit on aren't offered for borrowing" {
  orders = [
    order("Talk", "Grand Ballroom", "09:00", "11:00", 240, :theatre),
    order("Class", "Garden Room", "13:00", "17:00", 150, :theatre),
    order("Lecture", "Grand Ballroom", "13:00", "17:00", 240, :theatre),
  ]

  expect sheets(example_hotel(), orders, [:manager]) == """
    MANAGER SHEET: Harbour Hotel, Saturday 2027-06-12
    =================================================

    Shortages
    ---------
    12:20  Short of chairs by 70 until 17:10: 390 needed at 12:20, and the hotel has 320
             Even with borrowing, short by 70: 390 in use at 12:25
             150  Class (Garden Room)
             240  Lecture (Grand Ballroom)

    Tight turnovers
    ---------------
    None.

    Functions
    ---------
    09:00 to 11:00  Talk     Grand Ballroom  240 guests
    13:00 to 17:00  Class    Garden Room     150 guests
    13:00 to 17:00  Lecture  Grand Ballroom  240 guests
    """
}

test "borrowing can cure one of a day's shortages, and not another" {
  orders = [
    order("Talk", "Grand Ballroom", "07:00", "08:00", 240, :theatre),
    order("Class", "Garden Room", "09:00", "12:00", 150, :theatre),
    order("Lecture", "Grand Ballroom A+B", "11:00", "13:00", 170, :theatre),
    order("Drinks", "Garden Room", "13:00", "14:00", 50, :reception),
    order("Vote", "Garden Room", "16:00", "18:00", 180, :theatre),
    order("Debate", "Grand Ballroom A+B", "16:00", "18:00", 170, :theatre),
    order("Concert", "Grand Ballroom", "20:00", "21:00", 240, :theatre),
  ]

  expect sheets(example_hotel(), orders, [:manager]) == """
    MANAGER SHEET: Harbour Hotel, Saturday 2027-06-12
    =================================================

    Shortages
    ---------
    08:20  Short of chairs by 72 until 12:10: 392 needed at 10:26, and the hotel has 320
             150  Class (Garden Room)
             170  Lecture (Grand Ballroom A+B)
              72  in rooms between functions, and could be borrowed
    15:18  Short of chairs by 102 until 18:12: 422 needed at 15:18, and the hotel has 320
             Even with borrowing, short by 30: 350 in use at 15:26
             180  Vote (Garden Room)
             170  Debate (Grand Ballroom A+B)

    Tight turnovers
    ---------------
    None.

    Functions
    ---------
    07:00 to 08:00  Talk     Grand Ballroom      240 guests
    09:00 to 12:00  Class    Garden Room         150 guests
    11:00 to 13:00  Lecture  Grand Ballroom A+B  170 guests
    13:00 to 14:00  Drinks   Garden Room         50 guests
    16:00 to 18:00  Vote     Garden Room         180 guests
    16:00 to 18:00  Debate   Grand Ballroom A+B  170 guests
    20:00 to 21:00  Concert  Grand Ballroom      240 guests
    """
}
