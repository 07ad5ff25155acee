// Whole sheets for days on which a bar has to wait for its room.

import /src/bars { BarOrder }
import /src/hotel { Hotel }
import /src/orders { Order }
import /src/tests/samples { at, ballroom, example_hotel, order, sheets }

fn ceremony(place: Str = "Garden Room") -> Order {
  order("Ceremony", place, "15:00", "16:00", 100, :theatre)
}

fn drinks(start: Str, bar: BarOrder) -> Order {
  Order { ..order("Drinks", "Garden Room", start, "18:00", 100, :reception), bar }
}

test "a bar isn't stocked until its room is ready" {
  orders = [ceremony(), drinks("16:20", BarOrder { package: :beer_and_wine })]
  expect sheets(example_hotel(), orders, [:bar]) == """
    BAR SHEET: Harbour Hotel, Saturday 2027-06-12
    =============================================

    Schedule
    --------
    16:13  Stock 1 counter for Drinks (Garden Room): 2 bartenders (held from 15:50)
             17  bottles of soft drinks
             81  bottles of beer
             25  bottles of wine
    16:20  Open the bar at Drinks (Garden Room): beer and wine
    18:00  Close the bar at Drinks (Garden Room)

    From the cellar
    ---------------
    81  bottles of beer
    17  bottles of soft drinks
    25  bottles of wine
    """
}

test "a bar isn't opened until its room is ready, and keeps the bottles for its ordered hours" {
  orders = [ceremony(), drinks("16:00", BarOrder { package: :beer_and_wine })]
  expect sheets(example_hotel(), orders, [:bar]) == """
    BAR SHEET: Harbour Hotel, Saturday 2027-06-12
    =============================================

    Schedule
    --------
    16:13  Stock 1 counter for Drinks (Garden Room): 2 bartenders (held from 15:30)
             19  bottles of soft drinks
             90  bottles of beer
             27  bottles of wine
    16:13  Open the bar at Drinks (Garden Room): beer and wine (held from 16:00)
    18:00  Close the bar at Drinks (Garden Room)

    From the cellar
    ---------------
    90  bottles of beer
    19  bottles of soft drinks
    27  bottles of wine
    """
}

test "a bar isn't closed until its room is ready" {
  orders = [ceremony(), drinks("16:00", BarOrder { package: :soft, close: at("16:10") })]
  expect sheets(example_hotel(), orders, [:bar]) == """
    BAR SHEET: Harbour Hotel, Saturday 2027-06-12
    =============================================

    Schedule
    --------
    16:13  Stock 1 counter for Drinks (Garden Room): 2 bartenders (held from 15:30)
             9  bottles of soft drinks
    16:13  Open the bar at Drinks (Garden Room): soft drinks (held from 16:00)
    16:13  Close the bar at Drinks (Garden Room) (held from 16:10)

    From the cellar
    ---------------
    9  bottles of soft drinks
    """
}

test "a line whose room is ready on the very minute isn't held" {
  orders = [ceremony(), drinks("16:20", BarOrder { package: :soft, open: at("16:43") })]
  expect sheets(example_hotel(), orders, [:bar]) == """
    BAR SHEET: Harbour Hotel, Saturday 2027-06-12
    =============================================

    Schedule
    --------
    16:13  Stock 1 counter for Drinks (Garden Room): 2 bartenders
             58  bottles of soft drinks
    16:43  Open the bar at Drinks (Garden Room): soft drinks
    18:00  Close the bar at Drinks (Garden Room)

    From the cellar
    ---------------
    58  bottles of soft drinks
    """
}

test "a short margin holds the first bar in a room, even from the evening before" {
  orders = [Order { ..drinks("00:15", BarOrder { package: :soft }), end: at("02:00") }]
  expect sheets(Hotel { ..example_hotel(), margin_minutes: 10 }, orders, [:bar]) == """
    BAR SHEET: Harbour Hotel, Saturday 2027-06-12
    =============================================

    Schedule
    --------
    00:05  Stock 1 counter for Drinks (Garden Room): 2 bartenders (held from 23:45-1)
             69  bottles of soft drinks
    00:15  Open the bar at Drinks (Garden Room): soft drinks
    02:00  Close the bar at Drinks (Garden Room)

    From the cellar
    ---------------
    69  bottles of soft drinks
    """
}

test "lines are listed by their new times" {
  var hotel = example_hotel()
  hotel.rooms[0] = ballroom("Grand Ballroom", [120, 160])
  soft = BarOrder { package: :soft }
  orders = [
    ceremony("Grand Ballroom"),
    Order { ..drinks("16:20", soft), room: "Grand Ballroom", sections: ["B"] },
    Order { ..drinks("16:30", soft), name: "Launch", guests: 40 },
  ]

  expect sheets(hotel, orders, [:bar]) == """
    BAR SHEET: Harbour Hotel, Saturday 2027-06-12
    =============================================

    Schedule
    --------
    16:00  Stock 1 counter for Launch (Garden Room): 1 bartender
             25  bottles of soft drinks
    16:20  Stock 1 counter for Drinks (Grand Ballroom B): 2 bartenders (held from 15:50)
             67  bottles of soft drinks
    16:20  Open the bar at Drinks (Grand Ballroom B): soft drinks
    16:30  Open the bar at Launch (Garden Room): soft drinks
    18:00  Close the bar at Drinks (Grand Ballroom B)
    18:00  Close the bar at Launch (Garden Room)

    From the cellar
    ---------------
    92  bottles of soft drinks
    """
}

test "a held bar takes its bartenders and its drink at the usual time" {
  var hotel = example_hotel()
  hotel.cellar[:beer] = 10
  hotel.staff.bartenders = 1
  orders = [ceremony(), drinks("16:20", BarOrder { package: :beer_and_wine })]
  expect sheets(hotel, orders, [:manager]) == """
    MANAGER SHEET: Harbour Hotel, Saturday 2027-06-12
    =================================================

    Shortages
    ---------
    15:50  Short of bottles of beer by 71: 81 needed at 15:50, and the hotel has 10
             81  Drinks (Garden Room)
    15:50  Short of bartenders by 1 until 18:00: 2 needed at 15:50, and the hotel has 1
             2  Drinks (Garden Room)

    Tight turnovers
    ---------------
    16:20  Drinks (Garden Room) is ready at 16:13: 7 minutes to spare
             Follows Ceremony (Garden Room), which ends at 16:00
             The crew can start at 16:00, and needs 13 minutes

    Functions
    ---------
    15:00 to 16:00  Ceremony  Garden Room  100 guests
    16:20 to 18:00  Drinks    Garden Room  100 guests
    """
}

test "a held close keeps the bartenders on duty, and the manager hears of the late room" {
  var hotel = example_hotel()
  hotel.staff.bartenders = 1
  orders = [ceremony(), drinks("16:00", BarOrder { package: :soft, close: at("16:10") })]
  manager = sheets(hotel, orders, [:manager])
  expect manager.contains("15:30  Short of bartenders by 1 until 16:13:")
  expect manager.contains("16:00  Drinks (Garden Room) is ready at 16:13: 13 minutes LATE")
}
