// Whole sheets for days on which a room is wanted early.

import ./hotel { Hotel }
import ./input { Name, Positive }
import ./orders { Order }
import ./report { Recipient }
import ./samples { at, day_of }

fn harbour() -> Hotel {
  input.decode<Hotel>(`
    {
      "name": "Harbour Hotel",
      "rooms": [
        {"name": "Ballroom", "sections": [{"name": "A", "area": 150}, {"name": "B", "area": 150}]},
        {"name": "Oak Room", "area": 120},
        {"name": "Elm Room", "area": 120}
      ],
      "furniture": {
        "round_table": 30, "trestle_table": 30, "cocktail_table": 20, "chair": 400, "bar_counter": 4
      },
      "linen": {"white": {"round_cloth": 40, "trestle_cloth": 40, "cocktail_cloth": 20, "napkin": 400}},
      "cellar": {"soft": 500, "beer": 500, "wine": 200, "spirits": 50},
      "staff": {"porters": 4, "servers": 20, "bartenders": 4}
    }
    `)
}

// It takes the whole room, and seats its guests at round tables.
fn booked(name: Name, room: Name, start: Str, end: Str, guests: Positive) -> Order {
  Order { name, room, start: at(start), end: at(end), guests, seating: :rounds }
}

fn sheets(hotel: Hotel, orders: [Order], recipients: [Recipient], crews: Positive? = none) -> Text {
  report.render(hotel, day_of(orders, hotel), recipients, crews).trim_suffix("\n")
}

test "a time inside the margin is printed, and moves nothing" {
  orders = [
    Order {
      ..booked("Talk", "Oak Room", "10:00", "11:00", 40),
      seating: :theatre,
      ready_by: at("09:50"),
    },
    Order {
      ..booked("Board", "Elm Room", "14:00", "15:00", 12),
      seating: :boardroom,
      ready_by: at("14:00"),
    },
  ]

  expect sheets(harbour(), orders, [:setup, :manager]) == """
    SETUP SHEET: Harbour Hotel, Saturday 2027-06-12
    ===============================================

    Schedule
    --------
    09:25  Set Oak Room for Talk: theatre, 40 guests (by 09:30)
             Wanted by 09:50
                     Found  Out  Stays  In  Total
             chairs      0    0      0  40     40
    11:00  Clear Oak Room, after Talk (by 11:05)
             40  chairs
    13:25  Set Elm Room for Board: boardroom, 12 guests (by 13:30)
             Wanted by 14:00
                             Found  Out  Stays  In  Total
             trestle tables      0    0      0   3      3
             chairs              0    0      0  12     12
    15:00  Clear Elm Room, after Board (by 15:05)
              3  trestle tables
             12  chairs


    MANAGER SHEET: Harbour Hotel, Saturday 2027-06-12
    =================================================

    Shortages
    ---------
    None.

    Tight turnovers
    ---------------
    None.

    Functions
    ---------
    10:00 to 11:00  Talk   Oak Room  40 guests
    14:00 to 15:00  Board  Elm Room  12 guests
    """
}
