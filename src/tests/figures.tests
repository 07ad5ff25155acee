// The house figures for a setup. They're copied here, so that no test takes them from the code that
// it checks.

import /src/furniture { Piece }
import /src/orders { Order }

pub const minutes_per_wall = 10

// The floor that each piece takes, in tenths of a m².
pub const footprints = [
  (Piece.round_table, 50),
  (Piece.trestle_table, 30),
  (Piece.cocktail_table, 15),
  (Piece.bar_counter, 80),
  (Piece.stage_deck, 20),
  (Piece.dance_floor_panel, 10),
  (Piece.lectern, 10),
]

// How many of a piece the order calls for, by README.md and NOTES.md.
pub fn count_for(order: Order, piece: Piece) -> Int {
  guests = order.guests
  for_seating: Int = match (order.seating, piece) {
    (:rounds, :round_table) => guests.ceil_div(10)
    (:cabaret, :round_table) => guests.ceil_div(6)
    (:classroom, :trestle_table) => guests.ceil_div(3)
    (:boardroom, :trestle_table) => guests.ceil_div(4)
    (:reception, :cocktail_table) => guests.ceil_div(8)
    (:reception, :chair) => 0
    (_, :chair) => guests
    else => 0
  }

  for_service: Int = match piece {
    :trestle_table if order.meal?.style is some(:buffet) => 3 * guests.ceil_div(75)
    :bar_counter if order.bar is not none => guests.ceil_div(150)
    else => 0
  }

  for_seating + for_service + (order.extras.get(piece) else 0)
}
