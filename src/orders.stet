// The orders file: one day's event orders, as the banquet office wrote them.

import json { Json }
import time
import ./bars { BarOrder }
import ./furniture { Piece }
import ./input { Count, Name, Positive }
import ./meals { MealOrder }
import ./setups { Seating }
import ./times { WrittenTime }

pub data Orders { date: time.Date, functions: List<Order> }

pub data Order {
  name: Name,
  room: Name,
  sections: List<Name> = [],  // none means the whole room
  start: WrittenTime,
  end: WrittenTime,
  ready_by: WrittenTime? = none,  // when the room is wanted, such as for a florist
  guests: Positive,
  seating: Seating,
  extras: Map<Piece, Count> = Map(),  // furniture besides what the seating calls for
  linen: Name = "white",              // its colour
  meal: MealOrder? = none,
  bar: BarOrder? = none,
}

pub Orders is Json
