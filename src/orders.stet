// The orders file: one day's event orders, as the banquet office wrote them.

import json { Json }
import time
import ./bars { BarOrder }
import ./furniture { Piece }
import ./input { Count, Mistake, Name, Positive }
import ./meals { MealOrder }
import ./setups { Seating }
import ./times { WrittenTime }

pub data Orders { date: time.Date, functions: List<Order> }

pub data Order {
  name: Name,
  room: Name,
  sections: List<Name> = [],  // none means the whole room
  start: WrittenTime,
  end: WrittenTime,
  ready_by: WrittenTime? = none,  // when the room is wanted, such as for a florist
  guests: Positive,
  seating: Seating,
  extras: Map<Piece, Count> = Map(),  // furniture besides what the seating calls for
  linen: Name = "white",              // its colour
  meal: MealOrder? = none,
  bar: BarOrder? = none,
}

pub Orders is Json

const midnight_hint = "(write 01:00+1 for after midnight)"

pub fn Order.check_times(self) {
  start = @start.time
  if @end.time <= start {
    fail Mistake { message: "it must end after it starts {midnight_hint}" }
  }

  wanted = @ready_by?.time else return
  if wanted > start {
    fail Mistake {
      message: "ready_by is {times.show(wanted)}, which is after it starts at {times.show(start)}",
    }
  }

  if start - wanted >= times.minutes_per_day {
    fail Mistake {
      message: "ready_by is {times.show(wanted)}, which is 24 hours or more before it starts at "
        + "{times.show(start)} {midnight_hint}",
    }
  }
}
