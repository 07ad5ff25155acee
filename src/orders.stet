// The orders file: one day's event orders, as the banquet office wrote them.

import json { Json }
import time
import ./bars { BarOrder }
import ./input { Name, Positive }
import ./meals { MealOrder }
import ./times { WrittenTime }

pub data Orders { date: time.Date, functions: List<Order> }

pub data Order {
  name: Name,
  room: Name,
  sections: List<Name> = [],  // none means the whole room
  start: WrittenTime,
  end: WrittenTime,
  guests: Positive,
  meal: MealOrder? = none,
  bar: BarOrder? = none,
}

pub Orders is Json
