// When a function really happens, which is later than it was ordered if its room is late.

import ./day { Function }
import ./times { Time }

// Guests keep this much of the time that the order gave them between the start and the meal.
const most_settling_minutes = 15

pub data Timing {
  doors: Time,
  meal_delay: Int,  // the minutes by which every part of the meal moves
  over: Time,       // when the guests are seen out
}

pub fn Timing.new(function: Function, ready: Time) -> Timing {
  doors = max(function.start, ready)
  meal = function.meal else return Timing { doors, meal_delay: 0, over: max(function.end, doors) }

  settling = min(meal.start - function.start, most_settling_minutes)
  meal_delay = max(meal.start, doors + settling) - meal.start
  Timing { doors, meal_delay, over: max(function.end, meal.end + meal_delay) }
}
