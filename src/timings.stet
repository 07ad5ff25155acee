// When a function really happens, which is later than it was ordered if its room is late.

import ./day { Function }
import ./times { Time }

// Guests keep this much of the time that the order gave them between the start and the meal.
const most_settling_minutes = 15

pub data Timing {
  doors: Time,
  meal_delay: Int,  // the minutes by which every part of the meal moves
  over: Time,       // when the guests are seen out
}

// The figures here are taken from README.md, and not from the code that they check.
pub spec fn waits_just_enough(function: Function, ready: Time, timing: Timing) -> Bool {
  timing.doors == max(function.start, ready)
    and if function.meal is some(meal) {
      begins = meal.start + timing.meal_delay
      kept = min(meal.start - function.start, 15)
      timing.meal_delay >= 0
        and begins - timing.doors >= kept
        and (timing.meal_delay == 0 or begins - timing.doors == kept)
        and timing.over == max(max(function.end, timing.doors), meal.end + timing.meal_delay)
    } else {
      timing.over == max(function.end, timing.doors)
    }
}

pub fn Timing.new(function: Function, ready: Time) -> Timing {
  claim waits_just_enough(function, ready, result)

  // Nothing waits for longer than the room is late, so one that's ready in time changes nothing.
  claim result.meal_delay <= max(ready - function.start, 0)
  claim result.over <= function.end + max(ready - function.start, 0)

  doors = max(function.start, ready)
  meal = function.meal else return Timing { doors, meal_delay: 0, over: max(function.end, doors) }

  settling = min(meal.start - function.start, most_settling_minutes)
  meal_delay = max(meal.start, doors + settling) - meal.start
  Timing { doors, meal_delay, over: max(function.end, meal.end + meal_delay) }
}
