// How many people a function needs, and when they're on duty.

import ./bars { Bar }
import ./day { Function }
import ./times { Time }
import ./timings { Timing }

// Staff report this many minutes before the guests are due to reach them, even if the room is late.
const briefing_minutes = 30

const guests_per_server_without_meal = 100

pub data Shift { people: Int, from: Time, until: Time }

pub fn servers(function: Function, timing: Timing) -> Shift {
  guests_per_server = function.meal?.style.guests_per_server else guests_per_server_without_meal
  Shift {
    people: function.guests.ceil_div(guests_per_server),
    from: function.start - briefing_minutes,
    until: timing.over,
  }
}

// A bar can't close before its room is ready, and its bartenders stay until it does.
pub fn bartenders(bar: Bar, ready: Time) -> Shift {
  Shift {
    people: bar.bartenders(),
    from: bar.open - briefing_minutes,
    until: max(bar.close, ready),
  }
}
