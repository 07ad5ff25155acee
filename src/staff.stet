// How many people a function needs, and when they're on duty.

import ./bars { Bar }
import ./day { Function }
import ./times { Time }

// Staff report this many minutes before the guests can reach them.
const briefing_minutes = 30

const guests_per_server_without_meal = 100

pub data Shift { people: Int, from: Time, until: Time }

pub fn servers(function: Function) -> Shift {
  guests_per_server = function.meal?.style.guests_per_server else guests_per_server_without_meal
  Shift {
    people: function.guests.ceil_div(guests_per_server),
    from: function.start - briefing_minutes,
    until: function.end,
  }
}

pub fn bartenders(bar: Bar) -> Shift {
  Shift { people: bar.bartenders(), from: bar.open - briefing_minutes, until: bar.close }
}
