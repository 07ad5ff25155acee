// The servers' sheet: when to report, and when to serve what.

import /src/day { Day, Function }
import /src/meals { Meal }
import /src/sheet { Block, Entry }
import /src/staff
import /src/turnovers { Turnover, is_in_order, keeps_clear_of_guests }

pub fn blocks(day: Day, plan: [Turnover]) -> List<Block> {
  proved require plan.size == day.functions.size
  proved require every number in 0..plan.size { keeps_clear_of_guests(day, plan, number) }

  var entries = List<Entry>()
  for number, function in day.functions {
    shift = staff.servers(function, plan[number].timing)
    entries.push(Entry {
      at: shift.from,
      heading: "Brief {shift.people.with_noun("server", "servers")} for {function.title()}",
      details: if function.meal is some(meal) { ["{meal.menu}, {meal.style.name}"] } else { [] },
    })

    entries.append(guest_entries(function, plan[number]))
  }

  [sheet.timeline("Schedule", entries)]
}

// The lines from opening the doors to seeing the guests out.
fn guest_entries(function: Function, turnover: Turnover) -> List<Entry> {
  proved require is_in_order(turnover, function)

  // Nothing happens before the room is set, or after the guests are seen out and the crew goes in.
  claim every entry in result {
    turnover.set.until <= entry.at <= turnover.timing.over <= turnover.divide.from
  }

  // The doors come first, then each course and the clearing, and the guests leave last.
  claim result.size >= 2 and result[0].at == turnover.timing.doors
  claim result[result.size - 1].at == turnover.timing.over
  claim if function.meal is some(meal) {
    result.size == meal.servings.size + 3
      and result[result.size - 2].at == meal.end + turnover.timing.meal_delay
      and every course, serving in meal.servings {
        result[course + 1].at == serving.at + turnover.timing.meal_delay
      }
  }

  timing = turnover.timing
  title = function.title()
  opening = Entry {
    at: function.start,
    heading: "Open the doors for {title}: {function.guests.with_noun("guest", "guests")}",
  }

  var entries: List<Entry> = [opening.held_until(timing.doors)]
  if function.meal is some(meal) {
    entries.append(meal_entries(title, meal).map(entry => entry.held_for(timing.meal_delay)))
  }

  leaving = Entry { at: function.end, heading: "See the guests out of {title}" }
  entries.push(leaving.held_until(timing.over))
  entries
}

// Servers need numbers only for the special meals, since anyone else has the standard dish.
fn meal_entries(title: Str, meal: Meal) -> List<Entry> {
  var entries = meal.servings.map(serving => {
    special = serving.course.portions(meal.headcount).filter(portions => portions.diet is not none)
    verb = if meal.style is :buffet { "Put out" } else { "Serve" }
    dish: Text = if meal.headcount.standard > 0 { ": {serving.course.dish}" } else { "" }
    Entry {
      at: serving.at,
      heading: "{verb} {serving.course.name} at {title}{dish}",
      details: sheet.counts(special.map(portions => (portions.label(), portions.count))),
    }
  })

  entries.push(Entry { at: meal.end, heading: "Clear the meal at {title}" })
  entries
}
