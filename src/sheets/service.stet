// The servers' sheet: when to report, and when to serve what.

import /src/day { Day }
import /src/meals { Meal }
import /src/sheet { Block, Entry }
import /src/staff

pub fn blocks(day: Day) -> List<Block> {
  var entries = List<Entry>()
  for function in day.functions {
    title = function.title()
    shift = staff.servers(function)
    entries.push(Entry {
      at: shift.from,
      heading: "Brief {shift.people.with_noun("server", "servers")} for {title}",
      details: if function.meal is some(meal) { ["{meal.menu}, {meal.style.name}"] } else { [] },
    })

    entries.push(Entry {
      at: function.start,
      heading: "Open the doors for {title}: {function.guests.with_noun("guest", "guests")}",
    })

    if function.meal is some(meal) { entries.append(meal_entries(title, meal)) }
    entries.push(Entry { at: function.end, heading: "See the guests out of {title}" })
  }

  [sheet.timeline("Schedule", entries)]
}

// Servers need numbers only for the special meals, since anyone else has the standard dish.
fn meal_entries(title: Str, meal: Meal) -> List<Entry> {
  var entries = meal.servings.map(serving => {
    special = serving.course.portions(meal.headcount).filter(portions => portions.diet is not none)
    verb = if meal.style is :buffet { "Put out" } else { "Serve" }
    dish: Text = if meal.headcount.standard > 0 { ": {serving.course.dish}" } else { "" }
    Entry {
      at: serving.at,
      heading: "{verb} {serving.course.name} at {title}{dish}",
      details: sheet.counts(special.map(portions => (portions.label(), portions.count))),
    }
  })

  entries.push(Entry { at: meal.end, heading: "Clear the meal at {title}" })
  entries
}
