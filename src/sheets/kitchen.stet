// The kitchen's sheet: when to start each course, when it's due, and the day's totals.

import /src/day { Day }
import /src/sheet { Block, Entry }
import /src/turnovers { Turnover }

pub fn blocks(day: Day, plan: [Turnover]) -> List<Block> {
  var entries = List<Entry>(), totals = Map<Text, Int>()
  for number, function in day.functions {
    meal = function.meal else continue
    headcount = meal.headcount
    delay = plan[number].timing.meal_delay
    for serving in meal.servings {
      course = serving.course
      all_portions = course.portions(headcount).filter(portions => portions.count > 0)
      due = serving.at - meal.style.lead
      starting = Entry {
        at: due - course.prep_minutes,
        heading: "Start {course.name} for {function.title()}: "
          + "{headcount.guests} + {headcount.spares} spare",
        details: sheet.counts(all_portions.map(portions => (portions.label(), portions.count))),
      }

      sending = Entry {
        at: due,
        heading: "Send {course.name} to {function.title()}: "
          + "{headcount.total().with_noun("portion", "portions")}, {meal.style.name}",
      }

      entries.append([starting.held_for(delay), sending.held_for(delay)])
      for portions in all_portions { totals.get_or_insert(portions.label(), 0) += portions.count }
    }
  }

  [sheet.timeline("Schedule", entries), sheet.totals("Portions for the day", totals)]
}
