// The bar's sheet: what to stock each bar with, its hours, and what to draw from the cellar.

import /src/bars { Bar, Drink }
import /src/day { Day }
import /src/sheet { Block, Entry }
import /src/staff
import /src/times { Time }
import /src/turnovers { Turnover, keeps_clear_of_guests }

pub fn blocks(day: Day, plan: [Turnover]) -> List<Block> {
  proved require plan.size == day.functions.size
  proved require every number in 0..plan.size { keeps_clear_of_guests(day, plan, number) }

  var entries = List<Entry>(), totals = Map<Text, Int>()
  for number, function in day.functions {
    bar = function.bar else continue
    var stock = List<(Text, Int)>()
    for drink in Drink.all {
      bottles = bar.bottles(drink)
      if bottles == 0 { continue }
      stock.push((drink.label, bottles))
      totals.get_or_insert(drink.label, 0) += bottles
    }

    entries.append(bar_entries(day, plan, number, bar, stock))
  }

  [sheet.timeline("Schedule", entries), sheet.totals("From the cellar", totals)]
}

// The function's room is set, and every earlier function in any of its sections is over.
spec fn may_enter(day: Day, plan: [Turnover], number: Int, time: Time) -> Bool {
  plan[number].set.until <= time and every earlier in 0..number {
    if day.functions[earlier].place.overlaps(day.functions[number].place) {
      plan[earlier].timing.over <= time
    }
  }
}

// The lines that stock, open and close one function's bar.
fn bar_entries(
  day: Day,
  plan: [Turnover],
  number: Size,
  bar: Bar,
  stock: [(Text, Int)],
) -> List<Entry> {
  proved require keeps_clear_of_guests(day, plan, number)
  claim result.size == 3
  claim every entry in result { may_enter(day, plan, number, entry.at) }

  // No line comes before its usual time, or waits through a minute when it could have gone ahead.
  claim every line, usual in [bar.open - 30, bar.open, bar.close] {
    usual <= result[line].at
      and every time in usual..result[line].at { not may_enter(day, plan, number, time) }
  }

  // The bartenders are counted as on duty until the line that closes the bar.
  claim result[2].at == staff.bartenders(bar, plan[number].ready()).until

  title = day.functions[number].title()
  ready = plan[number].ready()
  shift = staff.bartenders(bar, ready)
  usual_entries = [
    Entry {
      at: shift.from,
      heading: "Stock {bar.counters().with_noun("counter", "counters")} for {title}: "
        + "{shift.people.with_noun("bartender", "bartenders")}",
      details: sheet.counts(stock),
    },
    Entry { at: bar.open, heading: "Open the bar at {title}: {bar.package.label}" },
    Entry { at: bar.close, heading: "Close the bar at {title}" },
  ]

  usual_entries.map(entry => entry.held_until(ready))
}
