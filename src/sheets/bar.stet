// The bar's sheet: what to stock each bar with, its hours, and what to draw from the cellar.

import /src/bars { Drink }
import /src/day { Day }
import /src/sheet { Block, Entry }
import /src/staff

pub fn blocks(day: Day) -> List<Block> {
  var entries = List<Entry>(), totals = Map<Text, Int>()
  for function in day.functions {
    bar = function.bar else continue
    title = function.title()
    shift = staff.bartenders(bar)
    var stock = List<(Text, Int)>()
    for drink in Drink.all {
      bottles = bar.bottles(drink)
      if bottles == 0 { continue }
      stock.push((drink.label, bottles))
      totals.get_or_insert(drink.label, 0) += bottles
    }

    entries.push(Entry {
      at: shift.from,
      heading: "Stock {bar.counters().with_noun("counter", "counters")} for {title}: "
        + "{shift.people.with_noun("bartender", "bartenders")}",
      details: sheet.counts(stock),
    })

    entries.push(Entry { at: bar.open, heading: "Open the bar at {title}: {bar.package.label}" })
    entries.push(Entry { at: bar.close, heading: "Close the bar at {title}" })
  }

  [sheet.timeline("Schedule", entries), sheet.totals("From the cellar", totals)]
}
