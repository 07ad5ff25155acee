// The linen room's sheet: what to lay once each room is set, when to collect it, and the totals.

import /src/day { Day }
import /src/linens { Linen }
import /src/sheet { Block, Entry }
import /src/turnovers { Turnover }

pub fn blocks(day: Day, plan: [Turnover]) -> List<Block> {
  var entries = List<Entry>(), totals = Map<Text, Int>()
  for number, function in day.functions {
    items = Linen.all
      .map(linen => (linen.in_colour(function.linen_colour), linen.needed(function)))
      .filter(((_, count)) => count > 0)
    if items.is_empty() { continue }

    entries.push(Entry {
      at: plan[number].ready(),
      heading: "Lay {function.title()}",
      details: sheet.counts(items),
    })

    entries.push(Entry {
      at: plan[number].timing.over,
      heading: "Collect from {function.title()}: "
        + items.sum(((_, count)) => count).with_noun("piece", "pieces"),
    })

    for (label, count) in items { totals.get_or_insert(label, 0) += count }
  }

  [sheet.timeline("Schedule", entries), sheet.totals("Linen for the day", totals)]
}
