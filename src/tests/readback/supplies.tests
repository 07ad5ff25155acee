// Reads back the linen sheet, and the stock on the bar sheet. The figures here are copied from
// NOTES.md. The bar's times are followed in walkthrough.tests.

import /src/bars { Package }
import /src/hotel { Hotel }
import /src/orders { Order }
import /src/tests/delays { when_over }
import /src/tests/samples { sheets }
import /src/tests/scenes { Scene, title_of }
import ./jobs { CrewJob, crew_jobs, set_for }
import ./printout { Line, by_start, by_time, counts, timeline, totals }

// A cloth for each of whatever the setup sheet calls a table, and a napkin for each meal.
fn linen_lines(order: Order, hotel: Hotel, set: CrewJob) -> List<Line> {
  var details = List<Text>(), pieces = 0
  for label, row in set.rows {
    shape = label.strip_suffix(" tables") else continue
    if row.total > 0 { details.push("{row.total} {order.linen} {shape} cloths") }
    pieces += row.total
  }

  if order.meal is some(meal) {
    details.push("{order.guests + meal.spares} {order.linen} napkins")
    pieces += order.guests + meal.spares
  }

  if pieces == 0 { return [] }
  [
    Line { at: set.until, heading: "Lay {title_of(order)}", details },
    Line {
      at: when_over(order, hotel, set.until),
      heading: "Collect from {title_of(order)}: {pieces.with_noun("piece", "pieces")}",
    },
  ]
}

test "the linen sheet has a cloth for every table on the setup sheet" (scene: Scene) {
  hotel = scene.hotel()
  orders = scene.orders()
  crews = scene.each_crew_count()
  jobs = crew_jobs(hotel, orders, crews)
  printed = sheets(hotel, orders, [:linen], crews)
  lines = timeline(printed)

  expected = by_start(orders).flat_map(order => linen_lines(order, hotel, set_for(order, jobs)))
  expect lines == by_time(expected)
  expect totals(printed, "Linen for the day") == counts(lines.flat_map(line => line.details))
}

table percentages(package: Package) -> [Int; 4] {
  :soft          => [100, 0, 0, 0]
  :beer_and_wine => [25, 30, 45, 0]
  :full          => [25, 20, 30, 25]
}

fn bottle_rows(package: Package, guests: Int, minutes: Int) -> List<Text> {
  var sixtieths = 0
  for minute in 0..minutes {
    sixtieths += if minute < 60 { 2 * guests } else { guests }
  }

  var rows = List<Text>()
  for at, (drink, servings) in [("soft drinks", 4), ("beer", 1), ("wine", 5), ("spirits", 16)] {
    bottles = (sixtieths.ceil_div(60) * percentages(package)[at]).ceil_div(100 * servings)
    if bottles > 0 { rows.push("{bottles} bottles of {drink}") }
  }

  rows
}

test "each bar has the drink, counters and bartenders for its guests and hours" (scene: Scene) {
  orders = scene.orders()
  crews = scene.each_crew_count()
  printed = sheets(scene.hotel(), orders, [:bar], crews)
  stockings = timeline(printed).filter(line => line.heading.starts_with("Stock"))
  expect stockings.size == orders.count(order => order.bar is not none)

  for order in orders {
    bar = order.bar else continue
    heading = "Stock {order.guests.ceil_div(150).with_noun("counter", "counters")} "
      + "for {title_of(order)}: {order.guests.ceil_div(75).with_noun("bartender", "bartenders")}"
    minutes = (bar.close else order.end).time - (bar.open else order.start).time
    expect stockings.first_where(line => line.heading.cut_text(" (held").0 == heading)?.details
      == bottle_rows(bar.package, order.guests, minutes)
  }

  expect totals(printed, "From the cellar") == counts(stockings.flat_map(line => line.details))
}
