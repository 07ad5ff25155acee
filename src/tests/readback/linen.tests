// Reads back the linen sheet, beside the setup sheet.

import /src/hotel { Hotel }
import /src/orders { Order }
import /src/tests/delays { when_over }
import /src/tests/samples { sheets }
import /src/tests/scenes { Scene, title_of }
import ./jobs { CrewJob, crew_jobs, set_for }
import ./printout { Line, by_start, by_time, counts, timeline, totals }

// A cloth for each of whatever the setup sheet calls a table, and a napkin for each meal.
fn linen_lines(order: Order, hotel: Hotel, set: CrewJob) -> List<Line> {
  var details = List<Text>(), pieces = 0
  for label, row in set.rows {
    shape = label.strip_suffix(" tables") else continue
    if row.total > 0 { details.push("{row.total} {order.linen} {shape} cloths") }
    pieces += row.total
  }

  if order.meal is some(meal) {
    details.push("{order.guests + meal.spares} {order.linen} napkins")
    pieces += order.guests + meal.spares
  }

  if pieces == 0 { return [] }
  [
    Line { at: set.until, heading: "Lay {title_of(order)}", details },
    Line {
      at: when_over(order, hotel, set.until),
      heading: "Collect from {title_of(order)}: {pieces.with_noun("piece", "pieces")}",
    },
  ]
}

test "the linen sheet has a cloth for every table on the setup sheet" (scene: Scene) {
  hotel = scene.hotel()
  orders = scene.orders()
  crews = scene.each_crew_count()
  jobs = crew_jobs(hotel, orders, crews)
  printed = sheets(hotel, orders, [:linen], crews)
  lines = timeline(printed)

  expected = by_start(orders).flat_map(order => linen_lines(order, hotel, set_for(order, jobs)))
  expect lines == by_time(expected)
  expect totals(printed, "Linen for the day") == counts(lines.flat_map(line => line.details))
}
