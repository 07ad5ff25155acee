// Reads back each day's sheets beside those that it would have if no room were wanted early.

import /src/orders { Order }
import /src/report { Recipient }
import /src/tests/samples { sheets }
import /src/tests/scenes { Scene }
import ./jobs { CrewJob, contents, crew_jobs }
import ./printout { Line, read_time, timeline }

fn without_ready_by(orders: [Order]) -> List<Order> {
  orders.map(order => Order { ..order, ready_by: none })
}

// The tight turnovers that miss the margin, without what they say of a `ready_by`.
fn by_margin_alone(tight: [Line], margin: Int) -> List<Line> {
  tight.filter_map(line => {
    ready = line.heading.cut_text(" is ready at ").1 else panic("{line.heading} has no time")
    if read_time(ready.cut_text(": ").0) + margin <= line.at { return none }
    Line { ..line, details: line.details.filter(detail => not detail.starts_with("Wanted by ")) }
  })
}

test "asking for a room early changes nothing about what's set, or how long a job takes" (
  scene: Scene,
) {
  hotel = scene.hotel()
  orders = scene.orders()
  crews = scene.each_crew_count()
  expect contents(crew_jobs(hotel, orders, crews)).map(job => CrewJob { ..job, wanted_by: none })
    == contents(crew_jobs(hotel, without_ready_by(orders), crews))
}

// With --crews, an early set can change which jobs wait for a crew, and so which rooms are late.
test "with enough crews, an early room moves no other job, no guests and no meal" (scene: Scene) {
  hotel = scene.hotel()
  orders = scene.orders()
  plain = without_ready_by(orders)
  expect crew_jobs(hotel, orders, none).filter(job => job.task is not :set)
    == crew_jobs(hotel, plain, none).filter(job => job.task is not :set)
  for recipient in [Recipient.kitchen, :service] {
    expect sheets(hotel, orders, [recipient], none) == sheets(hotel, plain, [recipient], none)
  }

  tight = timeline(sheets(hotel, orders, [:manager], none), "Tight turnovers")
  expect by_margin_alone(tight, hotel.margin_minutes)
    == timeline(sheets(hotel, plain, [:manager], none), "Tight turnovers")
}
