// Reads back each day's sheets beside those that it would have if no room were wanted early.

import /src/bookings { Scene }
import /src/orders { Order }
import /src/report { Recipient }
import ./crews { contents }
import ./printout { print, timeline }
import ./setup { CrewJob, crew_jobs }

fn without_ready_by(orders: [Order]) -> List<Order> {
  orders.map(order => Order { ..order, ready_by: none })
}

test "asking for a room early changes nothing about what's set, or how long a job takes" (
  scene: Scene,
) {
  hotel = scene.hotel()
  orders = scene.orders()
  crews = scene.each_crew_count()
  expect contents(crew_jobs(hotel, orders, crews)).map(job => CrewJob { ..job, wanted_by: none })
    == contents(crew_jobs(hotel, without_ready_by(orders), crews))
}

// With --crews, an early set can change which jobs wait for a crew, and so which rooms are late.
test "with enough crews, an early room moves no other job, no guests and no meal" (scene: Scene) {
  hotel = scene.hotel()
  orders = scene.orders()
  plain = without_ready_by(orders)
  expect crew_jobs(hotel, orders, none).filter(job => job.task is not :set)
    == crew_jobs(hotel, plain, none).filter(job => job.task is not :set)
  for recipient in [Recipient.kitchen, :service] {
    expect print(recipient, hotel, orders, none) == print(recipient, hotel, plain, none)
  }

  expect timeline(print(:manager, hotel, orders, none), "Tight turnovers")
    == timeline(print(:manager, hotel, plain, none), "Tight turnovers")
}
