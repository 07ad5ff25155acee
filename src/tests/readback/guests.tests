// Follows each function's guests through the service sheet, beside the other departments' sheets.
// It knows nothing of how a time is worked out, only what must never happen to them.

import /src/orders { Order }
import /src/tests/samples { sheets }
import /src/tests/scenes { Scene, space_of, title_of }
import /src/times { Time }
import ./jobs { crew_jobs, set_for }
import ./printout { Line, line_for, timeline }

// When the doors open, and when the guests are seen out.
fn stay_of(order: Order, service: [Line]) -> (Time, Time) {
  doors = line_for(order, "Open the doors", service) else panic("{order.name} never begins")
  leaving = line_for(order, "See the guests out", service) else panic("{order.name} never ends")
  (doors.at, leaving.at)
}

test "guests have their room to themselves, from when it's ready until they're seen out" (
  scene: Scene,
) {
  hotel = scene.hotel()
  orders = scene.orders()
  crews = scene.each_crew_count()
  jobs = crew_jobs(hotel, orders, crews)
  service = timeline(sheets(hotel, orders, [:service], crews))

  for order in orders {
    (arrive, leave) = stay_of(order, service)
    expect set_for(order, jobs).until <= arrive <= leave

    space = space_of(order.name)
    for section in space.first..space.end {
      for job in jobs.filter(one => one.sections.has(section)) {
        expect job.until <= arrive or leave <= job.from
      }

      for other in orders.filter(one => one.name != order.name) {
        if not space_of(other.name).first <= section < space_of(other.name).end { continue }
        (other_arrive, other_leave) = stay_of(other, service)
        expect other_leave <= arrive or leave <= other_arrive
      }
    }
  }
}

test "guests are there for all of their meal and their bar, and the linen stays until they go" (
  scene: Scene,
) {
  hotel = scene.hotel()
  orders = scene.orders()
  crews = scene.each_crew_count()
  service = timeline(sheets(hotel, orders, [:service], crews))
  bar = timeline(sheets(hotel, orders, [:bar], crews))
  linen = timeline(sheets(hotel, orders, [:linen], crews))

  for order in orders {
    (arrive, leave) = stay_of(order, service)

    // These are the lines that serve a course, clear the meal, and open or close the bar.
    for line in (service + bar).filter(one => one.heading.contains(" at {title_of(order)}")) {
      expect arrive <= line.at <= leave
    }

    if line_for(order, "Collect", linen) is some(collecting) { expect collecting.at == leave }
  }
}
