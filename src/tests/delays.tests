// A slow model of when a room is due and how a late one delays its function, from README.md.

import /src/hotel { Hotel }
import /src/meals { MealOrder }
import /src/menus { Menu }
import /src/orders { Order }
import /src/times { Time }

pub fn menu_of(meal: MealOrder, hotel: Hotel) -> Menu {
  hotel.menus.first_where(menu => menu.name == meal.menu) else panic("no {meal.menu}")
}

pub fn when_due(order: Order, hotel: Hotel) -> Time {
  margin = order.start.time - hotel.margin_minutes
  if order.ready_by is some(wanted) and wanted.time < margin { wanted.time } else { margin }
}

// The meal waits, a minute at a time, until the guests have had their time in the room before it.
pub fn meal_delay(order: Order, ready: Time) -> Int {
  meal = order.meal else return 0
  doors = max(order.start.time, ready)
  var begins = meal.serve.time
  while begins - doors < 15 and begins - doors < meal.serve.time - order.start.time { begins += 1 }
  begins - meal.serve.time
}

pub fn when_over(order: Order, hotel: Hotel, ready: Time) -> Time {
  var moments: List<Time> = [order.end.time, order.start.time, ready]
  if order.meal is some(meal) {
    minutes = menu_of(meal, hotel).courses.sum(course => course.minutes)
    moments.push(meal.serve.time + meal_delay(order, ready) + minutes)
  }

  moments.max() else panic("there are three or more")
}
