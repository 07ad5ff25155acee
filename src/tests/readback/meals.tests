// Reads back the kitchen and service sheets. The figures here are copied from NOTES.md.

import /src/hotel { Hotel }
import /src/meals { MealOrder, Style }
import /src/menus { Course }
import /src/orders { Order }
import /src/tests/delays { meal_delay, menu_of, when_over }
import /src/tests/samples { sheets }
import /src/tests/scenes { Scene, title_of }
import /src/times { Time, show }
import ./jobs { CrewJob, crew_jobs, set_for }
import ./printout { Line, by_start, by_time, counts, timeline, totals }

table minutes_to_send(style: Style) -> Int {
  :plated or :family => 10
  :buffet            => 20
  :passed            => 5
}

table guests_per_server(style: Style?) -> Int {
  some(:plated) => 16
  some(:family) => 20
  some(:passed) => 25
  some(:buffet) => 30
  none          => 100
}

// Each course, and when it was ordered for.
pub fn courses_of(meal: MealOrder, hotel: Hotel) -> List<(Course, Time)> {
  menu = menu_of(meal, hotel)
  List.filled_by(menu.courses.size, at => {
    wait: Int = if meal.style is :buffet { 0 } else { menu.courses[..at].sum(done => done.minutes) }
    (menu.courses[at], meal.serve.time + wait)
  })
}

fn special_rows(meal: MealOrder, course: Course) -> List<Text> {
  var rows = List<Text>()
  for diet, count in meal.special {
    dish = course.special.get(diet) else "NO DISH ON THE MENU"
    if count > 0 { rows.push("{count} {dish} ({diet})") }
  }

  rows
}

fn moved(line: Line, minutes: Int) -> Line {
  if minutes == 0 { return line }
  Line { ..line, at: line.at + minutes, heading: "{line.heading} (held from {show(line.at)})" }
}

fn kitchen_lines(order: Order, hotel: Hotel, jobs: [CrewJob]) -> List<Line> {
  meal = order.meal else return []
  meals: Int = order.guests + meal.spares
  standard = meals - meal.special.values().sum()
  var lines = List<Line>()
  for (course, served) in courses_of(meal, hotel) {
    standard_rows: List<Text> = if standard > 0 { ["{standard} {course.dish}"] } else { [] }
    lines.push(Line {
      at: served - minutes_to_send(meal.style) - course.prep_minutes,
      heading: "Start {course.name} for {title_of(order)}: {order.guests} + {meal.spares} spare",
      details: standard_rows + special_rows(meal, course),
    })

    lines.push(Line {
      at: served - minutes_to_send(meal.style),
      heading: "Send {course.name} to {title_of(order)}: "
        + "{meals.with_noun("portion", "portions")}, {meal.style.name}",
    })
  }

  lines.map(line => moved(line, meal_delay(order, set_for(order, jobs).until)))
}

test "the kitchen sheet has a portion of each course for every guest and spare" (scene: Scene) {
  hotel = scene.hotel()
  orders = scene.orders()
  crews = scene.each_crew_count()
  printed = sheets(hotel, orders, [:kitchen], crews)
  lines = timeline(printed)

  for order in orders {
    meal = order.meal else continue
    start = " for {title_of(order)}: "
    courses = lines.filter(line => line.heading.contains(start))
    expect courses.size == courses_of(meal, hotel).size
    for course in courses {
      expect counts(course.details).values().sum() == order.guests + meal.spares
    }
  }

  jobs = crew_jobs(hotel, orders, crews)
  expect lines == by_time(by_start(orders).flat_map(order => kitchen_lines(order, hotel, jobs)))
  expect totals(printed, "Portions for the day") == counts(lines.flat_map(line => line.details))
}

fn service_lines(order: Order, hotel: Hotel, jobs: [CrewJob]) -> List<Line> {
  ready = set_for(order, jobs).until
  title = title_of(order)
  servers = order.guests.ceil_div(guests_per_server(order.meal?.style))
  var lines: List<Line> = [
    Line {
      at: order.start.time - 30,
      heading: "Brief {servers.with_noun("server", "servers")} for {title}",
    },
    Line {
      at: order.start.time,
      heading: "Open the doors for {title}: {order.guests.with_noun("guest", "guests")}",
    },
  ]
  lines[1] = moved(lines[1], max(ready - order.start.time, 0))

  if order.meal is some(meal) {
    delay = meal_delay(order, ready)
    lines[0].details.push("{meal.menu}, {meal.style.name}")
    verb = if meal.style is :buffet { "Put out" } else { "Serve" }
    has_standard = order.guests + meal.spares > meal.special.values().sum()
    var over = meal.serve.time
    for (course, at) in courses_of(meal, hotel) {
      var heading = "{verb} {course.name} at {title}"
      if has_standard { heading.add(": {course.dish}") }
      lines.push(moved(Line { at, heading, details: special_rows(meal, course) }, delay))
      over += course.minutes
    }

    lines.push(moved(Line { at: over, heading: "Clear the meal at {title}" }, delay))
  }

  leaving = Line { at: order.end.time, heading: "See the guests out of {title}" }
  lines + [moved(leaving, when_over(order, hotel, ready) - order.end.time)]
}

test "the service sheet has each function's servers, courses and special meals" (scene: Scene) {
  hotel = scene.hotel()
  orders = scene.orders()
  crews = scene.each_crew_count()
  jobs = crew_jobs(hotel, orders, crews)
  expect timeline(sheets(hotel, orders, [:service], crews))
    == by_time(by_start(orders).flat_map(order => service_lines(order, hotel, jobs)))
}

// The two sheets are compared with each other, so this doesn't depend on the models above.
test "the servers are told of just the dishes that the kitchen makes" (scene: Scene) {
  hotel = scene.hotel()
  orders = scene.orders()
  crews = scene.each_crew_count()
  kitchen = timeline(sheets(hotel, orders, [:kitchen], crews))
  service = timeline(sheets(hotel, orders, [:service], crews))

  for order in orders {
    meal = order.meal else continue
    for (course, _) in courses_of(meal, hotel) {
      made = line_with(" {course.name} for {title_of(order)}", kitchen)
      served = line_with(" {course.name} at {title_of(order)}", service)
      var dishes = counts(served.details).keys()
      if served.heading.cut_text(": ").1 is some(standard) {
        dishes.insert(0, standard.cut_text(" (held from ").0)
      }

      expect dishes == counts(made.details).keys()
    }
  }
}

fn line_with(words: Str, lines: [Line]) -> Line {
  lines.first_where(line => line.heading.contains(words)) else panic("no line has{words}")
}
