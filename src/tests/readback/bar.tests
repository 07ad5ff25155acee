// Reads back the bar sheet's stock and times. The figures here are copied from NOTES.md.

import /src/bars { Package }
import /src/orders { Order }
import /src/tests/delays { when_over }
import /src/tests/samples { sheets }
import /src/tests/scenes { Scene, space_of, title_of }
import /src/times { Time, show }
import ./jobs { crew_jobs, set_for }
import ./printout { by_start, counts, timeline, totals }

table percentages(package: Package) -> [Int; 4] {
  :soft          => [100, 0, 0, 0]
  :beer_and_wine => [25, 30, 45, 0]
  :full          => [25, 20, 30, 25]
}

fn bottle_rows(package: Package, guests: Int, minutes: Int) -> List<Text> {
  var sixtieths = 0
  for minute in 0..minutes {
    sixtieths += if minute < 60 { 2 * guests } else { guests }
  }

  var rows = List<Text>()
  for at, (drink, servings) in [("soft drinks", 4), ("beer", 1), ("wine", 5), ("spirits", 16)] {
    bottles = (sixtieths.ceil_div(60) * percentages(package)[at]).ceil_div(100 * servings)
    if bottles > 0 { rows.push("{bottles} bottles of {drink}") }
  }

  rows
}

test "each bar has the drink, counters and bartenders for its guests and hours" (scene: Scene) {
  orders = scene.orders()
  crews = scene.each_crew_count()
  printed = sheets(scene.hotel(), orders, [:bar], crews)
  stockings = timeline(printed).filter(line => line.heading.starts_with("Stock"))
  expect stockings.size == orders.count(order => order.bar is not none)

  for order in orders {
    bar = order.bar else continue
    heading = "Stock {order.guests.ceil_div(150).with_noun("counter", "counters")} "
      + "for {title_of(order)}: {order.guests.ceil_div(75).with_noun("bartender", "bartenders")}"
    minutes = (bar.close else order.end).time - (bar.open else order.start).time
    expect stockings.first_where(line => line.heading.cut_text(" (held").0 == heading)?.details
      == bottle_rows(bar.package, order.guests, minutes)
  }

  expect totals(printed, "From the cellar") == counts(stockings.flat_map(line => line.details))
}

// When a function's room is set, as the setup sheet has it, and when its guests are gone.
data Stay { order: Order, ready: Time, over: Time }

// Whether a bartender at the door finds the room set, and every earlier function gone from it.
fn can_go_in(stay: Stay, earlier: [Stay], time: Time) -> Bool {
  space = space_of(stay.order.name)
  for section in space.first..space.end {
    for other in earlier {
      is_here = space_of(other.order.name).first <= section < space_of(other.order.name).end
      is_gone = other.order.end.time <= time and other.over <= time
      if is_here and not is_gone { return false }
    }
  }

  stay.ready <= time
}

test "each line on the bar sheet waits just until its room can be entered" (scene: Scene) {
  hotel = scene.hotel()
  orders = scene.orders()
  crews = scene.each_crew_count()
  jobs = crew_jobs(hotel, orders, crews)
  stays = by_start(orders).map(order => {
    ready = set_for(order, jobs).until
    Stay { order, ready, over: when_over(order, hotel, ready) }
  })

  var expected = List<(Time, Int, Int, Time)>()
  for number, stay in stays {
    bar = stay.order.bar else continue
    open = (bar.open else stay.order.start).time
    for step, usual in [open - 30, open, (bar.close else stay.order.end).time] {
      var time = usual
      while not can_go_in(stay, stays[..number], time) { time += 1 }
      expected.push((time, number, step, usual))
    }
  }

  lines = timeline(sheets(hotel, orders, [:bar], crews))
  expect lines.size == expected.size
  for at, (time, number, step, usual) in expected.sorted() {
    (heading, held_from) = lines[at].heading.cut_text(" (held from ")
    expect lines[at].at == time
    expect heading.words().get(0) == ["Stock", "Open", "Close"][step]
    expect heading.contains(" {title_of(stays[number].order)}")
    if time == usual { expect held_from is none } else { expect held_from == "{show(usual)})" }
  }
}
