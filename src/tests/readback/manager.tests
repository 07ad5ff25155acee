// Works out from the five departments' printed sheets what following them would run short of, and
// expects the manager's sheet to list that and nothing else.

import /src/bars { Drink }
import /src/furniture { Piece }
import /src/hotel { Hotel, Staff }
import /src/input { Count, Positive }
import /src/linens { Linen }
import /src/orders { Order }
import /src/tests/delays { meal_delay, when_due, when_over }
import /src/tests/figures { footprints }
import /src/tests/samples { sheets }
import /src/tests/scenes { Scene, floors, section_names, space_of, title_of }
import /src/times { Time, show }
import ./jobs { CrewJob, crew_jobs, set_for }
import ./meals { courses_of }
import ./printout { Line, by_start, counts, line_for, number, read_time, timeline }

// What one function has of something, for good if there's no end.
data Use { title: Text, amount: Int, from: Time, until: Time? = none }

fn Use.covers(self, time: Time) -> Bool { @from <= time and time < (@until else time + 1) }

// Furniture can be out of the store while no function is using it, so moves are kept apart.
data Need { uses: List<Use> = [], moves: List<(Time, Int)> = [] }

fn Need.add(edit self, use: Use) {
  @uses.push(use)
  @moves.push((use.from, use.amount))
  if use.until is some(until) { @moves.push((until, -use.amount)) }
}

fn Need.at(self, time: Time) -> Int { @moves.filter(move => move.0 <= time).sum(move => move.1) }

fn Need.peak(self) -> Int { @moves.map(move => @at(move.0)).max() else 0 }

fn Need.in_use_at(self, time: Time) -> Int {
  @uses.filter(use => use.covers(time)).sum(use => use.amount)
}

fn Need.users_at(self, time: Time) -> List<Text> {
  @uses.filter(use => use.amount > 0 and use.covers(time)).map(use => "{use.amount} {use.title}")
}

// Each need is named as on the sheets.
type Needs { by_name: Map<Text, Need> = Map() }

fn Needs.add(edit self, name: Str, use: Use) { @by_name.get_or_insert(name, Need {}).add(use) }

fn Needs.add_crew_jobs(edit self, order: Order, jobs: [CrewJob], hotel: Hotel) {
  title = title_of(order)
  for job in jobs.filter(one => one.function == order.name) {
    @add("porters", Use { title, amount: hotel.crew_size, from: job.from, until: job.until })
    for label, count in job.removed {
      @by_name.get_or_insert(label, Need {}).moves.push((job.until, -count))
    }

    for label, row in job.rows {
      edit need = @by_name.get_or_insert(label, Need {})
      need.moves.push((job.from, row.incoming))
      until = when_over(order, hotel, job.until)
      need.uses.push(Use { title, amount: row.total, from: job.from, until })
    }
  }
}

// Bartenders and drink are called for at a bar's usual time, even if its stocking is held.
fn usual_time(line: Line) -> Time {
  held_from = line.heading.cut_text(" (held from ").1 else return line.at
  read_time(held_from.trim_suffix(")"))
}

fn needs_of(hotel: Hotel, orders: [Order], crews: Positive?) -> Map<Text, Need> {
  jobs = crew_jobs(hotel, orders, crews)
  linen = timeline(sheets(hotel, orders, [:linen], crews))
  bar = timeline(sheets(hotel, orders, [:bar], crews))
  service = timeline(sheets(hotel, orders, [:service], crews))

  var needs = Needs {}
  for order in by_start(orders) {
    title = title_of(order)
    needs.add_crew_jobs(order, jobs, hotel)

    if line_for(order, "Lay", linen) is some(laying) {
      for name, amount in counts(laying.details) {
        needs.add(name, Use { title, amount, from: laying.at })
      }
    }

    if line_for(order, "Stock", bar) is some(stocking) {
      from = usual_time(stocking)
      for name, amount in counts(stocking.details) { needs.add(name, Use { title, amount, from }) }

      closing = line_for(order, "Close", bar) else panic("{title}'s bar never closes")
      amount = first_number(stocking.heading.cut(':').1 else "")
      needs.add("bartenders", Use { title, amount, from, until: closing.at })
    }

    briefing = line_for(order, "Brief", service) else panic("{title} has no servers")
    leaving = line_for(order, "See the guests out", service) else panic("{title} never ends")
    amount = first_number(briefing.heading)
    needs.add("servers", Use { title, amount, from: briefing.at, until: leaving.at })
  }

  needs.by_name
}

fn first_number(text: Str) -> Int {
  text.words().filter_map(word => word.to_int()).first() else panic("{text} has no number")
}

// Stock is drawn in proportion to the need, since a number on its own would seldom be near it.
type Percent = Int where 0 <= it <= 100
type Stock = just_enough | one_too_few | part(Percent)

fn Stock.amount(self, peak: Int) -> Count {
  match self {
    :just_enough => peak
    :one_too_few => max(peak - 1, 0)
    :part(percent) => peak * percent / 100
  }
}

// What the hotel has none of is left out of its lists.
fn stocked(hotel: Hotel, stock: Map<Text, Count>) -> Hotel {
  staff = Staff {
    porters: stock.get("porters") else 0,
    servers: stock.get("servers") else 0,
    bartenders: stock.get("bartenders") else 0,
  }

  var changed = Hotel { ..hotel, furniture: Map(), linen: Map(), cellar: Map(), staff }
  for name, count in stock {
    if count == 0 { continue }
    for piece in Piece.all {
      if name == piece.label { changed.furniture[piece] = count }
    }

    for drink in Drink.all {
      if name == drink.label { changed.cellar[drink] = count }
    }

    for linen in Linen.all {
      colour = name.strip_suffix(" {linen.label}") else continue
      changed.linen.get_or_insert(colour, Map()).put(linen, count)
    }
  }

  changed
}

// A line for each unbroken stretch in which more is out than the hotel has.
fn stock_lines(name: Str, need: Need, stock: Int) -> List<Line> {
  moments = need.moves.map(move => move.0).sorted()
  var lines = List<Line>()
  for stretch in moments.split_where(time => need.at(time) <= stock) {
    from = stretch.first() else continue
    over = moments.first_where(time => time > stretch[stretch.size - 1])
    until: Text = if over is some(time) { " until {show(time)}" } else { "" }
    worst = stretch.sorted_by(time => -need.at(time))[0]
    peak = need.at(worst)

    // Each use begins with a move, so no other minute of the stretch has more in use.
    busiest = stretch.sorted_by(time => -need.in_use_at(time))[0]
    most = need.in_use_at(busiest)

    idle = peak - need.in_use_at(worst)
    var details = need.users_at(worst)
    if idle != 0 and most > stock {
      details = ["Even with borrowing, short by {most - stock}: {most} in use at {show(busiest)}"]
        + need.users_at(busiest)
    } else if idle != 0 {
      details.push("{idle} in rooms between functions, and could be borrowed")
    }

    heading = "Short of {name} by {peak - stock}{until}: "
      + "{peak} needed at {show(worst)}, and the hotel has {stock}"
    lines.push(Line { at: from, heading, details })
  }

  lines
}

fn space_lines(order: Order, set: CrewJob) -> List<Line> {
  floor = set.sections.sum(section => floors[section])
  tenths = 7 * max(Int(order.guests), set.row(:chair).total)
    + footprints.sum(((piece, footprint)) => set.row(piece).total * footprint)
  if tenths <= floor * 10 { return section_lines(order, set) }

  heading = "Short of space for {title_of(order)}: "
    + "{tenths.ceil_div(10)} m² needed, and the room has {floor}"
  [Line { at: order.start.time, heading }]
}

fn section_lines(order: Order, set: CrewJob) -> List<Line> {
  var lines = List<Line>()
  for at, section in set.sections {
    tenths = 7 * set.row(:chair).shares[at]
      + footprints.sum(((piece, footprint)) => set.row(piece).shares[at] * footprint)
    if tenths <= floors[section] * 10 { continue }

    heading = "Short of space for {title_of(order)} in {section_names[section]}: "
      + "{tenths.ceil_div(10)} m² needed, and the section has {floors[section]}"
    lines.push(Line { at: order.start.time, heading })
  }

  lines
}

fn dish_lines(order: Order, hotel: Hotel, ready: Time) -> List<Line> {
  meal = order.meal else return []
  var lines = List<Line>()
  for (course, at) in courses_of(meal, hotel) {
    for diet, count in meal.special {
      if count == 0 or course.special.has(diet) { continue }
      heading = "No {diet} {course.name} on the menu for {title_of(order)}: "
        + count.with_noun("guest", "guests")
      lines.push(Line { at: at + meal_delay(order, ready), heading })
    }
  }

  lines
}

// Nothing says which of two shortages at the same minute comes first.
fn in_any_order(lines: [Line]) -> List<Line> {
  lines.sorted_by(line => (line.at, line.heading[..]))
}

test "the manager hears of just the shortages that the other sheets lead to" (
  scene: Scene,
  stocks: [Stock; 23],  // one for each kind of furniture, linen, drink and staff
) {
  orders = scene.orders()
  crews = scene.each_crew_count()
  needs = needs_of(scene.hotel(), orders, crews)
  var stock = Map<Text, Count>(), expected = List<Line>()
  for name, need in needs {
    // With --crews the hotel has no porters to spare, and still it's never short of them.
    if name == "porters" and crews is some(count) {
      stock[name] = count * scene.crew_size
      continue
    }

    amount = stocks[stock.size].amount(need.peak())
    stock[name] = amount
    expected.append(stock_lines(name, need, amount))
  }

  // The work isn't moved to suit the stock.
  hotel = stocked(scene.hotel(), stock)
  expect needs_of(hotel, orders, crews) == needs

  jobs = crew_jobs(hotel, orders, crews)
  for order in orders {
    set = set_for(order, jobs)
    expected.append(space_lines(order, set) + dish_lines(order, hotel, set.until))
  }

  printed = timeline(sheets(hotel, orders, [:manager], crews), "Shortages")
  expect in_any_order(printed) == in_any_order(expected)
}

// The hotel owns about as much as its functions ever use at once, which is where the offer matters.
test "a manager who borrows what's offered has enough for every function" (
  scene: Scene,
  stocks: [Stock; Piece.all.size],
) {
  orders = scene.orders()
  crews = scene.each_crew_count()
  needs = needs_of(scene.hotel(), orders, crews)
  for piece in Piece.all {
    need = needs.get(piece.label) else continue
    owned = stocks[Int(piece)].amount(need.uses.map(use => need.in_use_at(use.from)).max() else 0)
    var hotel = scene.hotel()
    hotel.furniture[piece] = owned

    for line in timeline(sheets(hotel, orders, [:manager], crews), "Shortages") {
      if not line.heading.starts_with("Short of {piece.label} ") { continue }
      offer =
        line.details.first_where(detail => detail.ends_with("could be borrowed")) else continue
      expect first_number(offer) >= first_number(line.heading)

      until = line.heading.cut_text(" until ").1 else panic("furniture always comes back")
      for minute in line.at..read_time(until.cut_text(": ").0) {
        expect need.in_use_at(minute) <= owned
      }
    }
  }
}

fn minutes(count: Int) -> Text { count.with_noun("minute", "minutes") }

fn turnover_lines(
  order: Order,
  orders: [Order],
  jobs: [CrewJob],
  usual_jobs: [CrewJob],
  hotel: Hotel,
) -> List<Line> {
  set = set_for(order, jobs)
  start = order.start.time
  ready = set.until
  if ready <= when_due(order, hotel) { return [] }

  var details = List<Text>()
  for section in set.sections {
    earlier = orders.filter(other => {
      space = space_of(other.name)
      space.first <= section < space.end and other.end.time <= start
    })

    last = earlier.max_by(other => other.end.time) else continue
    ends = when_over(last, hotel, set_for(last, jobs).until)
    details.push_unique("Follows {title_of(last)}, which ends at {show(ends)}")
  }

  // The first function in a room is never tight, since the crew can start as early as it needs to.
  expect not details.is_empty()

  if set.wanted_by is some(wanted) and wanted < ready {
    details.insert(0, "Wanted by {show(wanted)}, and misses that by {minutes(ready - wanted)}")
  }

  begun = jobs.first_where(job => job.function == order.name)?.from else set.from
  work = jobs
    .filter(job => job.function == order.name and job.until <= ready)
    .sum(job => job.until - job.from)
  if set.crew is none { expect work == ready - begun }
  details.push("The crew can start at {show(begun)}, and needs {minutes(work)}")

  usually_ready = set_for(order, usual_jobs).until
  if usually_ready < ready {
    details.push("With enough crews it would be ready at {show(usually_ready)}")
  }

  over = when_over(order, hotel, ready)
  if over != order.end.time { details.push("It runs over until {show(over)}") }

  verdict: Text = if ready > start {
    "{minutes(ready - start)} LATE"
  } else {
    "{minutes(start - ready)} to spare"
  }

  [Line { at: start, heading: "{title_of(order)} is ready at {show(ready)}: {verdict}", details }]
}

test "the manager hears of just the rooms that the setup sheet finishes after they're due" (
  scene: Scene,
) {
  hotel = scene.hotel()
  orders = scene.orders()
  crews = scene.each_crew_count()
  jobs = crew_jobs(hotel, orders, crews)
  usual_jobs = crew_jobs(hotel, orders, none)
  expect timeline(sheets(hotel, orders, [:manager], crews), "Tight turnovers")
    == by_start(orders).flat_map(order => turnover_lines(order, orders, jobs, usual_jobs, hotel))
}
