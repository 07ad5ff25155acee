// The manager's sheet: what the day is short of, and which rooms may not be ready in time.

import /src/day { Day, Function }
import /src/hotel { Hotel }
import /src/setups
import /src/sheet { Block, Entry }
import /src/shortages { Shortage }
import /src/times { Time }
import /src/turnovers { Turnover, is_in_time }

// `usual` is what the plan would be with enough crews.
pub fn blocks(hotel: Hotel, day: Day, plan: [Turnover], usual: [Turnover]) -> List<Block> {
  short_stock = shortages.find(hotel, day, plan).map(shortage => shortage_entry(shortage))
  short_space = day.functions.flat_map(function => space_entries(hotel, function))
  [
    sheet.timeline("Shortages", short_stock + short_space + missing_dishes(day, plan)),
    sheet.timeline("Tight turnovers", tight_turnovers(hotel, day, plan, usual)),
    running_order(day),
  ]
}

fn shortage_entry(shortage: Shortage) -> Entry {
  shortfall = shortage.shortfall
  until: Text = if shortfall.until is some(time) { " until {times.show(time)}" } else { "" }
  Entry {
    at: shortfall.from,
    heading: "Short of {shortage.label} by {shortfall.peak - shortage.stock}{until}: "
      + "{shortfall.peak} needed at {times.show(shortfall.peak_at)}, and the hotel has {shortage.stock}",
    details: who_has_it(shortage),
  }
}

fn who_has_it(shortage: Shortage) -> List<Text> {
  match shortage.borrowing {
    :nothing_idle => sheet.counts(shortage.users)
    :cures(idle) => {
      offer: (Text, Int) = ("in rooms between functions, and could be borrowed", idle)
      sheet.counts(shortage.users + [offer])
    }
    :falls_short(overuse) => {
      warning = "Even with borrowing, short by {overuse.in_use - shortage.stock}: "
        + "{overuse.in_use} in use at {times.show(overuse.at)}"
      [warning] + sheet.counts(overuse.users)
    }
  }
}

// If the room as a whole is too small, its sections aren't listed too.
fn space_entries(hotel: Hotel, function: Function) -> List<Entry> {
  needed = setups.area_needed(function.setup, function.guests)
  if crowding(function, none, needed, function.area) is some(entry) { return [entry] }

  var entries = List<Entry>()
  for number, section in hotel.rooms[function.place.room].sections {
    if not function.place.has(number) { continue }

    // Standing guests can move to where there's space, so only the furniture counts.
    share = setups.area_needed(function.furniture_in(number), guests: 0)
    if crowding(function, section.name, share, section.area) is some(entry) { entries.push(entry) }
  }

  entries
}

// An entry if more m² are needed than there are, in this section or else in the function's room.
fn crowding(function: Function, section: Str?, needed: Int, area: Int) -> Entry? {
  if needed <= area { return none }

  in_section: Text = if section is some(name) { " in {name}" } else { "" }
  floor = if section is none { "room" } else { "section" }
  Entry {
    at: function.start,
    heading: "Short of space for {function.title()}{in_section}: "
      + "{needed} m² needed, and the {floor} has {area}",
  }
}

fn missing_dishes(day: Day, plan: [Turnover]) -> List<Entry> {
  var entries = List<Entry>()
  for number, function in day.functions {
    meal = function.meal else continue
    for serving in meal.servings {
      for portions in serving.course.portions(meal.headcount) {
        if portions.dish is none and portions.diet is some(diet) {
          entries.push(Entry {
            at: serving.at + plan[number].timing.meal_delay,
            heading: "No {diet} {serving.course.name} on the menu for {function.title()}: "
              + portions.count.with_noun("guest", "guests"),
          })
        }
      }
    }
  }

  entries
}

// The starts of those of the first `count` functions whose rooms are ready after they're due.
spec fn tight_starts(hotel: Hotel, day: Day, plan: [Turnover], count: Int) -> [Time] {
  if not 0 < count <= min(day.functions.size, plan.size) { return [] }
  function = day.functions[count - 1]
  is_tight = not is_in_time(function, hotel.margin_minutes, plan[count - 1].set.until)
  tight_starts(hotel, day, plan, count - 1) + if is_tight { [function.start] } else { [] }
}

fn tight_turnovers(hotel: Hotel, day: Day, plan: [Turnover], usual: [Turnover]) -> List<Entry> {
  // There's a line at the start of each function whose room misses its margin or its `ready_by`,
  // and no other.
  claim result.map(entry => entry.at) == tight_starts(hotel, day, plan, day.functions.size)

  var entries = List<Entry>()
  for number, function in day.functions {
    if plan[number].ready() > function.room_due(hotel.margin_minutes) {
      entries.push(tight_entry(day, plan, number, usual[number].ready()))
    }
  }

  entries
}

fn tight_entry(day: Day, plan: [Turnover], number: Size, usually_ready: Time) -> Entry {
  function = day.functions[number]
  turnover = plan[number]
  ready = turnover.ready()
  spare = function.start - ready
  verdict: Text = if spare < 0 { "{minutes(-spare)} LATE" } else { "{minutes(spare)} to spare" }
  Entry {
    at: function.start,
    heading: "{function.title()} is ready at {times.show(ready)}: {verdict}",
    details: missed_ready_by(function, ready)
      + turnover.changeover.follows.map(earlier => follows(day.functions[earlier], plan[earlier]))
      + [crew_time(turnover)]
      + with_enough_crews(usually_ready, ready)
      + runs_over(function, turnover.timing.over),
  }
}

fn missed_ready_by(function: Function, ready: Time) -> List<Text> {
  wanted = function.ready_by else return []
  if ready <= wanted { return [] }
  ["Wanted by {times.show(wanted)}, and misses that by {minutes(ready - wanted)}"]
}

fn follows(earlier: Function, turnover: Turnover) -> Text {
  "Follows {earlier.title()}, which ends at {times.show(turnover.timing.over)}"
}

fn crew_time(turnover: Turnover) -> Text {
  first_job = if turnover.take_out.is_needed() { turnover.take_out } else { turnover.set }
  work = turnover.take_out.minutes() + turnover.set.minutes()
  "The crew can start at {times.show(first_job.from)}, and needs {minutes(work)}"
}

fn with_enough_crews(usually_ready: Time, ready: Time) -> List<Text> {
  if ready <= usually_ready { return [] }
  ["With enough crews it would be ready at {times.show(usually_ready)}"]
}

fn runs_over(function: Function, over: Time) -> List<Text> {
  if over <= function.end { return [] }
  ["It runs over until {times.show(over)}"]
}

fn minutes(count: Int) -> Text { count.with_noun("minute", "minutes") }

fn running_order(day: Day) -> Block {
  var rows = List<List<Text>>()
  for function in day.functions {
    rows.push([
      function.hours(),
      function.name,
      function.place_label,
      function.guests.with_noun("guest", "guests"),
    ])
  }

  Block { title: "Functions", lines: sheet.columns(rows, []) }
}
