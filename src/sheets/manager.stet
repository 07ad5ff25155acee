// The manager's sheet: what the day is short of, and which rooms may not be ready in time.

import /src/day { Day, Function }
import /src/hotel { Hotel }
import /src/rooms { Room }
import /src/setups
import /src/sheet { Block, Entry }
import /src/shortages { Shortage }
import /src/times { Time }
import /src/turnovers { Turnover, is_in_time }

// `usual` is what the plan would be with enough crews.
pub fn blocks(hotel: Hotel, day: Day, plan: [Turnover], usual: [Turnover]) -> List<Block> {
  short_stock = shortages.find(hotel, day, plan).map(shortage => shortage_entry(shortage))
  [
    sheet.timeline(
      "Shortages",
      short_stock + crowded_rooms(hotel, day) + missing_dishes(day, plan),
    ),
    sheet.timeline("Tight turnovers", tight_turnovers(hotel, day, plan, usual)),
    running_order(day),
  ]
}

fn shortage_entry(shortage: Shortage) -> Entry {
  shortfall = shortage.shortfall
  until: Text = if shortfall.until is some(time) { " until {times.show(time)}" } else { "" }
  Entry {
    at: shortfall.from,
    heading: "Short of {shortage.label} by {shortfall.peak - shortage.stock}{until}: "
      + "{shortfall.peak} needed at {times.show(shortfall.peak_at)}, and the hotel has {shortage.stock}",
    details: who_has_it(shortage),
  }
}

fn who_has_it(shortage: Shortage) -> List<Text> {
  match shortage.borrowing {
    :nothing_idle => sheet.counts(shortage.users)
    :cures(idle) => {
      offer: (Text, Int) = ("in rooms between functions, and could be borrowed", idle)
      sheet.counts(shortage.users + [offer])
    }
    :falls_short(overuse) => {
      warning = "Even with borrowing, short by {overuse.in_use - shortage.stock}: "
        + "{overuse.in_use} in use at {times.show(overuse.at)}"
      [warning] + sheet.counts(overuse.users)
    }
  }
}

fn crowded_rooms(hotel: Hotel, day: Day) -> List<Entry> {
  var entries = List<Entry>()
  for function in day.functions {
    needed = setups.area_needed(function.setup, function.guests)
    if needed > function.area {
      entries.push(Entry {
        at: function.start,
        heading: "Short of space for {function.title()}: "
          + "{needed} m² needed, and the room has {function.area}",
      })
    } else {
      entries.append(crowded_sections(hotel.rooms[function.place.room], function))
    }
  }

  entries
}

// Standing guests can move to where there's space, so only the furniture counts.
fn crowded_sections(room: Room, function: Function) -> List<Entry> {
  var entries = List<Entry>()
  for number, section in room.sections {
    if not function.place.has(number) { continue }
    needed = setups.area_needed(function.furniture_in(number), guests: 0)
    if needed > section.area {
      entries.push(Entry {
        at: function.start,
        heading: "Short of space for {function.title()} in {section.name}: "
          + "{needed} m² needed, and the section has {section.area}",
      })
    }
  }

  entries
}

fn missing_dishes(day: Day, plan: [Turnover]) -> List<Entry> {
  var entries = List<Entry>()
  for number, function in day.functions {
    meal = function.meal else continue
    for serving in meal.servings {
      for portions in serving.course.portions(meal.headcount) {
        if portions.dish is none and portions.diet is some(diet) {
          entries.push(Entry {
            at: serving.at + plan[number].timing.meal_delay,
            heading: "No {diet} {serving.course.name} on the menu for {function.title()}: "
              + portions.count.with_noun("guest", "guests"),
          })
        }
      }
    }
  }

  entries
}

// The starts of those of the first `count` functions whose rooms are ready after they're due.
spec fn tight_starts(hotel: Hotel, day: Day, plan: [Turnover], count: Int) -> [Time] {
  if not 0 < count <= min(day.functions.size, plan.size) { return [] }
  function = day.functions[count - 1]
  is_tight = not is_in_time(function, hotel.margin_minutes, plan[count - 1].set.until)
  tight_starts(hotel, day, plan, count - 1) + if is_tight { [function.start] } else { [] }
}

fn tight_turnovers(hotel: Hotel, day: Day, plan: [Turnover], usual: [Turnover]) -> List<Entry> {
  // There's a line at the start of each function whose room misses its margin or its `ready_by`,
  // and no other.
  claim result.map(entry => entry.at) == tight_starts(hotel, day, plan, day.functions.size)

  var entries = List<Entry>()
  for number, function in day.functions {
    turnover = plan[number]
    if turnover.ready() <= function.room_due(hotel.margin_minutes) { continue }

    spare = function.start - turnover.ready()
    verdict: Text = if spare < 0 { "{minutes(-spare)} LATE" } else { "{minutes(spare)} to spare" }
    var details = List<Text>()
    if function.ready_by is some(wanted) and wanted < turnover.ready() {
      missed_by = minutes(turnover.ready() - wanted)
      details.push("Wanted by {times.show(wanted)}, and misses that by {missed_by}")
    }

    for earlier in turnover.changeover.follows {
      previous = day.functions[earlier].title()
      details.push("Follows {previous}, which ends at {times.show(plan[earlier].timing.over)}")
    }

    first_job = if turnover.take_out.is_needed() { turnover.take_out } else { turnover.set }
    work = turnover.take_out.minutes() + turnover.set.minutes()
    details.push("The crew can start at {times.show(first_job.from)}, and needs {minutes(work)}")
    if usual[number].ready() < turnover.ready() {
      details.push("With enough crews it would be ready at {times.show(usual[number].ready())}")
    }

    over = turnover.timing.over
    if over > function.end { details.push("It runs over until {times.show(over)}") }

    entries.push(Entry {
      at: function.start,
      heading: "{function.title()} is ready at {times.show(turnover.ready())}: {verdict}",
      details,
    })
  }

  entries
}

fn minutes(count: Int) -> Text { count.with_noun("minute", "minutes") }

fn running_order(day: Day) -> Block {
  var rows = List<List<Text>>()
  for function in day.functions {
    rows.push([
      function.hours(),
      function.name,
      function.place_label,
      function.guests.with_noun("guest", "guests"),
    ])
  }

  Block { title: "Functions", lines: sheet.columns(rows, []) }
}
