// Reads back the setup sheet, and carries out what it says in a model of the rooms. The figures
// here are copied from README.md and NOTES.md.

import /src/furniture { Piece }
import /src/hotel { Hotel }
import /src/input { Positive }
import /src/orders { Order }
import /src/tests/delays { when_due, when_over }
import /src/tests/samples { sheets }
import /src/tests/scenes { Scene, space_of }
import /src/times { Time }
import ./printout { Line, by_start, counts, number, read_time, timeline }

pub type Task = take_out | set | divide | clear

// A row of a set's table.
pub data Row { found: Int, out: Int, stays: Int, incoming: Int, total: Int, shares: List<Int> }

pub data CrewJob {
  task: Task,
  function: Text,
  sections: List<Int>,
  from: Time,
  until: Time,
  crew: Int?,
  wanted_by: Time? = none,
  walls: List<Int> = [],  // each has the number of the section before it
  removed: Map<Text, Int> = Map(),
  rows: Map<Text, Row> = Map(),
}

pub fn CrewJob.removes(self, piece: Piece) -> Int { @removed.get(piece.label) else 0 }

pub fn CrewJob.row(self, piece: Piece) -> Row {
  @rows.get(piece.label)
    else Row { found: 0, out: 0, stays: 0, incoming: 0, total: 0, shares: @sections.map(_ => 0) }
}

pub const section_names: List<Text> = ["A", "B", "C"]

// The small hotel's floors, in m², and what each piece takes of them, in tenths.
pub const floors = [100, 200, 100, 100]

pub const footprints = [
  (Piece.round_table, 50),
  (Piece.trestle_table, 30),
  (Piece.cocktail_table, 15),
  (Piece.bar_counter, 80),
  (Piece.stage_deck, 20),
  (Piece.dance_floor_panel, 10),
  (Piece.lectern, 10),
]

fn sections_in(place: Str) -> List<Int> {
  if place == "Garden" { return [3] }
  if place == "Grand" { return [0, 1, 2] }
  names = place.trim_prefix("Grand ").split('+')
  names.map(name => section_names.find_where(known => known == name) else panic("no {place}"))
}

fn between(text: Str, before: Str, after: Str) -> Str {
  (_, some(rest)) = text.cut_text(before) else panic("{text} has no {before}")
  rest.cut_text(after).0
}

fn read_job(line: Line) -> CrewJob {
  (task, verb, link, end) = match line.heading.cut(' ').0 {
    "Take" => (Task.take_out, "Take out of ", ", before ", " (")
    "Set" => (Task.set, "Set ", " for ", ":")
    "Divide" => (Task.divide, "Divide ", ", after ", " (")
    "Clear" => (Task.clear, "Clear ", ", after ", " (")
    else => panic("{line.heading} isn't a job")
  }

  var job = CrewJob {
    task,
    function: between(line.heading, link, end),
    sections: sections_in(between(line.heading, verb, link)),
    from: line.at,
    until: read_time(between(line.heading, "by ", ")")),
    crew: line.heading.cut_text(" (crew ").1.map(rest => number(rest.cut(',').0)),
  }

  match task {
    :take_out | :clear => job.removed = counts(line.details)
    :divide => job.walls = line.details.map(detail => read_wall(detail, "Close"))
    :set => {
      header = line.details.find_where(detail => detail.starts_with("Found")) else panic("no table")
      job.wanted_by = line.details[0].strip_prefix("Wanted by ").map(time => read_time(time))
      first_wall = if job.wanted_by is none { 0 } else { 1 }
      job.walls = line.details[first_wall..header].map(detail => read_wall(detail, "Open"))
      job.rows = read_table(line.details[header..], job.sections)
    }
  }

  job
}

fn read_wall(detail: Str, verb: Str) -> Int {
  ["A and B", "B and C"].find_where(sides => detail == "{verb} the wall between {sides}")
    else panic("{detail} isn't a wall to {verb}")
}

fn read_table(lines: [Text], sections: [Int]) -> Map<Text, Row> {
  is_divided = sections.size > 1
  shared: Text = if is_divided {
    sections.map(section => " in {section_names[section]}").join("")
  } else {
    ""
  }

  expect lines[0] == "Found Out Stays In Total{shared}"

  var rows = Map<Text, Row>()
  for line in lines[1..] {
    label = line.words().filter(word => word.to_int() is none).join(" ")
    cells = line.words().filter_map(word => word.to_int())
    expect not rows.has(label) and Piece.all.any(piece => piece.label == label)
    rows[label] = Row {
      found: cells[0],
      out: cells[1],
      stays: cells[2],
      incoming: cells[3],
      total: cells[4],
      shares: if is_divided { cells[5..] } else { cells[4..] },
    }
  }

  rows
}

pub fn crew_jobs(hotel: Hotel, orders: [Order], crews: Positive?) -> List<CrewJob> {
  timeline(sheets(hotel, orders, [:setup], crews)).map(line => read_job(line))
}

pub fn set_for(order: Order, jobs: [CrewJob]) -> CrewJob {
  sets = jobs.filter(job => job.task is :set and job.function == order.name)
  expect sets.size == 1
  sets[0]
}

fn ordered(order: Order, piece: Piece) -> Int {
  guests = order.guests
  for_seating: Int = match (order.seating, piece) {
    (:rounds, :round_table) => guests.ceil_div(10)
    (:cabaret, :round_table) => guests.ceil_div(6)
    (:classroom, :trestle_table) => guests.ceil_div(3)
    (:boardroom, :trestle_table) => guests.ceil_div(4)
    (:reception, :cocktail_table) => guests.ceil_div(8)
    (:reception, :chair) => 0
    (_, :chair) => guests
    else => 0
  }

  for_service: Int = match piece {
    :trestle_table if order.meal?.style is some(:buffet) => 3 * guests.ceil_div(75)
    :bar_counter if order.bar is not none => guests.ceil_div(150)
    else => 0
  }

  for_seating + for_service + (order.extras.get(piece) else 0)
}

fn minutes_for(job: CrewJob, crew_size: Int) -> Int {
  seconds = Piece.all.sum(piece => {
    carried = job.removes(piece) + job.row(piece).incoming
    carried * piece.carry_seconds + job.row(piece).stays * piece.reset_seconds
  })

  10 * job.walls.size + seconds.ceil_div(60 * crew_size)
}

data Section {
  furniture: List<Int> = List.filled(Piece.all.size, 0),
  free_from: Time? = none,     // when the guests and the crew who were last in it have gone
  is_wall_open: Bool = false,  // the wall after it
}

type Rooms { sections: List<Section>, taken_out: Map<Text, CrewJob> = Map() }

fn Rooms.count(self, sections: [Int], piece: Piece) -> Int {
  sections.sum(section => @sections[section].furniture[Int(piece)])
}

fn Rooms.carry_out(edit self, job: CrewJob, order: Order, hotel: Hotel) {
  // Nobody is in the job's sections, and it waits no longer than that, unless it's a set that
  // can wait and still finish when it's due. With --crews it may wait for a crew as well, and
  // rebooking.tests checks for how long.
  free_from = job.sections.filter_map(section => @sections[section].free_from).max()
  just_in_time = when_due(order, hotel) - (job.until - job.from)
  if job.crew is not none {
    expect (free_from else job.from) <= job.from
  } else if job.task is :set {
    expect job.from == max(just_in_time, free_from else just_in_time)
  } else {
    expect free_from == job.from
  }

  for wall in job.walls {
    expect job.sections.has(wall) and job.sections.has(wall + 1)
    expect @sections[wall].is_wall_open == (job.task is :divide)
    @sections[wall].is_wall_open = job.task is :set
  }

  match job.task {
    :take_out => @taken_out[job.function] = job
    :set => @set(job, order)
    :divide => {}
    :clear => {
      for piece in Piece.all { expect job.removes(piece) == @count(job.sections, piece) }
      for section in job.sections { @sections[section].furniture = Section {}.furniture }
    }
  }

  gone = if job.task is :set { when_over(order, hotel, job.until) } else { job.until }
  for section in job.sections { @sections[section].free_from = gone }
}

fn Rooms.set(edit self, job: CrewJob, order: Order) {
  expect job.wanted_by == order.ready_by?.time

  space = space_of(order.name)
  expect job.sections == List.filled_by(space.end - space.first, at => space.first + at)
  expect space.first == 0 or not @sections[space.first - 1].is_wall_open
  for section in job.sections {
    expect @sections[section].is_wall_open == (section < space.end - 1)
  }

  take_out = @taken_out.swap_remove(order.name)
  if take_out is some(earlier) { expect earlier.sections == job.sections }

  for piece in Piece.all {
    row = job.row(piece)
    expect row.found == @count(job.sections, piece)
    expect row.out == (take_out?.removes(piece) else 0)
    expect row.stays == row.found - row.out and row.stays == min(row.found, row.total)
    expect row.found + row.incoming - row.out == row.total
    expect row.total == ordered(order, piece)
    expect row.shares.size == job.sections.size and row.shares.sum() == row.total

    for at, section in job.sections { @sections[section].furniture[Int(piece)] = row.shares[at] }
  }

  var room_for = job.sections.map(section => floors[section] * 10)
  for piece in [Piece.stage_deck, :lectern, :dance_floor_panel, :bar_counter] {
    (_, size) = footprints.first_where(((kind, _)) => kind == piece) else panic("no {piece}")

    // Each piece goes in the first section that has room for it, or else in the last.
    var shares = job.sections.map(_ => 0)
    for _ in 0..job.row(piece).total {
      at = room_for.find_where(tenths => tenths >= size) else room_for.size - 1
      shares[at] += 1
      room_for[at] -= size
    }

    expect job.row(piece).shares == shares
  }
}

test "following the setup sheet gives each function its setup, and disturbs no guests" (
  scene: Scene,
) {
  hotel = scene.hotel()
  orders = scene.orders()
  crews = scene.each_crew_count()
  jobs = crew_jobs(hotel, orders, crews)

  var rooms = Rooms { sections: List.filled(4, Section {}) }
  for job in jobs {
    order = orders.first_where(one => one.name == job.function) else panic("no {job.function}")
    expect (job.crew is none) == (crews is none)
    expect job.until - job.from == minutes_for(job, hotel.crew_size)
    rooms.carry_out(job, order, hotel)
  }

  // Each section is set for its functions in their order.
  sets = by_start(orders).map(order => set_for(order, jobs))
  for section in 0..4 {
    expect sets.filter(job => job.sections.has(section)).map(job => job.from).is_sorted()
  }

  // Every room ends the day empty, with its walls closed.
  expect rooms.taken_out.is_empty()
  for section in rooms.sections { expect Section { ..section, free_from: none } == Section {} }
}
