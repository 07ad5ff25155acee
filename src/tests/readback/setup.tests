// Carries out what the setup sheet says, in a model of the rooms.

import /src/furniture { Piece }
import /src/hotel { Hotel }
import /src/orders { Order }
import /src/tests/delays { when_due, when_over }
import /src/tests/figures { count_for, footprints, minutes_per_wall }
import /src/tests/scenes { Scene, floors, space_of }
import /src/times { Time }
import ./jobs { CrewJob, crew_jobs, set_for }
import ./printout { by_start }

fn minutes_for(job: CrewJob, crew_size: Int) -> Int {
  seconds = Piece.all.sum(piece => {
    carried = job.removes(piece) + job.row(piece).incoming
    carried * piece.carry_seconds + job.row(piece).stays * piece.reset_seconds
  })

  minutes_per_wall * job.walls.size + seconds.ceil_div(60 * crew_size)
}

data Section {
  furniture: List<Int> = List.filled(Piece.all.size, 0),
  free_from: Time? = none,     // when the guests and the crew who were last in it have gone
  is_wall_open: Bool = false,  // the wall after it
}

type Rooms { sections: List<Section>, taken_out: Map<Text, CrewJob> = Map() }

fn Rooms.count(self, sections: [Int], piece: Piece) -> Int {
  sections.sum(section => @sections[section].furniture[Int(piece)])
}

fn Rooms.carry_out(edit self, job: CrewJob, order: Order, hotel: Hotel) {
  // Nobody is in the job's sections, and it waits no longer than that, unless it's a set that
  // can wait and still finish when it's due. With --crews it may wait for a crew as well, and
  // rebooking.tests checks for how long.
  free_from = job.sections.filter_map(section => @sections[section].free_from).max()
  just_in_time = when_due(order, hotel) - (job.until - job.from)
  if job.crew is not none {
    expect (free_from else job.from) <= job.from
  } else if job.task is :set {
    expect job.from == max(just_in_time, free_from else just_in_time)
  } else {
    expect free_from == job.from
  }

  for wall in job.walls {
    expect job.sections.has(wall) and job.sections.has(wall + 1)
    expect @sections[wall].is_wall_open == (job.task is :divide)
    @sections[wall].is_wall_open = job.task is :set
  }

  match job.task {
    :take_out => @taken_out[job.function] = job
    :set => @set(job, order)
    :divide => {}
    :clear => {
      for piece in Piece.all { expect job.removes(piece) == @count(job.sections, piece) }
      for section in job.sections { @sections[section].furniture = Section {}.furniture }
    }
  }

  gone = if job.task is :set { when_over(order, hotel, job.until) } else { job.until }
  for section in job.sections { @sections[section].free_from = gone }
}

fn Rooms.set(edit self, job: CrewJob, order: Order) {
  expect job.wanted_by == order.ready_by?.time

  space = space_of(order.name)
  expect job.sections == List.filled_by(space.end - space.first, at => space.first + at)
  expect space.first == 0 or not @sections[space.first - 1].is_wall_open
  for section in job.sections {
    expect @sections[section].is_wall_open == (section < space.end - 1)
  }

  take_out = @taken_out.swap_remove(order.name)
  if take_out is some(earlier) { expect earlier.sections == job.sections }

  for piece in Piece.all {
    row = job.row(piece)
    expect row.found == @count(job.sections, piece)
    expect row.out == (take_out?.removes(piece) else 0)
    expect row.stays == row.found - row.out and row.stays == min(row.found, row.total)
    expect row.found + row.incoming - row.out == row.total
    expect row.total == count_for(order, piece)
    expect row.shares.size == job.sections.size and row.shares.sum() == row.total

    for at, section in job.sections { @sections[section].furniture[Int(piece)] = row.shares[at] }
  }

  var room_for = job.sections.map(section => floors[section] * 10)
  for piece in [Piece.stage_deck, :lectern, :dance_floor_panel, :bar_counter] {
    (_, size) = footprints.first_where(((kind, _)) => kind == piece) else panic("no {piece}")

    // Each piece goes in the first section that has room for it, or else in the last.
    var shares = job.sections.map(_ => 0)
    for _ in 0..job.row(piece).total {
      at = room_for.find_where(tenths => tenths >= size) else room_for.size - 1
      shares[at] += 1
      room_for[at] -= size
    }

    expect job.row(piece).shares == shares
  }
}

test "following the setup sheet gives each function its setup, and disturbs no guests" (
  scene: Scene,
) {
  hotel = scene.hotel()
  orders = scene.orders()
  crews = scene.each_crew_count()
  jobs = crew_jobs(hotel, orders, crews)

  var rooms = Rooms { sections: List.filled(4, Section {}) }
  for job in jobs {
    order = orders.first_where(one => one.name == job.function) else panic("no {job.function}")
    expect (job.crew is none) == (crews is none)
    expect job.until - job.from == minutes_for(job, hotel.crew_size)
    rooms.carry_out(job, order, hotel)
  }

  // Each section is set for its functions in their order.
  sets = by_start(orders).map(order => set_for(order, jobs))
  for section in 0..4 {
    expect sets.filter(job => job.sections.has(section)).map(job => job.from).is_sorted()
  }

  // Every room ends the day empty, with its walls closed.
  expect rooms.taken_out.is_empty()
  for section in rooms.sections { expect Section { ..section, free_from: none } == Section {} }
}
