// The furniture that a function needs.

import ./bars { Bar }
import ./furniture { Furniture, Piece }
import ./input { Count, Mistake, Positive }
import ./meals { Style }

const guests_per_buffet_line = 75
const tables_per_buffet_line = 3

pub table Seating | tables: (Piece, Positive)? | has_chairs: Bool {
  rounds          | (:round_table, 10)         | true
  cabaret         | (:round_table, 6)          | true
  classroom       | (:trestle_table, 3)        | true
  boardroom       | (:trestle_table, 4)        | true
  theatre         | none                       | true
  reception       | (:cocktail_table, 8)       | false
}

pub fn Seating.check_suits(self, style: Style) {
  if style is :plated | :family and not (@has_chairs and @tables is not none) {
    fail Mistake {
      message: "a {style.name} meal needs seats at tables, which {@name} seating lacks",
    }
  }
}

// The two rules below take their figures from README.md and NOTES.md, and not from the code that
// they check.
pub spec fn has_places_for(guests: Int, seating: Seating, setup: Furniture) -> Bool {
  (seating is :reception or setup.count(:chair) >= guests) and match seating {
    :rounds => setup.count(:round_table) * 10 >= guests
    :cabaret => setup.count(:round_table) * 6 >= guests
    :classroom => setup.count(:trestle_table) * 3 >= guests
    :boardroom => setup.count(:trestle_table) * 4 >= guests
    :theatre => true
    :reception => setup.count(:cocktail_table) * 8 >= guests
  }
}

// How many of a piece a function needs besides its extras.
pub spec fn usual_count(
  piece: Piece,
  guests: Int,
  seating: Seating,
  style: Style?,
  bar: Bar?,
) -> Int {
  for_buffet = if style is some(:buffet) { 3 * guests.ceil_div(75) } else { 0 }
  match (piece, seating) {
    (:round_table, :rounds) => guests.ceil_div(10)
    (:round_table, :cabaret) => guests.ceil_div(6)
    (:trestle_table, :classroom) => guests.ceil_div(3) + for_buffet
    (:trestle_table, :boardroom) => guests.ceil_div(4) + for_buffet
    (:trestle_table, _) => for_buffet
    (:cocktail_table, :reception) => guests.ceil_div(8)
    (:chair, _) => if seating is :reception { 0 } else { guests }
    (:bar_counter, _) => if bar is some(staffed) { staffed.guests.ceil_div(150) } else { 0 }
    else => 0
  }
}

pub fn furnish(
  guests: Positive,
  seating: Seating,
  style: Style?,
  bar: Bar?,
  extras: Map<Piece, Count>,
) -> Furniture {
  claim has_places_for(guests, seating, result)
  claim every piece: Piece {
    result.count(piece)
      == usual_count(piece, guests, seating, style, bar) + (extras.get(piece) else 0)
  }

  var setup = Furniture.of_each(piece => extras.get(piece) else 0)
  if seating.has_chairs { setup.add(:chair, guests) }
  if seating.tables is some((kind, guests_per_table)) {
    setup.add(kind, guests.ceil_div(guests_per_table))
  }

  if style is some(:buffet) {
    setup.add(:trestle_table, guests.ceil_div(guests_per_buffet_line) * tables_per_buffet_line)
  }

  if bar is some(staffed) { setup.add(:bar_counter, staffed.counters()) }

  setup
}

// The floor that a piece takes up with its aisle, in tenths of a square metre. A chair stands in
// its guest's own space.
table footprint(piece: Piece) -> Int {
  :round_table       => 50
  :trestle_table     => 30
  :cocktail_table    => 15
  :chair             => 0
  :bar_counter       => 80
  :stage_deck        => 20
  :dance_floor_panel => 10
  :lectern           => 10
}

const guest_footprint = 7

// In whole square metres.
pub fn area_needed(setup: Furniture, guests: Count) -> Int {
  furniture_tenths = Piece.all.sum(piece => setup.count(piece) * footprint(piece))
  places = max(Int(guests), setup.count(:chair))
  (places * guest_footprint + furniture_tenths).ceil_div(10)
}

// These fill a function's sections from its first, in this order. The rest are spread over them.
const fixture_kinds = [Piece.stage_deck, :lectern, :dance_floor_panel, :bar_counter]

// Stage, lecterns, dance floor and bars take this many square metres. The figures are from
// NOTES.md, and not from the code that they check.
pub spec fn floor_for_fixtures(share: Furniture) -> Int {
  2 * share.count(:stage_deck)
    + share.count(:lectern)
    + share.count(:dance_floor_panel)
    + 8 * share.count(:bar_counter)
}

// Says what stands in each of a function's sections, which matters when the next function takes
// only some of them.
pub fn lay_out(setup: Furniture, seating: Seating, areas: [Positive]) -> List<Furniture> {
  require not areas.is_empty()
  claim result.size == areas.size
  claim every piece: Piece {
    result.sum(share => share.count(piece)) == setup.count(piece)
  }

  // No section but the last is given more than its floor holds.
  claim every at in 0..areas.size - 1 { floor_for_fixtures(result[at]) <= areas[at] }

  fixtures =
    Furniture.of_each(piece => if fixture_kinds.has(piece) { setup.count(piece) } else { 0 })
  var layout = place_fixtures(fixtures, areas)
  free_areas =
    List.filled_by(areas.size, at => Size(max(areas[at] - area_needed(layout[at], 0), 0)))

  var left = setup.beyond(fixtures), area_left: Int = free_areas.sum()
  last = areas.size - 1
  for at, area in free_areas[..last] {
    // Each piece is either placed or still left, and the last section takes what's left.
    invariant every piece: Piece {
      layout.sum(share => share.count(piece)) + left.count(piece) == setup.count(piece)
    }

    invariant floor_for_fixtures(left) == 0

    if area == 0 { continue }
    share = share_of(left, seating, area, area_left)
    layout[at] = layout[at].plus(share)
    left = left.beyond(share)
    area_left -= area
  }

  layout[last] = layout[last].plus(left)
  layout
}

fn place_fixtures(fixtures: Furniture, areas: [Positive]) -> List<Furniture> {
  require not areas.is_empty()
  claim result.size == areas.size
  claim every piece: Piece {
    result.sum(share => share.count(piece)) == fixtures.count(piece)
  }

  claim every at in 0..areas.size - 1 { floor_for_fixtures(result[at]) <= areas[at] }

  var layout = List<Furniture>(), left = fixtures
  for area in areas[..areas.size - 1] {
    invariant every piece: Piece {
      layout.sum(share => share.count(piece)) + left.count(piece) == fixtures.count(piece)
    }

    share = fixtures_that_fit(left, area)
    layout.push(share)
    left = left.beyond(share)
  }

  layout.push(left)
  layout
}

fn fixtures_that_fit(left: Furniture, area: Positive) -> Furniture {
  claim every piece: Piece { result.count(piece) <= left.count(piece) }
  claim floor_for_fixtures(result) <= area

  var share = Furniture.empty(), tenths_left = area * 10
  for piece in fixture_kinds {
    count = min(left.count(piece), tenths_left / footprint(piece))
    share.add(piece, count)
    tenths_left -= count * footprint(piece)
  }

  share
}

// The tables and chairs that go in the next section, which has `area` of the floor that's left.
fn share_of(left: Furniture, seating: Seating, area: Size, area_left: Int) -> Furniture {
  require 0 < area <= area_left
  claim every piece: Piece { result.count(piece) <= left.count(piece) }

  Furniture.of_each(piece => {
    if piece is :chair {
      share_of_chairs(left, seating, area, area_left)
    } else {
      left.count(piece) * area / area_left
    }
  })
}

// Chairs follow the seating's tables, so that a section doesn't get chairs for half a table. Those
// that the tables have no seats for are shared out by area.
fn share_of_chairs(left: Furniture, seating: Seating, area: Size, area_left: Int) -> Size {
  require 0 < area <= area_left
  claim result <= left.count(:chair)

  chairs = left.count(:chair)
  if seating.has_chairs and seating.tables is some((kind, seats)) and left.count(kind) > 0 {
    tables = left.count(kind)
    tables_here = tables * area / area_left
    at_tables = min(chairs, tables * seats)
    return at_tables * tables_here / tables + (chairs - at_tables) * area / area_left
  }

  chairs * area / area_left
}
