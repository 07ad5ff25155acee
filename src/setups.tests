import ./bars { BarOrder }
import ./hotel { Hotel }
import ./orders { Order }
import ./rooms { Room, Section }
import ./tests/samples { day_of, dinner, listed, order, refusal, small_hotel }
import ./tests/scenes { Few }

test "each seating has its own tables, rounded up" {
  (seating, expected) = each(
    (Seating.rounds, "7 round tables, 61 chairs"),
    (Seating.cabaret, "11 round tables, 61 chairs"),
    (Seating.classroom, "21 trestle tables, 61 chairs"),
    (Seating.boardroom, "16 trestle tables, 61 chairs"),
    (Seating.theatre, "61 chairs"),
    (Seating.reception, "8 cocktail tables"),
  )
  expect listed(furnish(61, seating, none, none, Map())) == expected
}

expect listed(furnish(60, :rounds, :plated, none, Map())) == "6 round tables, 60 chairs"

test "a buffet, a bar and extras add to the seating" {
  extras = input.decode<Map<Piece, Count>>(`{"chair": 2, "trestle_table": 1, "lectern": 1}`)
  bar = Bar(BarOrder { package: :soft }, 76, 600, 660)
  expect listed(furnish(76, :classroom, :buffet, bar, extras))
    == "33 trestle tables, 78 chairs, 1 bar counters, 1 lecterns"
}

test "an unknown piece of furniture is refused" {
  expect input.decode<Map<Piece, Count>>(`{"throne": 1}`) fails Mistake { .. }
}

test "a meal that's brought to the table needs a table to sit at" {
  seating = each(Seating.all)
  style = each(Style.all)
  party = Order {
    ..order("Party", "Grand", "19:00", "21:00"),
    seating,
    meal: dinner(style, "19:00"),
  }

  if seating is :theatre | :reception and style is :plated | :family {
    expect refusal([party])
      == "Party: a {style.name} meal needs seats at tables, which {seating.name} seating lacks"
  } else {
    expect refusal([party]) == "accepted"
  }
}

test "chairs follow their tables across sections, and a stage stays together" {
  setup = furnish(150, :rounds, none, none, Map.of_pairs([(Piece.stage_deck, 4)]))
  expect lay_out(setup, :rounds, [100, 200, 100]).map(share => listed(share)) == [
    "3 round tables, 30 chairs, 4 stage decks",
    "8 round tables, 80 chairs",
    "4 round tables, 40 chairs",
  ]
}

test "a dance floor pushes the tables into the other sections" {
  setup = furnish(100, :rounds, none, none, Map.of_pairs([(Piece.dance_floor_panel, 75)]))
  expect lay_out(setup, :rounds, [100, 100]).map(share => share.count(:round_table)) == [2, 8]
  expect lay_out(setup, :rounds, [50, 150]).map(share => share.count(:round_table)) == [0, 10]
}

test "tables go where a bar counter didn't fit, if the bars fill the last section" {
  setup = furnish(10, :rounds, none, none, Map.of_pairs([(Piece.bar_counter, 2)]))
  expect lay_out(setup, :rounds, [15, 8]).map(share => listed(share))
    == ["1 round tables, 10 chairs, 1 bar counters", "1 bar counters"]
}

test "rows of chairs are shared out by area" {
  layout = lay_out(furnish(150, :theatre, none, none, Map()), :theatre, [100, 200, 100])
  expect layout.map(share => listed(share)) == ["37 chairs", "75 chairs", "38 chairs"]
}

test "a fair's stalls are spread over the ballroom, however few tables its guests have" {
  setup = furnish(8, :reception, none, none, Map.of_pairs([(Piece.trestle_table, 60)]))
  expect lay_out(setup, :reception, [120, 160, 120]).map(share => listed(share))
    == ["18 trestle tables", "24 trestle tables", "18 trestle tables, 1 cocktail tables"]
}

test "an audience's chairs aren't all put with the panel's table" {
  setup = furnish(4, :boardroom, none, none, Map.of_pairs([(Piece.chair, 300)]))
  expect lay_out(setup, :boardroom, [120, 160, 120]).map(share => listed(share))
    == ["90 chairs", "120 chairs", "1 trestle tables, 94 chairs"]
}

type Area = Int where 1 <= it <= 300
type Areas = List<Area> where 1 <= it.size <= 8

// Books a ballroom's sections, apart from one at each end, and returns what stands in them.
fn layout_of(party: Order, areas: Areas) -> List<Furniture> {
  sections = List.filled_by(areas.size + 2, at => {
    Section { name: "S{at}", area: areas.get(at - 1) else 50 }
  })

  hotel = Hotel { ..small_hotel(), rooms: [Room { name: party.room, sections }] }
  booked = Order { ..party, sections: sections[1..=areas.size].map(section => section.name) }
  day_of([booked], hotel).functions[0].layout
}

table seats_per_table(seating: Seating) -> (Piece, Int)? {
  :rounds                => (:round_table, 10)
  :cabaret               => (:round_table, 6)
  :classroom             => (:trestle_table, 3)
  :boardroom             => (:trestle_table, 4)
  :theatre or :reception => none
}

// The square metres that each takes, in the order that they're placed.
const fixtures = [
  (Piece.stage_deck, 2),
  (Piece.lectern, 1),
  (Piece.dance_floor_panel, 1),
  (Piece.bar_counter, 8),
]

test "each section but the last has all the stage, lecterns, dance floor and bars that fit" (
  areas: Areas,
  extras: Map<Piece, Few>,
) {
  party = Order {
    ..order("Party", "Grand", "19:00", "21:00"),
    extras: Map.of(Piece.all, piece => (piece, Count(extras.get(piece) else 0))),
  }

  layout = layout_of(party, areas)
  for at in 0..areas.size - 1 {
    var floor: Int = areas[at]
    for (piece, size) in fixtures {
      floor -= layout[at].count(piece) * size
      expect floor >= 0
      expect floor < size or layout[at + 1..].all(share => share.count(piece) == 0)
    }
  }
}

// The shares add up, so if no section has too little, none has much too much.
test "each section has its floor's share of the tables and chairs" (
  areas: Areas,
  seating: Seating,
  other_guests: Few,
  extras: Map<Piece, Few>,
  has_buffet: Bool,
) {
  party = Order {
    ..order("Party", "Grand", "19:00", "21:00"),
    guests: other_guests + 1,
    seating,
    extras: Map.of(Piece.all, piece => (piece, Count(extras.get(piece) else 0))),
    meal: if has_buffet { dinner(:buffet, "19:00") } else { none },
  }

  layout = layout_of(party, areas)
  var floors = List.filled_by(areas.size, at => {
    max(areas[at] - fixtures.sum(((piece, size)) => layout[at].count(piece) * size), 0)
  })

  // If no section has any floor left, the last takes everything.
  if floors.sum() == 0 { floors[floors.size - 1] = 1 }

  seats = seats_per_table(seating)
  for piece in [Piece.round_table, :trestle_table, :cocktail_table, :chair] {
    total: Int = layout.sum(share => share.count(piece))

    // A section that's short of part of a table is short of that table's chairs too.
    leeway = if piece is :chair { seats?.1 else 0 } else { 0 }
    for at, share in layout {
      expect share.count(piece) >= total * floors[at] / floors.sum() - leeway
      if floors[at] == 0 { expect share.count(piece) == 0 }
    }
  }

  // No section has more chairs than its tables seat while another's tables lack some.
  if seats is some((kind, per_table)) {
    over = layout.map(share => share.count(:chair) - share.count(kind) * per_table)
    expect over.all(count => count >= 0) or over.all(count => count <= 0)
  }
}

test "a chair takes a guest's space even if nobody sits in it" {
  expect area_needed(furnish(100, :theatre, none, none, Map()), 100) == 70
  expect area_needed(furnish(100, :theatre, none, none, Map.of_pairs([(Piece.chair, 10)])), 100)
    == 77
}
