fn two_rooms() -> List<Room> {
  input.decode<List<Room>>("""
    [
      \{"name": "Garden", "area": 100},
      \{"name": "Grand", "sections": [
        \{"name": "A", "area": 100}, \{"name": "B", "area": 200}, \{"name": "C", "area": 100}
      ]}
    ]
    """)
}

test "a room's name alone books all of it" {
  expect find_place(two_rooms(), "Grand", []) == Place { room: 1, first: 0, end: 3 }
  expect find_place(two_rooms(), "Garden", []) == Place { room: 0, first: 0, end: 1 }
}

test "sections can be listed in any order" {
  expect find_place(two_rooms(), "Grand", ["C", "B"]) == Place { room: 1, first: 1, end: 3 }
  expect find_place(two_rooms(), "Grand", ["A"]) == Place { room: 1, first: 0, end: 1 }
}

fn refusal(room: Str, sections: [Name]) -> Text {
  _ = find_place(two_rooms(), room, sections) catch e { return e.message }
  "accepted"
}

test "a place that doesn't exist is refused" {
  expect refusal("Gran", []) == `no room is called "Gran" (try Garden, Grand)`
  expect refusal("Grand", ["D"]) == `no section is called "D" (try A, B, C)`
  expect refusal("Garden", ["A"]) == `no section is called "A" (there are none)`
  expect refusal("Grand", ["A", "C"]) == "sections A and C aren't side by side"
  expect refusal("Grand", ["A", "C", "A"]) == "section A is listed twice"
}

test "sections are accepted just if they exist, are side by side and are each listed once" {
  var names = List<Name>()
  for _ in 0..each(1..=4) { names.push(each("A", "B", "C", "D")) }
  expect (refusal("Grand", names) == "accepted") == "ABC".contains(names.sorted().join(""))
}

test "a label leaves out the sections of a whole room" {
  rooms = two_rooms()
  expect rooms[0].label([0]) == "Garden"
  expect rooms[1].label([0, 1, 2]) == "Grand"
  expect rooms[1].label([0, 2]) == "Grand A+C"
}

test "a room that makes no sense is refused" {
  source = each(
    `{"name": "R"}`,
    `{"name": "R", "area": 0}`,
    `{"name": " ", "area": 1}`,
    `{"name": "R\nS", "area": 1}`,
    `{"name": "R", "area": 1, "sections": [{"name": "A", "area": 1}]}`,
    `{"name": "R", "sections": [{"name": "A", "area": 1}, {"name": "A", "area": 1}]}`,
  )
  expect input.decode<Room>(source) fails Mistake { .. }
}
