import ./tests/samples { day_of, listed, order }

test "what the next setup can use stays" {
  day = day_of([
    order("Talk", "Garden", "09:00", "10:00", 60, :classroom),
    order("Lunch", "Garden", "12:00", "13:00"),
  ])

  expect listed(before(day, 0).found) == ""
  expect listed(before(day, 0).incoming) == "20 trestle tables, 60 chairs"
  expect listed(after(day, 0).cleared) == ""

  lunch = before(day, 1)
  expect listed(lunch.outgoing) == "20 trestle tables, 20 chairs"
  expect listed(lunch.staying()) == "40 chairs"
  expect listed(lunch.incoming) == "4 round tables"
  expect listed(after(day, 1).cleared) == "4 round tables, 40 chairs"
}

test "joining sections pools their furniture, and opens the walls between them" {
  day = day_of([
    order("Left", "Grand A", "09:00", "10:00"),
    order("Right", "Grand B+C", "09:30", "11:00", 90, :theatre),
    order("Elsewhere", "Garden", "10:00", "11:00"),
    order("Gala", "Grand", "19:00", "23:00", 200),
  ])

  gala = before(day, 3)
  expect gala.follows == [0, 1]
  expect listed(gala.found) == "4 round tables, 130 chairs"
  expect listed(gala.incoming) == "16 round tables, 70 chairs"

  // The wall between B and C is opened for Right, and stays open.
  expect before(day, 1).walls_to_open == [1] and after(day, 1).walls_to_close == []
  expect gala.walls_to_open == [0] and after(day, 3).walls_to_close == [0, 1]
}

test "dividing a ballroom leaves each section its own share" {
  day = day_of([
    order("Gala", "Grand", "09:00", "10:00", 200),
    order("Middle", "Grand B", "12:00", "13:00"),
  ])

  breakdown = after(day, 0)
  expect breakdown.walls_to_close == [0, 1] and breakdown.finished_sections == [0, 2]
  expect listed(breakdown.cleared) == "10 round tables, 100 chairs"
  expect listed(before(day, 1).found) == "10 round tables, 100 chairs"
  expect listed(before(day, 1).outgoing) == "6 round tables, 60 chairs"
}
