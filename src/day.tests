import ./tests/samples { at, day_of, order, refusal }

test "functions are put in order of their starts" {
  day = day_of([
    order("Late", "Garden", "20:00", "01:00+1"),
    order("Early", "Grand", "8:00", "9:00"),
  ])
  expect day.functions.map(function => function.title()) == ["Early (Grand)", "Late (Garden)"]
}

test "a whole ballroom clashes with each of its sections" {
  place = each("Grand A", "Grand B", "Grand C", "Grand B+C", "Grand")
  expect refusal([order("Talk", place, "11:59", "13:00"), order("Gala", "Grand", "10:00", "12:00")])
    == "double booking: Gala (Grand), 10:00 to 12:00, and Talk ({place}), 11:59 to 13:00"
}

test "a clash is found past the functions in between" {
  expect refusal([
    order("Long", "Grand A", "08:00", "18:00"),
    order("Beside", "Grand C", "09:00", "10:00"),
    order("Inside", "Grand A+B", "12:00", "13:00"),
  ]).starts_with("double booking: Long")
}

test "functions may be side by side, or back to back" {
  expect refusal([
    order("One", "Grand A", "10:00", "12:00"),
    order("Two", "Grand B+C", "10:00", "12:00"),
    order("Three", "Garden", "10:00", "12:00"),
    order("Four", "Grand", "12:00", "13:00"),
  ]) == "accepted"
}

test "a function ends after it starts" {
  expect refusal([order("Party", "Garden", "20:00", each("01:00", "20:00"))])
    == "Party: it must end after it starts (write 01:00+1 for after midnight)"
}

test "a room can be wanted at its function's start, and no later" {
  party = order("Party", "Garden", "23:00", "02:00+1")
  expect refusal([Order { ..party, ready_by: at(each("00:00", "22:59", "23:00")) }]) == "accepted"

  late = each("23:01", "00:30+1", "22:00+1")
  expect refusal([Order { ..party, ready_by: at(late) }])
    == "Party: ready_by is {late}, which is after it starts at 23:00"
}

type Minute = Int where 0 <= it < 23 * 60

test "no time after midnight is taken as a ready_by without its +1" (one: Minute, other: Minute) {
  wanted = times.show(min(one, other))
  party = order("Party", "Garden", "{times.show(max(one, other))}+1", "23:00+1")
  expect refusal([Order { ..party, ready_by: at("{wanted}+1") }]) == "accepted"
  expect refusal([Order { ..party, ready_by: at(wanted) }])
    .starts_with("Party: ready_by is {wanted}, which is 24 hours or more before")
}
