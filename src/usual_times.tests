import ./orders { Order }
import ./tests/samples { day_of, order, small_hotel }
import ./turnovers { Task }

// The jobs that each function needs. The crew is two people, and the margin is 30 minutes.
fn jobs_for(orders: [Order]) -> List<Text> {
  plan(small_hotel(), day_of(orders)).map(turnover => {
    Task.all
      .filter(task => turnover.job(task).is_needed())
      .map(task => {
        job = turnover.job(task)
        "{task.name} {times.show_span(job.from, job.until)}"
      })
      .join(", ")
  })
}

fn talk(start: Str, end: Str) -> Order { order("Talk", "Garden", start, end, 60, :classroom) }

test "furniture goes out at once, and comes in just in time" {
  expect jobs_for([talk("09:00", "10:00"), order("Lunch", "Garden", "12:00", "13:00")])
    == ["set 08:02 to 08:30", "take_out 10:00 to 10:23, set 11:20 to 11:30, clear 13:00 to 13:13"]
}

test "a short gap makes the room late, and never starts work among the guests" {
  expect jobs_for([talk("09:00", "10:00"), order("Lunch", "Garden", "10:00", "13:00")])[1]
    == "take_out 10:00 to 10:23, set 10:23 to 10:33, clear 13:00 to 13:13"
}

test "a delay carries on to the next function" {
  jobs = jobs_for([
    talk("09:00", "10:00"),
    order("Photo", "Garden", "10:00", "10:10"),
    order("Lunch", "Garden", "10:30", "13:00"),
  ])
  expect jobs[2] == "set 10:33 to 10:37, clear 13:00 to 13:13"
}

test "both sides of a wall wait until it's closed" {
  expect jobs_for([
    order("Joined", "Grand A+B", "09:00", "10:00"),
    order("Left", "Grand A", "10:00", "11:00"),
    order("Right", "Grand B", "10:00", "11:00"),
  ])
    == [
      "set 08:07 to 08:30, divide 10:00 to 10:10",
      "set 10:10 to 10:21, clear 11:00 to 11:13",
      "set 10:10 to 10:16, clear 11:00 to 11:13",
    ]
}

test "a whole ballroom waits for the last of its sections" {
  jobs = jobs_for([
    order("Long", "Grand A", "08:00", "17:00"),
    order("Short", "Grand C", "09:00", "10:00"),
    order("Gala", "Grand", "19:00", "23:00"),
  ])
  expect jobs[2]
    == "take_out 17:00 to 17:13, set 18:06 to 18:30, divide 23:00 to 23:20, clear 23:20 to 23:33"
}

expect jobs_for([talk("00:15", "01:00")]) == ["set 23:17-1 to 23:45-1, clear 01:00 to 01:28"]
