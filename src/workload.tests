const unbooked = Job { from: 0, until: 0 }

test "a job takes the first gap that holds all of it, and one with nothing to do never waits" {
  var workload = Workload(1)
  expect workload.book_earliest(unbooked, 10, from: 0) == Job { from: 0, until: 10 }
  expect workload.book_earliest(unbooked, 10, from: 15) == Job { from: 15, until: 25 }
  expect workload.book_earliest(unbooked, 6, from: 0) == Job { from: 25, until: 31 }
  expect workload.book_earliest(unbooked, 5, from: 0) == Job { from: 10, until: 15 }
  expect workload.book_earliest(unbooked, 0, from: 3) == Job { from: 3, until: 3 }
  expect workload.book_latest(unbooked, 4, until: 34) == Job { from: -4, until: 0 }
}

test "a job that's being moved doesn't count against itself" {
  var workload = Workload(1)
  first = workload.book_earliest(unbooked, 10, from: 0)
  second = workload.book_latest(first, 10, until: 13)
  expect second == Job { from: 3, until: 13 }
  expect workload.book_earliest(second, 10, from: 1) == Job { from: 1, until: 11 }
}

type Crews = Int where 1 <= it <= 3
type Slot = Int where 0 <= it < 8
type Minutes = Int where 0 <= it <= 9
type Minute = Int where -12 <= it <= 12

data Move { slot: Slot, minutes: Minutes, limit: Minute, is_latest: Bool }

fn fits(job: Job, others: [Job], crews: Crews) -> Bool {
  for minute in job.from..job.until {
    if others.count(other => other.from <= minute < other.until) >= crews { return false }
  }

  true
}

test "bookings agree with trying each minute in turn" (crews: Crews, moves: List<Move>) {
  var workload = Workload(crews), jobs = List.filled(8, unbooked)
  for move in moves {
    booked = replace(edit jobs[move.slot], unbooked)
    (first_try, step, found) = if move.is_latest {
      (move.limit - move.minutes, -1, workload.book_latest(booked, move.minutes, move.limit))
    } else {
      (Int(move.limit), 1, workload.book_earliest(booked, move.minutes, move.limit))
    }

    var start = first_try
    while not fits(Job(start, move.minutes), jobs, crews) { start += step }
    expect found == Job(start, move.minutes)
    jobs[move.slot] = found
  }
}
