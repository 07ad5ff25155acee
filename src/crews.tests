import ./input { Count }
import ./tests/samples { small_hotel }
import ./turnovers { Job }

fn crews_of(porters: Count, crew_size: Positive) -> Positive {
  var hotel = Hotel { ..small_hotel(), crew_size }
  hotel.staff.porters = porters
  count(hotel)
}

test "porters who can't make up a whole crew aren't counted" {
  expect [crews_of(4, 4), crews_of(11, 4), crews_of(12, 4)] == [1, 2, 3]
  expect crews_of(3, 4) fails Mistake {
    message: "too few porters for --crews: a crew is 4, and the hotel has 3",
  }

  expect crews_of(0, 1) fails Mistake { .. }
}

// Each job is its function's number, its start and its end.
fn crews_for(jobs: [(Size, Time, Time)]) -> List<Size> {
  assign(
    jobs.map(((number, from, until)) => Duty { number, task: :set, job: Job { from, until } }),
    crews: 3,
  )
}

test "a job goes to the lowest free crew, which is free from the minute that its job ends" {
  expect crews_for([(0, 0, 10), (1, 0, 5), (2, 4, 9), (3, 9, 12), (4, 10, 11)]) == [0, 1, 2, 1, 0]
}

test "a function keeps the crew that last worked for it, if that's free" {
  expect crews_for([(0, 0, 5), (1, 0, 5), (1, 20, 25)]) == [0, 1, 1]

  // Crew 1 is busy at 20, so crew 2 takes over the function, and then keeps it.
  expect crews_for([(0, 0, 30), (1, 0, 5), (2, 10, 30), (1, 20, 25), (1, 40, 45)])
    == [0, 1, 1, 2, 2]
}
