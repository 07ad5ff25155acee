// How many crews the hotel's porters make up, and which of them does each job.

import ./hotel { Hotel }
import ./input { Mistake, Positive }
import ./times { Time }
import ./turnovers { Duty, is_in_time_order }

pub fn count(hotel: Hotel) -> Positive {
  claim fails == (hotel.staff.porters < hotel.crew_size)
  claim if succeeds {
    result * hotel.crew_size <= hotel.staff.porters < (result + 1) * hotel.crew_size
  }

  porters = hotel.staff.porters
  if porters < hotel.crew_size {
    fail Mistake {
      message: "too few porters for --crews: a crew is {hotel.crew_size}, and the hotel has {porters}",
    }
  }

  porters / hotel.crew_size
}

// Returns a crew for each job in the schedule. They're numbered from 0 here, and from 1 on the
// sheet. It only calls on another crew if all those that have worked so far are busy.
pub fn assign(schedule: [Duty], crews: Positive) -> List<Size> {
  proved require is_in_time_order(schedule)
  proved require every time: Time { schedule.sum(duty => duty.job.crews_at(time)) <= crews }
  claim result.size == schedule.size and every crew in result { crew < crews }

  // A crew has finished each of its jobs by the time that it starts another.
  claim every later in 0..result.size {
    every earlier in 0..later {
      if result[earlier] == result[later] {
        schedule[earlier].job.until <= schedule[later].job.from
      }
    }
  }

  var assigned = List<Size>(), free_from = List<Time>()
  var last_crews = Map<Size, Size>()  // by function
  for at, duty in schedule {
    invariant assigned.size == at and free_from.size <= crews
    invariant every done in 0..at {
      assigned[done] < free_from.size and schedule[done].job.until <= free_from[assigned[done]]
    }

    invariant every time: Time {
      if at == 0 or schedule[at - 1].job.from <= time {
        free_from.count(free => time < free) <= schedule[..at].sum(done => done.job.crews_at(time))
      }
    }

    job = duty.job
    prove schedule[..at].sum(done => done.job.crews_at(job.from)) < crews
    crew = if last_crews.get(duty.number) is some(last) and free_from[last] <= job.from {
      last
    } else {
      free_from.find_where(time => time <= job.from) else free_from.size
    }

    if crew < free_from.size { free_from[crew] = job.until } else { free_from.push(job.until) }
    last_crews[duty.number] = crew
    assigned.push(crew)
  }

  assigned
}
