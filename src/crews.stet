// How many crews the hotel's porters make up, and which of them does each job.

import ./hotel { Hotel }
import ./input { Mistake, Positive }
import ./times { Time }
import ./turnovers { Duty }

pub fn count(hotel: Hotel) -> Positive {
  porters = hotel.staff.porters
  if porters < hotel.crew_size {
    fail Mistake {
      message: "too few porters for --crews: a crew is {hotel.crew_size}, and the hotel has {porters}",
    }
  }

  porters / hotel.crew_size
}

// Returns a crew for each job in the schedule. They're numbered from 0 here, and from 1 on the
// sheet. It only calls on another crew if all those that have worked so far are busy.
pub fn assign(schedule: [Duty]) -> List<Size> {
  var assigned = List<Size>(), free_from = List<Time>()
  var last_crews = Map<Size, Size>()  // by function
  for duty in schedule {
    job = duty.job
    crew = if last_crews.get(duty.number) is some(last) and free_from[last] <= job.from {
      last
    } else {
      free_from.find_where(time => time <= job.from) else free_from.size
    }

    if crew < free_from.size { free_from[crew] = job.until } else { free_from.push(job.until) }
    last_crews[duty.number] = crew
    assigned.push(crew)
  }

  assigned
}
