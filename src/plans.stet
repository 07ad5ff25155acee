// Chooses the plan that all of a day's sheets follow.

import ./day { Day }
import ./hotel { Hotel }
import ./input { Positive }
import ./rebooking
import ./turnovers { Turnover }
import ./usual_times

// The usual plan is kept even with --crews, since the manager is told when it would be sooner.
pub type Plans { pub readonly usual: List<Turnover>, for_crews: List<Turnover>? }

// Without a number of crews, each setup job has one of its own.
pub fn Plans.new(hotel: Hotel, day: Day, crews: Positive?) -> Plans {
  usual = usual_times.plan(hotel, day)
  for_crews = crews.map(count => rebooking.plan(hotel, day, usual, count))
  Plans { usual, for_crews }
}

pub fn Plans.chosen(self) -> [Turnover] {
  if @for_crews is some(rebooked) { rebooked } else { @usual }
}
