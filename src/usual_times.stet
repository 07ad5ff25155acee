// The plan in which each job has a crew of its own. Furniture goes out as soon as it can, and comes
// in as late as is safe, so that it's free for other rooms for as long as possible.

import ./changeovers { follows_another }
import ./day { Day }
import ./furniture { Furniture, Piece }
import ./hotel { Hotel }
import ./input { Count, Positive }
import ./times { Time }
import ./timings { Timing }
import ./turnovers {
  Job, Turnover, does_the_work, first_are_in_time, follows_straight_on, is_in_order, is_in_time,
  keeps_clear_of_guests, none_is_early, when_free,
}

// A larger crew doesn't move a wall any faster.
const minutes_per_wall = 10

// Returns a turnover for each of the day's functions, in the same order.
pub fn plan(hotel: Hotel, day: Day) -> List<Turnover> {
  claim result.size == day.functions.size
  claim every number in 0..result.size { keeps_clear_of_guests(day, result, number) }
  claim every number, turnover in result { does_the_work(day, number, turnover) }
  claim every turnover in result { turnover.divide.from == turnover.timing.over }
  claim every number, turnover in result {
    follows_another(day, number) or not turnover.take_out.is_needed()
  }

  // No room is set sooner than it has to be.
  claim none_is_early(hotel, day, result)

  claim first_are_in_time(hotel, day, result)

  // A room misses its margin or its `ready_by` only if the crew works without a break from the
  // moment that it's free.
  claim every number, turnover in result {
    if not is_in_time(day.functions[number], hotel.margin_minutes, turnover.set.until) {
      turnover.set.from == turnover.take_out.until
        and follows_straight_on(day, result, number, turnover.take_out.from)
    }
  }

  var planned = List<Turnover>()
  for number in 0..day.functions.size {
    free_from = when_free(day, planned)
    planned.push(plan_one(day, number, free_from, hotel.crew_size, hotel.margin_minutes))
  }

  planned
}

// `free_from` is none if the function is the first in all of its sections.
fn plan_one(
  day: Day,
  number: Size,
  free_from: Time?,
  crew_size: Positive,
  margin: Count,
) -> Turnover {
  claim does_the_work(day, number, result)
  claim is_in_order(result, day.functions[number])
  claim result.divide.from == result.timing.over
  claim follows_another(day, number) or not result.take_out.is_needed()
  claim if free_from is some(time) { result.take_out.from == time }
  claim not is_in_time(day.functions[number], margin, result.ready() + 1)
  claim if not is_in_time(day.functions[number], margin, result.ready()) {
    free_from == result.take_out.from and result.set.from == result.take_out.until
  }

  function = day.functions[number]
  changeover = changeovers.before(day, number)
  breakdown = changeovers.after(day, number)

  take_out_minutes = minutes_for(carrying_seconds(changeover.outgoing), crew_size)
  set_minutes = changeover.walls_to_open.size * minutes_per_wall + minutes_for(
    carrying_seconds(changeover.incoming) + resetting_seconds(changeover.staying()),
    crew_size,
  )
  latest_set = function.room_due(margin) - set_minutes
  take_out = Job(free_from else (latest_set - take_out_minutes), take_out_minutes)
  set = Job(max(take_out.until, latest_set), set_minutes)

  timing = Timing(function, set.until)
  divide = Job(timing.over, breakdown.walls_to_close.size * minutes_per_wall)
  clear = Job(divide.until, minutes_for(carrying_seconds(breakdown.cleared), crew_size))
  Turnover { changeover, take_out, set, timing, breakdown, divide, clear }
}

fn minutes_for(seconds: Int, crew_size: Positive) -> Int { seconds.ceil_div(60 * crew_size) }

fn carrying_seconds(furniture: Furniture) -> Int {
  Piece.all.sum(piece => furniture.count(piece) * piece.carry_seconds)
}

fn resetting_seconds(furniture: Furniture) -> Int {
  Piece.all.sum(piece => furniture.count(piece) * piece.reset_seconds)
}
