// Moves the setup jobs so that there are never more of them at once than there are crews. Until a
// job is booked it takes no time, and stands at the time when it would be due.

import ./changeovers { follows_another }
import ./day { Day }
import ./demand { Draw }
import ./hotel { Hotel }
import ./input { Positive }
import ./times { Time }
import ./timings { Timing, waits_just_enough }
import ./turnovers {
  Job, Task, Turnover, does_the_work, first_are_in_time, has_crews_for, is_in_time, jobs_at,
  keeps_clear_of_guests, none_is_early, when_free,
}
import ./workload { Workload }

// `usual` is the plan in which each job has a crew of its own.
pub fn plan(hotel: Hotel, day: Day, usual: [Turnover], crews: Positive) -> List<Turnover> {
  proved require is_usual(day, usual)
  proved require every number in 0..usual.size { keeps_clear_of_guests(day, usual, number) }
  proved require every number, turnover in usual { does_the_work(day, number, turnover) }
  proved require first_are_in_time(hotel, day, usual) and none_is_early(hotel, day, usual)
  claim result.size == day.functions.size and first_are_in_time(hotel, day, result)
  claim every number in 0..result.size { keeps_clear_of_guests(day, result, number) }
  claim every number, turnover in result { does_the_work(day, number, turnover) }

  // The same jobs are done, whole, and never more of them at once than there are crews.
  claim every number, turnover in result {
    is_same_work(usual[number], turnover)
      and every task: Task { is_booked(usual[number], turnover, task) }
  }

  claim has_crews_for(result, crews)
  claim if has_crews_for(usual, crews) { result == usual }

  // If the crews can do the work between functions at its usual times, no room is ready later.
  claim if has_crews_between(day, usual, crews) {
    every number, turnover in result { turnover.set.until <= usual[number].set.until }
  }

  if can_be_done(usual, crews) { return copy usual }

  var workload = Workload(crews), booked = work_between(day, usual)
  if can_be_done(booked, crews) {
    book_all(booked, edit workload)
  } else {
    booked = book_changeovers(hotel, day, usual, edit workload)
  }

  put_sets_late(hotel, day, usual, edit booked, edit workload)
  put_the_rest_early(day, usual, edit booked, edit workload)
  booked
}

spec fn is_usual(day: Day, usual: [Turnover]) -> Bool {
  usual.size == day.functions.size and every number, turnover in usual {
    follows_another(day, number) or not turnover.take_out.is_needed()
  }
}

// The take-outs and sets of functions that follow another, and the divides that they wait for.
spec fn jobs_between_at(day: Day, usual: [Turnover], count: Int, time: Time) -> Int {
  if not 0 < count <= usual.size { return 0 }
  turnover = usual[count - 1]
  before = turnover.take_out.crews_at(time) + turnover.set.crews_at(time)
  jobs_between_at(day, usual, count - 1, time)
    + (if follows_another(day, count - 1) { before } else { 0 })
    + (if is_followed(day, count - 1) { turnover.divide.crews_at(time) } else { 0 })
}

spec fn is_followed(day: Day, number: Int) -> Bool {
  0 <= number and any later in number + 1..day.functions.size {
    day.functions[number].place.overlaps(day.functions[later].place)
  }
}

spec fn has_crews_between(day: Day, usual: [Turnover], crews: Int) -> Bool {
  every time: Time { jobs_between_at(day, usual, usual.size, time) <= crews }
}

spec fn is_same_work(usual: Turnover, turnover: Turnover) -> Bool {
  turnover.changeover == usual.changeover and turnover.breakdown == usual.breakdown
}

spec fn is_booked(usual: Turnover, turnover: Turnover, task: Task) -> Bool {
  turnover.job(task).until - turnover.job(task).from == usual.job(task).until - usual.job(task).from
}

spec fn is_tallied(booked: [Turnover], workload: Workload) -> Bool {
  every time: Time { workload.jobs_at(time) == jobs_at(booked, time) }
}

// What the first round makes true of the functions that it has reached, and the others keep true.
spec fn is_on_course(day: Day, usual: [Turnover], booked: [Turnover]) -> Bool {
  booked.size <= usual.size == day.functions.size
    and (every number, turnover in booked {
      is_same_work(usual[number], turnover)
        and waits_just_enough(day.functions[number], turnover.set.until, turnover.timing)
        and turnover.timing.over <= turnover.divide.from
        and (is_booked(usual[number], turnover, :divide) or not turnover.divide.is_needed())
        and if follows_another(day, number) {
          is_booked(usual[number], turnover, :take_out)
            and is_booked(usual[number], turnover, :set)
            and turnover.take_out.until <= turnover.set.from
        }
    })
    and every number in 0..booked.size {
      every earlier in 0..number {
        if day.functions[earlier].place.overlaps(day.functions[number].place) {
          is_booked(usual[earlier], booked[earlier], :divide)
            and booked[earlier].divide.until <= booked[number].take_out.from
        }
      }
    }
}

spec fn is_finished(usual: Turnover, turnover: Turnover) -> Bool {
  (every task: Task { is_booked(usual, turnover, task) })
    and turnover.take_out.until <= turnover.set.from
    and turnover.divide.until <= turnover.clear.from
}

fn can_be_done(work: [Turnover], crews: Positive) -> Bool {
  claim result == has_crews_for(work, crews)

  duties = turnovers.schedule(work)
  var draws = List<Draw>()
  for at, duty in duties {
    invariant every time: Time {
      demand.needed_at(draws, time) == duties[..at].sum(done => done.job.crews_at(time))
    }

    draws.push(Draw { at: duty.job.from, amount: 1 })
    draws.push(Draw { at: duty.job.until, amount: -1 })
  }

  demand.shortfalls(draws, crews).is_empty()
}

// The first round's jobs at their usual times, with the others not yet booked.
fn work_between(day: Day, usual: [Turnover]) -> List<Turnover> {
  proved require is_usual(day, usual)
  proved require every number in 0..usual.size { keeps_clear_of_guests(day, usual, number) }
  claim result.size == usual.size and is_on_course(day, usual, result)
  claim every number, turnover in result { turnover.set.until == usual[number].set.until }
  claim every time: Time {
    jobs_at(result, time) == jobs_between_at(day, usual, usual.size, time)
  }

  var between = List<Turnover>()
  for number in 0..usual.size {
    invariant between.size == number
    invariant every done in 0..number { is_only_between(day, done, usual[done], between[done]) }
    invariant every time: Time {
      jobs_at(between, time) == jobs_between_at(day, usual, number, time)
    }

    between.push(only_between(day, number, usual[number]))
  }

  between
}

// It has those of its usual jobs that are work between functions, and the others take no time.
spec fn is_only_between(day: Day, number: Int, usual: Turnover, turnover: Turnover) -> Bool {
  is_same_work(usual, turnover)
    and turnover.timing == usual.timing
    and turnover.take_out == usual.take_out
    and turnover.set.until == usual.set.until
    and (if follows_another(day, number) {
      turnover.set == usual.set
    } else {
      not turnover.set.is_needed()
    })
    and turnover.divide.from == usual.divide.from
    and (if is_followed(day, number) {
      turnover.divide == usual.divide
    } else {
      not turnover.divide.is_needed()
    })
    and not turnover.clear.is_needed()
}

fn only_between(day: Day, number: Size, usual: Turnover) -> Turnover {
  claim is_only_between(day, number, usual, result)

  place = day.functions[number].place
  follows = day.functions[..number].any(earlier => earlier.place.overlaps(place))
  is_waited_for = day.functions[number + 1..].any(later => place.overlaps(later.place))
  afterwards = Job(usual.divide.from, 0)
  Turnover {
    ..usual,
    set: if follows { usual.set } else { Job(usual.ready(), 0) },
    divide: if is_waited_for { usual.divide } else { afterwards },
    clear: afterwards,
  }
}

fn book_all(booked: [Turnover], edit workload: Workload) {
  proved require has_crews_for(booked, workload.crews)
  proved require every time: Time { workload.jobs_at(time) == 0 }
  claim is_tallied(booked, workload) and workload.crews == old workload.crews

  for number, turnover in booked {
    invariant is_tallied(booked[..number], workload) and workload.crews == old workload.crews

    for task in Task.all { workload.book(turnover.job(task)) }
  }
}

// If the crews can't do its jobs at their usual times, the first round gets each room ready as soon
// as it can be. Either way it settles when each function is over, since the later rounds never make
// a room late or move a late one.
fn book_changeovers(
  hotel: Hotel,
  day: Day,
  usual: [Turnover],
  edit workload: Workload,
) -> List<Turnover> {
  proved require is_usual(day, usual) and every time: Time { workload.jobs_at(time) == 0 }
  claim result.size == usual.size and is_on_course(day, usual, result)
  claim first_are_in_time(hotel, day, result)
  claim is_tallied(result, workload) and workload.crews == old workload.crews

  var booked = List<Turnover>()
  for number, function in day.functions {
    invariant booked.size == number and is_on_course(day, usual, booked)
    invariant is_tallied(booked, workload) and workload.crews == old workload.crews

    for earlier in 0..number {
      invariant booked.size == number and is_on_course(day, usual, booked)
      invariant is_tallied(booked, workload) and workload.crews == old workload.crews
      invariant every done in 0..earlier {
        if day.functions[done].place.overlaps(function.place) {
          is_booked(usual[done], booked[done], :divide)
        }
      }

      if not day.functions[earlier].place.overlaps(function.place) { continue }
      if booked[earlier].divide.is_needed() { continue }
      book_divide(usual[earlier], edit booked[earlier], edit workload)
    }

    due = Job(function.room_due(hotel.margin_minutes), 0)
    var take_out = due, set = due
    if when_free(day, booked) is some(free_from) {
      take_out = workload.book_earliest(due, usual[number].take_out.minutes(), free_from)
      set = workload.book_earliest(due, usual[number].set.minutes(), take_out.until)
    }

    timing = Timing(function, set.until)
    afterwards = Job(timing.over, 0)
    booked.push(Turnover {
      ..usual[number],
      take_out,
      set,
      timing,
      divide: afterwards,
      clear: afterwards,
    })
  }

  booked
}

// The second round leaves furniture in the store, and the crews free, for as long as is safe.
fn put_sets_late(
  hotel: Hotel,
  day: Day,
  usual: [Turnover],
  edit booked: List<Turnover>,
  edit workload: Workload,
) {
  proved require booked.size == usual.size and is_on_course(day, usual, booked)
  proved require is_tallied(booked, workload) and first_are_in_time(hotel, day, booked)
  claim booked.size == usual.size and is_on_course(day, usual, booked)
  claim is_tallied(booked, workload) and workload.crews == old workload.crews
  claim every number, turnover in booked { is_booked(usual[number], turnover, :set) }
  claim first_are_in_time(hotel, day, booked)
  claim every number, turnover in booked {
    turnover.set.until == (old booked)[number].set.until
      or is_in_time(day.functions[number], hotel.margin_minutes, turnover.set.until)
  }

  for number in reverse 0..booked.size {
    due = day.functions[number].room_due(hotel.margin_minutes)
    set = booked[number].set
    if set.until > due { continue }
    booked[number].set = workload.book_latest(set, usual[number].set.minutes(), due)
  }
}

// The third round fills the gaps that the sets have left.
fn put_the_rest_early(
  day: Day,
  usual: [Turnover],
  edit booked: List<Turnover>,
  edit workload: Workload,
) {
  proved require is_usual(day, usual)
  proved require booked.size == usual.size and is_on_course(day, usual, booked)
  proved require is_tallied(booked, workload)
  proved require every number, turnover in booked { is_booked(usual[number], turnover, :set) }
  claim booked.size == usual.size and is_on_course(day, usual, booked)
  claim is_tallied(booked, workload) and workload.crews == old workload.crews
  claim every number, turnover in booked { is_finished(usual[number], turnover) }
  claim every number, turnover in booked { turnover.set == (old booked)[number].set }

  for number in 0..booked.size {
    // A job that's booked already can only move earlier, so whatever waits for it still does.
    invariant booked.size == usual.size and is_on_course(day, usual, booked)

    free_from = when_free(day, booked[..number])
    edit turnover = booked[number]

    // There's nothing to take out before a function that's the first in all of its sections.
    turnover.take_out = workload.book_earliest(
      turnover.take_out,
      usual[number].take_out.minutes(),
      free_from else turnover.set.from,
    )
    book_divide(usual[number], edit turnover, edit workload)
    turnover.clear =
      workload.book_earliest(turnover.clear, usual[number].clear.minutes(), turnover.divide.until)
  }
}

fn book_divide(usual: Turnover, edit turnover: Turnover, edit workload: Workload) {
  turnover.divide =
    workload.book_earliest(turnover.divide, usual.divide.minutes(), turnover.timing.over)
}
