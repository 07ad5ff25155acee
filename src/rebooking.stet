// Moves the setup jobs so that there are never more of them at once than there are crews, by the
// three rounds in NOTES.md. Until a job is booked it takes no time, and stands at the time when it
// would be due.

part rebooking_specs

import ./changeovers { follows_another }
import ./day { Day }
import ./demand { Draw }
import ./hotel { Hotel }
import ./input { Positive }
import ./times { Time }
import ./timings { Timing, waits_just_enough }
import ./turnovers {
  Job, Task, Turnover, does_the_work, first_are_in_time, has_crews_for, is_in_time, jobs_at,
  keeps_clear_of_guests, none_is_early, when_free,
}
import ./workload { Workload }

// `usual` is the plan in which each job has a crew of its own.
pub fn plan(hotel: Hotel, day: Day, usual: [Turnover], crews: Positive) -> List<Turnover> {
  proved require first_take_nothing_out(day, usual)
  proved require every number in 0..usual.size { keeps_clear_of_guests(day, usual, number) }
  proved require every number, turnover in usual { does_the_work(day, number, turnover) }
  proved require first_are_in_time(hotel, day, usual) and none_is_early(hotel, day, usual)
  claim result.size == day.functions.size and first_are_in_time(hotel, day, result)
  claim every number in 0..result.size { keeps_clear_of_guests(day, result, number) }
  claim every number, turnover in result { does_the_work(day, number, turnover) }

  // The same jobs are done, whole, and never more of them at once than there are crews.
  claim every number, turnover in result {
    is_same_work(usual[number], turnover)
      and every task: Task { has_usual_length(usual[number], turnover, task) }
  }

  claim has_crews_for(result, crews)
  claim if has_crews_for(usual, crews) { result == usual }

  // If the crews can do the work between functions at its usual times, no room is ready later.
  claim if has_crews_between(day, usual, crews) {
    every number, turnover in result { turnover.set.until <= usual[number].set.until }
  }

  if can_be_done(usual, crews) { return copy usual }

  var workload = Workload(crews)
  var booked = round_1_work_between(hotel, day, usual, edit workload)
  round_2_sets_late(hotel, day, usual, edit booked, edit workload)
  round_3_the_rest_early(day, usual, edit booked, edit workload)
  booked
}

// Round 1 books the work between functions. It settles when each function is over, since the later
// rounds never make a room late or move a late one.
fn round_1_work_between(
  hotel: Hotel,
  day: Day,
  usual: [Turnover],
  edit workload: Workload,
) -> List<Turnover> {
  proved require first_take_nothing_out(day, usual)
    and every time: Time { workload.jobs_at(time) == 0 }
  proved require every number in 0..usual.size { keeps_clear_of_guests(day, usual, number) }
  proved require first_are_in_time(hotel, day, usual)
  claim result.size == usual.size and is_on_course(day, usual, result)
  claim first_are_in_time(hotel, day, result)
  claim is_tallied(result, workload) and workload.crews == old workload.crews
  claim if has_crews_between(day, usual, workload.crews) {
    every number, turnover in result { turnover.set.until == usual[number].set.until }
  }

  jobs = round_1_jobs(day, usual)
  if not can_be_done(jobs, workload.crews) {
    return round_1_at_earliest_times(hotel, day, usual, edit workload)
  }

  round_1_at_usual_times(jobs, edit workload)
  jobs
}

// Round 1's jobs at their usual times, with the others not yet booked.
fn round_1_jobs(day: Day, usual: [Turnover]) -> List<Turnover> {
  proved require first_take_nothing_out(day, usual)
  proved require every number in 0..usual.size { keeps_clear_of_guests(day, usual, number) }
  claim result.size == usual.size and is_on_course(day, usual, result)
  claim every number, turnover in result { turnover.set.until == usual[number].set.until }
  claim every time: Time {
    jobs_at(result, time) == jobs_between_at(day, usual, usual.size, time)
  }

  var between = List<Turnover>()
  for number in 0..usual.size {
    invariant between.size == number
    invariant every done in 0..number {
      has_only_round_1_jobs(day, done, usual[done], between[done])
    }

    invariant every time: Time {
      jobs_at(between, time) == jobs_between_at(day, usual, number, time)
    }

    between.push(round_1_jobs_of(day, number, usual[number]))
  }

  between
}

fn round_1_jobs_of(day: Day, number: Size, usual: Turnover) -> Turnover {
  claim has_only_round_1_jobs(day, number, usual, result)

  place = day.functions[number].place
  follows = day.functions[..number].any(earlier => earlier.place.overlaps(place))
  is_waited_for = day.functions[number + 1..].any(later => place.overlaps(later.place))
  afterwards = Job(usual.divide.from, 0)
  Turnover {
    ..usual,
    set: if follows { usual.set } else { Job(usual.ready(), 0) },
    divide: if is_waited_for { usual.divide } else { afterwards },
    clear: afterwards,
  }
}

fn round_1_at_usual_times(booked: [Turnover], edit workload: Workload) {
  proved require has_crews_for(booked, workload.crews)
  proved require every time: Time { workload.jobs_at(time) == 0 }
  claim is_tallied(booked, workload) and workload.crews == old workload.crews

  for number, turnover in booked {
    invariant is_tallied(booked[..number], workload) and workload.crews == old workload.crews

    for task in Task.all { workload.book(turnover.job(task)) }
  }
}

// Gets each room ready as soon as it can be, from the first function to the last.
fn round_1_at_earliest_times(
  hotel: Hotel,
  day: Day,
  usual: [Turnover],
  edit workload: Workload,
) -> List<Turnover> {
  proved require first_take_nothing_out(day, usual)
    and every time: Time { workload.jobs_at(time) == 0 }
  claim result.size == usual.size and is_on_course(day, usual, result)
  claim first_are_in_time(hotel, day, result)
  claim is_tallied(result, workload) and workload.crews == old workload.crews

  var booked = List<Turnover>()
  for number, function in day.functions {
    invariant booked.size == number and is_on_course(day, usual, booked)
    invariant is_tallied(booked, workload) and workload.crews == old workload.crews

    for earlier in 0..number {
      invariant booked.size == number and is_on_course(day, usual, booked)
      invariant is_tallied(booked, workload) and workload.crews == old workload.crews
      invariant every done in 0..earlier {
        if day.functions[done].place.overlaps(function.place) {
          has_usual_length(usual[done], booked[done], :divide)
        }
      }

      if not day.functions[earlier].place.overlaps(function.place) { continue }
      if is_already_booked(booked[earlier].divide) { continue }
      book_divide(usual[earlier], edit booked[earlier], edit workload)
    }

    due = Job(function.room_due(hotel.margin_minutes), 0)
    var take_out = due, set = due
    if when_free(day, booked) is some(free_from) {
      take_out = workload.book_earliest(due, usual[number].take_out.minutes(), free_from)
      set = workload.book_earliest(due, usual[number].set.minutes(), take_out.until)
    }

    timing = Timing(function, set.until)
    afterwards = Job(timing.over, 0)
    booked.push(Turnover {
      ..usual[number],
      take_out,
      set,
      timing,
      divide: afterwards,
      clear: afterwards,
    })
  }

  booked
}

// Round 2 leaves furniture in the store, and the crews free, for as long as is safe.
fn round_2_sets_late(
  hotel: Hotel,
  day: Day,
  usual: [Turnover],
  edit booked: List<Turnover>,
  edit workload: Workload,
) {
  proved require booked.size == usual.size and is_on_course(day, usual, booked)
  proved require is_tallied(booked, workload) and first_are_in_time(hotel, day, booked)
  claim booked.size == usual.size and is_on_course(day, usual, booked)
  claim is_tallied(booked, workload) and workload.crews == old workload.crews
  claim every number, turnover in booked { has_usual_length(usual[number], turnover, :set) }
  claim first_are_in_time(hotel, day, booked)
  claim every number, turnover in booked {
    turnover.set.until == (old booked)[number].set.until
      or is_in_time(day.functions[number], hotel.margin_minutes, turnover.set.until)
  }

  for number in reverse 0..booked.size {
    due = day.functions[number].room_due(hotel.margin_minutes)
    set = booked[number].set
    if set.until > due { continue }
    booked[number].set = workload.book_latest(set, usual[number].set.minutes(), due)
  }
}

// Round 3 fills the gaps that the sets have left.
fn round_3_the_rest_early(
  day: Day,
  usual: [Turnover],
  edit booked: List<Turnover>,
  edit workload: Workload,
) {
  proved require first_take_nothing_out(day, usual)
  proved require booked.size == usual.size and is_on_course(day, usual, booked)
  proved require is_tallied(booked, workload)
  proved require every number, turnover in booked {
    has_usual_length(usual[number], turnover, :set)
  }

  claim booked.size == usual.size and is_on_course(day, usual, booked)
  claim is_tallied(booked, workload) and workload.crews == old workload.crews
  claim every number, turnover in booked { is_finished(usual[number], turnover) }
  claim every number, turnover in booked { turnover.set == (old booked)[number].set }

  for number in 0..booked.size {
    // A job that's booked already can only move earlier, so whatever waits for it still does.
    invariant booked.size == usual.size and is_on_course(day, usual, booked)

    free_from = when_free(day, booked[..number])
    edit turnover = booked[number]

    // There's nothing to take out before a function that's the first in all of its sections.
    turnover.take_out = workload.book_earliest(
      turnover.take_out,
      usual[number].take_out.minutes(),
      free_from else turnover.set.from,
    )
    book_divide(usual[number], edit turnover, edit workload)
    turnover.clear =
      workload.book_earliest(turnover.clear, usual[number].clear.minutes(), turnover.divide.until)
  }
}

fn can_be_done(work: [Turnover], crews: Positive) -> Bool {
  claim result == has_crews_for(work, crews)

  duties = turnovers.schedule(work)
  var draws = List<Draw>()
  for at, duty in duties {
    invariant every time: Time {
      demand.needed_at(draws, time) == duties[..at].sum(done => done.job.crews_at(time))
    }

    draws.push(Draw { at: duty.job.from, amount: 1 })
    draws.push(Draw { at: duty.job.until, amount: -1 })
  }

  demand.shortfalls(draws, crews).is_empty()
}

// A job with nothing to do never looks booked, but booking it again changes nothing.
fn is_already_booked(job: Job) -> Bool { job.is_needed() }

fn book_divide(usual: Turnover, edit turnover: Turnover, edit workload: Workload) {
  turnover.divide =
    workload.book_earliest(turnover.divide, usual.divide.minutes(), turnover.timing.over)
}
