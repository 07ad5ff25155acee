// The setup crew's four jobs for each function, their schedule, and the rules that any plan keeps.
// A plan is a turnover for each of the day's functions. usual_times.stet makes one, and
// rebooking.stet moves its jobs to suit the crews.

import ./changeovers { Breakdown, Changeover, follows_another }
import ./day { Day, Function }
import ./furniture { Piece }
import ./hotel { Hotel }
import ./times { Time }
import ./timings { Timing, waits_just_enough }

// A stretch of work for one crew. It takes no time if there's nothing to do.
pub data Job { from: Time, until: Time } where from <= until

pub fn Job.new(from: Time, minutes: Int) -> Job { Job { from, until: from + minutes } }

pub fn Job.is_needed(self) -> Bool { @from < @until }

pub fn Job.minutes(self) -> Int { @until - @from }

// How many crews the job takes at this minute.
pub spec fn Job.crews_at(self, time: Time) -> Int {
  if @from <= time < @until { 1 } else { 0 }
}

pub type Task = take_out | set | divide | clear

// All of the crew's work for one function, and the function itself, in the order that they happen.
pub data Turnover {
  changeover: Changeover,
  take_out: Job,
  set: Job,
  timing: Timing,
  breakdown: Breakdown,
  divide: Job,
  clear: Job,
}

pub fn Turnover.jobs(self) -> List<Job> {
  [@take_out, @set, @divide, @clear].filter(work => work.is_needed())
}

pub fn Turnover.job(self, task: Task) -> Job {
  match task {
    :take_out => @take_out
    :set => @set
    :divide => @divide
    :clear => @clear
  }
}

pub fn Turnover.ready(self) -> Time { @set.until }

// A line of the setup schedule, for the function at this position in the day.
pub data Duty { number: Size, task: Task, job: Job }

pub spec fn is_in_time_order(duties: [Duty]) -> Bool {
  (every duty in duties { duty.job.is_needed() }) and every later in 0..duties.size {
    every earlier in 0..later { duties[earlier].job.from <= duties[later].job.from }
  }
}

pub spec fn jobs_at(turnovers: [Turnover], time: Time) -> Int {
  turnovers.sum(turnover => {
    turnover.take_out.crews_at(time)
      + turnover.set.crews_at(time)
      + turnover.divide.crews_at(time)
      + turnover.clear.crews_at(time)
  })
}

pub spec fn has_crews_for(turnovers: [Turnover], crews: Int) -> Bool {
  every time: Time { jobs_at(turnovers, time) <= crews }
}

// Lists the jobs that have something to do by time, then by function, and then by task.
pub fn schedule(turnovers: [Turnover]) -> List<Duty> {
  claim is_in_time_order(result)
  claim every duty in result {
    duty.number < turnovers.size and duty.job == turnovers[duty.number].job(duty.task)
  }

  // Each job that has something to do is listed once.
  claim every number, turnover in turnovers {
    every task: Task {
      result.count(duty => duty.number == number and duty.task == task)
        == if turnover.job(task).is_needed() { 1 } else { 0 }
    }
  }

  claim every time: Time {
    result.sum(duty => duty.job.crews_at(time)) == jobs_at(turnovers, time)
  }

  var duties = List<Duty>()
  for number, turnover in turnovers {
    invariant every duty in duties { duty.number < number }
    invariant every done in 0..number {
      every task: Task {
        duties.count(duty => duty.number == done and duty.task == task)
          == if turnovers[done].job(task).is_needed() { 1 } else { 0 }
      }
    }

    invariant every time: Time {
      duties.sum(duty => duty.job.crews_at(time)) == jobs_at(turnovers[..number], time)
    }

    for task in Task.all {
      work = turnover.job(task)
      if work.is_needed() { duties.push(Duty { number, task, job: work }) }
    }
  }

  duties.sorted_by(duty => duty.job.from)
}

// A room that's ready at this time keeps the margin, and its `ready_by` if it has one.
pub spec fn is_in_time(function: Function, margin: Int, ready: Int) -> Bool {
  ready + margin <= function.start and if function.ready_by is some(wanted) { ready <= wanted }
}

pub spec fn none_is_early(hotel: Hotel, day: Day, turnovers: [Turnover]) -> Bool {
  turnovers.size <= day.functions.size and every number, turnover in turnovers {
    not is_in_time(day.functions[number], hotel.margin_minutes, turnover.set.until + 1)
  }
}

// A function that's the first in all of its sections is always ready in time.
pub spec fn first_are_in_time(hotel: Hotel, day: Day, turnovers: [Turnover]) -> Bool {
  turnovers.size <= day.functions.size and every number, turnover in turnovers {
    follows_another(day, number)
      or is_in_time(day.functions[number], hotel.margin_minutes, turnover.set.until)
  }
}

// Work before a function waits until every earlier one that shares a section with it is over and
// divided, and work after a function waits until it's over itself.
pub spec fn keeps_clear_of_guests(day: Day, turnovers: [Turnover], number: Int) -> Bool {
  0 <= number < min(day.functions.size, turnovers.size)
    and is_in_order(turnovers[number], day.functions[number])
    and every earlier in 0..number {
      if day.functions[earlier].place.overlaps(day.functions[number].place) {
        turnovers[earlier].timing.over <= turnovers[number].take_out.from
          and turnovers[earlier].divide.until <= turnovers[number].take_out.from
      }
    }
}

// A job that takes no time is left off the sheets, so one with anything to move has to take some.
pub spec fn does_the_work(day: Day, number: Int, turnover: Turnover) -> Bool {
  changeover = turnover.changeover
  breakdown = turnover.breakdown
  changeovers.leads_to_setup(day, number, changeover)
    and changeovers.clears_what_is_finished(day, number, breakdown)
    and (changeover.walls_to_open.is_empty() or turnover.set.is_needed())
    and (breakdown.walls_to_close.is_empty() or turnover.divide.is_needed())
    and every piece: Piece {
      (changeover.outgoing.count(piece) == 0 or turnover.take_out.is_needed())
        and (changeover.incoming.count(piece) == 0 or turnover.set.is_needed())
        and (breakdown.cleared.count(piece) == 0 or turnover.clear.is_needed())
    }
}

pub spec fn is_in_order(turnover: Turnover, function: Function) -> Bool {
  turnover.take_out.until <= turnover.set.from
    and waits_just_enough(function, turnover.set.until, turnover.timing)
    and turnover.timing.over <= turnover.divide.from
    and turnover.divide.until <= turnover.clear.from
}

// The time is when an earlier function gives up a section that this one needs.
pub spec fn follows_straight_on(day: Day, turnovers: [Turnover], number: Int, time: Time) -> Bool {
  0 <= number <= turnovers.size and number < day.functions.size and any earlier in 0..number {
    day.functions[earlier].place.overlaps(day.functions[number].place)
      and turnovers[earlier].divide.until == time
  }
}

// When the crew can start on the next function after those that are planned.
pub fn when_free(day: Day, planned: [Turnover]) -> Time? {
  require planned.size < day.functions.size
  claim every earlier, turnover in planned {
    if day.functions[earlier].place.overlaps(day.functions[planned.size].place) {
      result is some(time) and turnover.divide.until <= time
    }
  }

  claim if result is some(time) { follows_straight_on(day, planned, planned.size, time) }

  place = day.functions[planned.size].place
  var free_from: Time? = none
  for earlier, turnover in planned {
    if not day.functions[earlier].place.overlaps(place) { continue }
    released = turnover.divide.until
    free_from = max(free_from else released, released)
  }

  free_from
}
