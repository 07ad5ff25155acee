// The terms that the claims in rebooking.stet use. None of this is built into the program.

part of rebooking

// There's a turnover for each function, and no take-out before one that's first in all its
// sections.
spec fn first_take_nothing_out(day: Day, usual: [Turnover]) -> Bool {
  usual.size == day.functions.size and every number, turnover in usual {
    follows_another(day, number) or not turnover.take_out.is_needed()
  }
}

// The take-outs and sets of functions that follow another, and the divides that they wait for.
spec fn jobs_between_at(day: Day, usual: [Turnover], count: Int, time: Time) -> Int {
  if not 0 < count <= usual.size { return 0 }
  turnover = usual[count - 1]
  before = turnover.take_out.crews_at(time) + turnover.set.crews_at(time)
  jobs_between_at(day, usual, count - 1, time)
    + (if follows_another(day, count - 1) { before } else { 0 })
    + (if is_followed(day, count - 1) { turnover.divide.crews_at(time) } else { 0 })
}

spec fn is_followed(day: Day, number: Int) -> Bool {
  0 <= number and any later in number + 1..day.functions.size {
    day.functions[number].place.overlaps(day.functions[later].place)
  }
}

spec fn has_crews_between(day: Day, usual: [Turnover], crews: Int) -> Bool {
  every time: Time { jobs_between_at(day, usual, usual.size, time) <= crews }
}

spec fn is_same_work(usual: Turnover, turnover: Turnover) -> Bool {
  turnover.changeover == usual.changeover and turnover.breakdown == usual.breakdown
}

// A job has its usual length once it's booked, or all along if it has nothing to do.
spec fn has_usual_length(usual: Turnover, turnover: Turnover, task: Task) -> Bool {
  turnover.job(task).until - turnover.job(task).from == usual.job(task).until - usual.job(task).from
}

spec fn is_tallied(booked: [Turnover], workload: Workload) -> Bool {
  every time: Time { workload.jobs_at(time) == jobs_at(booked, time) }
}

// What round 1 makes true of the functions that it has reached, and the others keep true. A divide
// is either booked whole, or not yet booked and so takes no time.
spec fn is_on_course(day: Day, usual: [Turnover], booked: [Turnover]) -> Bool {
  booked.size <= usual.size == day.functions.size
    and (every number, turnover in booked {
      is_same_work(usual[number], turnover)
        and waits_just_enough(day.functions[number], turnover.set.until, turnover.timing)
        and turnover.timing.over <= turnover.divide.from
        and (has_usual_length(usual[number], turnover, :divide) or not turnover.divide.is_needed())
        and if follows_another(day, number) {
          has_usual_length(usual[number], turnover, :take_out)
            and has_usual_length(usual[number], turnover, :set)
            and turnover.take_out.until <= turnover.set.from
        }
    })
    and every number in 0..booked.size {
      every earlier in 0..number {
        if day.functions[earlier].place.overlaps(day.functions[number].place) {
          has_usual_length(usual[earlier], booked[earlier], :divide)
            and booked[earlier].divide.until <= booked[number].take_out.from
        }
      }
    }
}

spec fn is_finished(usual: Turnover, turnover: Turnover) -> Bool {
  (every task: Task { has_usual_length(usual, turnover, task) })
    and turnover.take_out.until <= turnover.set.from
    and turnover.divide.until <= turnover.clear.from
}

// It has those of its usual jobs that are work between functions, and the others take no time.
spec fn has_only_round_1_jobs(day: Day, number: Int, usual: Turnover, turnover: Turnover) -> Bool {
  is_same_work(usual, turnover)
    and turnover.timing == usual.timing
    and turnover.take_out == usual.take_out
    and turnover.set.until == usual.set.until
    and (if follows_another(day, number) {
      turnover.set == usual.set
    } else {
      not turnover.set.is_needed()
    })
    and turnover.divide.from == usual.divide.from
    and (if is_followed(day, number) {
      turnover.divide == usual.divide
    } else {
      not turnover.divide.is_needed()
    })
    and not turnover.clear.is_needed()
}
