// Moves the setup jobs so that there are never more of them at once than there are crews. Until a
// job is booked it takes no time, and stands at the time when it would be due.

import ./day { Day }
import ./demand { Draw }
import ./hotel { Hotel }
import ./input { Positive }
import ./timings { Timing }
import ./turnovers { Job, Turnover, when_free }
import ./workload { Workload }

// `usual` is the plan in which each job has a crew of its own.
pub fn plan(hotel: Hotel, day: Day, usual: [Turnover], crews: Positive) -> List<Turnover> {
  if can_be_done(usual, crews) { return copy usual }

  var workload = Workload(crews)
  var booked = book_changeovers(hotel, day, usual, edit workload)
  put_sets_late(hotel, day, usual, edit booked, edit workload)
  put_the_rest_early(day, usual, edit booked, edit workload)
  booked
}

fn can_be_done(usual: [Turnover], crews: Positive) -> Bool {
  var draws = List<Draw>()
  for turnover in usual {
    for job in turnover.jobs() {
      draws.push(Draw { at: job.from, amount: 1 })
      draws.push(Draw { at: job.until, amount: -1 })
    }
  }

  demand.shortfalls(draws, crews).is_empty()
}

// The first round gets each room ready as soon as it can be. That settles when each function is
// over, since the later rounds never make a room late or move a late one.
fn book_changeovers(
  hotel: Hotel,
  day: Day,
  usual: [Turnover],
  edit workload: Workload,
) -> List<Turnover> {
  var booked = List<Turnover>()
  for number, function in day.functions {
    for earlier in 0..number {
      if not day.functions[earlier].place.overlaps(function.place) { continue }
      if booked[earlier].closing_walls.is_needed() { continue }
      book_divide(usual[earlier], edit booked[earlier], edit workload)
    }

    due = Job(function.start - hotel.margin_minutes, 0)
    var taking_out = due, setting = due
    if when_free(day, booked) is some(free_from) {
      taking_out = workload.book_earliest(due, usual[number].taking_out.minutes(), free_from)
      setting = workload.book_earliest(due, usual[number].setting.minutes(), taking_out.until)
    }

    timing = Timing(function, setting.until)
    afterwards = Job(timing.over, 0)
    booked.push(Turnover {
      ..usual[number],
      taking_out,
      setting,
      timing,
      closing_walls: afterwards,
      clearing: afterwards,
    })
  }

  booked
}

// The second round leaves furniture in the store, and the crews free, for as long as is safe.
fn put_sets_late(
  hotel: Hotel,
  day: Day,
  usual: [Turnover],
  edit booked: List<Turnover>,
  edit workload: Workload,
) {
  for number in reverse 0..booked.size {
    margin = day.functions[number].start - hotel.margin_minutes
    setting = booked[number].setting
    if setting.until > margin { continue }
    booked[number].setting = workload.book_latest(setting, usual[number].setting.minutes(), margin)
  }
}

// The third round fills the gaps that the sets have left.
fn put_the_rest_early(
  day: Day,
  usual: [Turnover],
  edit booked: List<Turnover>,
  edit workload: Workload,
) {
  for number in 0..booked.size {
    free_from = when_free(day, booked[..number])
    edit turnover = booked[number]

    // There's nothing to take out before a function that's the first in all of its sections.
    turnover.taking_out = workload.book_earliest(
      turnover.taking_out,
      usual[number].taking_out.minutes(),
      free_from else turnover.setting.from,
    )
    book_divide(usual[number], edit turnover, edit workload)
    turnover.clearing = workload.book_earliest(
      turnover.clearing,
      usual[number].clearing.minutes(),
      turnover.closing_walls.until,
    )
  }
}

fn book_divide(usual: Turnover, edit turnover: Turnover, edit workload: Workload) {
  turnover.closing_walls = workload.book_earliest(
    turnover.closing_walls,
    usual.closing_walls.minutes(),
    turnover.timing.over,
  )
}
