// How many jobs are booked at each minute, and where there's still a crew for another.

import ./input { Positive }
import ./times { Time }
import ./turnovers { Job }

// Minutes that all have the same number of jobs. A job can last for years, so they aren't counted
// one by one.
data Stretch { from: Time, until: Time, jobs: Int }

pub type Workload { pub readonly crews: Positive, stretches: List<Stretch> }
  claim cover_all_time(@stretches)
  claim every time: Time { level(@stretches, time) <= @crews }

spec fn cover_all_time(stretches: [Stretch]) -> Bool {
  stretches.size > 0
    and stretches[0].from == Int.min_value()
    and stretches[stretches.size - 1].until == Int.max_value()
    and (every stretch in stretches { stretch.from < stretch.until })
    and (every at in 1..stretches.size { stretches[at - 1].until == stretches[at].from })
    and every later in 0..stretches.size {
      every earlier in 0..later { stretches[earlier].until <= stretches[later].from }
    }
}

spec fn level(stretches: [Stretch], time: Time) -> Int {
  stretches.sum(stretch => if stretch.from <= time < stretch.until { stretch.jobs } else { 0 })
}

pub spec fn Workload.jobs_at(self, time: Time) -> Int { level(@stretches, time) }

spec fn has_room(stretches: [Stretch], crews: Int, from: Int, until: Int) -> Bool {
  every time: Time {
    if from <= time < until { level(stretches, time) < crews }
  }
}

pub fn Workload.new(crews: Positive) -> Workload {
  claim result.crews == crews and every time: Time { result.jobs_at(time) == 0 }

  always = Stretch { from: Int.min_value(), until: Int.max_value(), jobs: 0 }
  Workload { crews, stretches: [always] }
}

// Books a job at the time that it has.
pub fn Workload.book(edit self, job: Job) {
  proved require every time: Time { @jobs_at(time) + job.crews_at(time) <= @crews }
  claim @crews == old @crews and every time: Time {
    @jobs_at(time) == (old self).jobs_at(time) + job.crews_at(time)
  }

  add(edit @stretches, job, 1)
}

// Books a job of these minutes at the earliest time that fits, from `from` on. It's in place of
// `booked`, which takes no time if the job hasn't been booked yet.
pub fn Workload.book_earliest(edit self, booked: Job, minutes: Size, from: Time) -> Job {
  claim result.until - result.from == minutes and from <= result.from
  claim if minutes == 0 { result.from == from }
  claim replaces(old self, self, booked, result)

  // A job still fits where it is, so it's never put off.
  claim if booked.until - booked.from == minutes and from <= booked.from {
    result.from <= booked.from
  }

  add(edit @stretches, booked, -1)
  prove has_room(@stretches, @crews, booked.from, booked.until)
  job = Job(@earliest_start(minutes, from), minutes)
  add(edit @stretches, job, 1)
  job
}

// The same, at the latest time that fits and ends by `until`.
pub fn Workload.book_latest(edit self, booked: Job, minutes: Size, until: Time) -> Job {
  claim result.until - result.from == minutes and result.until <= until
  claim replaces(old self, self, booked, result)
  claim if booked.until - booked.from == minutes and booked.until <= until {
    booked.until <= result.until
  }

  add(edit @stretches, booked, -1)
  prove has_room(@stretches, @crews, booked.from, booked.until)
  job = Job(@latest_end(minutes, until) - minutes, minutes)
  add(edit @stretches, job, 1)
  job
}

pub spec fn replaces(before: Workload, after: Workload, booked: Job, job: Job) -> Bool {
  after.crews == before.crews and every time: Time {
    after.jobs_at(time) == before.jobs_at(time) - booked.crews_at(time) + job.crews_at(time)
  }
}

fn Workload.earliest_start(self, minutes: Size, from: Time) -> Time {
  claim from <= result and has_room(@stretches, @crews, result, result + minutes)
  claim every other in from..result { not has_room(@stretches, @crews, other, other + minutes) }

  if minutes == 0 { return from }

  var start = from
  for at in position_of(@stretches, from)..@stretches.size {
    invariant has_room(
      @stretches,
      @crews,
      start,
      if at < @stretches.size { @stretches[at].from } else { Int.max_value() },
    )

    // Each start that has been passed over ran into a stretch with no crew free.
    invariant every other in from..start {
      not has_room(@stretches, @crews, other, other + minutes)
    }

    stretch = @stretches[at]
    if start + minutes <= stretch.from { break }
    prove every other in start..stretch.until {
      level(@stretches, max(other, stretch.from)) == stretch.jobs
    }

    if stretch.jobs >= @crews { start = stretch.until }
  }

  start
}

fn Workload.latest_end(self, minutes: Size, until: Time) -> Time {
  claim result <= until and has_room(@stretches, @crews, result - minutes, result)
  claim every other: Time {
    if result < other <= until { not has_room(@stretches, @crews, other - minutes, other) }
  }

  if minutes == 0 { return until }

  var end = until
  for at in reverse 0..position_of(@stretches, until - 1) + 1 {
    invariant has_room(
      @stretches,
      @crews,
      if at > 0 { @stretches[at - 1].until } else { Int.min_value() },
      end,
    )

    stretch = @stretches[at]
    if stretch.until <= end - minutes { break }
    prove every other: Time {
      if stretch.from < other <= end {
        level(@stretches, min(other, stretch.until) - 1) == stretch.jobs
      }
    }

    if stretch.jobs >= @crews { end = stretch.from }
  }

  end
}

fn position_of(stretches: [Stretch], time: Time) -> Size {
  proved require cover_all_time(stretches)
  claim if time < Int.max_value() {
    result < stretches.size and stretches[result].from <= time < stretches[result].until
  }

  claim if time == Int.max_value() { result == stretches.size }

  stretches.partition_point(stretch => stretch.until <= time)
}

fn add(edit stretches: List<Stretch>, job: Job, change: Int) {
  proved require cover_all_time(stretches)
  claim cover_all_time(stretches)
  claim every time: Time {
    level(stretches, time)
      == level(old stretches, time) + if job.from <= time < job.until { change } else { 0 }
  }

  if not job.is_needed() { return }

  first = split_at(edit stretches, job.from)
  end = split_at(edit stretches, job.until)
  spec split = stretches
  for at in first..end {
    invariant stretches.size == split.size and every each_at in 0..split.size {
      stretches[each_at].from == split[each_at].from
        and stretches[each_at].until == split[each_at].until
    }

    invariant every time: Time {
      level(stretches, time)
        == level(split, time) + if job.from <= time < split[at].from { change } else { 0 }
    }

    stretches[at].jobs += change
  }
}

// Makes sure that a stretch begins at this time, and returns its position.
fn split_at(edit stretches: List<Stretch>, time: Time) -> Size {
  proved require cover_all_time(stretches)
  claim cover_all_time(stretches) and result < stretches.size and stretches[result].from == time
  claim every other: Time { level(stretches, other) == level(old stretches, other) }
  claim every earlier, stretch in old stretches {
    if stretch.from < time { earlier < result and stretches[earlier].from == stretch.from }
  }

  at = position_of(stretches, time)
  stretch = stretches[at]
  if stretch.from == time { return at }

  stretches[at].until = time
  stretches.insert(at + 1, Stretch { ..stretch, from: time })
  at + 1
}
