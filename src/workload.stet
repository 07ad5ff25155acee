// How many jobs are booked at each minute, and where there's still a crew for another.

import ./input { Positive }
import ./times { Time }
import ./turnovers { Job }

// Minutes that all have the same number of jobs. A job can last for years, so they aren't counted
// one by one.
data Stretch { from: Time, until: Time, jobs: Int }

// The stretches are in order, and cover all of time between them.
pub type Workload { crews: Positive, stretches: List<Stretch> }

pub fn Workload.new(crews: Positive) -> Workload {
  always = Stretch { from: Int.min_value(), until: Int.max_value(), jobs: 0 }
  Workload { crews, stretches: [always] }
}

// Books a job of these minutes at the earliest time that fits, from `from` on. It's in place of
// `booked`, which takes no time if the job hasn't been booked yet.
pub fn Workload.book_earliest(edit self, booked: Job, minutes: Size, from: Time) -> Job {
  add(edit @stretches, booked, -1)
  job = Job(@earliest_start(minutes, from), minutes)
  add(edit @stretches, job, 1)
  job
}

// The same, at the latest time that fits and ends by `until`.
pub fn Workload.book_latest(edit self, booked: Job, minutes: Size, until: Time) -> Job {
  add(edit @stretches, booked, -1)
  job = Job(@latest_end(minutes, until) - minutes, minutes)
  add(edit @stretches, job, 1)
  job
}

fn Workload.earliest_start(self, minutes: Size, from: Time) -> Time {
  if minutes == 0 { return from }

  var start = from
  for stretch in @stretches[position_of(@stretches, from)..] {
    if start + minutes <= stretch.from { break }
    if stretch.jobs >= @crews { start = stretch.until }
  }

  start
}

fn Workload.latest_end(self, minutes: Size, until: Time) -> Time {
  if minutes == 0 { return until }

  var end = until
  for stretch in reverse @stretches[..position_of(@stretches, until - 1) + 1] {
    if stretch.until <= end - minutes { break }
    if stretch.jobs >= @crews { end = stretch.from }
  }

  end
}

fn position_of(stretches: [Stretch], time: Time) -> Size {
  stretches.partition_point(stretch => stretch.until <= time)
}

fn add(edit stretches: List<Stretch>, job: Job, change: Int) {
  if not job.is_needed() { return }

  first = split_at(edit stretches, job.from)
  end = split_at(edit stretches, job.until)
  for at in first..end { stretches[at].jobs += change }
}

// Makes sure that a stretch begins at this time, and returns its position.
fn split_at(edit stretches: List<Stretch>, time: Time) -> Size {
  at = position_of(stretches, time)
  stretch = stretches[at]
  if stretch.from == time { return at }

  stretches[at].until = time
  stretches.insert(at + 1, Stretch { ..stretch, from: time })
  at + 1
}
