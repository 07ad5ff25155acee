import ./bookings { Scene }
import ./orders { Order }
import ./readback/delays { when_due, when_over }
import ./samples { at, day_of, order, small_hotel }
import ./times { Time }
import ./turnovers { Task, schedule }

// The crew is two people, and the margin is 30 minutes.
fn jobs_for(orders: [Order], crews: Positive) -> List<Text> {
  day = day_of(orders)
  schedule(plan(small_hotel(), day, turnovers.plan(small_hotel(), day), crews)).map(duty => {
    "{times.show_span(duty.job.from, duty.job.until)} {duty.task.name} {day.functions[duty.number].name}"
  })
}

test "sets make way by going earlier, even into the day before, and clears by going later" {
  orders = [order("Left", "Grand A", "00:50", "02:00"), order("Right", "Grand C", "00:50", "02:00")]
  expect jobs_for(orders, 1) == [
    "23:54-1 to 00:07 set Left",
    "00:07 to 00:20 set Right",
    "02:00 to 02:13 clear Left",
    "02:13 to 02:26 clear Right",
  ]
}

test "a divide that no function waits for goes after the sets, and its clear waits for it" {
  orders = [
    order("Joined", "Grand A+B", "09:00", "10:00"),
    order("Tea", "Garden", "10:45", "12:00"),
  ]
  expect jobs_for(orders, 1) == [
    "08:07 to 08:30 set Joined",
    "10:02 to 10:15 set Tea",
    "10:15 to 10:25 divide Joined",
    "10:25 to 10:38 clear Joined",
    "12:00 to 12:13 clear Tea",
  ]
}

test "a set that can't end by its ready_by stays as early as the first round put it" {
  orders = [
    order("Left", "Grand A", "09:00", "10:00"),
    order("Tea", "Garden", "09:00", "10:00"),
    Order { ..order("Dinner", "Garden", "19:00", "22:00"), ready_by: at("10:02") },
  ]
  expect jobs_for(orders, 1) == [
    "08:04 to 08:17 set Left",
    "08:17 to 08:30 set Tea",
    "10:00 to 10:04 set Dinner",
    "10:04 to 10:17 clear Left",
    "22:00 to 22:13 clear Dinner",
  ]
}

// A slow model of the three rounds, from the ticket's words. It takes the jobs' lengths from the
// usual plan, and has only the jobs that are booked.
type Diary { crews: Int, usual: List<Turnover>, jobs: Map<(Int, Task), Job> = Map() }

fn most_at_once(jobs: [Job], during: Job) -> Int {
  moments =
    (jobs.map(job => job.from) + [during.from]).filter(time => during.from <= time < during.until)
  moments.map(time => jobs.count(job => job.from <= time < job.until)).max() else 0
}

// A job ends up either at its limit, or right up against another.
fn Diary.book(edit self, number: Int, task: Task, limit: Time, is_latest: Bool = false) -> Job {
  _ = @jobs.swap_remove((number, task))
  others = @jobs.values()
  minutes = @usual[number].job(task).minutes()
  starts = if is_latest {
    ([limit] + others.map(job => job.from))
      .filter(end => end <= limit)
      .map(end => end - minutes)
      .sorted()
      .reversed()
  } else {
    ([limit] + others.map(job => job.until)).filter(start => start >= limit).sorted()
  }

  start = starts.first_where(time => most_at_once(others, Job(time, minutes)) < @crews)
    else panic("nothing fits")
  @jobs[(number, task)] = Job(start, minutes)
  Job(start, minutes)
}

fn Diary.end_of(self, number: Int, task: Task) -> Time? { @jobs.get((number, task))?.until }

fn three_rounds(hotel: Hotel, orders: [Order], crews: Positive) -> Diary {
  day = day_of(orders, hotel)
  by_start = orders.sorted_by(each_order => each_order.start.time)
  follows = List.filled_by(orders.size, number => {
    List.filled_by(number, earlier => earlier).filter(earlier => {
      place = day.functions[number].place
      place.sections().any(section => day.functions[earlier].is_in(place.room, section))
    })
  })

  var diary = Diary { crews, usual: turnovers.plan(hotel, day) }
  for number in 0..orders.size {
    for earlier in follows[number] {
      if diary.end_of(earlier, :divide) is not none { continue }
      ready = diary.end_of(earlier, :set) else by_start[earlier].start.time
      _ = diary.book(earlier, :divide, when_over(by_start[earlier], hotel, ready))
    }

    divided =
      follows[number].filter_map(earlier => diary.end_of(earlier, :divide)).max() else continue
    taken_out = diary.book(number, :take_out, divided).until
    _ = diary.book(number, :set, taken_out)
  }

  for number, function in reverse by_start {
    due = when_due(function, hotel)
    if diary.end_of(number, :set) is some(ready) and ready > due { continue }
    _ = diary.book(number, :set, due, is_latest: true)
  }

  for number, function in by_start {
    if follows[number].filter_map(earlier => diary.end_of(earlier, :divide)).max() is some(free) {
      _ = diary.book(number, :take_out, free)
    }

    ready = diary.end_of(number, :set) else panic("every set is booked")
    divided = diary.book(number, :divide, when_over(function, hotel, ready)).until
    _ = diary.book(number, :clear, divided)
  }

  diary
}

test "the usual times stand if the crews can do them, and otherwise the three rounds decide" (
  scene: Scene,
) {
  hotel = scene.hotel()
  orders = scene.orders()
  day = day_of(orders, hotel)
  usual = turnovers.plan(hotel, day)
  usual_jobs = usual.flat_map(turnover => turnover.jobs())
  for crews in 1..=3 {
    planned = plan(hotel, day, usual, crews)
    if usual_jobs.all(job => most_at_once(usual_jobs, job) <= crews) {
      expect planned == usual
      continue
    }

    expected = three_rounds(hotel, orders, crews).jobs.filter((_, job) => job.is_needed())
    expect Map.of(schedule(planned), duty => ((Int(duty.number), duty.task), duty.job)) == expected
  }
}
