import ./orders { Order }
import ./setups { Seating }
import ./tests/delays { when_due, when_over }
import ./tests/samples { at, day_of, order, small_hotel }
import ./tests/scenes { Few, Scene }
import ./times { Time }
import ./turnovers { Task, schedule }
import ./usual_times

// The crew is two people, and the margin is 30 minutes.
fn jobs_for(orders: [Order], crews: Positive) -> List<Text> {
  day = day_of(orders)
  schedule(plan(small_hotel(), day, usual_times.plan(small_hotel(), day), crews)).map(duty => {
    "{times.show_span(duty.job.from, duty.job.until)} {duty.task.name} {day.functions[duty.number].name}"
  })
}

test "sets make way by going earlier, even into the day before, and clears by going later" {
  orders = [order("Left", "Grand A", "00:50", "02:00"), order("Right", "Grand C", "00:50", "02:00")]
  expect jobs_for(orders, 1) == [
    "23:54-1 to 00:07 set Left",
    "00:07 to 00:20 set Right",
    "02:00 to 02:13 clear Left",
    "02:13 to 02:26 clear Right",
  ]
}

test "a divide that no function waits for goes after the sets, and its clear waits for it" {
  orders = [
    order("Joined", "Grand A+B", "09:00", "10:00"),
    order("Tea", "Garden", "10:45", "12:00"),
  ]
  expect jobs_for(orders, 1) == [
    "08:07 to 08:30 set Joined",
    "10:02 to 10:15 set Tea",
    "10:15 to 10:25 divide Joined",
    "10:25 to 10:38 clear Joined",
    "12:00 to 12:13 clear Tea",
  ]
}

test "a set that can't end by its ready_by stays as early as the first round put it" {
  orders = [
    order("Left", "Grand A", "09:00", "10:00"),
    order("Tea", "Garden", "09:00", "10:00"),
    Order { ..order("Dinner", "Garden", "19:00", "22:00"), ready_by: at("10:02") },
  ]
  expect jobs_for(orders, 1) == [
    "08:04 to 08:17 set Left",
    "08:17 to 08:30 set Tea",
    "10:00 to 10:04 set Dinner",
    "10:04 to 10:17 clear Left",
    "22:00 to 22:13 clear Dinner",
  ]
}

test "a set with time in hand doesn't take the minutes that another room needs" {
  orders = [
    order("Tea", "Garden", "08:00", "09:00"),
    order("Talk", "Grand A", "08:00", "09:00"),
    Order { ..order("Dinner", "Garden", "19:00", "22:00"), ready_by: at("09:08") },
    Order { ..order("Gala", "Grand A", "19:00", "22:00"), ready_by: at("09:04") },
  ]
  expect jobs_for(orders, 1)[2..4] == ["09:00 to 09:04 set Gala", "09:04 to 09:08 set Dinner"]
}

// A slow model of the three rounds, as NOTES.md words them. It takes the jobs' lengths from the
// usual plan, and has only the jobs that are booked.
type Diary { crews: Int, usual: List<Turnover>, jobs: Map<(Int, Task), Job> = Map() }

fn most_at_once(jobs: [Job], during: Job) -> Int {
  moments =
    (jobs.map(job => job.from) + [during.from]).filter(time => during.from <= time < during.until)
  moments.map(time => jobs.count(job => job.from <= time < job.until)).max() else 0
}

fn can_do(jobs: [Job], crews: Int) -> Bool { jobs.all(job => most_at_once(jobs, job) <= crews) }

// A job ends up either at its limit, or right up against another.
fn Diary.book(edit self, number: Int, task: Task, limit: Time, is_latest: Bool = false) -> Job {
  _ = @jobs.swap_remove((number, task))
  others = @jobs.values()
  minutes = @usual[number].job(task).minutes()
  starts = if is_latest {
    ([limit] + others.map(job => job.from))
      .filter(end => end <= limit)
      .map(end => end - minutes)
      .sorted()
      .reversed()
  } else {
    ([limit] + others.map(job => job.until)).filter(start => start >= limit).sorted()
  }

  start = starts.first_where(time => most_at_once(others, Job(time, minutes)) < @crews)
    else panic("nothing fits")
  @jobs[(number, task)] = Job(start, minutes)
  Job(start, minutes)
}

fn Diary.end_of(self, number: Int, task: Task) -> Time? { @jobs.get((number, task))?.until }

fn three_rounds(hotel: Hotel, orders: [Order], crews: Positive) -> Diary {
  day = day_of(orders, hotel)
  by_start = orders.sorted_by(each_order => each_order.start.time)
  follows = List.filled_by(orders.size, number => {
    List.filled_by(number, earlier => earlier).filter(earlier => {
      place = day.functions[number].place
      place.sections().any(section => day.functions[earlier].is_in(place.room, section))
    })
  })

  var diary = Diary { crews, usual: usual_times.plan(hotel, day) }
  for number in 0..orders.size {
    for earlier in follows[number] {
      if diary.end_of(earlier, :divide) is not none { continue }
      ready = diary.end_of(earlier, :set) else by_start[earlier].start.time
      _ = diary.book(earlier, :divide, when_over(by_start[earlier], hotel, ready))
    }

    divided =
      follows[number].filter_map(earlier => diary.end_of(earlier, :divide)).max() else continue
    taken_out = diary.book(number, :take_out, divided).until
    _ = diary.book(number, :set, taken_out)
  }

  // Those same jobs go at their usual times instead, if the crews can do them then.
  as_usual = Map.of(diary.jobs.keys(), key => (key, diary.usual[key.0].job(key.1)))
  if can_do(as_usual.values(), crews) { diary.jobs = as_usual }

  for number, function in reverse by_start {
    due = when_due(function, hotel)
    if diary.end_of(number, :set) is some(ready) and ready > due { continue }
    _ = diary.book(number, :set, due, is_latest: true)
  }

  for number, function in by_start {
    if follows[number].filter_map(earlier => diary.end_of(earlier, :divide)).max() is some(free) {
      _ = diary.book(number, :take_out, free)
    }

    ready = diary.end_of(number, :set) else panic("every set is booked")
    divided = diary.book(number, :divide, when_over(function, hotel, ready)).until
    _ = diary.book(number, :clear, divided)
  }

  diary
}

fn expect_as_modelled(hotel: Hotel, orders: [Order]) {
  day = day_of(orders, hotel)
  usual = usual_times.plan(hotel, day)
  usual_jobs = usual.flat_map(turnover => turnover.jobs())
  for crews in 1..=3 {
    planned = plan(hotel, day, usual, crews)
    if can_do(usual_jobs, crews) {
      expect planned == usual
      continue
    }

    expected = three_rounds(hotel, orders, crews).jobs.filter((_, job) => job.is_needed())
    expect Map.of(schedule(planned), duty => ((Int(duty.number), duty.task), duty.job)) == expected
  }
}

test "the usual times stand if the crews can do them, and otherwise the three rounds decide" (
  scene: Scene,
) {
  expect_as_modelled(scene.hotel(), scene.orders())
}

type Minutes = Int where 0 <= it <= 240

// A scene seldom turns two rooms over at once. Here each has a function from 08:00, so that their
// first sets clash, and another that starts after a gap, or is wanted then for the evening.
data Morning {
  lasts: Minutes,
  gap: Minutes,
  is_wanted_early: Bool,
  other_guests: [Few; 2],
  seatings: [Seating; 2],
}

fn Morning.orders(self, first_place: Str, second_place: Str) -> List<Order> {
  end = at("09:00").time + @lasts
  after_gap = times.show(end + @gap)
  [
    Order {
      ..order("First", first_place, "08:00", times.show(end)),
      guests: @other_guests[0] + 1,
      seating: @seatings[0],
    },
    Order {
      ..order("Second", second_place, if @is_wanted_early { "19:00" } else { after_gap }, "22:00"),
      ready_by: if @is_wanted_early { at(after_gap) } else { none },
      guests: @other_guests[1] + 1,
      seating: @seatings[1],
    },
  ]
}

test "if one crew can turn both rooms over at the usual times, neither is ready later" (
  ballroom: Morning,
  garden: Morning,
) {
  hotel = small_hotel()
  orders = garden.orders("Garden", "Garden") + ballroom.orders("Grand", each("Grand", "Grand A"))
  day = day_of(orders)
  usual = usual_times.plan(hotel, day)

  // The two first functions come first in the day.
  between = usual[..2].map(first => first.divide)
    + usual[2..].flat_map(second => [second.take_out, second.set])
  if can_do(between, 1) {
    for number, turnover in plan(hotel, day, usual, 1) {
      expect turnover.ready() <= usual[number].ready()
    }
  }

  expect_as_modelled(hotel, orders)
}
