// Reads back who does what with --crews, beside the sheets that are printed without it.

import /src/report { Recipient }
import /src/tests/samples { sheets }
import /src/tests/scenes { Scene }
import /src/times { Time, show_span }
import ./jobs { CrewJob, contents, crew_jobs }
import ./printout { Line, timeline }

fn is_free(crew: Int, time: Time, earlier: [CrewJob]) -> Bool {
  not earlier.any(job => job.crew == crew and time < job.until)
}

test "every job is done whole by one of the hotel's crews, which has no other at the time" (
  scene: Scene,
) {
  hotel = scene.hotel()
  orders = scene.orders()
  jobs = crew_jobs(hotel, orders, scene.crews)
  expect contents(jobs) == contents(crew_jobs(hotel, orders, none))

  for at, job in jobs {
    earlier = jobs[..at]
    free =
      List.filled_by(scene.crews, crew => crew + 1).filter(crew => is_free(crew, job.from, earlier))
    expect not free.is_empty()

    last = earlier.last_where(other => other.function == job.function)?.crew
    expect job.crew == if last is some(crew) and free.has(crew) { crew } else { free[0] }
  }
}

test "each crew that has work gets a list of just its own jobs" (scene: Scene) {
  hotel = scene.hotel()
  orders = scene.orders()
  printed = sheets(hotel, orders, [:setup], scene.crews)
  all_jobs = crew_jobs(hotel, orders, scene.crews)

  var titles = List<Text>()
  for crew in 1..=scene.crews {
    jobs = all_jobs.filter(job => job.crew == crew)
    last_end = jobs.map(job => job.until).max() else continue
    work = jobs.sum(job => job.until - job.from).with_noun("minute", "minutes")
    title = "Crew {crew}: {show_span(jobs[0].from, last_end)}, {work} of work"
    titles.push(title)

    expect timeline(printed, title)
      == timeline(printed)
        .filter(line => line.heading.contains("(crew {crew}, "))
        .map(line => Line { at: line.at, heading: line.heading.replace("crew {crew}, ", "") })
  }

  expect printed.lines().filter(line => line.starts_with("Crew ")).map(line => "{line}") == titles
}

test "a day that the porters can already do keeps all its times" (scene: Scene) {
  hotel = scene.hotel()
  orders = scene.orders()
  usual = crew_jobs(hotel, orders, none)
  at_once = usual.map(job => usual.count(other => other.from <= job.from < other.until))
  just_enough = at_once.max() else 1

  expect crew_jobs(hotel, orders, just_enough).map(job => CrewJob { ..job, crew: none }) == usual
  for recipient in Recipient.all {
    if recipient is :setup { continue }
    expect sheets(hotel, orders, [recipient], just_enough)
      == sheets(hotel, orders, [recipient], none)
  }
}
