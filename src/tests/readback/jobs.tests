// Reads the printed setup sheet back as a list of jobs, for the other tests in this folder.

import /src/furniture { Piece }
import /src/hotel { Hotel }
import /src/input { Positive }
import /src/orders { Order }
import /src/tests/samples { sheets }
import /src/tests/scenes { section_names }
import /src/times { Time }
import ./printout { Line, counts, number, read_time, timeline }

pub type Task = take_out | set | divide | clear

// A row of a set's table.
pub data Row { found: Int, out: Int, stays: Int, incoming: Int, total: Int, shares: List<Int> }

pub data CrewJob {
  task: Task,
  function: Text,
  sections: List<Int>,
  from: Time,
  until: Time,
  crew: Int?,
  wanted_by: Time? = none,
  walls: List<Int> = [],  // each has the number of the section before it
  removed: Map<Text, Int> = Map(),
  rows: Map<Text, Row> = Map(),
}

pub fn CrewJob.removes(self, piece: Piece) -> Int { @removed.get(piece.label) else 0 }

pub fn CrewJob.row(self, piece: Piece) -> Row {
  @rows.get(piece.label)
    else Row { found: 0, out: 0, stays: 0, incoming: 0, total: 0, shares: @sections.map(_ => 0) }
}

fn sections_in(place: Str) -> List<Int> {
  if place == "Garden" { return [3] }
  if place == "Grand" { return [0, 1, 2] }
  names = place.trim_prefix("Grand ").split('+')
  names.map(name => section_names.find_where(known => known == name) else panic("no {place}"))
}

fn between(text: Str, before: Str, after: Str) -> Str {
  (_, some(rest)) = text.cut_text(before) else panic("{text} has no {before}")
  rest.cut_text(after).0
}

fn read_job(line: Line) -> CrewJob {
  (task, verb, link, end) = match line.heading.cut(' ').0 {
    "Take" => (Task.take_out, "Take out of ", ", before ", " (")
    "Set" => (Task.set, "Set ", " for ", ":")
    "Divide" => (Task.divide, "Divide ", ", after ", " (")
    "Clear" => (Task.clear, "Clear ", ", after ", " (")
    else => panic("{line.heading} isn't a job")
  }

  var job = CrewJob {
    task,
    function: between(line.heading, link, end),
    sections: sections_in(between(line.heading, verb, link)),
    from: line.at,
    until: read_time(between(line.heading, "by ", ")")),
    crew: line.heading.cut_text(" (crew ").1.map(rest => number(rest.cut(',').0)),
  }

  match task {
    :take_out | :clear => job.removed = counts(line.details)
    :divide => job.walls = line.details.map(detail => read_wall(detail, "Close"))
    :set => {
      header = line.details.find_where(detail => detail.starts_with("Found")) else panic("no table")
      job.wanted_by = line.details[0].strip_prefix("Wanted by ").map(time => read_time(time))
      first_wall = if job.wanted_by is none { 0 } else { 1 }
      job.walls = line.details[first_wall..header].map(detail => read_wall(detail, "Open"))
      job.rows = read_table(line.details[header..], job.sections)
    }
  }

  job
}

fn read_wall(detail: Str, verb: Str) -> Int {
  ["A and B", "B and C"].find_where(sides => detail == "{verb} the wall between {sides}")
    else panic("{detail} isn't a wall to {verb}")
}

fn read_table(lines: [Text], sections: [Int]) -> Map<Text, Row> {
  is_divided = sections.size > 1
  shared: Text = if is_divided {
    sections.map(section => " in {section_names[section]}").join("")
  } else {
    ""
  }

  expect lines[0] == "Found Out Stays In Total{shared}"

  var rows = Map<Text, Row>()
  for line in lines[1..] {
    label = line.words().filter(word => word.to_int() is none).join(" ")
    cells = line.words().filter_map(word => word.to_int())
    expect not rows.has(label) and Piece.all.any(piece => piece.label == label)
    rows[label] = Row {
      found: cells[0],
      out: cells[1],
      stays: cells[2],
      incoming: cells[3],
      total: cells[4],
      shares: if is_divided { cells[5..] } else { cells[4..] },
    }
  }

  rows
}

pub fn crew_jobs(hotel: Hotel, orders: [Order], crews: Positive?) -> List<CrewJob> {
  timeline(sheets(hotel, orders, [:setup], crews)).map(line => read_job(line))
}

pub fn set_for(order: Order, jobs: [CrewJob]) -> CrewJob {
  sets = jobs.filter(job => job.task is :set and job.function == order.name)
  expect sets.size == 1
  sets[0]
}

// What each job is and how long it takes, whenever it's done and by whom.
pub fn contents(jobs: [CrewJob]) -> List<CrewJob> {
  jobs
    .map(job => CrewJob { ..job, from: 0, until: job.until - job.from, crew: none })
    .sorted_by(job => (job.function[..], Int(job.task)))
}
