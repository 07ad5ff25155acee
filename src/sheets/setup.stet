// The setup crew's sheet: what to take out, bring in and leave, and which walls to move.

import unicode
import /src/changeovers { Changeover }
import /src/crews
import /src/day { Day, Function }
import /src/furniture { Furniture }
import /src/hotel { Hotel }
import /src/input { Positive }
import /src/rooms { Room }
import /src/sheet { Block, Entry }
import /src/times
import /src/turnovers { Job, Task, Turnover, has_crews_for }

pub fn blocks(
  hotel: Hotel,
  day: Day,
  plan: [Turnover],
  crew_count: Positive? = none,
) -> List<Block> {
  proved require if crew_count is some(count) { has_crews_for(plan, count) }

  duties = turnovers.schedule(plan)
  assigned = crew_count.map(count => crews.assign(duties, count))
  var entries = List<Entry>(), by_crew = List<List<(Job, Text)>>()
  for at, duty in duties {
    (heading, details) =
      instructions(hotel, day.functions[duty.number], plan[duty.number], duty.task)
    var note = "by {times.show(duty.job.until)}"
    if assigned is some(all_crews) {
      crew = all_crews[at]
      if crew == by_crew.size { by_crew.push([]) }
      by_crew[crew].push((duty.job, "{heading} ({note})"))
      note = "crew {crew + 1}, {note}"
    }

    entries.push(Entry { at: duty.job.from, heading: "{heading} ({note})", details })
  }

  var all_blocks: List<Block> = [sheet.timeline("Schedule", entries)]
  for crew, jobs in by_crew { all_blocks.push(crew_list(crew + 1, jobs)) }
  all_blocks
}

// One crew's jobs, in order, each with its line.
fn crew_list(number: Int, jobs: [(Job, Text)]) -> Block {
  hours = times.show_span(jobs[0].0.from, jobs[jobs.size - 1].0.until)
  work = jobs.sum(((job, _)) => job.minutes()).with_noun("minute", "minutes")
  entries = jobs.map(((job, heading)) => Entry { at: job.from, heading })
  sheet.timeline("Crew {number}: {hours}, {work} of work", entries)
}

// What a job is called, and the lines below that.
fn instructions(
  hotel: Hotel,
  function: Function,
  turnover: Turnover,
  task: Task,
) -> (Text, List<Text>) {
  changeover = turnover.changeover
  breakdown = turnover.breakdown
  room = hotel.rooms[function.place.room]
  guests = function.guests.with_noun("guest", "guests")
  match task {
    :take_out =>
      ("Take out of {function.place_label}, before {function.name}", listed(changeover.outgoing))
    :set => (
      "Set {function.place_label} for {function.name}: {function.seating.name}, {guests}",
      wanted_by(function)
        + changeover.walls_to_open.map(wall => "Open the wall {between(room, wall)}")
        + furniture_table(room, function, changeover),
    )
    :divide => (
      "Divide {function.place_label}, after {function.name}",
      breakdown.walls_to_close.map(wall => "Close the wall {between(room, wall)}"),
    )
    :clear => (
      "Clear {room.label(breakdown.finished_sections)}, after {function.name}",
      listed(breakdown.cleared),
    )
  }
}

fn wanted_by(function: Function) -> List<Text> {
  if function.ready_by is some(time) { ["Wanted by {times.show(time)}"] } else { [] }
}

fn between(room: Room, wall: Int) -> Text {
  "between {room.sections[wall].name} and {room.sections[wall + 1].name}"
}

fn listed(furniture: Furniture) -> List<Text> {
  sheet.counts(furniture.pieces().map(piece => (piece.label, furniture.count(piece))))
}

// Accounts for each kind of furniture, and then says where it goes if there's a choice.
fn furniture_table(room: Room, function: Function, changeover: Changeover) -> List<Text> {
  var columns: List<(Text, Furniture)> = [
    ("Found", changeover.found),
    ("Out", changeover.outgoing),
    ("Stays", changeover.staying()),
    ("In", changeover.incoming),
    ("Total", function.setup),
  ]
  if function.layout.size > 1 {
    for section in function.place.sections() {
      columns.push(("in {room.sections[section].name}", function.furniture_in(section)))
    }
  }

  var rows: List<List<Text>> = [[""] + columns.map(((heading, _)) => heading)]
  for piece in changeover.found.plus(function.setup).pieces() {
    rows.push(["{piece.label}"] + columns.map(((_, furniture)) => "{furniture.count(piece)}"))
  }

  sheet.columns(rows, [unicode.Align.left] + columns.map(_ => unicode.Align.right))
}
