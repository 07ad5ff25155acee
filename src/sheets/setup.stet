// The setup crew's sheet: what to take out, bring in and leave, and which walls to move.

import unicode
import /src/changeovers { Changeover }
import /src/day { Day, Function }
import /src/furniture { Furniture }
import /src/hotel { Hotel }
import /src/rooms { Room }
import /src/sheet { Block, Entry }
import /src/times
import /src/turnovers { Job, Turnover }

pub fn blocks(hotel: Hotel, day: Day, plan: [Turnover]) -> List<Block> {
  var entries = List<Entry>()
  for number, function in day.functions {
    turnover = plan[number]
    changeover = turnover.changeover
    breakdown = turnover.breakdown
    room = hotel.rooms[function.place.room]
    guests = function.guests.with_noun("guest", "guests")

    add_job(
      edit entries,
      turnover.taking_out,
      "Take out of {function.place_label}, before {function.name}",
      listed(changeover.outgoing),
    )
    add_job(
      edit entries,
      turnover.setting,
      "Set {function.place_label} for {function.name}: {function.seating.name}, {guests}",
      changeover.walls_to_open.map(wall => "Open the wall {between(room, wall)}")
        + setting_table(room, function, changeover),
    )
    add_job(
      edit entries,
      turnover.closing_walls,
      "Divide {function.place_label}, after {function.name}",
      breakdown.walls_to_close.map(wall => "Close the wall {between(room, wall)}"),
    )
    add_job(
      edit entries,
      turnover.clearing,
      "Clear {room.label(breakdown.finished_sections)}, after {function.name}",
      listed(breakdown.cleared),
    )
  }

  [sheet.timeline("Schedule", entries)]
}

fn add_job(edit entries: List<Entry>, job: Job, heading: Str, details: [Text]) {
  if job.is_needed() {
    entries.push(Entry { at: job.from, heading: "{heading} (by {times.show(job.until)})", details })
  }
}

fn between(room: Room, wall: Int) -> Text {
  "between {room.sections[wall].name} and {room.sections[wall + 1].name}"
}

fn listed(furniture: Furniture) -> List<Text> {
  sheet.counts(furniture.pieces().map(piece => (piece.label, furniture.count(piece))))
}

// Accounts for each kind of furniture, and then says where it goes if there's a choice.
fn setting_table(room: Room, function: Function, changeover: Changeover) -> List<Text> {
  var columns: List<(Text, Furniture)> = [
    ("Found", changeover.found),
    ("Out", changeover.outgoing),
    ("Stays", changeover.staying()),
    ("In", changeover.incoming),
    ("Total", function.setup),
  ]
  if function.layout.size > 1 {
    for section in function.place.sections() {
      columns.push(("in {room.sections[section].name}", function.furniture_in(section)))
    }
  }

  var rows: List<List<Text>> = [[""] + columns.map(((heading, _)) => heading)]
  for piece in changeover.found.plus(function.setup).pieces() {
    rows.push(["{piece.label}"] + columns.map(((_, furniture)) => "{furniture.count(piece)}"))
  }

  sheet.columns(rows, [unicode.Align.left] + columns.map(_ => unicode.Align.right))
}
