// The setup crew's sheet: what to take out, bring in and leave, and which walls to move.

import unicode
import /src/changeovers { Changeover }
import /src/day { Day, Function }
import /src/furniture { Furniture }
import /src/hotel { Hotel }
import /src/rooms { Room }
import /src/sheet { Block, Entry }
import /src/times
import /src/turnovers { Task, Turnover }

pub fn blocks(hotel: Hotel, day: Day, plan: [Turnover]) -> List<Block> {
  entries = turnovers.schedule(plan).map(duty => {
    (heading, details) =
      instructions(hotel, day.functions[duty.number], plan[duty.number], duty.task)
    Entry { at: duty.job.from, heading: "{heading} (by {times.show(duty.job.until)})", details }
  })

  [sheet.timeline("Schedule", entries)]
}

// What a job is called, and the lines below that.
fn instructions(
  hotel: Hotel,
  function: Function,
  turnover: Turnover,
  task: Task,
) -> (Text, List<Text>) {
  changeover = turnover.changeover
  breakdown = turnover.breakdown
  room = hotel.rooms[function.place.room]
  guests = function.guests.with_noun("guest", "guests")
  match task {
    :take_out =>
      ("Take out of {function.place_label}, before {function.name}", listed(changeover.outgoing))
    :set => (
      "Set {function.place_label} for {function.name}: {function.seating.name}, {guests}",
      changeover.walls_to_open.map(wall => "Open the wall {between(room, wall)}")
        + setting_table(room, function, changeover),
    )
    :divide => (
      "Divide {function.place_label}, after {function.name}",
      breakdown.walls_to_close.map(wall => "Close the wall {between(room, wall)}"),
    )
    :clear => (
      "Clear {room.label(breakdown.finished_sections)}, after {function.name}",
      listed(breakdown.cleared),
    )
  }
}

fn between(room: Room, wall: Int) -> Text {
  "between {room.sections[wall].name} and {room.sections[wall + 1].name}"
}

fn listed(furniture: Furniture) -> List<Text> {
  sheet.counts(furniture.pieces().map(piece => (piece.label, furniture.count(piece))))
}

// Accounts for each kind of furniture, and then says where it goes if there's a choice.
fn setting_table(room: Room, function: Function, changeover: Changeover) -> List<Text> {
  var columns: List<(Text, Furniture)> = [
    ("Found", changeover.found),
    ("Out", changeover.outgoing),
    ("Stays", changeover.staying()),
    ("In", changeover.incoming),
    ("Total", function.setup),
  ]
  if function.layout.size > 1 {
    for section in function.place.sections() {
      columns.push(("in {room.sections[section].name}", function.furniture_in(section)))
    }
  }

  var rows: List<List<Text>> = [[""] + columns.map(((heading, _)) => heading)]
  for piece in changeover.found.plus(function.setup).pieces() {
    rows.push(["{piece.label}"] + columns.map(((_, furniture)) => "{furniture.count(piece)}"))
  }

  sheet.columns(rows, [unicode.Align.left] + columns.map(_ => unicode.Align.right))
}
