// The manager's sheet.

import /src/day { Day }
import /src/sheet { Block }

pub fn blocks(day: Day) -> List<Block> { [running_order(day)] }

fn running_order(day: Day) -> Block {
  var rows = List<List<Text>>()
  for function in day.functions {
    rows.push([
      function.hours(),
      function.name,
      function.place_label,
      function.guests.with_noun("guest", "guests"),
    ])
  }

  Block { title: "Functions", lines: sheet.columns(rows, []) }
}
