// Reads a sheet back from its printed text, as the person who's handed it would. The tests in this
// folder compare what they read with the orders, and never look at the program's plan.

import /src/orders { Order }
import /src/tests/scenes { title_of }
import /src/times { Time }

// The lines under one of a sheet's titles.
fn block(printed: Str, title: Str) -> List<Str> {
  (_, some(rest)) = printed.cut_text("\n\n{title}\n") else panic("the sheet has no {title}")
  body = rest.cut_text("\n\n").0.cut('\n').1 else panic("{title} has nothing under it")
  if body.trim() == "None." { [] } else { body.lines() }
}

// The padding that lines up columns is dropped, so a detail reads like "3 Gazpacho (vegan)".
pub data Line { at: Time, heading: Text, details: List<Text> = [] }

pub fn timeline(printed: Str, title: Str = "Schedule") -> List<Line> {
  var lines = List<Line>()
  for row in block(printed, title) {
    if row.starts_with(" ") {
      lines[lines.size - 1].details.push(unpadded(row))
    } else {
      (time, some(heading)) = row.cut(' ') else panic("{row} has no heading")
      lines.push(Line { at: read_time(time), heading: heading.trim() })
    }
  }

  expect lines.map(line => line.at).is_sorted()
  lines
}

// A function's first line that begins with the verb.
pub fn line_for(order: Order, verb: Str, lines: [Line]) -> Line? {
  title = " {title_of(order)}"
  lines.first_where(line => line.heading.starts_with(verb) and line.heading.contains(title))
}

fn unpadded(row: Str) -> Text { row.words().list().join(" ") }

// Reads "18:30", "01:00+1" or "23:30-1".
pub fn read_time(text: Str) -> Time {
  day = if text.size > 5 { number(text[5..]) } else { 0 }
  (day * 24 + number(text[..2])) * 60 + number(text[3..5])
}

pub fn number(text: Str) -> Int { text.to_int() else panic("{text} isn't a number") }

// Adds up rows such as "4 round tables" by what they count.
pub fn counts(rows: [Text]) -> Map<Text, Int> {
  var totals = Map<Text, Int>()
  for row in rows {
    (count, some(name)) = row.cut(' ') else panic("{row} counts nothing")
    totals.get_or_insert(name, 0) += number(count)
  }

  totals
}

// A block of totals lists each thing once.
pub fn totals(printed: Str, title: Str) -> Map<Text, Int> {
  rows = block(printed, title).map(row => unpadded(row))
  expect counts(rows).size == rows.size
  counts(rows)
}

// A sheet lists its lines by time, and those at the same minute in the order of their functions.
pub fn by_start(orders: [Order]) -> List<Order> { orders.sorted_by(order => order.start.time) }

pub fn by_time(lines: [Line]) -> List<Line> { lines.sorted_by(line => line.at) }
