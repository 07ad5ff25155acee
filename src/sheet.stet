// How a sheet is laid out on the page, whichever department it's for.

import unicode
import ./times { Time }

// Something to do at a certain time. The details are indented below the heading.
pub data Entry { at: Time, heading: Text, details: List<Text> = [] }

// An entry that has to wait says when it would have been.
pub fn Entry.held_until(self, time: Time) -> Entry {
  if time <= @at { return self }
  Entry { ..self, at: time, heading: "{@heading} (held from {times.show(@at)})" }
}

pub fn Entry.held_for(self, minutes: Int) -> Entry { @held_until(@at + minutes) }

pub data Block { title: Text, lines: List<Text> }

// Lists entries by time. Those at the same time stay in the order given.
pub fn timeline(title: Str, entries: [Entry]) -> Block {
  time_width = entries.map(entry => times.show(entry.at).size).max() else 0
  indent = " ".repeat(time_width + 4)
  var lines = List<Text>()
  for entry in entries.sorted_by(each_entry => each_entry.at) {
    lines.push("{times.show(entry.at).pad_end(time_width)}  {entry.heading}")
    for detail in entry.details { lines.push("{indent}{detail}") }
  }

  Block { title, lines }
}

pub fn columns(rows: [List<Text>], alignments: [unicode.Align]) -> List<Text> {
  unicode.format_table(rows, alignments).lines().map(line => "{line}")
}

// Lines up a number beside each name.
pub fn counts(items: [(Text, Int)]) -> List<Text> {
  columns(items.map(((name, count)) => ["{count}", name]), [:right])
}

pub fn totals(title: Str, by_name: Map<Text, Int>) -> Block {
  Block { title, lines: counts(by_name.map((name, count) => (name, count)).sorted()) }
}

pub fn render(title: Str, blocks: [Block]) -> Text {
  var page = "{title}\n{"=".repeat(unicode.display_width(title))}\n"
  for block in blocks {
    page.add("\n{block.title}\n{"-".repeat(unicode.display_width(block.title))}\n")
    if block.lines.is_empty() { page.add("None.\n") }
    for line in block.lines { page.add("{line}\n") }
  }

  page
}
