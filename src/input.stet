// What the hotel file and the orders file have in common.

import json { Json }
import scan
import unicode

// No hotel comes near this. It only keeps the arithmetic within 64 bits.
const largest_number = 1_000_000_000

pub type Count = Int where 0 <= it <= largest_number
pub type Positive = Int where 1 <= it <= largest_number

// Names are printed on the sheets, where a line break could pass for another instruction.
pub type Name = Text where is_name(it), "must be one line of text, and not blank"

fn is_name(text: Str) -> Bool {
  not unicode.trim(text).is_empty() and not text.chars.any(char => char.is_unsafe_to_print())
}

// Something that the file's author has to put right, in words for them.
pub data Mistake { message: Text }

// Refuses unknown fields, so that a misspelled "special" can't lose somebody's meal.
pub fn decode<T: Json + Owned>(source: Str) -> T {
  json.decode_strict<T>(source) catch e {
    message: Text = "{e}"
    offset = e.offset else fail Mistake { message }
    line = "line {scan.position(source, offset).line}"

    // Some of json's messages give the line already.
    fail Mistake { message: if message.contains(line) { message } else { "{line}: {message}" } }
  }
}

pub fn are_distinct(names: [Text]) -> Bool { Set.of(names).size == names.size }

// Returns the position of a name in a list of the hotel's, such as its rooms.
pub fn look_up(kind: Str, name: Str, known: [Text]) -> Size {
  claim succeeds == known.any(each_name => each_name == name)
  claim if succeeds { result < known.size and known[result] == name }

  known.find_where(each_name => each_name == name) else {
    choices: Text = if known.is_empty() { "there are none" } else { "try {known.join(", ")}" }
    fail Mistake { message: "no {kind} is called \"{name}\" ({choices})" }
  }
}
