// Rooms, the sections that movable walls divide them into, and the part that a function books.

import json { Json }
import ./input { Mistake, Name, Positive }

// Areas are in square metres.
pub data Section { name: Name, area: Positive }

// A ballroom lists its sections from one end to the other, with a wall between each and the next.
// A room that doesn't divide has just an area, and counts as one section.
pub data Room { name: Name, area: Positive? = none, sections: List<Section> = [] }
  where (area is none) != sections.is_empty(), "needs an area or sections, but not both",
    input.are_distinct(sections.map(section => section.name)), "repeats a section's name"

pub Room is Json

// The sections first..end of the room at this position in the hotel's list.
pub data Place { room: Size, first: Size, end: Size } where first < end

pub fn Room.section_count(self) -> Size { max(@sections.size, 1) }

pub fn Room.areas(self, place: Place) -> List<Positive> {
  if @area is some(area) { return [area] }
  @sections[place.first..place.end].map(section => section.area)
}

// Names some of this room's sections, or just the room if that's all of them.
pub fn Room.label(self, sections: [Int]) -> Text {
  if sections.size == @section_count() { return @name }
  "{@name} {sections.map(section => @sections[section].name).join("+")}"
}

pub fn Place.has(self, section: Int) -> Bool { @first <= section < @end }

pub fn Place.sections(self) -> List<Int> { List.filled_by(@end - @first, at => @first + at) }

pub fn Place.overlaps(self, other: Place) -> Bool {
  @room == other.room and @first < other.end and other.first < @end
}

// Finds what an order books. One that names no sections takes the whole room.
pub fn find_place(rooms: [Room], room_name: Str, section_names: [Name]) -> Place {
  claim if succeeds {
    result.room < rooms.size and rooms[result.room].name == room_name
  }

  claim if succeeds and section_names.is_empty() {
    result.first == 0 and every section, _ in rooms[result.room].sections { result.has(section) }
  }

  room = input.look_up("room", room_name, rooms.map(each_room => each_room.name))
  if section_names.is_empty() {
    return Place { room, first: 0, end: rooms[room].section_count() }
  }

  known: List<Text> = rooms[room].sections.map(section => section.name)
  chosen = section_names.map(name => input.look_up("section", name, known)).sorted()
  for at in 1..chosen.size {
    if chosen[at] == chosen[at - 1] {
      fail Mistake { message: "section {known[chosen[at]]} is listed twice" }
    }

    if chosen[at] != chosen[at - 1] + 1 {
      fail Mistake {
        message: "sections {known[chosen[at - 1]]} and {known[chosen[at]]} aren't side by side",
      }
    }
  }

  Place { room, first: chosen[0], end: chosen[chosen.size - 1] + 1 }
}
