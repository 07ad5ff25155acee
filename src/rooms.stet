// Rooms, the sections that movable walls divide them into, and the part that a function books.

import json { Json }
import ./input { Mistake, Name, Positive }

// Areas are in square metres.
pub data Section { name: Name, area: Positive }

// A ballroom lists its sections from one end to the other, with a wall between each and the next.
// A room that doesn't divide has just an area, and counts as one section.
pub data Room { name: Name, area: Positive? = none, sections: List<Section> = [] }
  where (area is none) != sections.is_empty(), "needs an area or sections, but not both",
    input.are_distinct(sections.map(section => section.name)), "repeats a section's name"

pub Room is Json

// The sections first..end of the room at this position in the hotel's list.
pub data Place { room: Size, first: Size, end: Size } where first < end

pub fn Room.section_count(self) -> Size { max(@sections.size, 1) }

pub fn Room.areas(self, place: Place) -> List<Positive> {
  if @area is some(area) { return [area] }
  @sections[place.first..place.end].map(section => section.area)
}

// Names some of this room's sections, or just the room if that's all of them.
pub fn Room.label(self, sections: [Int]) -> Text {
  if sections.size == @section_count() { return @name }
  "{@name} {sections.map(section => @sections[section].name).join("+")}"
}

pub fn Place.has(self, section: Int) -> Bool { @first <= section < @end }

pub fn Place.sections(self) -> List<Int> {
  claim result.size == @end - @first and every at, section in result { section == @first + at }

  List.filled_by(@end - @first, at => @first + at)
}

pub fn Place.overlaps(self, other: Place) -> Bool {
  // They share a section just if both have the later of their first sections.
  claim result == (@room == other.room and max(@first, other.first) < min(@end, other.end))

  @room == other.room and @first < other.end and other.first < @end
}

// The place is the sections that are named and no others, or the whole room if none is.
pub spec fn is_as_named(rooms: [Room], room_name: Str, names: [Name], place: Place) -> Bool {
  room = rooms.get(place.room) else return false
  room.name == room_name
    and if names.is_empty() {
      place.first == 0 and place.end == max(room.sections.size, 1)
    } else {
      place.end <= room.sections.size
        and place.end - place.first == names.size
        and (every section in place.first..place.end { names.has(room.sections[section].name) })
        and every name in names {
          any section in place.first..place.end { room.sections[section].name == name }
        }
    }
}

// Finds what an order books.
pub fn find_place(rooms: [Room], room_name: Str, section_names: [Name]) -> Place {
  claim if succeeds { is_as_named(rooms, room_name, section_names, result) }
  claim if section_names.is_empty() { succeeds == rooms.any(room => room.name == room_name) }

  room = input.look_up("room", room_name, rooms.map(each_room => each_room.name))
  if section_names.is_empty() {
    return Place { room, first: 0, end: rooms[room].section_count() }
  }

  known: List<Text> = rooms[room].sections.map(section => section.name)
  chosen = section_names.map(name => input.look_up("section", name, known)).sorted()
  for at in 1..chosen.size {
    invariant every done in 0..at { chosen[done] == chosen[0] + done }

    if chosen[at] == chosen[at - 1] {
      fail Mistake { message: "section {known[chosen[at]]} is listed twice" }
    }

    if chosen[at] != chosen[at - 1] + 1 {
      fail Mistake {
        message: "sections {known[chosen[at - 1]]} and {known[chosen[at]]} aren't side by side",
      }
    }
  }

  prove every position in chosen { position < known.size and section_names.has(known[position]) }
  prove every name in section_names {
    any position in chosen { known[position] == name }
  }

  prove every section in chosen[0]..chosen[0] + chosen.size {
    chosen[section - chosen[0]] == section and section_names.has(known[section])
  }

  Place { room, first: chosen[0], end: chosen[chosen.size - 1] + 1 }
}
