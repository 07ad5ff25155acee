// What has to change in a room between one function and the next. Rooms begin and end the day
// empty, with every wall closed. Functions are numbered by their position in the day, and a wall
// has the number of the section that comes before it.

import ./day { Day }
import ./furniture { Furniture, Piece }
import ./rooms { Place }

// What's done before a function. Its sections are treated as one room, so a chair that's in any of
// them can stay.
pub data Changeover {
  follows: List<Size>,  // the last function in each of its sections, without repeats
  found: Furniture,
  outgoing: Furniture,
  incoming: Furniture,
  walls_to_open: List<Int>,
}

pub fn Changeover.staying(self) -> Furniture { @found.beyond(@outgoing) }

// What's done after a function, apart from the next one's changeover.
pub data Breakdown {
  walls_to_close: List<Int>,
  finished_sections: List<Int>,  // those that no later function uses
  cleared: Furniture,
}

// What's in a section once the first `done` functions are over is whatever the last one there had.
pub spec fn left_in(day: Day, done: Int, room: Size, section: Int, piece: Piece) -> Int {
  if not 0 < done <= day.functions.size { return 0 }
  function = day.functions[done - 1]
  if function.place.room == room and function.place.first <= section < function.place.end {
    function.layout.get(section - function.place.first)?.count(piece) else 0
  } else {
    left_in(day, done - 1, room, section, piece)
  }
}

// What was left in the function's sections, plus what comes in, minus what goes out, is its setup.
// Nothing is taken out that isn't there, or only to be brought back.
pub spec fn leads_to_setup(day: Day, number: Int, changeover: Changeover) -> Bool {
  function = day.functions.get(number) else return false
  place = function.place
  are_inside(changeover.walls_to_open, place) and every piece: Piece {
    found = changeover.found.count(piece)
    incoming = changeover.incoming.count(piece)
    outgoing = changeover.outgoing.count(piece)
    found == place.sections().sum(section => left_in(day, number, place.room, section, piece))
      and found + incoming - outgoing == function.setup.count(piece)
      and outgoing <= found
      and (outgoing == 0 or incoming == 0)
  }
}

// The function has the sections on both sides of each wall, so no other function's guests do.
spec fn are_inside(walls: [Int], place: Place) -> Bool {
  every wall in walls { place.first <= wall and wall + 1 < place.end }
}

// The function isn't the first in all of its sections.
pub spec fn follows_another(day: Day, number: Int) -> Bool {
  0 <= number < day.functions.size and any earlier in 0..number {
    day.functions[earlier].place.overlaps(day.functions[number].place)
  }
}

pub fn before(day: Day, number: Size) -> Changeover {
  claim leads_to_setup(day, number, result)
  claim follows_another(day, number) or every piece: Piece { result.found.count(piece) == 0 }

  function = day.functions[number]
  sections = function.place.sections()
  users = sections.map(section => previous_user(day, number, section))
  var found = Furniture.empty(), follows = List<Size>()
  for at, section in sections {
    invariant every piece: Piece {
      found.count(piece)
        == sections[..at].sum(done => left_in(day, number, function.place.room, done, piece))
    }

    prove every piece: Piece {
      left_in(day, number, function.place.room, section, piece)
        == left_in(day, (users[at] else -1) + 1, function.place.room, section, piece)
    } by {
      unused_since(day, (users[at] else -1) + 1, number, function.place.room, section, piece)
    }

    user = users[at] else continue
    found = found.plus(day.functions[user].furniture_in(section))
    follows.push_unique(user)
  }

  Changeover {
    follows,
    found,
    outgoing: found.beyond(function.setup),
    incoming: function.setup.beyond(found),
    walls_to_open: closed_walls(sections, users),
  }
}

// The crew empties just those of the function's sections that no later one uses. So what `left_in`
// counts is still there for the next function.
pub spec fn clears_what_is_finished(day: Day, number: Int, breakdown: Breakdown) -> Bool {
  function = day.functions.get(number) else return false
  place = function.place
  are_inside(breakdown.walls_to_close, place)
    and breakdown.finished_sections
      == place.sections().filter(section => not is_used_after(day, number, place.room, section))
    and every piece: Piece {
      breakdown.cleared.count(piece) == breakdown.finished_sections.sum(
        section => left_in(day, number + 1, place.room, section, piece)
      )
    }
}

spec fn is_used_after(day: Day, number: Int, room: Int, section: Int) -> Bool {
  any later in max(number + 1, 0)..day.functions.size {
    place = day.functions[later].place
    place.room == room and place.first <= section < place.end
  }
}

pub fn after(day: Day, number: Size) -> Breakdown {
  claim clears_what_is_finished(day, number, result)

  function = day.functions[number]
  sections = function.place.sections()
  users = sections.map(section => next_user(day, number, section))
  var cleared = Furniture.empty(), finished_sections = List<Int>()
  for at, section in sections {
    invariant finished_sections
      == sections[..at].filter(done => not is_used_after(day, number, function.place.room, done))

    if users[at] is not none { continue }
    cleared = cleared.plus(function.furniture_in(section))
    finished_sections.push(section)
  }

  Breakdown { walls_to_close: closed_walls(sections, users), finished_sections, cleared }
}

fn previous_user(day: Day, number: Size, section: Int) -> Size? {
  room = day.functions[number].place.room
  day.functions[..number].find_last_where(function => function.is_in(room, section))
}

fn next_user(day: Day, number: Size, section: Int) -> Size? {
  claim (result is not none)
    == is_used_after(day, number, day.functions[number].place.room, section)

  room = day.functions[number].place.room
  number + 1 + try day.functions[number + 1..].find_where(function => function.is_in(room, section))
}

// A wall is open only while one function has the sections on both sides of it.
fn closed_walls(sections: [Int], users: [Size?]) -> List<Int> {
  claim every wall in result {
    any at in 1..sections.size { wall == sections[at - 1] }
  }

  var walls = List<Int>()
  for at in 1..sections.size {
    if users[at] is none or users[at] != users[at - 1] { walls.push(sections[at - 1]) }
  }

  walls
}

proof fn unused_since(day: Day, since: Int, done: Int, room: Size, section: Int, piece: Piece) {
  require 0 <= since <= done <= day.functions.size
  require every number in since..done { not day.functions[number].is_in(room, section) }
  claim left_in(day, done, room, section, piece) == left_in(day, since, room, section, piece)

  if since < done { unused_since(day, since, done - 1, room, section, piece) }
}
