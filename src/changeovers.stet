// What has to change in a room between one function and the next. Rooms begin and end the day
// empty, with every wall closed. Functions are numbered by their position in the day, and a wall
// has the number of the section that comes before it.

import ./day { Day }
import ./furniture { Furniture, Piece }

// What's done before a function. Its sections are treated as one room, so a chair that's in any of
// them can stay.
pub data Changeover {
  follows: List<Size>,  // the last function in each of its sections, without repeats
  found: Furniture,
  outgoing: Furniture,
  incoming: Furniture,
  walls_to_open: List<Int>,
}

pub fn Changeover.staying(self) -> Furniture { @found.beyond(@outgoing) }

// What's done after a function, apart from the next one's changeover.
pub data Breakdown {
  walls_to_close: List<Int>,
  finished_sections: List<Int>,  // those that no later function uses
  cleared: Furniture,
}

// What's in a section once the first `done` functions are over is whatever the last one there had.
pub spec fn left_in(day: Day, done: Int, room: Size, section: Int, piece: Piece) -> Int {
  if not 0 < done <= day.functions.size { return 0 }
  function = day.functions[done - 1]
  if function.place.room == room and function.place.first <= section < function.place.end {
    function.layout.get(section - function.place.first)?.count(piece) else 0
  } else {
    left_in(day, done - 1, room, section, piece)
  }
}

pub fn before(day: Day, number: Size) -> Changeover {
  claim every piece: Piece {
    place = day.functions[number].place
    result.found.count(piece)
      == place.sections().sum(section => left_in(day, number, place.room, section, piece))
  }

  claim every piece: Piece {
    result.found.count(piece) + result.incoming.count(piece) - result.outgoing.count(piece)
      == day.functions[number].setup.count(piece)
  }

  // Nothing is taken out that isn't there, or only to be brought back.
  claim every piece: Piece { result.outgoing.count(piece) <= result.found.count(piece) }
  claim every piece: Piece {
    result.outgoing.count(piece) == 0 or result.incoming.count(piece) == 0
  }

  function = day.functions[number]
  sections = function.place.sections()
  users = sections.map(section => previous_user(day, number, section))
  var found = Furniture.empty(), follows = List<Size>()
  for at, section in sections {
    invariant every piece: Piece {
      found.count(piece)
        == sections[..at].sum(done => left_in(day, number, function.place.room, done, piece))
    }

    prove every piece: Piece {
      left_in(day, number, function.place.room, section, piece)
        == left_in(day, (users[at] else -1) + 1, function.place.room, section, piece)
    } by {
      unused_since(day, (users[at] else -1) + 1, number, function.place.room, section, piece)
    }

    user = users[at] else continue
    found = found.plus(day.functions[user].furniture_in(section))
    follows.push_unique(user)
  }

  Changeover {
    follows,
    found,
    outgoing: found.beyond(function.setup),
    incoming: function.setup.beyond(found),
    walls_to_open: closed_walls(sections, users),
  }
}

pub fn after(day: Day, number: Size) -> Breakdown {
  function = day.functions[number]
  sections = function.place.sections()
  users = sections.map(section => next_user(day, number, section))
  var cleared = Furniture.empty(), finished_sections = List<Int>()
  for at, section in sections {
    if users[at] is not none { continue }
    cleared = cleared.plus(function.furniture_in(section))
    finished_sections.push(section)
  }

  Breakdown { walls_to_close: closed_walls(sections, users), finished_sections, cleared }
}

fn previous_user(day: Day, number: Size, section: Int) -> Size? {
  room = day.functions[number].place.room
  day.functions[..number].find_last_where(function => function.is_in(room, section))
}

fn next_user(day: Day, number: Size, section: Int) -> Size? {
  room = day.functions[number].place.room
  number + 1 + try day.functions[number + 1..].find_where(function => function.is_in(room, section))
}

// A wall is open only while one function has the sections on both sides of it.
fn closed_walls(sections: [Int], users: [Size?]) -> List<Int> {
  var walls = List<Int>()
  for at in 1..sections.size {
    if users[at] is none or users[at] != users[at - 1] { walls.push(sections[at - 1]) }
  }

  walls
}

proof fn unused_since(day: Day, since: Int, done: Int, room: Size, section: Int, piece: Piece) {
  require 0 <= since <= done <= day.functions.size
  require every number in since..done { not day.functions[number].is_in(room, section) }
  claim left_in(day, done, room, section, piece) == left_in(day, since, room, section, piece)

  if since < done { unused_since(day, since, done - 1, room, section, piece) }
}
