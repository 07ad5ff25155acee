// The hotel file: what stays the same from one day to the next.

import json { Json }
import ./input { Name }
import ./rooms { Room }

pub data Hotel { name: Name, rooms: List<Room> }
  where input.are_distinct(rooms.map(room => room.name)), "two rooms have the same name"

pub Hotel is Json
