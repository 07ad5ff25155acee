// The hotel file: what stays the same from one day to the next.

import json { Json }
import ./input { Count, Name, Positive }
import ./menus { Menu }
import ./rooms { Room }

pub data Hotel {
  name: Name,
  rooms: List<Room>,
  menus: List<Menu> = [],
  crew_size: Positive = 2,     // how many porters work on each job
  margin_minutes: Count = 30,  // how long before its guests arrive a room should be ready
}
  where input.are_distinct(rooms.map(room => room.name)), "two rooms have the same name",
    input.are_distinct(menus.map(menu => menu.name)), "two menus have the same name"

pub Hotel is Json
