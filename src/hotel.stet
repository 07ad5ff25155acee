// The hotel file: what stays the same from one day to the next.

import json { Json }
import ./bars { Drink }
import ./furniture { Piece }
import ./input { Count, Name, Positive }
import ./linens { Linen }
import ./menus { Menu }
import ./rooms { Room }

pub data Staff { porters: Count, servers: Count, bartenders: Count }

// The hotel has none of whatever its furniture, linen and cellar don't list.
pub data Hotel {
  name: Name,
  rooms: List<Room>,
  menus: List<Menu> = [],
  furniture: Map<Piece, Count>,
  linen: Map<Name, Map<Linen, Count>> = Map(),  // by colour
  cellar: Map<Drink, Count> = Map(),
  staff: Staff,
  crew_size: Positive = 2,     // how many porters work on each job
  margin_minutes: Count = 30,  // how long before its guests arrive a room should be ready
}
  where input.are_distinct(rooms.map(room => room.name)), "two rooms have the same name",
    input.are_distinct(menus.map(menu => menu.name)), "two menus have the same name"

pub Hotel is Json
