// The hotel file: what stays the same from one day to the next.

import json { Json }
import ./input { Name }
import ./menus { Menu }
import ./rooms { Room }

pub data Hotel { name: Name, rooms: List<Room>, menus: List<Menu> = [] }
  where input.are_distinct(rooms.map(room => room.name)), "two rooms have the same name",
    input.are_distinct(menus.map(menu => menu.name)), "two menus have the same name"

pub Hotel is Json
