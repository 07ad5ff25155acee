// The linen that a function needs. It's always fresh, even on a table that stays.

import ./day { Function }
import ./furniture { Piece }

pub table Linen  | label: Str {
  round_cloth    | "round cloths"
  trestle_cloth  | "trestle cloths"
  cocktail_cloth | "cocktail cloths"
  napkin         | "napkins"
}

// These let the hotel file list its stock in a JSON object.
pub Linen is Shown {
  fn text(self) -> Text { @name }
}

pub Linen is FromText {
  misfit = "must be round_cloth, trestle_cloth, cocktail_cloth or napkin"

  fn read(text: Str) -> Linen? { Linen.from_name(text) }
}

// There's no `else`, so that a new kind of table can't be added without a cloth.
spec fn cloth_for(piece: Piece) -> Linen? {
  match piece {
    :round_table => :round_cloth
    :trestle_table => :trestle_cloth
    :cocktail_table => :cocktail_cloth
    :chair | :bar_counter | :stage_deck | :dance_floor_panel | :lectern => none
  }
}

pub fn Linen.needed(self, function: Function) -> Int {
  claim every piece: Piece {
    if cloth_for(piece) == self { result == function.setup.count(piece) }
  }

  claim if self is :napkin {
    result == (function.meal?.headcount.guests else 0) + (function.meal?.headcount.spares else 0)
  }

  match self {
    :round_cloth => function.setup.count(:round_table)
    :trestle_cloth => function.setup.count(:trestle_table)
    :cocktail_cloth => function.setup.count(:cocktail_table)
    :napkin => if function.meal is some(meal) { meal.headcount.total() } else { 0 }
  }
}

pub fn Linen.in_colour(self, colour: Str) -> Text { "{colour} {@label}" }
