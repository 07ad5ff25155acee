// The kinds of furniture, and a count of each.

// The seconds are one person's: to carry a piece in or out, or to put one that stays in its new
// spot.
pub table Piece     | label: Str           | carry_seconds: Int | reset_seconds: Int {
  round_table       | "round tables"       | 240                | 60
  trestle_table     | "trestle tables"     | 120                | 30
  cocktail_table    | "cocktail tables"    | 60                 | 20
  chair             | "chairs"             | 15                 | 5
  bar_counter       | "bar counters"       | 600                | 120
  stage_deck        | "stage decks"        | 360                | 90
  dance_floor_panel | "dance floor panels" | 90                 | 30
  lectern           | "lecterns"           | 120                | 30
}

// These let the files count furniture in a JSON object, as in {"chair": 12}.
pub Piece is Shown {
  fn text(self) -> Text { @name }
}

pub Piece is FromText {
  misfit = "must be round_table, trestle_table, cocktail_table, chair, bar_counter, stage_deck, dance_floor_panel or lectern"

  fn read(text: Str) -> Piece? { Piece.from_name(text) }
}

pub type Furniture { counts: [Size; Piece.all.size] = [0; Piece.all.size] }

pub fn Furniture.empty() -> Furniture { Furniture {} }

pub fn Furniture.of_each(count: fn(Piece) -> Size) -> Furniture {
  var furniture = Furniture.empty()
  for piece in Piece.all { furniture.counts[Int(piece)] = count(piece) }
  furniture
}

pub fn Furniture.count(self, piece: Piece) -> Size { @counts[Int(piece)] }

pub fn Furniture.add(edit self, piece: Piece, count: Size) { @counts[Int(piece)] += count }

pub fn Furniture.plus(self, other: Furniture) -> Furniture {
  claim every piece: Piece { result.count(piece) == @count(piece) + other.count(piece) }

  Furniture.of_each(piece => @count(piece) + other.count(piece))
}

// What this has more of than the other.
pub fn Furniture.beyond(self, other: Furniture) -> Furniture {
  claim every piece: Piece {
    result.count(piece) == max(@count(piece) - other.count(piece), 0)
  }

  Furniture.of_each(piece => max(@count(piece) - other.count(piece), 0))
}

// The kinds that it has any of.
pub fn Furniture.pieces(self) -> List<Piece> { Piece.all.filter(piece => @count(piece) > 0) }
