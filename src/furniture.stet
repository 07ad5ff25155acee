// The kinds of furniture, and a count of each.

pub table Piece     | label: Str {
  round_table       | "round tables"
  trestle_table     | "trestle tables"
  cocktail_table    | "cocktail tables"
  chair             | "chairs"
  bar_counter       | "bar counters"
  stage_deck        | "stage decks"
  dance_floor_panel | "dance floor panels"
  lectern           | "lecterns"
}

// These let the files count furniture in a JSON object, as in {"chair": 12}.
pub Piece is Shown {
  fn text(self) -> Text { @name }
}

pub Piece is FromText {
  misfit = "must be round_table, trestle_table, cocktail_table, chair, bar_counter, stage_deck, dance_floor_panel or lectern"

  fn read(text: Str) -> Piece? { Piece.from_name(text) }
}

pub type Furniture { counts: [Size; Piece.all.size] = [0; Piece.all.size] }

pub fn Furniture.empty() -> Furniture { Furniture {} }

pub fn Furniture.count(self, piece: Piece) -> Size { @counts[Int(piece)] }

pub fn Furniture.add(edit self, piece: Piece, count: Size) { @counts[Int(piece)] += count }

// The kinds that it has any of.
pub fn Furniture.pieces(self) -> List<Piece> { Piece.all.filter(piece => @count(piece) > 0) }
