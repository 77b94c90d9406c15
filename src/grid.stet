// Square grids of cells, and the eight ways to lay one down.
part grid_proofs

import ./color { Color, Film }

pub const min_side = 2
pub const max_side = 32

pub type Side = Int where min_side <= it <= max_side

// The cells run row by row from the top left, and a `cell` elsewhere is an index into them.
pub data Grid<T> { side: Side, cells: List<T> } where cells.size == side * side

pub type Card = Grid<Film>
pub type Picture = Grid<Color>

pub data Spot { row: Int, column: Int }

// How a card lies: it's first flipped left to right, or not, and then turned clockwise.
pub table Pose  | is_flipped: Bool | quarter_turns: Int {
  upright       | false            | 0
  right         | false            | 1
  half          | false            | 2
  left          | false            | 3
  flipped       | true             | 0
  flipped_right | true             | 1
  flipped_half  | true             | 2
  flipped_left  | true             | 3
}

// Returns the spot of the printed card that lies at `spot` in this pose.
pub fn Pose.source(self, side: Side, spot: Spot) -> Spot {
  require 0 <= spot.row < side, 0 <= spot.column < side
  claim 0 <= result.row < side and 0 <= result.column < side

  Spot { row, column } = spot
  last = side - 1
  match self {
    :upright => spot
    :right => Spot { row: last - column, column: row }
    :half => Spot { row: last - row, column: last - column }
    :left => Spot { row: column, column: last - row }
    :flipped => Spot { row, column: last - column }
    :flipped_right => Spot { row: last - column, column: last - row }
    :flipped_half => Spot { row: last - row, column }
    :flipped_left => Spot { row: column, column: row }
  }
}

// The pose that takes a card lying in this one back to upright. Every flipped pose undoes itself.
pub fn Pose.inverse(self) -> Pose {
  match self {
    :right => :left
    :left => :right
    else => self
  }
}

// Returns what lies at `cell` when the card is in this pose.
pub fn film_at(card: Card, pose: Pose, cell: Int) -> Film {
  require 0 <= cell < card.cells.size
  claim result == film_after(card, pose.moves(), cell / card.side, cell % card.side)

  source = pose.source(card.side, Spot { row: cell / card.side, column: cell % card.side })
  card.cells[source.row * card.side + source.column]
}

pub fn posed(card: Card, pose: Pose) -> Card {
  claim result.side == card.side
  claim every cell, film in result.cells { film == film_at(card, pose, cell) }

  cells = List.filled_by(card.cells.size, cell => film_at(card, pose, cell))
  Card { side: card.side, cells }
}

// Returns the card to print, so that it shows `face` when it's laid in this pose.
pub fn turned_away(face: Card, pose: Pose) -> Card {
  claim shows(result, pose, face)

  card = posed(face, pose.inverse())
  prove every cell, film in face.cells { film_at(card, pose, cell) == film }

  card
}

// Whether some turn or flip makes one card look like the other.
pub fn are_alike(card: Card, other: Card) -> Bool {
  Pose.all.any(pose => posed(card, pose) == other)
}

pub fn differing_cells(picture: Picture, other: Picture) -> List<Int> {
  require picture.side == other.side

  var found = List<Int>()
  for cell, color in picture.cells {
    if color != other.cells[cell] { found.push(cell) }
  }

  found
}

// Returns the cells that share an edge with this one.
pub fn neighbors(side: Side, cell: Int) -> List<Int> {
  var found = List<Int>()
  if cell >= side { found.push(cell - side) }
  if cell % side > 0 { found.push(cell - 1) }
  if cell % side < side - 1 { found.push(cell + 1) }
  if cell < side * (side - 1) { found.push(cell + side) }
  found
}

// Returns the cells that a turn or a flip can bring to this one. Some may be repeated.
pub fn counterparts(side: Side, cell: Int) -> List<Int> {
  require 0 <= cell < side * side

  Pose.all.map(pose => {
    source = pose.source(side, Spot { row: cell / side, column: cell % side })
    source.row * side + source.column
  })
}
