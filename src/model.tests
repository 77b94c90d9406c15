// A slow, obvious solver for the tests, which shares no logic with the program. A cell is a set of
// ink bits, and a card is turned and flipped by moving its rows.
import ./grid { Card, Picture }

pub type Rows = List<List<u8>>

pub fn bits(name: Str) -> u8 {
  names = ["white", "cyan", "magenta", "blue", "yellow", "green", "red", "black"]
  if name == "clear" { 0 } else { u8(names.find(name) else panic("not a color")) }
}

pub fn square(side: Int, cells: [u8]) -> Rows {
  require side > 0

  cells.chunks(side).map(row => row.list())
}

pub fn card_rows(card: Card) -> Rows { square(card.side, card.cells.map(film => bits(film.name))) }

pub fn picture_rows(picture: Picture) -> Rows {
  square(picture.side, picture.cells.map(color => bits(color.name)))
}

pub fn flipped(rows: Rows) -> Rows { rows.map(row => row.reversed()) }

// Turns clockwise: each column, read upward, becomes a row.
pub fn turned(rows: Rows) -> Rows {
  List.filled_by(rows.size, column => rows.reversed().map(row => row[column]))
}

// The cells of a card in each of the eight ways that it can lie.
pub fn faces(card: Rows) -> List<List<u8>> {
  var found = List<List<u8>>()
  for face in [card, flipped(card)] {
    var rows = copy face
    for _ in 0..4 {
      found.push(rows.flatten())
      rows = turned(rows)
    }
  }

  found
}

pub fn overlaid(under: [u8], over: [u8]) -> List<u8> {
  List.filled_by(under.size, cell => under[cell] | over[cell])
}

// Tries all nine placements for every card. Returns which cards are used, once for each match.
pub fn matching_selections(target: Rows, cards: [Rows]) -> List<List<Bool>> {
  goal = target.flatten()
  var stacks = [(List<Bool>(), List.filled(goal.size, u8(0)))].list()
  for card in cards {
    var next = stacks.map(((used, cells)) => (used + [false], cells))
    for over in faces(card) {
      for (used, cells) in stacks { next.push((used + [true], overlaid(cells, over))) }
    }

    stacks = next
  }

  stacks.filter(((_, cells)) => cells == goal).map(((used, _)) => used)
}
