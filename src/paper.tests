// Helpers that handle the sheets in "out" as a teacher would, once they're printed and cut out.
import server/scenarios { read_file }
import ./model { Rows }
import ./reader { Tile, handled }
import ./viewer

pub fn printed_tiles(name: Str) -> List<Tile> {
  svg = read_file("out/{name}") else return []
  reader.tiles(viewer.view(svg))
}

pub fn printed_cards() -> Map<Text, Tile> {
  var cards = Map<Text, Tile>()
  for sheet in 1..=70 {
    for tile in printed_tiles("cards-{sheet}.svg") {
      expect not cards.has(tile.label)
      cards[tile.label] = tile
    }
  }

  cards
}

pub fn spare_labels_on_film() -> List<Text> { printed_tiles("spares.svg").map(tile => tile.label) }

pub fn cards_of_set(cards: Map<Text, Tile>, set: Int) -> Map<Text, Tile> {
  var own = copy cards
  own.retain((label, _) => label[..label.size - 1] == "{set}")
  own
}

fn stacked(side: Int, laid: [Rows]) -> Rows {
  var cells = List.filled(side * side, u8(0))
  for rows in laid { cells = model.overlaid(cells, rows.flatten()) }
  model.square(side, cells)
}

// Lays the printed cards as the key says, and compares each of the key's pictures. Returns the
// labels of the answer.
pub fn lay_cards(
  cards: Map<Text, Tile>,
  target: Rows,
  key: [Tile],
  layers: Int,
  decoys: Int,
) -> List<Text> {
  expect cards.size == layers + decoys and key.size == 2 * layers + decoys

  var laid = Map<Text, Rows>()
  for step in 0..layers {
    tile = key[2 * step]
    [title, instruction] = tile.words_above.last_items(2) else panic("no instruction")
    expect title == "{step + 1}. Card {tile.label}"
    laid[tile.label] = handled(cards[tile.label].rows, instruction)
    expect tile.rows == laid[tile.label]
    expect tile.label_spot == handled(cards[tile.label].label_spot, instruction)
    expect key[2 * step + 1].rows == stacked(target.size, laid.values())
  }

  expect stacked(target.size, laid.values()) == target

  var exposed = Set<Text>()
  for tile in key[2 * layers..] {
    [title, instruction] = tile.words_above.last_items(2) else panic("no instruction")
    (decoy, some(replaced)) = title.cut_text(" in place of ") else panic("no swap")
    expect laid.has(replaced) and not laid.has(decoy) and not exposed.has(decoy)
    exposed.add(decoy)
    var swapped = copy laid
    swapped[replaced] = handled(cards[decoy].rows, instruction)
    expect tile.rows == stacked(target.size, swapped.values())
    expect 1 <= tile.rings.size <= 2
    for row, cells in target {
      for column, wanted in cells {
        expect tile.rings.has((row, column)) == (tile.rows[row][column] != wanted)
      }
    }
  }

  laid.keys()
}
