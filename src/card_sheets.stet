// The sheets of cards, to print on film and cut out.
import markup
import ./draw { tile_size }
import ./puzzle { Puzzle }

const columns = 2
const per_sheet = 6

// Enough for a card of each letter in so many puzzles.
pub fn max_sheets(puzzles: Int) -> Int { (26 * puzzles).ceil_div(per_sheet) }

pub fn card_tiles(puzzle: Puzzle, set: Int? = none) -> List<Html> {
  cards = puzzle.deck.cards
  List.filled_by(cards.size, card => draw.card_tile(cards[card], draw.label(set, card), :upright))
}

pub fn card_sheets(tiles: [Html], stamp: Str) -> List<Text> {
  groups = tiles.chunks(per_sheet).list()
  var sheets = List<Text>()
  for sheet, group in groups {
    var placed = List<Html>()
    for slot, tile in group {
      x = 14 + (slot % columns) * (tile_size + 6)
      y = 11 + (slot / columns) * (tile_size + 2)
      placed.push(draw.place(x, y, tile_size, tile))
    }

    sheets.push(draw.page("Cards, sheet {sheet + 1} of {groups.size}", stamp, placed))
  }

  sheets
}
