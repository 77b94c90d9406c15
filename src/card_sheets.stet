// The sheets of cards, to print on film and cut out.
import markup
import ./draw { tile_size }
import ./puzzle { Puzzle }

const columns = 2
const per_sheet = 6

// Enough for a card of each letter.
pub const max_sheets = 5

pub fn card_sheets(puzzle: Puzzle, stamp: Str) -> List<Text> {
  groups = puzzle.deck.cards.chunks(per_sheet).list()
  var sheets = List<Text>()
  for sheet, cards in groups {
    var tiles = List<Html>()
    for slot, card in cards {
      x = 14 + (slot % columns) * (tile_size + 6)
      y = 11 + (slot / columns) * (tile_size + 2)
      tiles.push(
        draw.place(x, y, tile_size, draw.card_tile(card, sheet * per_sheet + slot, :upright))
      )
    }

    sheets.push(draw.page("Cards, sheet {sheet + 1} of {groups.size}", stamp, tiles))
  }

  sheets
}
