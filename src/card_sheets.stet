// The sheets of cards, to print on film and cut out.
import markup
import ./draw { tile_size }
import ./puzzle { Puzzle }
import ./targets { Origin }

const columns = 2
pub const per_sheet = 6

// Enough for a card of each letter in so many puzzles.
pub fn max_sheets(puzzles: Int) -> Int { (26 * puzzles).ceil_div(per_sheet) }

// `origin` is that of the picture which the card was made from. It isn't drawn.
pub data CardTile { label: Text, origin: Origin, drawing: Html }

pub fn card_tiles(puzzle: Puzzle, origin: Origin, set: Int? = none) -> List<CardTile> {
  claim every tile in result { tile.origin == origin }

  cards = puzzle.deck.cards
  List.filled_by(cards.size, card => {
    label = draw.label(set, card)
    CardTile { label, origin, drawing: draw.card_tile(cards[card], label, :upright) }
  })
}

pub fn card_sheets(tiles: [CardTile], stamp: Str) -> List<Text> {
  groups = tiles.chunks(per_sheet).list()
  var sheets = List<Text>()
  for sheet, group in groups {
    sheets.push(film_sheet("Cards, sheet {sheet + 1} of {groups.size}", stamp, group))
  }

  sheets
}

pub data SparesSheet { svg: Text, tiles: List<CardTile> }

// Prints the tiles that have these labels again.
pub fn spares_sheet(tiles: [CardTile], labels: [Text], stamp: Str) -> SparesSheet {
  claim any film_sheet(_, _, spares) returned svg {
    svg == result.svg
      and spares == result.tiles
      and spares.map(spare => spare.label) == labels
      and every spare in spares { tiles.has(spare) }
  }

  spares = labels.map(label => {
    tiles.first_where(tile => tile.label == label) else panic("every label is on a card")
  })

  SparesSheet { svg: film_sheet("Spare cards", stamp, spares), tiles: spares }
}

fn film_sheet(title: Str, stamp: Str, tiles: [CardTile]) -> Text {
  require tiles.size <= per_sheet

  var placed = List<Html>()
  for slot, tile in tiles {
    x = 14 + (slot % columns) * (tile_size + 6)
    y = 11 + (slot / columns) * (tile_size + 2)
    placed.push(draw.place(x, y, tile_size, tile.drawing))
  }

  draw.page(title, stamp, placed)
}
