// The sheets of cards, to print on film and cut out.
import markup
import ./draw { column_left, max_cards, tile_columns, tile_size, title_y }
import ./puzzle { Puzzle }
import ./targets { Origin }

// Three rows only just fit below the title, so they're closer than the columns.
const rows = 3
const row_gap = 2
const top = title_y + 4

pub const per_sheet = rows * tile_columns

// Enough for a card of each letter in so many puzzles.
pub fn max_sheets(puzzles: Int) -> Int { (max_cards * puzzles).ceil_div(per_sheet) }

// `origin` is that of the picture which the card was made from. It isn't drawn.
pub data CardTile { label: Text, origin: Origin, drawing: Html }

pub fn card_tiles(puzzle: Puzzle, origin: Origin, set: Int? = none) -> List<CardTile> {
  claim every tile in result { tile.origin == origin }

  cards = puzzle.deck.cards
  List.filled_by(cards.size, card => {
    label = draw.label(set, card)
    CardTile { label, origin, drawing: draw.card_tile(cards[card], label, :upright) }
  })
}

pub fn card_sheets(tiles: [CardTile], stamp: Str) -> List<Text> {
  groups = tiles.chunks(per_sheet).list()
  var sheets = List<Text>()
  for sheet, group in groups {
    sheets.push(film_sheet("Cards, sheet {sheet + 1} of {groups.size}", stamp, group))
  }

  sheets
}

pub data SparesSheet { svg: Text, tiles: List<CardTile> }

// Prints the tiles that have these labels again.
pub fn spares_sheet(tiles: [CardTile], labels: [Text], stamp: Str) -> SparesSheet {
  claim any film_sheet(_, _, spares) returned svg {
    svg == result.svg
      and spares == result.tiles
      and spares.map(spare => spare.label) == labels
      and every spare in spares { tiles.has(spare) }
  }

  spares = labels.map(label => {
    tiles.first_where(tile => tile.label == label) else panic("every label is on a card")
  })

  SparesSheet { svg: film_sheet("Spare cards", stamp, spares), tiles: spares }
}

fn film_sheet(title: Str, stamp: Str, tiles: [CardTile]) -> Text {
  require tiles.size <= per_sheet

  var placed = List<Html>()
  for slot, tile in tiles {
    x = column_left(slot % tile_columns)
    y = top + (slot / tile_columns) * (tile_size + row_gap)
    placed.push(draw.place(x, y, tile_size, tile.drawing))
  }

  draw.page(title, stamp, placed)
}
