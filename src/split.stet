// Shares out a picture's inks among the cards of the answer.
import random
import ./color { Film, inks }
import ./grid { Card, Picture }

// Black takes three cards.
pub type LayerCount = Int where 3 <= it <= 6, "must be from 3 to 6"

// How many cells of cyan, magenta and yellow it takes to mix the picture.
pub fn ink_count(picture: Picture) -> Int {
  claim result == picture.cells.sum(
    color => Int(color.has_cyan) + Int(color.has_magenta) + Int(color.has_yellow)
  )

  picture.cells.sum(color => inks.count(ink => color.allows(ink)))
}

// Returns cards that make the target when they're stacked as they are. Each ink of each cell goes
// on just one card, since real film darkens where an ink lies on itself. The emptiest cards are
// served first, so that all of them end up about as full.
pub fn split(target: Picture, layers: LayerCount, edit rng: random.Rng) -> List<Card> {
  claim result.size == layers

  blank = Card { side: target.side, cells: List.filled(target.cells.size, Film.clear) }
  var cards = List.filled(layers, blank), loads = List.filled(layers, 0)
  for cell in shuffled_indexes(target.cells.size, edit rng) {
    var needed = inks.filter(ink => target.cells[cell].allows(ink))
    rng.shuffle(edit needed)
    takers = shuffled_indexes(layers, edit rng).sorted_by(card => loads[card])
    for rank, ink in needed {
      cards[takers[rank]].cells[cell] = ink
      loads[takers[rank]] += 1
    }
  }

  cards
}

// Moves the ink of these cells onto the first card. The stack's colors don't change, and nor does
// how full each card is, so a cell is skipped if the first card has nothing to give in return.
pub fn gather(edit cards: [Card], ink: Film, cells: [Int], edit rng: random.Rng) {
  for cell in cells {
    holder = cards.find_where(card => card.cells[cell] == ink) else continue
    if cards[0].cells[cell] == :clear {
      given = shuffled_indexes(cards[0].cells.size, edit rng).first_where(other => {
        not cells.has(other)
          and cards[0].cells[other] != :clear
          and cards[holder].cells[other] == :clear
      }) else continue

      trade_with_first(edit cards, holder, given)
    }

    trade_with_first(edit cards, holder, cell)
  }
}

fn trade_with_first(edit cards: [Card], other: Int, cell: Int) {
  film = cards[0].cells[cell]
  cards[0].cells[cell] = cards[other].cells[cell]
  cards[other].cells[cell] = film
}

pub fn shuffled_indexes(count: Size, edit rng: random.Rng) -> List<Int> {
  claim is_permutation(result, range_list(0, count))

  var indexes = List.filled_by(count, index => index)
  rng.shuffle(edit indexes)
  indexes
}
