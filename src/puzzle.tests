import ./color { Film }
import ./grid { Card }
import ./mosaic

// The first two cards, upright, make the target.
fn deck_with(extras: [[Film; 4]]) -> Deck {
  var cards: List<Card> = [
    Card { side: 2, cells: [:cyan, :magenta, :clear, :clear] },
    Card { side: 2, cells: [:yellow, :clear, :cyan, :clear] },
  ]
  for cells in extras { cards.push(Card { side: 2, cells: cells.list() }) }
  Deck { target: mosaic.parse("gm\nc."), cards }
}

test "a deck with a decoy that never fits is a puzzle" {
  deck = deck_with([[:yellow, :yellow, :clear, :clear]])
  expect Puzzle.checked(deck, [:upright, :upright, none]) is not none
}

test "a wrong answer is refused" {
  expect Puzzle.checked(deck_with([]), [:upright, :flipped]) is none
  expect Puzzle.checked(deck_with([]), [:upright]) is none
}

test "a decoy that works once it's flipped is refused" {
  deck = deck_with([[:magenta, :cyan, :clear, :clear]])
  expect Puzzle.checked(deck, [:upright, :upright, none]) is none
}

test "a card that can hide in the stack is refused, in the answer or out of it" {
  deck = deck_with([[:clear, :magenta, :clear, :clear]])
  expect Puzzle.checked(deck, [:upright, :upright, none]) is none
  expect Puzzle.checked(deck, [:upright, :upright, :upright]) is none
}
