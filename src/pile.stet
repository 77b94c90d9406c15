// The spec's rules from a pupil's side, for proofs only. The search works on plans and poses, but a
// pupil piles up cards in any order, and turns and flips each one as often as they like.
import ./color { Film, blend }
import ./grid { Move, Pose, film_after, moves_end_in_a_pose, pose_after }
import ./puzzle { Puzzle }
import ./solver { Deck, Placement, films_at, solves }

// `card` indexes the deck.
pub spec data Laid { card: Int, moves: List<Move> }

pub spec fn is_pile(deck: Deck, pile: [Laid]) -> Bool {
  pile.all_distinct(laid => laid.card) and every laid in pile { 0 <= laid.card < deck.cards.size }
}

pub spec fn uses_the_answers_cards(puzzle: Puzzle, pile: [Laid]) -> Bool {
  every card, placement in puzzle.answer {
    pile.any(laid => laid.card == card) == (placement is not none)
  }
}

spec fn piled_films(deck: Deck, pile: [Laid], cell: Int) -> [Film] {
  require is_pile(deck, pile), 0 <= cell < deck.target.cells.size

  side = deck.target.side
  pile.map(laid => film_after(deck.cards[laid.card], laid.moves, cell / side, cell % side))
}

pub spec fn shows_target(deck: Deck, pile: [Laid]) -> Bool {
  require is_pile(deck, pile)

  every cell, wanted in deck.target.cells { blend(piled_films(deck, pile, cell)) == wanted }
}

pub proof fn the_answer_works_in_any_order(puzzle: Puzzle, pile: [Laid]) {
  require is_pile(puzzle.deck, pile), uses_the_answers_cards(puzzle, pile)
  require every laid in pile {
    puzzle.answer[laid.card] is some(pose) and laid.moves == pose.moves()
  }

  claim shows_target(puzzle.deck, pile)

  prove every pose: Pose { pose_after(pose.moves()) == pose }
  prove plan_of(puzzle.deck, pile) == puzzle.answer

  a_pile_is_a_plan(puzzle.deck, pile)
}

pub proof fn no_other_cards_work(puzzle: Puzzle, pile: [Laid]) {
  require is_pile(puzzle.deck, pile), shows_target(puzzle.deck, pile)
  claim uses_the_answers_cards(puzzle, pile)

  a_pile_is_a_plan(puzzle.deck, pile)
}

spec fn pose_in(pile: [Laid], card: Int) -> Placement {
  at = pile.find_where(laid => laid.card == card) else return none
  pose_after(pile[at].moves)
}

spec fn plan_of(deck: Deck, pile: [Laid]) -> [Placement] {
  range_list(0, deck.cards.size).map(card => pose_in(pile, card))
}

proof fn a_pile_is_a_plan(deck: Deck, pile: [Laid]) {
  require is_pile(deck, pile)
  claim shows_target(deck, pile) == solves(deck, plan_of(deck, pile))

  prove every cell in 0..deck.target.cells.size {
    blend(piled_films(deck, pile, cell)) == blend(films_at(deck, plan_of(deck, pile), cell))
  } by {
    same_color(deck, pile, cell)
  }
}

proof fn same_color(deck: Deck, pile: [Laid], cell: Int) {
  require is_pile(deck, pile), 0 <= cell < deck.target.cells.size

  spec piled = piled_films(deck, pile, cell)
  spec planned = films_at(deck, plan_of(deck, pile), cell)
  claim blend(piled) == blend(planned)

  prove every at, laid in pile { piled[at] == planned[laid.card] } by {
    moves_end_in_a_pose(deck.cards[laid.card], laid.moves, cell)
    prove pose_in(pile, laid.card) == pose_after(laid.moves)
  }

  // The two have the same inks, and a blend depends on nothing else.
  prove every film in piled { planned.has(film) }
  prove every card, film in planned { film == :clear or piled.has(film) } by {
    if pile.find_where(laid => laid.card == card) is some(at) { prove piled[at] == film }
  }
}
