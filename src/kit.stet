// A puzzle, and what its key says about each decoy. Only this module can make a Kit, so no key is
// printed for decoys that aren't proved to be near misses.
import ./color { blend, order_never_matters }
import ./decoy { is_near_copy }
import ./grid { Card, Picture, Pose, shows }
import ./puzzle { Puzzle }
import ./solver { Deck, Placement, films_at }

// The decoy, in this pose, almost stands in for the card that it `replaces`. Both index the deck.
pub data NearMiss { decoy: Int, pose: Pose, replaces: Int }

// The near misses are in the deck's order.
pub type Kit { pub readonly puzzle: Puzzle, pub readonly near_misses: List<NearMiss> }
  claim every miss in @near_misses { miss.almost_fits(@puzzle) }
  claim covers_the_decoys(@near_misses, @puzzle.answer)

pub fn Kit.new(take puzzle: Puzzle, take near_misses: List<NearMiss>) -> Kit {
  proved require every miss in near_misses { miss.almost_fits(puzzle) }
  proved require covers_the_decoys(near_misses, puzzle.answer)

  Kit { puzzle, near_misses }
}

// Several decoys that all imitate one card give away the rest of the answer.
pub fn Kit.is_lopsided(self) -> Bool {
  @near_misses.size >= 2 and @near_misses.all(miss => miss.replaces == @near_misses[0].replaces)
}

// Whether each card that the answer leaves out has a near miss.
pub spec fn covers_the_decoys(near_misses: [NearMiss], answer: [Placement]) -> Bool {
  every card, placement in answer {
    placement is not none or any miss in near_misses { miss.decoy == card }
  }
}

// Whether it puts a card from outside the answer in place of one of the answer's.
pub spec fn NearMiss.is_swap(self, answer: [Placement]) -> Bool {
  0 <= @decoy < answer.size
    and answer[@decoy] is none
    and 0 <= @replaces < answer.size
    and answer[@replaces] is not none
}

pub spec fn NearMiss.swapped(self, answer: [Placement]) -> [Placement] {
  require @is_swap(answer)

  answer.with_item_at(@replaces, none).with_item_at(@decoy, some(@pose))
}

// Whether the swap gets just one or two cells wrong.
pub spec fn NearMiss.almost_fits(self, puzzle: Puzzle) -> Bool {
  @is_swap(puzzle.answer) and 1 <= wrong_cells(puzzle.deck, @swapped(puzzle.answer)) <= 2
}

spec fn wrong_cells(deck: Deck, plan: [Placement]) -> Int {
  require plan.size == deck.cards.size

  wanted = deck.target.cells
  range_list(0, wanted.size).count(cell => blend(films_at(deck, plan, cell)) != wanted[cell])
}

// Returns the picture that the answer makes with the decoy in place of the card that it imitates.
pub fn NearMiss.picture(self, puzzle: Puzzle) -> Picture {
  claim result.side == puzzle.deck.target.side
  claim if @is_swap(puzzle.answer) {
    every cell, color in result.cells {
      color == blend(films_at(puzzle.deck, @swapped(puzzle.answer), cell))
    }
  }

  var plan = copy puzzle.answer
  plan[@replaces] = none
  plan[@decoy] = @pose
  puzzle.deck.stack(plan)
}

// Whether the swap puts down what `fake` shows, and takes away what `layer` shows.
pub spec fn NearMiss.exchanges(
  self,
  deck: Deck,
  answer: [Placement],
  fake: Card,
  layer: Card,
) -> Bool {
  answer.size == deck.cards.size
    and @is_swap(answer)
    and shows(deck.cards[@decoy], @pose, fake)
    and answer[@replaces] is some(pose)
    and shows(deck.cards[@replaces], pose, layer)
}

// The stack can only change where the two cards differ, and nothing hides the wrong ink.
pub proof fn a_near_copy_almost_fits(puzzle: Puzzle, miss: NearMiss, fake: Card, layer: Card) {
  require miss.exchanges(puzzle.deck, puzzle.answer, fake, layer)
  require is_near_copy(puzzle.deck.target, fake, layer)
  claim miss.almost_fits(puzzle)

  deck = puzzle.deck
  cells = deck.target.cells
  plan = miss.swapped(puzzle.answer)
  prove every cell, wanted in cells {
    if fake.cells[cell] == layer.cells[cell] { blend(films_at(deck, plan, cell)) == wanted }
  } by {
    prove films_at(deck, plan, cell)
      == films_at(deck, puzzle.answer, cell).swapped(miss.decoy, miss.replaces)
    order_never_matters(films_at(deck, plan, cell), films_at(deck, puzzle.answer, cell))
  }

  prove every cell, wanted in cells {
    if not wanted.allows(fake.cells[cell]) { blend(films_at(deck, plan, cell)) != wanted }
  } by {
    prove films_at(deck, plan, cell)[miss.decoy] == fake.cells[cell]
  }
}
