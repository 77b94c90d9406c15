// A deck whose answer has been checked against every selection, turn and flip. Only a Puzzle can be
// printed, and only this module can make one.
import ./solver { Deck, Placement, Plan, solves }

pub type Puzzle { pub readonly deck: Deck, pub readonly answer: Plan }
  // The answer matches the target in every cell.
  claim solves(@deck, @answer)
  // No other selection of cards does, however they lie.
  claim every plan: Plan {
    if solves(@deck, plan) { same_selection(plan, @answer) }
  }

// For each card's letter, whether it's in the answer.
pub type Selection = List<Bool>

pub fn Puzzle.selection(self) -> Selection { @answer.map(placement => placement is not none) }

// How many cards the answer has.
pub fn Puzzle.layer_count(self) -> Int {
  claim result == @selection().count(is_in => is_in)

  @answer.count(placement => placement is not none)
}

spec fn same_selection(plan: [Placement], other: [Placement]) -> Bool {
  plan.size == other.size
    and every card in 0..plan.size { (plan[card] is none) == (other[card] is none) }
}

// Returns none unless the answer works, and its selection is the only one that does.
pub fn Puzzle.checked(deck: Deck, answer: Plan) -> Puzzle? {
  claim if result is some(puzzle) { puzzle.deck == deck and puzzle.answer == answer }
  claim if result is none {
    not solves(deck, answer)
      or any plan: Plan { solves(deck, plan) and not same_selection(plan, answer) }
  }

  solutions = deck.solutions()
  if not solutions.has(answer) { return none }
  for plan in solutions {
    for card, placement in plan {
      if (placement is none) != (answer[card] is none) { return none }
    }
  }

  Puzzle { deck, answer }
}

// A pupil who has lost one of the answer's cards can't make the target, even with the decoys.
pub proof fn each_card_is_needed(puzzle: Puzzle, lost: Int, plan: Plan) {
  require 0 <= lost < puzzle.answer.size, puzzle.answer[lost] is not none
  require plan.size == puzzle.answer.size, plan[lost] is none
  claim not solves(puzzle.deck, plan)
}
