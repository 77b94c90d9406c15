// Stacks cards, and finds every selection, turn and flip of them that makes a target.
import ./color { Color, Film, blend, mix }
import ./grid { Card, Picture, Pose, film_at }

// What a pupil is handed.
pub data Deck { target: Picture, cards: List<Card> }
  where every card in cards { card.side == target.side }

// What's done with one card: its pose in the stack, or none if it's left out.
pub type Placement = Pose?

// A placement for each card of a deck. A plan has no stacking order, so two orders of one stack
// can't count as two solutions.
pub type Plan = List<Placement>

// The film that a card adds to a cell. A card that's left out adds none.
pub fn added_film(card: Card, placement: Placement, cell: Int) -> Film {
  require 0 <= cell < card.cells.size

  if placement is some(pose) { film_at(card, pose, cell) } else { :clear }
}

pub spec fn films_at(deck: Deck, plan: [Placement], cell: Int) -> [Film] {
  require plan.size <= deck.cards.size, 0 <= cell < deck.target.cells.size

  range_list(0, plan.size).map(card => added_film(deck.cards[card], plan[card], cell))
}

// Whether the plan's stack matches the target in every cell, under the mixing table.
pub spec fn solves(deck: Deck, plan: [Placement]) -> Bool {
  plan.size == deck.cards.size and every cell in 0..deck.target.cells.size {
    blend(films_at(deck, plan, cell)) == deck.target.cells[cell]
  }
}

fn Deck.color_at(self, plan: [Placement], cell: Int) -> Color {
  require plan.size <= @cards.size, 0 <= cell < @target.cells.size
  claim result == blend(films_at(self, plan, cell))

  var color = Color.white
  for card, placement in plan {
    invariant color == blend(films_at(self, plan, cell)[..card])

    color = mix(color, added_film(@cards[card], placement, cell))
  }

  color
}

// Returns the picture that a plan makes. The plan may stop before the last card.
pub fn Deck.stack(self, plan: [Placement]) -> Picture {
  require plan.size <= @cards.size
  claim result.side == @target.side
  claim every cell, color in result.cells { color == blend(films_at(self, plan, cell)) }

  cells = List.filled_by(@target.cells.size, cell => @color_at(plan, cell))
  Picture { side: @target.side, cells }
}

fn Deck.is_solved_by(self, plan: [Placement]) -> Bool {
  require plan.size == @cards.size
  claim result == solves(self, plan)

  for cell, wanted in @target.cells {
    if @color_at(plan, cell) != wanted { return false }
  }

  true
}

// Whether the card, in this pose, only has inks where the target needs them.
pub fn fits(target: Picture, card: Card, pose: Pose) -> Bool {
  require card.side == target.side
  claim result == every cell, wanted in target.cells { wanted.allows(film_at(card, pose, cell)) }

  for cell, wanted in target.cells {
    if not wanted.allows(film_at(card, pose, cell)) { return false }
  }

  true
}

// No card can take an ink away, so each card of a solution fits the target by itself.
proof fn used_cards_fit(deck: Deck, plan: [Placement], card: Int, pose: Pose) {
  require solves(deck, plan), 0 <= card < plan.size, plan[card] == pose
  claim every cell, wanted in deck.target.cells {
    wanted.allows(film_at(deck.cards[card], pose, cell))
  } by {
    prove films_at(deck, plan, cell)[card] == film_at(deck.cards[card], pose, cell)
  }
}

// Returns what's worth trying with one card: leaving it out, and each pose that fits.
fn Deck.placements_to_try(self, card: Int) -> List<Placement> {
  require 0 <= card < @cards.size
  claim every plan: Plan {
    if solves(self, plan) { result.has(plan[card]) }
  } by {
    if plan[card] is some(pose) { used_cards_fit(self, plan, card, pose) }
  }

  var placements: List<Placement> = [none]
  for at, pose in Pose.all {
    invariant placements.has(none)
    invariant every tried in Pose.all[..at] {
      if fits(@target, @cards[card], tried) { placements.has(tried) }
    }

    if fits(@target, @cards[card], pose) { placements.push(pose) }
  }

  placements
}

// Returns each plan followed by each placement.
fn extended(plans: [Plan], placements: [Placement]) -> List<Plan> {
  claim every plan in plans {
    every placement in placements { result.has(plan + [placement]) }
  }

  claim every longer in result {
    any plan in plans { longer.size == plan.size + 1 }
  }

  plans.flat_map(plan => placements.map(placement => plan + [placement]))
}

pub fn Deck.solutions(self) -> List<Plan> {
  claim every plan in result { solves(self, plan) }
  claim every plan: Plan {
    if solves(self, plan) { result.has(plan) }
  }

  var plans: List<Plan> = [[]]
  for card in 0..@cards.size {
    invariant every plan in plans { plan.size == card }
    invariant every plan: Plan {
      if solves(self, plan) { plans.has(plan[..card]) }
    }

    plans = extended(plans, @placements_to_try(card))
  }

  // These plans all leave the white cells white, so a wrong one shows sooner in the others.
  colored =
    List.filled_by(@target.cells.size, cell => cell).filter(cell => @target.cells[cell] != :white)
  plans.filter(plan => {
    colored.all(cell => @color_at(plan, cell) == @target.cells[cell]) and @is_solved_by(plan)
  })
}
