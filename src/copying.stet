// The rules that keep one table of a class from copying another.
import ./grid { Card, Pose, posed, shows }
import ./kit { Kit }
import ./solver { Deck }

// Whether no turn or flip makes a card of one deck look like a card of the other.
pub spec fn shares_no_card(deck: Deck, other: Deck) -> Bool {
  every card in deck.cards {
    every face in other.cards {
      every pose: Pose { not shows(card, pose, face) }
    }
  }
}

// Returns how each card of these sets looks in each pose.
pub fn printed_faces(kits: [Kit]) -> Set<Card> {
  cards = kits.flat_map(kit => kit.puzzle.deck.cards)
  Set.of(cards.flat_map(card => Pose.all.map(pose => posed(card, pose))))
}
