// The rules that keep one table of a class from copying another.
import ./grid { Card, Pose, posed, shows }
import ./kit { Kit }
import ./puzzle { Choice }
import ./solver { Deck }

// Whether no turn or flip makes a card of one deck look like a card of the other.
pub spec fn shares_no_card(deck: Deck, other: Deck) -> Bool {
  every card in deck.cards {
    every face in other.cards {
      every pose: Pose { not shows(card, pose, face) }
    }
  }
}

// Returns how each card of these sets looks in each pose.
pub fn printed_faces(kits: [Kit]) -> Set<Card> {
  cards = kits.flat_map(kit => kit.puzzle.deck.cards)
  Set.of(cards.flat_map(card => Pose.all.map(pose => posed(card, pose))))
}

// Whether no other choice of as many letters has been used less often than this one.
pub spec fn is_least_used(choice: [Bool], used: [Choice]) -> Bool {
  every other: Choice {
    if other.size == choice.size and other.count(is_in => is_in) == choice.count(is_in => is_in) {
      used.count(earlier => earlier == choice) <= used.count(earlier => earlier == other)
    }
  }
}

// Whether this choice may be the next answer, after those that were used.
pub fn is_due(choice: Choice, used: [Choice]) -> Bool {
  claim if result { is_least_used(choice, used) }

  times = used.count(earlier => earlier == choice)
  times == 0 or all_choices(choice.size, choice.count(is_in => is_in))
    .all(other => { times <= used.count(earlier => earlier == other) })
}

fn all_choices(cards: Size, chosen: Int) -> List<Choice> {
  claim every choice: Choice {
    if choice.size == cards and choice.count(is_in => is_in) == chosen { result.has(choice) }
  }

  if not 0 <= chosen <= cards { return [] }
  if cards == 0 { return [[]] }
  all_choices(cards - 1, chosen).map(choice => choice + [false])
    + all_choices(cards - 1, chosen - 1).map(choice => choice + [true])
}

expect all_choices(3, 2) == [[true, true, false], [true, false, true], [false, true, true]]
