// The rules that keep one table of a class from copying another.
import ./grid { Card, Pose, likeness_carries_over, posed, shows }
import ./kit { Kit }
import ./puzzle { Choice }

// Whether no turn or flip makes a card of these sets look like this one.
pub spec fn is_new(face: Card, kits: [Kit]) -> Bool {
  every kit in kits {
    every card in kit.puzzle.deck.cards {
      every pose: Pose { not shows(card, pose, face) }
    }
  }
}

// Returns how each card of these sets looks in each pose.
pub fn printed_faces(kits: [Kit]) -> Set<Card> {
  claim every face: Card {
    if not result.has(face) { is_new(face, kits) }
  }

  cards = kits.flat_map(kit => kit.puzzle.deck.cards)
  Set.of(cards.flat_map(card => faces_of(card)))
}

fn faces_of(card: Card) -> List<Card> {
  claim every pose: Pose, face: Card {
    if shows(card, pose, face) { result.has(face) }
  } by {
    prove result[Int(pose)] == face
  }

  Pose.all.map(pose => posed(card, pose))
}

pub proof fn new_in_every_pose(printed: Card, pose: Pose, face: Card, kits: [Kit]) {
  require shows(printed, pose, face), is_new(face, kits)
  claim is_new(printed, kits)

  prove every kit in kits {
    every card in kit.puzzle.deck.cards {
      every first: Pose { not shows(card, first, printed) }
    }
  } by {
    if shows(card, first, printed) { likeness_carries_over(card, first, printed, pose, face) }
  }
}

// Whether no other choice of as many letters has been used less often than this one.
pub spec fn is_least_used(choice: [Bool], used: [Choice]) -> Bool {
  every other: Choice {
    if other.size == choice.size and other.count(is_in => is_in) == choice.count(is_in => is_in) {
      used.count(earlier => earlier == choice) <= used.count(earlier => earlier == other)
    }
  }
}

// Whether this choice may be the next answer, after those that were used.
pub fn is_due(choice: Choice, used: [Choice]) -> Bool {
  claim if result { is_least_used(choice, used) }

  times = used.count(earlier => earlier == choice)
  times == 0 or all_choices(choice.size, choice.count(is_in => is_in))
    .all(other => { times <= used.count(earlier => earlier == other) })
}

fn all_choices(cards: Size, chosen: Int) -> List<Choice> {
  claim every choice: Choice {
    if choice.size == cards and choice.count(is_in => is_in) == chosen { result.has(choice) }
  }

  if not 0 <= chosen <= cards { return [] }
  if cards == 0 { return [[]] }
  all_choices(cards - 1, chosen).map(choice => choice + [false])
    + all_choices(cards - 1, chosen - 1).map(choice => choice + [true])
}

expect all_choices(3, 2) == [[true, true, false], [true, false, true], [false, true, true]]
