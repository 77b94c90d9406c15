// The rules that keep one table of a class from copying another.
import ./grid { Card, Pose, likeness_carries_over, posed, shows }
import ./kit { Kit }
import ./puzzle { Selection }

// Whether no turn or flip makes a card of these sets look like this one.
pub spec fn is_new(face: Card, kits: [Kit]) -> Bool {
  every kit in kits {
    every card in kit.puzzle.deck.cards {
      every pose: Pose { not shows(card, pose, face) }
    }
  }
}

// Returns how each card of these sets looks in each pose.
pub fn printed_faces(kits: [Kit]) -> Set<Card> {
  claim every face: Card {
    if not result.has(face) { is_new(face, kits) }
  }

  cards = kits.flat_map(kit => kit.puzzle.deck.cards)
  Set.of(cards.flat_map(card => faces_of(card)))
}

fn faces_of(card: Card) -> List<Card> {
  claim every pose: Pose, face: Card {
    if shows(card, pose, face) { result.has(face) }
  } by {
    prove result[Int(pose)] == face
  }

  Pose.all.map(pose => posed(card, pose))
}

pub proof fn new_in_every_pose(printed: Card, pose: Pose, face: Card, kits: [Kit]) {
  require shows(printed, pose, face), is_new(face, kits)
  claim is_new(printed, kits)

  prove every kit in kits {
    every card in kit.puzzle.deck.cards {
      every first: Pose { not shows(card, first, printed) }
    }
  } by {
    if shows(card, first, printed) { likeness_carries_over(card, first, printed, pose, face) }
  }
}

// Whether no other selection of as many letters has been used less often than this one.
pub spec fn is_least_used(selection: [Bool], used: [Selection]) -> Bool {
  every other: Selection {
    if other.size == selection.size
        and other.count(is_in => is_in) == selection.count(is_in => is_in) {
      used.count(earlier => earlier == selection) <= used.count(earlier => earlier == other)
    }
  }
}

// Whether this selection may be the next answer, after those that were used.
pub fn is_due(selection: Selection, used: [Selection]) -> Bool {
  claim if result { is_least_used(selection, used) }

  times = used.count(earlier => earlier == selection)
  times == 0 or all_selections(selection.size, selection.count(is_in => is_in))
    .all(other => { times <= used.count(earlier => earlier == other) })
}

fn all_selections(cards: Size, chosen: Int) -> List<Selection> {
  claim every selection: Selection {
    if selection.size == cards and selection.count(is_in => is_in) == chosen {
      result.has(selection)
    }
  }

  if not 0 <= chosen <= cards { return [] }
  if cards == 0 { return [[]] }
  all_selections(cards - 1, chosen).map(selection => selection + [false])
    + all_selections(cards - 1, chosen - 1).map(selection => selection + [true])
}

expect all_selections(3, 2) == [[true, true, false], [true, false, true], [false, true, true]]
