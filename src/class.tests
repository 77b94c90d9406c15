import ./color { Color }
import ./gallery { Subject }
import ./model
import ./mosaic

fn expect_no_shared_card(class: Class) {
  var seen = Set<List<u8>>()
  for kit in class.sets {
    cards = kit.puzzle.deck.cards.map(model.card_rows)
    for card in cards { expect not seen.has(card.flatten()) }
    for card in cards { seen.extend(model.faces(card)) }
  }
}

// Within a round, which has a set for each possible selection, no two answers have the same
// letters.
fn expect_answers_in_rounds(class: Class, recipe: Recipe) {
  var round_size = 1
  for step in 1..=recipe.layers { round_size = round_size * (recipe.decoys + step) / step }
  for round in class.sets.chunks(round_size) {
    expect Set.of(round.map(kit => kit.puzzle.answer.map(pose => pose is none))).size == round.size
  }
}

test "any picture of the gallery makes any class" (
  subject: Subject,
  count: SetCount,
  recipe: Recipe,
) {
  set_time_limit(120s)
  class = Class(List.filled(count, subject.picture()), recipe)
  expect class.sets.size == count
  expect_no_shared_card(class)
  expect_answers_in_rounds(class, recipe)
}

test "with few selections of letters, each is used once before any comes round again" {
  set_time_limit(120s)
  recipe = Recipe { layers: each(3..=6), decoys: each(0..=3), seed: each(0..3) }
  expect_answers_in_rounds(Class(List.filled(16, Subject.duck.picture()), recipe), recipe)
}

// These have so few cards that sets left to chance would share some.
test "the sets of a small picture share no card, even a decoy, and even if it's symmetric" {
  set_time_limit(120s)
  target = mosaic.parse(each("rg.\nb.c\n.my", "g.g\n.k.\ng.g", "ryr\n...\n.g."))
  recipe = Recipe { layers: 3, decoys: each(0, 3), seed: each(0..5) }
  expect_no_shared_card(Class([target, target], recipe))
}

test "any small pictures make sets that share no card, up to the first that's refused" (
  colors: [Color; 9],
  count: SetCount,
  recipe: Recipe,
) {
  set_time_limit(120s)

  // The second is the first turned halfway, so any card could belong to either.
  pictures = [colors.list(), colors.reversed()].map(cells => Picture { side: 3, cells })
  targets = List.filled_by(count, index => pictures[index % 2])
  class = Class(targets, recipe) catch failed { Class(targets[..failed.number - 1], recipe) }
  expect_no_shared_card(class)
}

test "more sets leave the earlier ones as they were" (count: SetCount, recipe: Recipe) {
  set_time_limit(120s)
  targets = List.filled_by(count, index => Subject.all[index % 3].picture())
  expect Class(targets, recipe).sets[..count - 1] == Class(targets[..count - 1], recipe).sets
}

test "set 1 is the single puzzle of that seed" (subject: Subject, recipe: Recipe) {
  target = subject.picture()
  expect Class([target, target], recipe).sets[0] == maker.make(target, recipe)
}

test "a refusal names the first set that can't be made, and why" {
  duck = Subject.duck.picture()
  (tiny, blank, night) = (mosaic.parse("cm\ny."), mosaic.parse("..\n.."), mosaic.parse("kk\nkk"))
  recipe = Recipe { layers: 3, decoys: 1, seed: 1 }
  expect Class([blank, night], recipe) fails FailedSet { number: 1, reason: :too_little_ink }
  expect Class([duck, night, blank], recipe) fails FailedSet { number: 2, reason: :too_few_decoys }
  expect Class([tiny, duck, tiny, blank], Recipe { ..recipe, decoys: 0 }) fails FailedSet {
    number: 3,
    reason: :too_alike,
  }
}
