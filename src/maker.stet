// Makes a puzzle from a picture: splits it, adds decoys, scrambles the cards and has them checked.
import random
import ./copying { is_due, is_least_used, is_new, new_in_every_pose, printed_faces }
import ./decoy { Decoy, decoys, make_room }
import ./grid { Card, Picture, Pose, turned_away }
import ./kit { Kit, NearMiss, a_near_copy_almost_fits, covers_the_decoys }
import ./puzzle { Selection, Puzzle }
import ./solver { Deck, Plan }
import ./split { LayerCount, ink_count, shuffled_indexes, split }

// With six layers, this is the last card that has a letter.
pub type DecoyCount = Int where 0 <= it <= 20, "must be from 0 to 20"

pub data Recipe { layers: LayerCount, decoys: DecoyCount, seed: Int }

pub type MakeError = too_little_ink | too_few_decoys | too_alike

// Says what went wrong and what may help, to someone who asked for so many decoys.
pub table explain(reason: MakeError, asked: DecoyCount) -> Str {
  :too_little_ink | _ => "the picture has too few colored cells to put ink on every layer"
  :too_few_decoys | _ => "found too few decoys. Ask for fewer, try another --seed, or use a larger picture with less black"
  :too_alike      | 0 => "found no cards that differ from the earlier sets'. Ask for fewer sets, try another --seed, or use another picture"
  :too_alike      | _ => "found no cards that differ from the earlier sets'. Ask for fewer sets or fewer --decoys, try another --seed, or use another picture"
}

// A small or dark picture has few decoys, and another split of it may have more.
const splits_to_try = 200

// The first splits are left to chance. The rest make room for decoys, which favors one card.
const plain_splits = 100

// In a class, `earlier` has the sets before this one, which it mustn't copy.
pub fn make(target: Picture, recipe: Recipe, earlier: [Kit] = []) -> Kit {
  claim if succeeds { result.puzzle.deck.target == target }
  claim if succeeds {
    result.puzzle.deck.cards.size == recipe.layers + recipe.decoys
      and result.puzzle.layer_count() == recipe.layers
      and result.near_misses.size == recipe.decoys
  }

  claim if succeeds {
    every card in result.puzzle.deck.cards { is_new(card, earlier) }
  }

  claim if succeeds {
    is_least_used(result.puzzle.selection(), earlier.map(kit => kit.puzzle.selection()))
  }

  // With enough ink, only a lack of decoys or an earlier set can refuse a picture.
  claim (fails MakeError.too_little_ink) == (ink_count(target) < recipe.layers)
  claim if fails MakeError.too_few_decoys { recipe.decoys > 0 }
  claim if fails MakeError.too_alike { not earlier.is_empty() }

  if ink_count(target) < recipe.layers { fail MakeError.too_little_ink }
  taken = printed_faces(earlier)
  var rng = random.stream(recipe.seed, earlier.size), found_a_copy = false
  for tried in 0..splits_to_try {
    invariant if found_a_copy { not earlier.is_empty() } else { tried == 0 or recipe.decoys > 0 }

    var layers = split(target, recipe.layers, edit rng)
    if tried >= plain_splits { make_room(target, edit layers, edit rng) }
    fakes = decoys(target, layers, recipe.decoys, edit rng) else continue
    if layers.any(layer => taken.has(layer)) or fakes.any(fake => taken.has(fake.card)) {
      found_a_copy = true
      continue
    }

    return deal(target, layers, fakes, earlier, edit rng)
  }

  fail if found_a_copy { MakeError.too_alike } else { MakeError.too_few_decoys }
}

// Shuffles the layers among the decoys, and prints each card turned away from how it has to lie.
fn deal(
  target: Picture,
  layers: [Card],
  fakes: [Decoy],
  earlier: [Kit],
  edit rng: random.Rng,
) -> Kit {
  proved require every fake in fakes { fake.imitates(target, layers) }
  proved require every layer in layers { is_new(layer, earlier) }
  proved require every fake in fakes { is_new(fake.card, earlier) }
  claim result.puzzle.deck.target == target
  claim result.puzzle.deck.cards.size == layers.size + fakes.size
  claim result.puzzle.layer_count() == layers.size
  claim result.near_misses.size == fakes.size
  claim every card in result.puzzle.deck.cards { is_new(card, earlier) }
  claim is_least_used(result.puzzle.selection(), earlier.map(kit => kit.puzzle.selection()))

  laid = layers.list() + fakes.map(fake => fake.card)
  var poses = answer_poses(layers.size, edit rng)
  for _ in fakes { poses.push(Pose.all[rng.below(Pose.all.size)]) }

  used = earlier.map(kit => kit.puzzle.selection())
  order = dealing_order(laid.size, layers.size, used, edit rng)
  proof each_is_dealt_once(order, layers.size, fakes.size)
  cards = order.map(from => turned_away(laid[from], poses[from]))
  prove every at, card in cards { is_new(card, earlier) } by {
    new_in_every_pose(card, poses[order[at]], laid[order[at]], earlier)
  }

  answer: Plan = order.map(from => if from < layers.size { some(poses[from]) } else { none })

  // The layers have no ink to spare, and no decoy fits, so only a bug could fail this check.
  puzzle = Puzzle.checked(Deck { target, cards }, answer) else panic("the puzzle failed its check")
  var near_misses = List<NearMiss>()
  for decoy, from in order {
    if from < layers.size { continue }
    fake = fakes[from - layers.size]
    replaces = order.find(fake.original) else panic("every layer is dealt")
    miss = NearMiss { decoy, pose: poses[from], replaces }
    proof a_near_copy_almost_fits(puzzle, miss, fake.card, layers[fake.original])
    near_misses.push(miss)
  }

  Kit(puzzle, near_misses)
}

// Shuffles the cards until the first `layers` of them land on a selection of letters that's due.
fn dealing_order(cards: Size, layers: Size, used: [Selection], edit rng: random.Rng) -> List<Int> {
  claim is_permutation(result, range_list(0, cards))
  claim is_least_used(result.map(from => from < layers), used)

  loop {
    order = shuffled_indexes(cards, edit rng)
    if is_due(order.map(from => from < layers), used) { return order }
  }
}

// Returns different poses, of which only some are flipped, so the answer needs both turns and
// flips.
fn answer_poses(count: Size, edit rng: random.Rng) -> List<Pose> {
  require count >= 2

  loop {
    poses = rng.sample(Pose.all, count)
    if 0 < poses.count(pose => pose.is_flipped) < count { return poses }
  }
}

proof fn each_is_dealt_once(order: [Int], layers: Int, fakes: Int) {
  require layers >= 0, fakes >= 0, is_permutation(order, range_list(0, layers + fakes))
  claim order.size == layers + fakes
  claim order.count(from => from < layers) == layers
  claim order.count(from => from >= layers) == fakes

  count_below(layers + fakes, layers)
}

proof fn count_below(size: Int, limit: Int) {
  require size >= 0, limit >= 0
  claim range_list(0, size).count(index => index < limit) == min(size, limit)
}
