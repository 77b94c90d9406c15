import ./color { Color }
import ./gallery { Subject }
import ./grid { Side, differing_cells }
import ./model
import ./mosaic

fn expect_as_ordered(kit: Kit, recipe: Recipe) {
  puzzle = kit.puzzle
  poses = puzzle.answer.filter_map(placement => placement)
  expect poses.size == recipe.layers
  expect poses.any(pose => pose.is_flipped) and poses.any(pose => pose.quarter_turns > 0)
  expect puzzle.deck.cards.size == recipe.layers + recipe.decoys
  expect kit.near_misses.size == recipe.decoys
  for miss in kit.near_misses {
    expect puzzle.answer[miss.decoy] is none and puzzle.answer[miss.replaces] is not none
    expect 1 <= differing_cells(miss.picture(puzzle), puzzle.deck.target).size <= 2
  }

  expect poses.all(pose => poses.count(other => other == pose) == 1)
  expect not poses.all(pose => pose.is_flipped)
  expect_even_inks(kit)
  for index, miss in kit.near_misses {
    faces = model.faces(model.card_rows(puzzle.deck.cards[miss.decoy]))
    for earlier in kit.near_misses[..index] {
      expect not faces.has(model.card_rows(puzzle.deck.cards[earlier.decoy]).flatten())
    }
  }
}

fn expect_even_inks(kit: Kit) {
  deck = kit.puzzle.deck
  inked = deck.cards.map(card => card.cells.count(film => film != :clear))
  for miss in kit.near_misses { expect inked[miss.decoy] == inked[miss.replaces] }
  var loads = List<Int>()
  for card, placement in kit.puzzle.answer {
    if placement is not none { loads.push(inked[card]) }
  }

  expect loads.all(load => loads.all(other => load - other <= 1))

  // The answer makes the target, so with no more ink than that, none lies on itself.
  expect loads.sum() == deck.target.cells.sum(color => Int(model.bits(color.name).count_ones()))
}

test "each picture of the gallery makes any puzzle" (subject: Subject, recipe: Recipe) {
  set_time_limit(120s)
  expect_as_ordered(make(subject.picture(), recipe), recipe)
}

test "any small picture makes a puzzle, or is refused" (colors: [Color; 9], recipe: Recipe) {
  set_time_limit(120s)
  kit = make(Picture { side: 3, cells: colors.list() }, recipe) catch problem {
    inks = colors.sum(color => Int(model.bits(color.name).count_ones()))
    expect problem == if inks < recipe.layers { :too_little_ink } else { :too_few_decoys }
    expect inks < recipe.layers or recipe.decoys > 0
    return
  }

  expect_as_ordered(kit, recipe)
}

// A smaller picture may rightly be refused.
type LargerSide = Side where it >= 5

test "a larger picture of random colors makes any puzzle" (side: LargerSide, recipe: Recipe) {
  set_time_limit(120s)
  var rng = random.new(recipe.seed)
  cells = List.filled_by(side * side, _ => Color.all[rng.below(8)])
  expect_as_ordered(make(Picture { side, cells }, recipe), recipe)
}

// Large enough for one card of a dark picture to have all 20 decoys, and small enough to be quick.
type RoomySide = Side where 8 <= it <= 11

// These pictures have the fewest places for a wrong ink.
test "one speck of any color, anywhere on black, makes any puzzle" (
  side: RoomySide,
  recipe: Recipe,
) {
  set_time_limit(120s)
  speck = each(Color.all.filter(color => color != :black))
  var rng = random.new(recipe.seed), cells = List.filled(side * side, Color.black)
  cells[rng.below(cells.size)] = speck
  expect_as_ordered(make(Picture { side, cells }, recipe), recipe)
}

test "a night sky with one red star makes a puzzle" {
  night = "kkkkkkkk\n"
  target = mosaic.parse("{night}kkrkkkkk\n{night.repeat(6)}")
  recipe = Recipe { layers: 4, decoys: 2, seed: each(1..=5) }
  expect_as_ordered(make(target, recipe), recipe)
}

test "the answer's cards aren't always the same letters" {
  answers = List.filled_by(
    20,
    seed => make(Subject.boat.picture(), Recipe { layers: 3, decoys: 3, seed }).puzzle.answer,
  )
  for card in 0..6 {
    expect 0 < answers.count(answer => answer[card] is none) < answers.size
  }
}

test "trying every stack finds only the answer's cards, even for symmetric pictures" {
  target = mosaic.parse(each("rg\nb.", "gg\ngg", "c.c\n.k.\nc.c", "ryr\nmbm\n.g.", "c..\n...\n.my"))
  puzzle = make(target, Recipe { layers: 3, decoys: 2, seed: each(0..3) }).puzzle
  cards = puzzle.deck.cards.map(model.card_rows)
  var selections = model.matching_selections(model.picture_rows(target), cards)
  selections.dedup()
  expect selections == [puzzle.answer.map(placement => placement is not none)]
}

test "a picture that can't make the puzzle is refused" {
  recipe = Recipe { layers: 3, decoys: 1, seed: 1 }
  expect make(mosaic.parse("..\n.."), recipe) fails :too_little_ink
  expect make(mosaic.parse("r.\n.."), recipe) fails :too_little_ink
  expect make(mosaic.parse("kk\nkk"), recipe) fails :too_few_decoys

  // Its layers have three inks each, and every such card fits it in some pose.
  expect make(mosaic.parse("rg\nbk"), recipe) fails :too_few_decoys
}
