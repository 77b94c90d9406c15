import ./color { Color }
import ./gallery { Subject }
import ./grid { differing_cells }
import ./model
import ./mosaic

fn expect_as_ordered(kit: Kit, recipe: Recipe) {
  puzzle = kit.puzzle
  poses = puzzle.answer.filter_map(choice => choice)
  expect poses.size == recipe.layers
  expect poses.any(pose => pose.is_flipped) and poses.any(pose => pose.quarter_turns > 0)
  expect puzzle.deck.cards.size == recipe.layers + recipe.decoys
  expect kit.near_misses.size == recipe.decoys
  for miss in kit.near_misses {
    expect puzzle.answer[miss.decoy] is none and puzzle.answer[miss.replaces] is not none
    expect 1 <= differing_cells(miss.picture(puzzle), puzzle.deck.target).size <= 2
  }
}

test "each picture of the gallery makes any puzzle" (subject: Subject, recipe: Recipe) {
  set_time_limit(120s)
  expect_as_ordered(make(subject.picture(), recipe), recipe)
}

test "any small picture makes a puzzle, or is refused" (colors: [Color; 9], recipe: Recipe) {
  set_time_limit(120s)
  kit = make(Picture { side: 3, cells: colors.list() }, recipe) catch problem {
    inks = colors.sum(color => Int(model.bits(color.name).count_ones()))
    expect problem == if inks < recipe.layers { :too_little_ink } else { :too_few_decoys }
    expect inks < recipe.layers or recipe.decoys > 0
    return
  }

  expect_as_ordered(kit, recipe)
}

test "trying every stack finds only the answer's cards, even for symmetric pictures" {
  target = mosaic.parse(each("rg\nb.", "gg\ngg", "c.c\n.k.\nc.c", "ryr\nmbm\n.g.", "c..\n...\n.my"))
  puzzle = make(target, Recipe { layers: 3, decoys: 2, seed: each(0..3) }).puzzle
  cards = puzzle.deck.cards.map(model.card_rows)
  var selections = model.matching_selections(model.picture_rows(target), cards)
  selections.dedup()
  expect selections == [puzzle.answer.map(choice => choice is not none)]
}

test "a picture that can't make the puzzle is refused" {
  recipe = Recipe { layers: 3, decoys: 1, seed: 1 }
  expect make(mosaic.parse("..\n.."), recipe) fails :too_little_ink
  expect make(mosaic.parse("r.\n.."), recipe) fails :too_little_ink
  expect make(mosaic.parse("kk\nkk"), recipe) fails :too_few_decoys

  // Its layers have three inks each, and every such card fits it in some pose.
  expect make(mosaic.parse("rg\nbk"), recipe) fails :too_few_decoys
}
