// c m
// . y
const sample = Card { side: 2, cells: [:cyan, :magenta, :clear, :yellow] }

test "a right turn is clockwise, and a flip swaps left and right" {
  expect posed(sample, :right).cells == [:clear, :cyan, :yellow, :magenta]
  expect posed(sample, :flipped).cells == [:magenta, :cyan, :yellow, :clear]
}

test "a pose is its flip and then its turns" {
  pose = each(Pose.all)
  var card = if pose.is_flipped { posed(sample, :flipped) } else { sample }
  for _ in 0..pose.quarter_turns { card = posed(card, :right) }
  expect posed(sample, pose) == card
}

test "the inverse undoes a pose" (cells: [Film; 9], pose: Pose) {
  card = Card { side: 3, cells: cells.list() }
  expect posed(posed(card, pose.inverse()), pose) == card
}

test "cards are alike only if a pose makes them the same" {
  expect are_alike(sample, posed(sample, each(Pose.all)))
  expect not are_alike(sample, Card { side: 2, cells: [:cyan, :magenta, :yellow, :clear] })
}

test "neighbors stop at the edges" {
  expect neighbors(3, 4) == [1, 3, 5, 7]
  expect neighbors(3, 2) == [1, 5]
  expect neighbors(3, 6) == [3, 7]
}

test "a cell's counterparts are its images in every mirror and turn" {
  expect counterparts(4, 1).sorted() == [1, 2, 4, 7, 8, 11, 13, 14]
  expect counterparts(3, 4).all(cell => cell == 4)
}
