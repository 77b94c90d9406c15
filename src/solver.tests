import ./model
import ./mosaic

fn card(cells: [Film; 4]) -> Card { Card { side: 2, cells: cells.list() } }

test "finds the one way to make a lopsided picture" {
  cards = [card([:cyan, :magenta, :clear, :clear]), card([:yellow, :clear, :cyan, :clear])]
  deck = Deck { target: mosaic.parse("gm\nc."), cards }
  expect deck.solutions() == [[:upright, :upright]]
  expect deck.stack([:right]) == mosaic.parse(".c\n.m")
}

test "a card that adds nothing new still makes another solution" {
  cards = [card([:cyan, :magenta, :clear, :clear]), card([:cyan, :clear, :clear, :clear])]
  solutions = Deck { target: mosaic.parse("cm\n.."), cards }.solutions()
  expect solutions.has([:upright, none]) and solutions.has([:upright, :upright])
}

test "finds just what trying everything finds" (films: [[Film; 4]; 3], plan: [Pose?; 3]) {
  cards = films.map(cells => card(cells))
  target = Deck { target: mosaic.parse("..\n.."), cards }.stack(plan)
  found =
    Deck { target, cards }.solutions().map(each => each.map(placement => placement is not none))
  expected = model.matching_selections(model.picture_rows(target), cards.map(model.card_rows))
  expect not found.is_empty()
  expect found.sorted() == expected.sorted()
}
