import ./color { Color }
import ./grid { counterparts }
import ./model

test "each ink of the target is on just one card, and the cards are equally full" (
  colors: [Color; 9],
  layers: LayerCount,
  seed: Int,
) {
  target = Picture { side: 3, cells: colors.list() }
  var rng = random.new(seed)
  cards = split(target, layers, edit rng)
  expect cards.size == layers
  for cell, color in colors {
    expect cards.sum(card => Int(model.bits(card.cells[cell].name))) == model.bits(color.name)
  }

  loads = cards.map(card => card.cells.count(film => film != :clear)).sorted()
  expect loads.sum() == ink_count(target)
  expect loads[layers - 1] - loads[0] <= 1
}

test "gathering an ink keeps each cell's films, and how full each card is" (
  colors: [Color; 16],
  layers: LayerCount,
  seed: Int,
) {
  var rng = random.new(seed)
  before = split(Picture { side: 4, cells: colors.list() }, layers, edit rng)
  cells = counterparts(4, rng.below(16))
  var after = copy before
  gather(edit after, each(inks), cells, edit rng)
  for cell in 0..16 {
    expect after.map(card => card.cells[cell].name).sorted()
      == before.map(card => card.cells[cell].name).sorted()
  }

  expect after.map(card => card.cells.count(film => film != :clear))
    == before.map(card => card.cells.count(film => film != :clear))
}
