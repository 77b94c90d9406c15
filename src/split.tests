import ./color { Color }
import ./model

test "each ink of the target is on just one card, and the cards are equally full" (
  colors: [Color; 9],
  layers: LayerCount,
  seed: Int,
) {
  target = Picture { side: 3, cells: colors.list() }
  var rng = random.new(seed)
  cards = split(target, layers, edit rng)
  expect cards.size == layers
  for cell, color in colors {
    expect cards.sum(card => Int(model.bits(card.cells[cell].name))) == model.bits(color.name)
  }

  loads = cards.map(card => card.cells.count(film => film != :clear)).sorted()
  expect loads.sum() == ink_count(target)
  expect loads[layers - 1] - loads[0] <= 1
}
