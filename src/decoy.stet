// Makes decoys, each a copy of one of the answer's cards with a single ink out of place.
import random
import ./color { Film, inks }
import ./grid { Card, Picture, Pose, are_alike, counterparts, neighbors }
import ./solver { fits }
import ./split { gather, shuffled_indexes }

// `card` lies the same way as the layer that it imitates, whose index is `original`.
pub data Decoy { card: Card, original: Int }

// An ink in a cell where the target has none of it.
data Stray { cell: Int, ink: Film }

// Whether the card differs from the layer in at most two cells, and has an ink where the target
// has none of it.
pub spec fn is_near_copy(target: Picture, card: Card, layer: Card) -> Bool {
  card.side == target.side
    and layer.side == target.side
    and changed_cells(card, layer) <= 2
    and any cell, wanted in target.cells { not wanted.allows(card.cells[cell]) }
}

spec fn changed_cells(card: Card, layer: Card) -> Int {
  require card.side == layer.side

  range_list(0, layer.cells.size).count(cell => card.cells[cell] != layer.cells[cell])
}

pub spec fn Decoy.imitates(self, target: Picture, layers: [Card]) -> Bool {
  0 <= @original < layers.size and is_near_copy(target, @card, layers[@original])
}

spec fn Stray.is_wrong_for(self, target: Picture) -> Bool {
  0 <= @cell < target.cells.size and not target.cells[@cell].allows(@ink)
}

// Returns `count` different decoys, or none if these layers don't have so many. The layers take
// turns at being imitated, but one that has no decoy left is passed over.
pub fn decoys(target: Picture, layers: [Card], count: Size, edit rng: random.Rng) -> List<Decoy>? {
  require every layer in layers { layer.side == target.side }
  claim if result is some(found) { found.size == count } else { count > 0 }
  claim if result is some(found) {
    every decoy in found { decoy.imitates(target, layers) }
  }

  var made = List<Decoy>()
  for _ in 0..count { made.push(try next_decoy(target, layers, made, edit rng)) }

  made
}

// In a dark picture, nearly any stray can be turned out of sight. So this picks one, and gathers
// its ink onto the first layer, until every pose would bring that ink to the stray's cell.
pub fn make_room(target: Picture, edit layers: [Card], edit rng: random.Rng) {
  stray = strays(target, edit rng).first() else return
  gather(edit layers, stray.ink, counterparts(target.side, stray.cell), edit rng)
}

fn next_decoy(target: Picture, layers: [Card], made: [Decoy], edit rng: random.Rng) -> Decoy? {
  require every layer in layers { layer.side == target.side }
  claim if result is some(decoy) { decoy.imitates(target, layers) }

  originals = shuffled_indexes(layers.size, edit rng)
    .sorted_by(layer => made.count(decoy => decoy.original == layer))
  for original in originals {
    for stray in strays(target, edit rng) {
      if imitation(target, layers[original], stray, made, edit rng) is some(card) {
        return Decoy { card, original }
      }
    }
  }

  none
}

// Returns a copy of the layer that has this stray, or none if no such copy makes a new decoy.
fn imitation(
  target: Picture,
  layer: Card,
  stray: Stray,
  made: [Decoy],
  edit rng: random.Rng,
) -> Card? {
  proved require layer.side == target.side, stray.is_wrong_for(target)
  claim if result is some(card) { is_near_copy(target, card, layer) }

  wipes = wipeable_cells(layer, stray, edit rng)

  // Wiping can't stop a card from fitting, so this saves trying each cell of a large, dark picture.
  if can_hide(target, with_stray(layer, stray, wiped: stray.cell)) { return none }
  for wiped in wipes {
    card = with_stray(layer, stray, wiped)
    if can_hide(target, card) or made.any(decoy => are_alike(decoy.card, card)) { continue }
    return card
  }

  none
}

// A decoy that fit in any pose could be added to the answer, which would be a second solution.
fn can_hide(target: Picture, card: Card) -> Bool { Pose.all.any(pose => fits(target, card, pose)) }

// Returns every stray, with the hardest to spot first: those beside a cell that does need the ink.
fn strays(target: Picture, edit rng: random.Rng) -> List<Stray> {
  claim every stray in result { stray.is_wrong_for(target) }

  var found = List<Stray>()
  for cell, color in target.cells {
    for ink in inks {
      if not color.allows(ink) { found.push(Stray { cell, ink }) }
    }
  }

  rng.shuffle(edit found)
  found.sorted_by(stray => not borders_its_ink(target, stray))
}

fn borders_its_ink(target: Picture, stray: Stray) -> Bool {
  neighbors(target.side, stray.cell).any(cell => target.cells[cell].allows(stray.ink))
}

// The stray recolors an inked cell, or else another is wiped, so that counting gives nothing away.
fn wipeable_cells(layer: Card, stray: Stray, edit rng: random.Rng) -> List<Int> {
  if layer.cells[stray.cell] != :clear { return [stray.cell] }
  shuffled_indexes(layer.cells.size, edit rng).filter(cell => layer.cells[cell] != :clear)
}

fn with_stray(layer: Card, stray: Stray, wiped: Int) -> Card {
  claim result.side == layer.side and result.cells[stray.cell] == stray.ink
  claim changed_cells(result, layer) <= 2

  var card = layer
  card.cells[wiped] = :clear
  card.cells[stray.cell] = stray.ink
  card
}
