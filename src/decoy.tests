import ./color { Color }
import ./gallery { Subject }
import ./model
import ./mosaic
import ./split { LayerCount, ink_count, split }

fn inked(card: Card) -> Int { card.cells.count(film => film != :clear) }

test "decoys are near copies that never fit, are all different, and share out the layers" (
  subject: Subject,
  seed: Int,
) {
  target = subject.picture()
  var rng = random.new(seed)
  layers = split(target, 4, edit rng)
  made = decoys(target, layers, 8, edit rng) else panic("the gallery has room for decoys")
  expect made.map(decoy => decoy.original).sorted() == [0, 0, 1, 1, 2, 2, 3, 3]
  for index, decoy in made {
    original = layers[decoy.original]
    var changes = 0
    for cell, film in decoy.card.cells {
      if film != original.cells[cell] { changes += 1 }
    }

    expect 1 <= changes <= 2
    expect inked(decoy.card) == inked(original)
    expect not Pose.all.any(pose => fits(target, decoy.card, pose))
    expect not made[..index].any(earlier => are_alike(earlier.card, decoy.card))
  }
}

test "the first strays border their own ink" {
  var rng = random.new(1)
  found = strays(mosaic.parse("c..\n...\n..."), edit rng)
  expect found.size == 26
  expect found[..2].sorted_by(stray => stray.cell)
    == [Stray { cell: 1, ink: :cyan }, Stray { cell: 3, ink: :cyan }]
}

test "a black picture has no decoy, since any card would hide in it" {
  target = mosaic.parse("kk\nkk")
  var rng = random.new(1)
  layers = split(target, 3, edit rng)
  expect decoys(target, layers, 1, edit rng) is none
}

// A card that could be a decoy, in the model's ink bits.
data Candidate { cells: List<u8>, borders_its_ink: Bool }

// Tries every way to take one ink off the layer and put a wrong one on.
fn candidates(target: Picture, layer: Card) -> List<Candidate> {
  side = target.side
  goal = model.picture_rows(target).flatten()
  original = model.card_rows(layer).flatten()
  places = List.filled_by(goal.size, cell => cell)
  var found = List<Candidate>()
  for to in places {
    beside = places.filter(at => (at / side - to / side).abs() + (at % side - to % side).abs() == 1)
    for ink in [u8(1), 2, 4].filter(bit => (goal[to] & bit) == 0) {
      for from in places.filter(at => original[at] != 0) {
        var cells = copy original
        cells[from] = 0
        if cells[to] != 0 { continue }
        cells[to] = ink
        faces = model.faces(model.square(side, cells))
        if faces.any(face => model.overlaid(goal, face) == goal) { continue }
        found.push(Candidate { cells, borders_its_ink: beside.any(at => (goal[at] & ink) != 0) })
      }
    }
  }

  found
}

// Goes through the decoys as they were made, and compares each with all that were left to choose.
// Returns how many are left at the end.
fn expect_fair_choices(target: Picture, layers: [Card], made: [Decoy]) -> Int {
  var left = layers.map(layer => candidates(target, layer))
  var turns = List.filled(layers.size, 0)
  for Decoy { card, original } in made {
    rows = model.card_rows(card)
    chosen = left[original].filter(candidate => candidate.cells == rows.flatten())
    expect chosen.size == 1
    expect chosen[0].borders_its_ink == left[original].any(candidate => candidate.borders_its_ink)
    for layer, count in turns {
      if count < turns[original] { expect left[layer].is_empty() }
    }

    turns[original] += 1
    faces = model.faces(rows)
    for edit list in left { list.retain(candidate => not faces.has(candidate.cells)) }
  }

  left.sum(list => list.size)
}

test "a layer misses its turn only when it has no decoy left" {
  target = mosaic.parse("bgb\ngrg\nkrk")
  var rng = random.new(532), uneven_splits = 0
  for _ in 0..100 {
    layers = split(target, 5, edit rng)
    made = decoys(target, layers, 20, edit rng) else continue
    _ = expect_fair_choices(target, layers, made)
    turns = List.filled_by(5, layer => made.count(decoy => decoy.original == layer))
    if turns != [4, 4, 4, 4, 4] { uneven_splits += 1 }
  }

  expect uneven_splits > 0
}

test "any small picture's decoys take turns, and hide their wrong ink where they can" (
  colors: [Color; 16],
  count: LayerCount,
  seed: Int,
) {
  set_time_limit(120s)
  side = each(2..=4)
  target = Picture { side, cells: colors[..side * side].list() }
  if ink_count(target) < count { return }  // `make` refuses these.
  var rng = random.new(seed), made = List<Decoy>()
  layers = split(target, count, edit rng)
  while made.size < 20 {
    made.push(next_decoy(target, layers, made, edit rng) else break)
  }

  left = expect_fair_choices(target, layers, made)
  expect made.size == 20 or left == 0
}
