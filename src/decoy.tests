import ./gallery { Subject }
import ./mosaic
import ./split { split }

fn inked(card: Card) -> Int { card.cells.count(film => film != :clear) }

test "decoys are near copies that never fit, are all different, and share out the layers" (
  subject: Subject,
  seed: Int,
) {
  target = subject.picture()
  var rng = random.new(seed)
  layers = split(target, 4, edit rng)
  made = decoys(target, layers, 8, edit rng) else panic("the gallery has room for decoys")
  expect made.map(decoy => decoy.original).sorted() == [0, 0, 1, 1, 2, 2, 3, 3]
  for index, decoy in made {
    original = layers[decoy.original]
    var changes = 0
    for cell, film in decoy.card.cells {
      if film != original.cells[cell] { changes += 1 }
    }

    expect 1 <= changes <= 2
    expect inked(decoy.card) == inked(original)
    expect not Pose.all.any(pose => fits(target, decoy.card, pose))
    expect not made[..index].any(earlier => are_alike(earlier.card, decoy.card))
  }
}

test "the first strays border their own ink" {
  var rng = random.new(1)
  found = strays(mosaic.parse("c..\n...\n..."), edit rng)
  expect found.size == 26
  expect found[..2].sorted_by(stray => stray.cell)
    == [Stray { cell: 1, ink: :cyan }, Stray { cell: 3, ink: :cyan }]
}

test "a black picture has no decoy, since any card would hide in it" {
  target = mosaic.parse("kk\nkk")
  var rng = random.new(1)
  layers = split(target, 3, edit rng)
  expect decoys(target, layers, 1, edit rng) is none
}
