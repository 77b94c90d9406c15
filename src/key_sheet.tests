import ./gallery { Subject }
import ./maker { Recipe }
import ./reader
import ./viewer

test "every tile is on the page, for any number of cards" {
  set_time_limit(120s)
  recipe = Recipe { layers: each(3..=6), decoys: each(0..=20), seed: 1 }
  sheet = key_sheet(maker.make(Subject.boat.picture(), recipe), "", each(none, some(16)))
  tiles = reader.outlines(viewer.view(sheet))
  expect tiles.size == 2 * recipe.layers + recipe.decoys
  for tile in tiles { expect tile.area.right < 190.0 and tile.area.bottom < 250.0 }
}

test "a set's key has its number in the heading, and wherever it names a card" {
  kit = maker.make(Subject.boat.picture(), Recipe { layers: 4, decoys: 2, seed: 1 })
  plain = viewer.view(key_sheet(kit, "")).marks.map(mark => mark.words)
  numbered = viewer.view(key_sheet(kit, "", set: 12)).marks.map(mark => mark.words)
  expect numbered[0] == "Set 12: Answer key"
  expect numbered[1..] == plain[1..].map(line => match line.cut_text(" in place of ") {
    (decoy, some(replaced)) => "12{decoy} in place of 12{replaced}"
    else => line.replace("Card ", "Card 12")
  })
}
