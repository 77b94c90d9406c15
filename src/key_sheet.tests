import ./gallery { Subject }
import ./maker { Recipe }

fn number(tag: Str, name: Str) -> Int {
  rest = tag.cut_text(" {name}=\"").1 else panic("no such attribute")
  rest.cut('"').0.to_int() else panic("not a number")
}

test "every tile is on the page, for any number of cards" {
  recipe = Recipe { layers: each(3..=6), decoys: each(0..=20), seed: 1 }
  sheet = key_sheet(maker.make(Subject.boat.picture(), recipe), "")
  tiles = sheet.lines().filter(line => line.contains("viewBox=\"0 0 78 78\""))
  expect tiles.size == 2 * recipe.layers + recipe.decoys
  for tile in tiles {
    expect number(tile, "x") + number(tile, "width") < 190
    expect number(tile, "y") + number(tile, "height") < 250
  }
}
