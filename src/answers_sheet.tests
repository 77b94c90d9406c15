import ./gallery { Subject }
import ./maker { Recipe }
import ./model
import ./reader
import ./viewer

test "any number of sets fit the page, each with its number, its target and its answer" {
  set_time_limit(120s)
  targets = List.filled_by(each(2..=16), index => Subject.all[index % 7].picture())
  class = Class(targets, Recipe { layers: 6, decoys: 20, seed: 1 })
  page = viewer.view(answers_sheet(class, ""))
  for mark in page.marks { expect page.area.surrounds(mark.area) }
  tiles = reader.tiles(page)
  expect tiles.map(tile => tile.rows) == targets.map(model.picture_rows)
  for index, tile in tiles {
    expect not tiles[..index].any(earlier => earlier.edge.touches(tile.edge))
    answer = class.sets[index].puzzle.answer
    letters = "ABCDEFGHIJKLMNOPQRSTUVWXYZ".char_list()
      .filter(letter => answer[Int(letter) - Int(u8('A'))] is not none)
    expect reader.words_beside(page, tile)
      == ["Set {index + 1}", letters.map(letter => "{index + 1}{letter}").join(", ")]
  }
}
