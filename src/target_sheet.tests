import ./gallery { Subject }
import ./maker { Recipe }
import ./model
import ./reader { color_name }
import ./viewer { Area, Mark, Page }

test "the printed table names each mix, row by row" {
  source = mixing_table(0).into_text()
  names = source.split_text("</text>").filter_map(part => part.cut_last('>').1).join(" ")
  expect names.trim()
    == [
      "white cyan magenta yellow red green blue black",
      "+ cyan cyan cyan blue green black green blue black",
      "+ magenta magenta blue magenta red red black blue black",
      "+ yellow yellow green red yellow red green black black",
    ].join(" ")
}

test "a set's target has its number in the heading, and says which cards to use" {
  kit = maker.make(Subject.boat.picture(), Recipe { layers: 3, decoys: 0, seed: 1 })
  lines = viewer.view(target_sheet(kit.puzzle, "", set: 12)).marks.map(mark => mark.words)
  expect lines[0] == "Set 12: Stack the Colored Panes"
  expect lines.has("Use only the cards with the number 12. Only one choice of cards works.")
}

fn printed_page() -> Page {
  kit = maker.make(Subject.boat.picture(), Recipe { layers: 3, decoys: 0, seed: 1 })
  viewer.view(target_sheet(kit.puzzle, ""))
}

fn swatches(page: Page) -> List<Mark> {
  title = page.marks.first_where(mark => mark.words == "Mixing table") else panic("no table")
  page.marks.filter(mark => mark.shape == :rect and mark.area.top > title.area.top)
}

fn ink_bits(patch: Mark) -> u8 { model.bits(color_name(patch.fill)) }

test "each swatch is painted as the mix of those that head its column and its row" {
  all = swatches(printed_page())
  top_row = all.filter(patch => all.all(other => other.area.bottom > patch.area.top))
  left_column = all.filter(patch => all.all(other => other.area.right > patch.area.left))
  expect top_row.map(ink_bits).sorted() == [0, 1, 2, 3, 4, 5, 6, 7]
  expect left_column.map(ink_bits).sorted() == [1, 2, 4]
  expect all.size == 8 + 3 + 8 * 3
  for under in top_row {
    for film in left_column {
      crossing = Area { ..under.area, top: film.area.top, bottom: film.area.bottom }
      found = all.filter(patch => patch.area.matches(crossing))
      expect found.map(ink_bits) == [ink_bits(under) | ink_bits(film)]
    }
  }
}

test "each swatch stands clear, with the name of its color just below it" {
  page = printed_page()
  for patch in swatches(page) {
    expect page.marks.count(mark => mark.area.touches(patch.area)) == 1
    below = Area { ..patch.area, top: patch.area.bottom, bottom: patch.area.bottom + 5.0 }
    expect page.marks.filter(mark => below.surrounds(mark.area)).map(mark => mark.words)
      == [color_name(patch.fill)]
  }
}
