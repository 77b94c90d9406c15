// Prints the saved sheets, cuts out the cards and follows the keys.
import random
import server/scenarios { read_file, run_command, write_file }
import ./gallery { Subject }
import ./maker { Recipe }
import ./model
import ./paper { cards_of_set, lay_cards, printed_cards, printed_tiles }
import ./reader
import ./scene { mosaic_letters, saved_sheet, saved_sheets, with_tool }
import ./viewer { is_near }

// A single puzzle

fn follow_key(layers: Int, decoys: Int) {
  target = printed_tiles("target.svg")[0].rows
  _ = lay_cards(printed_cards(), target, printed_tiles("key.svg"), layers, decoys)
}

test "following the key with the printed cards makes the printed target" (
  subject: Subject,
  recipe: Recipe,
) with scenarios {
  set_time_limit(120s)
  Recipe { layers, decoys, seed } = recipe
  with_tool(() => {
    options = "--picture {subject.name} --layers {layers} --decoys {decoys} --seed {seed}"
    expect run_command("out {options}").exit_code == 0
    expect printed_tiles("target.svg")[0].rows == model.picture_rows(subject.picture())
    follow_key(layers, decoys)
  })
}

test "of all stacks of the printed cards, only the key's cards make the target" with scenarios {
  set_time_limit(120s)
  source = each("--picture heart", "--picture boat", "--mosaic cross.txt")
  with_tool(() => {
    expect run_command("out {source} --layers 3 --decoys 2 --seed 5").exit_code == 0
    follow_key(3, 2)
    cards = printed_cards()
    key = printed_tiles("key.svg")
    var selections = model.matching_selections(
      printed_tiles("target.svg")[0].rows,
      cards.map((_, card) => card.rows),
    )
    selections.dedup()
    expect selections == [cards.keys().map(label => key.any(tile => tile.label == label))]
  })
}

test "each card is printed as the key says to start it, with its label readable at the top"
    with scenarios {
  with_tool(() => {
    expect run_command("out --seed 1").exit_code == 0
    expect viewer.view(saved_sheet("cards-1.svg")).marks.all(mark => mark.is_upright)
    expect printed_cards().count((_, card) => card.label_spot[0].has(1)) == 6
  })
}

// A square grid in the middle of a square card stays in place however the card is turned or
// flipped.
fn expect_cut_cards_to_line_up() {
  [target, frame] = printed_tiles("target.svg") else panic("no target and frame")
  expect frame.rows.flatten().all(ink => ink == 0)
  size = target.grid.width()
  expect size / F64(target.rows.size) >= 2.0
  for tile in printed_cards().values() + [target, frame] {
    expect is_near(tile.edge.width(), 78.0) and is_near(tile.edge.height(), 78.0)
    expect is_near(tile.grid.width(), size) and is_near(tile.grid.height(), size)
    expect tile.grid.is_centered_on(tile.edge)
    expect tile.rows.size == target.rows.size
  }
}

test "for a mosaic of any size, the cut cards line up and the key makes that mosaic"
    with scenarios {
  set_time_limit(120s)
  side = each(2..=32)
  var rng = random.new(side)
  rows = model.square(side, List.filled_by(side * side, _ => u8(rng.below(8))))
  layers = 3 + (side - 2) % 4
  with_tool(() => {
    write_file("own.txt", mosaic_letters(rows))
    expect run_command("out --mosaic own.txt --layers {layers} --decoys 2 --seed 1").exit_code == 0
    expect printed_tiles("target.svg")[0].rows == rows
    expect_cut_cards_to_line_up()
    follow_key(layers, 2)
  })
}

fn expect_room_for_everything(svg: Str) {
  page = viewer.view(svg)

  // A4 is the narrower and Letter the shorter, and a printer may need 10 mm at each edge.
  expect page.area.width() <= 210.0 - 20.0 and page.area.height() <= 279.4 - 20.0
  for mark in page.marks { expect page.area.surrounds(mark.area) }
  tiles = reader.tiles(page)
  for index, tile in tiles {
    expect not tiles[..index].any(earlier => earlier.edge.touches(tile.edge))
  }
}

test "any number of cards stay on their sheets and apart, and the rules count them" with scenarios {
  set_time_limit(120s)
  (layers, decoys) = (each(3..=6), each(0..=20))
  with_tool(() => {
    write_file("own.txt", "rg..\n..b.\ny...\n...c")
    options = "--mosaic own.txt --layers {layers} --decoys {decoys} --seed 1"
    expect run_command("out {options}").exit_code == 0
    for svg in saved_sheets() { expect_room_for_everything(svg) }
    expect printed_cards().size == layers + decoys
    expect_cut_cards_to_line_up()
    rules = viewer.view(saved_sheet("target.svg")).marks.map(mark => mark.words)
    expect rules.any(rule => rule.starts_with("Choose {layers} of the {layers + decoys} cards,"))
  })
}

// A class

// Returns the labels that answers.svg gives for each set, once they've made that set's target.
fn follow_class_keys(sets: Int, layers: Int, decoys: Int) -> List<List<Text>> {
  cards = printed_cards()
  page = viewer.view(saved_sheet("answers.svg"))
  pictures = reader.tiles(page)
  expect pictures.size == sets
  List.filled_by(sets, index => {
    set = index + 1
    target = printed_tiles("target-{set}.svg")[0].rows
    key = printed_tiles("key-{set}.svg")
    answer = lay_cards(cards_of_set(cards, set), target, key, layers, decoys)
    expect pictures[index].rows == target
    expect reader.words_beside(page, pictures[index]) == ["Set {set}", answer.join(", ")]
    answer
  })
}

test "a class's cards fill the film in order, and each set's make its target as its key says"
    with scenarios {
  set_time_limit(120s)
  (sets, layers, decoys) = each((2, 3, 0), (3, 4, 3), (12, 5, 0), (16, 6, 20))
  with_tool(() => {
    options = "--sets {sets} --layers {layers} --decoys {decoys} --seed 3"
    expect run_command("out {options}").exit_code == 0
    _ = follow_class_keys(sets, layers, decoys)
    letters = "ABCDEFGHIJKLMNOPQRSTUVWXYZ"[..layers + decoys].char_list()
    labels = List.filled_by(sets, index => letters.map(letter => "{index + 1}{letter}")).flatten()
    for sheet, group in labels.chunks(6).list() {
      expect printed_tiles("cards-{sheet + 1}.svg").map(tile => tile.label) == group
    }

    for index in 0..sets {
      picture = model.picture_rows(Subject.all[(3 + index) % 8].picture())
      expect printed_tiles("target-{index + 1}.svg")[0].rows == picture
      for name in ["target", "key"] {
        expect saved_sheet("{name}-{index + 1}.svg").contains(">Set {index + 1}: ")
      }
    }

    expect saved_sheets().size == labels.size.ceil_div(6) + 2 * sets + 1
    for svg in saved_sheets() {
      expect svg.contains("seed 3,")
      expect_room_for_everything(svg)
    }
  })
}

test "of all stacks of a set's printed cards, only those in answers.svg make its target"
    with scenarios {
  set_time_limit(120s)
  with_tool(() => {
    write_file("own.txt", "rg..\n..b.\ny..k\n...c")
    options = "--sets 5 --mosaic own.txt --mosaic cross.txt --layers 3 --decoys 1 --seed 5"
    expect run_command("out {options}").exit_code == 0
    for index, answer in follow_class_keys(5, 3, 1) {
      cards = cards_of_set(printed_cards(), index + 1)
      target = printed_tiles("target-{index + 1}.svg")[0].rows
      expect target.size == [4, 3][index % 2]
      var selections = model.matching_selections(target, cards.map((_, card) => card.rows))
      selections.dedup()
      expect selections == [cards.keys().map(label => answer.has(label))]
    }
  })
}

test "a late table's set leaves the printed cards and keys of the others as they were"
    with scenarios {
  with_tool(() => {
    expect run_command("out --sets 4 --decoys 1 --seed 9").exit_code == 0
    (cards, key) = (printed_cards().values(), read_file("out/key-4.svg"))
    expect run_command("out --sets 7 --decoys 1 --seed 9").exit_code == 0
    expect printed_cards().values()[..20] == cards and read_file("out/key-4.svg") == key
  })
}
