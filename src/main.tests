// These tests run the real main on a simulated machine.
import codec
import random
import sha256
import server/scenarios { CommandResult, read_file, run_command, write_file }
import ./model
import ./paper { cards_of_set, lay_cards, printed_cards, printed_tiles }
import ./reader
import ./scene {
  mosaic_letters, refusal, saved_sheet, saved_sheets, sets_option, with_tool, write_hut_and_flag,
}
import ./viewer { is_near }

test "it says what it made and saved" with scenarios {
  with_tool(() => {
    expect run_command("out --picture duck --decoys 3 --seed 7") == CommandResult {
      stdout: "Made a puzzle: duck, seed 7, 4 of 7 cards\nSaved in out: cards-1.svg, cards-2.svg, target.svg, key.svg\n",
    }
  })
}

test "the seed that it prints makes the same puzzle again" with scenarios {
  with_tool(() => {
    printed = run_command("first").stdout
    seed = printed.cut_text("seed ").1?.cut(',').0 else panic("no seed")
    expect run_command("again --seed {seed}").exit_code == 0
    expect read_file("first/cards-1.svg") is some(sheet) and read_file("again/cards-1.svg") == sheet
  })
}

test "a refusal says why, and leaves the last puzzle alone" with scenarios {
  with_tool(() => {
    expect run_command("out --seed 1").exit_code == 0
    before = read_file("out/cards-1.svg")
    expect run_command("out --mosaic typo.txt")
      == refusal(2, "line 2: 'x' isn't a color. Use . c m y r g b or k")
    expect run_command("out --mosaic gone") == refusal(2, "\"gone\": no such file or folder")
    expect run_command("out --mosaic night.txt") == refusal(
      1,
      "found too few decoys. Ask for fewer, try another --seed, or use a larger picture with less black",
    )
    for wrong in ["--layers 2", "--layers 7", "--decoys 21", "--picture duck --mosaic night.txt"] {
      expect run_command("out {wrong}").exit_code == 2
    }

    expect run_command("typo.txt").exit_code == 3
    expect read_file("out/cards-1.svg") == before
  })
}

fn follow_key(layers: Int, decoys: Int) {
  target = printed_tiles("target.svg")[0].rows
  _ = lay_cards(printed_cards(), target, printed_tiles("key.svg"), layers, decoys)
}

test "following the key with the printed cards makes the printed target" (
  subject: Subject,
  recipe: Recipe,
) with scenarios {
  set_time_limit(120s)
  Recipe { layers, decoys, seed } = recipe
  with_tool(() => {
    options = "--picture {subject.name} --layers {layers} --decoys {decoys} --seed {seed}"
    expect run_command("out {options}").exit_code == 0
    expect printed_tiles("target.svg")[0].rows == model.picture_rows(subject.picture())
    follow_key(layers, decoys)
  })
}

test "of all stacks of the printed cards, only the key's cards make the target" with scenarios {
  set_time_limit(120s)
  source = each("--picture heart", "--picture boat", "--mosaic cross.txt")
  with_tool(() => {
    expect run_command("out {source} --layers 3 --decoys 2 --seed 5").exit_code == 0
    follow_key(3, 2)
    cards = printed_cards()
    key = printed_tiles("key.svg")
    var selections = model.matching_selections(
      printed_tiles("target.svg")[0].rows,
      cards.map((_, card) => card.rows),
    )
    selections.dedup()
    expect selections == [cards.keys().map(label => key.any(tile => tile.label == label))]
  })
}

// A square grid in the middle of a square card stays in place however the card is turned or
// flipped.
fn expect_cut_cards_to_line_up() {
  [target, frame] = printed_tiles("target.svg") else panic("no target and frame")
  expect frame.rows.flatten().all(ink => ink == 0)
  size = target.grid.width()
  expect size / F64(target.rows.size) >= 2.0
  for tile in printed_cards().values() + [target, frame] {
    expect is_near(tile.edge.width(), 78.0) and is_near(tile.edge.height(), 78.0)
    expect is_near(tile.grid.width(), size) and is_near(tile.grid.height(), size)
    expect tile.grid.is_centered_on(tile.edge)
    expect tile.rows.size == target.rows.size
  }
}

test "for a mosaic of any size, the cut cards line up and the key makes that mosaic"
    with scenarios {
  set_time_limit(120s)
  side = each(2..=32)
  var rng = random.new(side)
  rows = model.square(side, List.filled_by(side * side, _ => u8(rng.below(8))))
  layers = 3 + (side - 2) % 4
  with_tool(() => {
    write_file("own.txt", mosaic_letters(rows))
    expect run_command("out --mosaic own.txt --layers {layers} --decoys 2 --seed 1").exit_code == 0
    expect printed_tiles("target.svg")[0].rows == rows
    expect_cut_cards_to_line_up()
    follow_key(layers, 2)
  })
}

fn expect_room_for_everything(svg: Str) {
  page = viewer.view(svg)

  // A4 is the narrower and Letter the shorter, and a printer may need 10 mm at each edge.
  expect page.area.width() <= 210.0 - 20.0 and page.area.height() <= 279.4 - 20.0
  for mark in page.marks { expect page.area.surrounds(mark.area) }
  tiles = reader.tiles(page)
  for index, tile in tiles {
    expect not tiles[..index].any(earlier => earlier.edge.touches(tile.edge))
  }
}

test "any number of cards stay on their sheets and apart, and the rules count them" with scenarios {
  set_time_limit(120s)
  (layers, decoys) = (each(3..=6), each(0..=20))
  with_tool(() => {
    write_file("own.txt", "rg..\n..b.\ny...\n...c")
    options = "--mosaic own.txt --layers {layers} --decoys {decoys} --seed 1"
    expect run_command("out {options}").exit_code == 0
    for svg in saved_sheets() { expect_room_for_everything(svg) }
    expect printed_cards().size == layers + decoys
    expect_cut_cards_to_line_up()
    rules = viewer.view(saved_sheet("target.svg")).marks.map(mark => mark.words)
    expect rules.any(rule => rule.starts_with("Choose {layers} of the {layers + decoys} cards,"))
  })
}

test "each card is printed as the key says to start it, with its label readable at the top"
    with scenarios {
  with_tool(() => {
    expect run_command("out --seed 1").exit_code == 0
    expect viewer.view(saved_sheet("cards-1.svg")).marks.all(mark => mark.is_upright)
    expect printed_cards().count((_, card) => card.label_spot[0].has(1)) == 6
  })
}

test "a class's summary names each set's picture, and counts the sheets" with scenarios {
  set_time_limit(120s)
  ducks = List.filled_by(16, index => "Set {index + 1}: duck\n").join("")
  (options, summary) = each(
    (
      "--sets 3 --seed 7",
      "Made 3 sets: seed 7, 4 of 6 cards each\nSet 1: tulip\nSet 2: boat\nSet 3: duck\nSaved in out: 3 sheets of film, 3 targets, 3 keys and answers.svg\n",
    ),
    (
      "--sets 16 --picture duck --layers 6 --decoys 20 --seed 1",
      "Made 16 sets: seed 1, 6 of 26 cards each\n{ducks}Saved in out: 70 sheets of film, 16 targets, 16 keys and answers.svg\n",
    ),
    (
      "--sets 2 --picture fish --picture boat --layers 3 --decoys 0 --seed 4",
      "Made 2 sets: seed 4, 3 of 3 cards each\nSet 1: fish\nSet 2: boat\nSaved in out: 1 sheet of film, 2 targets, 2 keys and answers.svg\n",
    ),
    (
      "--sets 5 --mosaic hut.txt --mosaic art/flag.txt --layers 3 --decoys 1 --seed 5",
      "Made 5 sets: seed 5, 3 of 4 cards each\nSet 1: hut.txt\nSet 2: art/flag.txt\nSet 3: hut.txt\nSet 4: art/flag.txt\nSet 5: hut.txt\nSaved in out: 4 sheets of film, 5 targets, 5 keys and answers.svg\n",
    ),
  )
  with_tool(() => {
    write_hut_and_flag()
    expect run_command("out {options}") == CommandResult { stdout: summary }
  })
}

test "with no picture named, the sets go round the gallery from the seed's" (seed: Int) {
  names = Subject.all.map(subject => subject.name).sorted()
  expect gallery_from(seed).map(subject => subject.name)
    == List.filled_by(8, index => names[(seed.floor_mod(8) + index) % 8])
}

test "without --sets, the last picture or mosaic is still the one that counts" with scenarios {
  with_tool(() => {
    expect run_command("out --picture fish --picture duck --seed 7") == CommandResult {
      stdout: "Made a puzzle: duck, seed 7, 4 of 6 cards\nSaved in out: cards-1.svg, target.svg, key.svg\n",
    }

    expect run_command("out --mosaic gone --mosaic cross.txt --seed 1").exit_code == 0
    expect printed_tiles("target.svg")[0].rows.size == 3
  })
}

test "a class's refusal says why, and leaves the last run's sheets alone" with scenarios {
  with_tool(() => {
    write_file("tiny.txt", "cm\ny.\n")
    expect run_command("out --seed 1").exit_code == 0
    before = saved_sheets()
    expect run_command("out --sets 2 --mosaic tiny.txt --layers 3 --decoys 0 --seed 1") == refusal(
      1,
      "set 2: found no cards that differ from the earlier sets'. Ask for fewer sets, try another --seed, or use another picture",
    )
    expect run_command("out --sets 2 --mosaic night.txt --mosaic typo.txt")
      == refusal(2, "typo.txt: line 2: 'x' isn't a color. Use . c m y r g b or k")
    expect run_command("out --sets 2 --mosaic cross.txt --mosaic gone")
      == refusal(2, "\"gone\": no such file or folder")
    for wrong in [
      "1",
      "17",
      "two",
      "2 --picture duck --picture fish --picture boat --seed 1",
      "2 --mosaic cross.txt --mosaic cross.txt --mosaic cross.txt",
      "2 --picture duck --mosaic cross.txt",
    ] {
      run = run_command("out --sets {wrong}")
      expect run.exit_code == 2 and run.stdout == ""
    }

    expect saved_sheets() == before
  })
}

// Returns the labels that answers.svg gives for each set, once they've made that set's target.
fn follow_class_keys(sets: Int, layers: Int, decoys: Int) -> List<List<Text>> {
  cards = printed_cards()
  page = viewer.view(saved_sheet("answers.svg"))
  pictures = reader.tiles(page)
  expect pictures.size == sets
  List.filled_by(sets, index => {
    set = index + 1
    target = printed_tiles("target-{set}.svg")[0].rows
    key = printed_tiles("key-{set}.svg")
    answer = lay_cards(cards_of_set(cards, set), target, key, layers, decoys)
    expect pictures[index].rows == target
    expect reader.words_beside(page, pictures[index]) == ["Set {set}", answer.join(", ")]
    answer
  })
}

test "a class's cards fill the film in order, and each set's make its target as its key says"
    with scenarios {
  set_time_limit(120s)
  (sets, layers, decoys) = each((2, 3, 0), (3, 4, 3), (12, 5, 0), (16, 6, 20))
  with_tool(() => {
    options = "--sets {sets} --layers {layers} --decoys {decoys} --seed 3"
    expect run_command("out {options}").exit_code == 0
    _ = follow_class_keys(sets, layers, decoys)
    letters = "ABCDEFGHIJKLMNOPQRSTUVWXYZ"[..layers + decoys].char_list()
    labels = List.filled_by(sets, index => letters.map(letter => "{index + 1}{letter}")).flatten()
    for sheet, group in labels.chunks(6).list() {
      expect printed_tiles("cards-{sheet + 1}.svg").map(tile => tile.label) == group
    }

    for index in 0..sets {
      picture = model.picture_rows(Subject.all[(3 + index) % 8].picture())
      expect printed_tiles("target-{index + 1}.svg")[0].rows == picture
      for name in ["target", "key"] {
        expect saved_sheet("{name}-{index + 1}.svg").contains(">Set {index + 1}: ")
      }
    }

    expect saved_sheets().size == labels.size.ceil_div(6) + 2 * sets + 1
    for svg in saved_sheets() {
      expect svg.contains("seed 3,")
      expect_room_for_everything(svg)
    }
  })
}

test "of all stacks of a set's printed cards, only those in answers.svg make its target"
    with scenarios {
  set_time_limit(120s)
  with_tool(() => {
    write_file("own.txt", "rg..\n..b.\ny..k\n...c")
    options = "--sets 5 --mosaic own.txt --mosaic cross.txt --layers 3 --decoys 1 --seed 5"
    expect run_command("out {options}").exit_code == 0
    for index, answer in follow_class_keys(5, 3, 1) {
      cards = cards_of_set(printed_cards(), index + 1)
      target = printed_tiles("target-{index + 1}.svg")[0].rows
      expect target.size == [4, 3][index % 2]
      var selections = model.matching_selections(target, cards.map((_, card) => card.rows))
      selections.dedup()
      expect selections == [cards.keys().map(label => answer.has(label))]
    }
  })
}

test "a late table's set leaves the printed cards and keys of the others as they were"
    with scenarios {
  with_tool(() => {
    expect run_command("out --sets 4 --decoys 1 --seed 9").exit_code == 0
    (cards, key) = (printed_cards().values(), read_file("out/key-4.svg"))
    expect run_command("out --sets 7 --decoys 1 --seed 9").exit_code == 0
    expect printed_cards().values()[..20] == cards and read_file("out/key-4.svg") == key
  })
}

// Spares are made from the seed alone, so they only fit cards that are already cut out while this
// holds. The digests are of sheets that earlier versions saved.
test "the same seed and options still make the same sheets, byte for byte" with scenarios {
  (options, digest) = each(
    (
      "--picture duck --decoys 3 --seed 7",
      "be30052900f86632731afe1efab5c0d9193cc2a5f71124d8772ad5255d531758",
    ),
    (
      "--mosaic cross.txt --layers 3 --seed -1",
      "d96afeaea239dbac056913c6ddbbdd21e023d0f8e88d654df294a8520d95836b",
    ),
    (
      "--sets 3 --decoys 3 --seed 7",
      "757449f1f8eb1c6889bce65a2d6a6b842d7a9d69b97b4615a45b2e7fcfadc758",
    ),
    (
      "--mosaic sky.txt --decoys 6 --seed 1",
      "234cd0a27b025cfc9432dd944dfbffe48f26dd9ea36fbe338250770fcd31ca14",
    ),
    (
      "--mosaic cross.txt --layers 3 --seed -1 --spare e --spare A",
      "89ea6d41ccd5e75d1d6bcc4ebefc966ee7c2d58d5086cad79cf819d96817a78e",
    ),
    (
      "--sets 3 --decoys 3 --seed 7 --spare 3G --spare 1A --spare 2C",
      "aa88e56cfb85458d9b0a486ac5ca3150c14704f6f6cf43940071f981f49920ac",
    ),
  )
  with_tool(() => {
    expect run_command("out {options}").exit_code == 0
    expect codec.hex(sha256.sha256(saved_sheets().join(""))) == digest
  })
}

test "a class that another seed or fewer decoys would make is refused with that advice"
    with scenarios {
  set_time_limit(120s)
  class = "out --mosaic a.txt --sets 16"
  with_tool(() => {
    write_file("a.txt", ".ccc.\nc...c\nccccc\nc...c\nc...c\n")
    expect run_command("{class} --decoys 10 --seed 1") == refusal(
      1,
      "set 15: found no cards that differ from the earlier sets'. Ask for fewer sets or fewer --decoys, try another --seed, or use another picture",
    )
    expect run_command("{class} --decoys 10 --seed 16").exit_code == 0
    expect run_command("{class} --decoys 5 --seed 1").exit_code == 0
  })
}

// Only the search can be helped by another seed or fewer decoys, and a lack of ink never gets that
// far.
test "a search that gives up suggests another seed, and fewer decoys unless there are none" (
  layers: LayerCount,
  decoys: DecoyCount,
  sets: SetCount?,
  seed: Int,
) with scenarios {
  set_time_limit(120s)
  var rng = random.new(seed)
  cells = List.filled_by(4, _ => u8(rng.below(8)))
  has_enough_ink = cells.sum(bits => Int(bits.count_ones())) >= layers
  with_tool(() => {
    write_file("tiny.txt", mosaic_letters(model.square(2, cells)))
    for asked in [0, decoys] {
      options =
        "--mosaic tiny.txt --layers {layers} --decoys {asked} --seed {seed} {sets_option(sets)}"
      run = run_command("out {options}")
      if run.exit_code == 0 { continue }
      expect run.exit_code == 1 and run.stderr.contains("another --seed") == has_enough_ink
      suggests_fewer =
        ["fewer --decoys", "decoys. Ask for fewer"].any(it => run.stderr.contains(it))
      expect suggests_fewer == (has_enough_ink and asked > 0)
    }
  })
}
