// Which spares can be asked for, and what they are. The folders that they may join are in
// saving.tests.
import random
import server/scenarios { CommandResult, read_file, run_command, write_file }
import ./gallery { Subject }
import ./maker { Recipe }
import ./model
import ./paper { cards_of_set, lay_cards, printed_cards, printed_tiles, spare_labels_on_film }
import ./reader
import ./scene {
  mosaic_letters, refusal, saved_sheet, saved_sheets, sets_option, spares_summary, with_tool,
  write_hut_and_flag,
}
import ./viewer { Area, Mark }

// Labels

test "a single puzzle's labels are letters, and a class's start with the set" {
  expect printed_labels(none, 3) == ["A", "B", "C"]
  expect printed_labels(2, 3) == ["1A", "1B", "1C", "2A", "2B", "2C"]
  expect printed_labels(16, 26).last() == "16Z"
}

test "labels keep their order, and may be typed in either case" {
  expect spare_labels(["3B", "1a", "12f"], printed_labels(12, 6)) == ["3B", "1A", "12F"]
  expect spare_labels(["g", "A"], printed_labels(none, 7)) == ["G", "A"]
}

test "a label that's on none of a class's cards is refused" {
  typed = each("9A", "0A", "1G", "B", "3", "03B", "+3B", "3BB", "B3", "3 B", "Card 3B", "3é", "")
  expect spare_labels(["1A", typed], printed_labels(8, 6)) fails LabelError.unknown(typed)
}

test "a label that's on none of a single puzzle's cards is refused" {
  typed = each("G", "g", "1A", "AA", "@", "")
  expect spare_labels([typed], printed_labels(none, 6)) fails LabelError.unknown(typed)
}

test "the same card twice is refused, whatever its case" {
  expect spare_labels(["3B", "1A", "3b"], printed_labels(8, 6)) fails LabelError.repeated("3b")
}

test "a wrong request for spares says why, and changes nothing" with scenarios {
  class = "out --sets 8 --seed 7"
  with_tool(() => {
    expect run_command(class).exit_code == 0 and run_command("{class} --spare 2C").exit_code == 0
    before = saved_sheets()
    expect run_command("{class} --spare 1A --spare 9A")
      == refusal(2, `--spare 9A: no card has the label "9A"`)
    expect run_command("{class} --spare 3B --spare 3B")
      == refusal(2, "--spare 3B: card 3B is asked for twice")
    expect run_command("out --mosaic night.txt --seed 1 --spare g")
      == refusal(2, `--spare g: no card has the label "G"`)
    expect run_command("out --mosaic night.txt --seed 1 --spare A").exit_code == 1
    seven = List.filled_by(7, index => "--spare {index + 1}A").join(" ")
    for (command, reason) in [
      ("out --picture duck --spare A", "--seed"),
      ("{class} {seven}", "six"),
    ] {
      run = run_command(command)
      expect run.exit_code == 2 and run.stdout == "" and run.stderr.lines()[0].contains(reason)
    }

    expect saved_sheets() == before
  })
}

// The sheet of spares

// Everything that's printed on a card, measured from its top left corner.
fn marks_on_card(name: Str, label: Str) -> List<Mark> {
  page = viewer.view(saved_sheet(name))
  edge = reader.tiles(page).first_where(tile => tile.label == label)?.edge else panic("no card")
  page.marks.filter(mark => edge.has(mark.area.center())).map(mark => {
    Area { left, top, right, bottom } = mark.area
    (x, y) = (edge.left, edge.top)
    Mark {
      ..mark,
      area: Area { left: left - x, top: top - y, right: right - x, bottom: bottom - y },
    }
  })
}

test "a spare has just the marks of the card that it replaces, in the same places" (
  recipe: Recipe,
  sets: SetCount?,
  shuffle: Int,
) with scenarios {
  set_time_limit(120s)
  Recipe { layers, decoys, seed } = recipe
  command = "out --layers {layers} --decoys {decoys} --seed {seed} {sets_option(sets)}"
  var rng = random.new(shuffle)
  card_count = (sets else 1) * (layers + decoys)
  lost = rng.sample(List.filled_by(card_count, at => at), 1 + rng.below(min(card_count, 6)))
  with_tool(() => {
    expect run_command(command).exit_code == 0
    sheets = lost.map(at => "cards-{at / 6 + 1}.svg")
    labels = List.filled_by(lost.size, slot => printed_tiles(sheets[slot])[lost[slot] % 6].label)
    options = labels.map(label => "--spare {label}").join(" ")
    expect run_command("{command} {options}").exit_code == 0
    expect spare_labels_on_film() == labels
    for slot, label in labels {
      (spare, card) = (marks_on_card("spares.svg", label), marks_on_card(sheets[slot], label))
      expect spare.size == card.size
      for at, mark in spare {
        expect mark.area.matches(card[at].area) and Mark { ..mark, area: card[at].area } == card[at]
      }
    }
  })
}

test "a sheet of spares is a sheet of film under another heading" with scenarios {
  (options, set) = each(("--mosaic cross.txt", ""), ("--sets 2", "1"))
  spares = "ABCDEF".char_list().map(letter => "--spare {set}{letter}").join(" ")
  with_tool(() => {
    expect run_command("out {options} --seed 41").exit_code == 0
    expect run_command("out {options} --seed 41 {spares}").exit_code == 0
    film = saved_sheet("cards-1.svg")
    heading = "Cards, sheet 1 of {if set == "" { 1 } else { 2 }}"
    expect film.contains("seed 41,")
    expect read_file("out/spares.svg") == film.replace(heading, "Spare cards")
  })
}

// Each spare's picture in the summary

test "the summary shows up a spare that's from the wrong picture" with scenarios {
  with_tool(() => {
    expect run_command("out --sets 8 --seed 7 --picture duck --picture fish --spare 2B")
      == spares_summary("1 spare card: 2B (fish)")
    expect run_command("new --sets 8 --seed 7 --spare 2B")
      == CommandResult { stdout: "Made 1 spare card: 2B (boat)\nSaved in new: spares.svg\n" }
  })
}

test "a spare's mosaic is named by its path, as it was typed" with scenarios {
  class = "out --sets 3 --mosaic hut.txt --mosaic art/flag.txt --layers 3 --decoys 1 --seed 5"
  with_tool(() => {
    write_hut_and_flag()
    expect run_command("{class} --spare 3a --spare 2D")
      == spares_summary("2 spare cards: 3A (hut.txt), 2D (art/flag.txt)")
    expect run_command("out --mosaic hut.txt --mosaic ./art//flag.txt --seed 5 --spare b")
      == spares_summary("1 spare card: B (./art//flag.txt)")
  })
}

// Returns the label and the picture that a summary gives for each spare.
fn named_spares(summary: Str) -> List<(Text, Text)> {
  listed = summary.lines()[0].cut_text(": ").1 else panic("no spares")
  listed.split_text(", ").map(spare => {
    (label, some(rest)) = spare.cut_text(" (") else panic("a spare's picture isn't named")
    (copy label, copy rest.trim_suffix(")"))
  })
}

test "with the rest of its set, each spare makes the picture that the summary names" (
  subjects: List<Subject>,
  are_mosaics: Bool,
  sets: SetCount?,
  seed: Int,
) with scenarios {
  set_time_limit(120s)
  var pictures = Map.of(Subject.all, it => (copy it.name, model.picture_rows(it.picture())))
  var options = "--seed {seed} {sets_option(sets)}"
  var rng = random.new(seed)
  lost = rng.sample(printed_labels(sets, 6), 1 + rng.below(6))
  with_tool(() => {
    for index, subject in subjects.first_items(sets else 3) {
      path = "art/{index}.txt"
      pictures[path] = model.picture_rows(subject.picture())
      write_file(path, mosaic_letters(pictures[path]))
      options.add(if are_mosaics { " --mosaic {path}" } else { " --picture {subject.name}" })
    }

    expect run_command("out {options}").exit_code == 0
    run = run_command("out {options} {lost.map(label => "--spare {label}").join(" ")}")
    named = named_spares(run.stdout)
    expect named.map(spare => spare.0) == lost
    (film, spares) = (printed_cards(), printed_tiles("spares.svg"))
    for slot, (label, picture) in named {
      set = label[..label.size - 1].to_int()
      var cards = set.map(number => cards_of_set(film, number)) else copy film
      cards[label] = spares[slot]
      key = printed_tiles(set.map(number => "key-{number}.svg") else "key.svg")
      _ = lay_cards(cards, pictures[picture], key, 4, 2)
    }
  })
}
