// The command's options, summaries and refusals.
import random
import server/scenarios { CommandResult, read_file, run_command, write_file }
import ./model
import ./paper { printed_tiles }
import ./scene {
  mosaic_letters, names_in, refusal, saved_digest, saved_sheets, sets_option, with_tool,
  write_hut_and_flag,
}

// What it makes and says

test "it says what it made and saved" with scenarios {
  with_tool(() => {
    expect run_command("out --picture duck --decoys 3 --seed 7") == CommandResult {
      stdout: "Made a puzzle: duck, seed 7, 4 of 7 cards\nSaved in out: cards-1.svg, cards-2.svg, target.svg, key.svg\n",
    }

    expect run_command("out --layers 6 --decoys 20 --seed -1") == CommandResult {
      stdout: "Made a puzzle: tulip, seed -1, 6 of 26 cards\nSaved in out: cards-1.svg, cards-2.svg, cards-3.svg, cards-4.svg, cards-5.svg, target.svg, key.svg\n",
    }
  })
}

test "a class's summary names each set's picture, and counts the sheets" with scenarios {
  set_time_limit(120s)
  ducks = List.filled_by(16, index => "Set {index + 1}: duck\n").join("")
  (options, summary) = each(
    (
      "--sets 3 --seed 7",
      "Made 3 sets: seed 7, 4 of 6 cards each\nSet 1: tulip\nSet 2: boat\nSet 3: duck\nSaved in out: 3 sheets of film, 3 targets, 3 keys and answers.svg\n",
    ),
    (
      "--sets 16 --picture duck --layers 6 --decoys 20 --seed 1",
      "Made 16 sets: seed 1, 6 of 26 cards each\n{ducks}Saved in out: 70 sheets of film, 16 targets, 16 keys and answers.svg\n",
    ),
    (
      "--sets 2 --picture fish --picture boat --layers 3 --decoys 0 --seed 4",
      "Made 2 sets: seed 4, 3 of 3 cards each\nSet 1: fish\nSet 2: boat\nSaved in out: 1 sheet of film, 2 targets, 2 keys and answers.svg\n",
    ),
    (
      "--sets 5 --mosaic hut.txt --mosaic art/flag.txt --layers 3 --decoys 1 --seed 5",
      "Made 5 sets: seed 5, 3 of 4 cards each\nSet 1: hut.txt\nSet 2: art/flag.txt\nSet 3: hut.txt\nSet 4: art/flag.txt\nSet 5: hut.txt\nSaved in out: 4 sheets of film, 5 targets, 5 keys and answers.svg\n",
    ),
  )
  with_tool(() => {
    write_hut_and_flag()
    expect run_command("out {options}") == CommandResult { stdout: summary }
  })
}

test "without --sets, the last picture or mosaic is still the one that counts" with scenarios {
  with_tool(() => {
    expect run_command("out --picture fish --picture duck --seed 7") == CommandResult {
      stdout: "Made a puzzle: duck, seed 7, 4 of 6 cards\nSaved in out: cards-1.svg, target.svg, key.svg\n",
    }

    expect run_command("out --mosaic gone --mosaic cross.txt --seed 1").exit_code == 0
    expect printed_tiles("target.svg")[0].rows.size == 3
  })
}

test "a loosely typed mosaic makes its puzzle, even after one that's missing" with scenarios {
  with_tool(() => {
    write_file("hut.txt", "C C R C C\r\nc r r r c\r\n\r\nRRRRR\r\ncybyc\r\nggggg\r\n")
    expect run_command("out --mosaic gone.txt --mosaic hut.txt --layers 3 --seed 5")
      == CommandResult {
        stdout: "Made a puzzle: own mosaic, seed 5, 3 of 5 cards\nSaved in out: cards-1.svg, target.svg, key.svg\n",
      }

    expect saved_digest() == "69ac79416e8c1ace62cfaa3b8300cd190b1f5178e62870331d879933ab1b07aa"
  })
}

test "the seed that it prints makes the same puzzle again" with scenarios {
  with_tool(() => {
    printed = run_command("first").stdout
    seed = printed.cut_text("seed ").1?.cut(',').0 else panic("no seed")
    expect run_command("again --seed {seed}").exit_code == 0
    expect read_file("first/cards-1.svg") is some(sheet) and read_file("again/cards-1.svg") == sheet
  })
}

// Spares are made from the seed alone, so they only fit cards that are already cut out while this
// holds. The digests are of sheets that earlier versions saved.
test "the same seed and options still make the same sheets, byte for byte" with scenarios {
  (options, digest) = each(
    (
      "--picture duck --decoys 3 --seed 7",
      "be30052900f86632731afe1efab5c0d9193cc2a5f71124d8772ad5255d531758",
    ),
    (
      "--mosaic cross.txt --layers 3 --seed -1",
      "d96afeaea239dbac056913c6ddbbdd21e023d0f8e88d654df294a8520d95836b",
    ),
    (
      "--layers 6 --decoys 20 --seed -1",
      "d88ebf8ab5bcd7aada017d4be701e04b0df81be327e22ba38e3210a2ab0677ac",
    ),
    (
      "--sets 3 --decoys 3 --seed 7",
      "757449f1f8eb1c6889bce65a2d6a6b842d7a9d69b97b4615a45b2e7fcfadc758",
    ),
    (
      "--mosaic sky.txt --decoys 6 --seed 1",
      "234cd0a27b025cfc9432dd944dfbffe48f26dd9ea36fbe338250770fcd31ca14",
    ),
    (
      "--mosaic cross.txt --layers 3 --seed -1 --spare e --spare A",
      "89ea6d41ccd5e75d1d6bcc4ebefc966ee7c2d58d5086cad79cf819d96817a78e",
    ),
    (
      "--sets 3 --decoys 3 --seed 7 --spare 3G --spare 1A --spare 2C",
      "aa88e56cfb85458d9b0a486ac5ca3150c14704f6f6cf43940071f981f49920ac",
    ),
  )
  with_tool(() => {
    expect run_command("out {options}").exit_code == 0
    expect saved_digest() == digest
  })
}

// Refusals

test "a refusal says why, and leaves the last puzzle alone" with scenarios {
  with_tool(() => {
    expect run_command("out --seed 1").exit_code == 0
    before = read_file("out/cards-1.svg")
    expect run_command("out --mosaic typo.txt")
      == refusal(2, "line 2: 'x' isn't a color. Use . c m y r g b or k")
    expect run_command("out --mosaic gone") == refusal(2, "\"gone\": no such file or folder")
    expect run_command("out --mosaic night.txt") == refusal(
      1,
      "found too few decoys. Ask for fewer, try another --seed, or use a larger picture with less black",
    )
    for wrong in ["--layers 2", "--layers 7", "--decoys 21", "--picture duck --mosaic night.txt"] {
      expect run_command("out {wrong}").exit_code == 2
    }

    expect run_command("typo.txt").exit_code == 3
    expect read_file("out/cards-1.svg") == before
  })
}

test "a class's refusal says why, and leaves the last run's sheets alone" with scenarios {
  with_tool(() => {
    write_file("tiny.txt", "cm\ny.\n")
    expect run_command("out --seed 1").exit_code == 0
    before = saved_sheets()
    expect run_command("out --sets 2 --mosaic tiny.txt --layers 3 --decoys 0 --seed 1") == refusal(
      1,
      "set 2: found no cards that differ from the earlier sets'. Ask for fewer sets, try another --seed, or use another picture",
    )
    expect run_command("out --sets 2 --mosaic night.txt --mosaic typo.txt")
      == refusal(2, "typo.txt: line 2: 'x' isn't a color. Use . c m y r g b or k")
    expect run_command("out --sets 2 --mosaic cross.txt --mosaic gone")
      == refusal(2, "\"gone\": no such file or folder")
    for wrong in [
      "1",
      "17",
      "two",
      "2 --picture duck --picture fish --picture boat --seed 1",
      "2 --mosaic cross.txt --mosaic cross.txt --mosaic cross.txt",
      "2 --picture duck --mosaic cross.txt",
    ] {
      run = run_command("out --sets {wrong}")
      expect run.exit_code == 2 and run.stdout == ""
    }

    expect saved_sheets() == before
  })
}

test "a refused run doesn't even make its folder" with scenarios {
  (options, refused) = each(
    (
      "--sets 2 --mosaic hut.txt --mosaic typo.txt",
      refusal(2, "typo.txt: line 3: 'x' isn't a color. Use . c m y r g b or k"),
    ),
    (
      "--mosaic faint.txt --decoys 0",
      refusal(1, "the picture has too few colored cells to put ink on every layer"),
    ),
    ("--mosaic night.txt --spare g", refusal(2, `--spare g: no card has the label "G"`)),
  )
  with_tool(() => {
    write_hut_and_flag()
    write_file("typo.txt", "rg\n\nbx\n")
    write_file("faint.txt", "r.\nc.\n")
    expect run_command("out/new {options} --seed 1") == refused
    expect names_in("out") == ["plan.txt"]
  })
}

test "a class that another seed or fewer decoys would make is refused with that advice"
    with scenarios {
  set_time_limit(120s)
  class = "out --mosaic a.txt --sets 16"
  with_tool(() => {
    write_file("a.txt", ".ccc.\nc...c\nccccc\nc...c\nc...c\n")
    expect run_command("{class} --decoys 10 --seed 1") == refusal(
      1,
      "set 15: found no cards that differ from the earlier sets'. Ask for fewer sets or fewer --decoys, try another --seed, or use another picture",
    )
    expect run_command("{class} --decoys 10 --seed 16").exit_code == 0
    expect run_command("{class} --decoys 5 --seed 1").exit_code == 0
  })
}

// Only the search can be helped by another seed or fewer decoys, and a lack of ink never gets that
// far.
test "a search that gives up suggests another seed, and fewer decoys unless there are none" (
  layers: LayerCount,
  decoys: DecoyCount,
  sets: SetCount?,
  seed: Int,
) with scenarios {
  set_time_limit(120s)
  var rng = random.new(seed)
  cells = List.filled_by(4, _ => u8(rng.below(8)))
  has_enough_ink = cells.sum(bits => Int(bits.count_ones())) >= layers
  with_tool(() => {
    write_file("tiny.txt", mosaic_letters(model.square(2, cells)))
    for asked in [0, decoys] {
      options =
        "--mosaic tiny.txt --layers {layers} --decoys {asked} --seed {seed} {sets_option(sets)}"
      run = run_command("out {options}")
      if run.exit_code == 0 { continue }
      expect run.exit_code == 1 and run.stderr.contains("another --seed") == has_enough_ink
      suggests_fewer =
        ["fewer --decoys", "decoys. Ask for fewer"].any(it => run.stderr.contains(it))
      expect suggests_fewer == (has_enough_ink and asked > 0)
    }
  })
}
