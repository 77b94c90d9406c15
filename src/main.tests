// These tests run the real main on a simulated machine.
import server/scenarios { CommandResult, read_file, run_command }

fn with_tool(scene: fn()) {
  scenarios.run(
    main,
    autostart: false,
    files: [("typo.txt", "rg\nbx\n"), ("night.txt", "kk\nkk\n"), ("out/plan.txt", "Monday")],
    scene,
  )
}

fn refusal(exit_code: u8, message: Str) -> CommandResult {
  CommandResult { exit_code, stderr: "panes: {message}\n" }
}

test "it says what it made and saved" with scenarios {
  with_tool(() => {
    expect run_command("out --picture duck --decoys 3 --seed 7") == CommandResult {
      stdout: "Made a puzzle: duck, seed 7, 4 of 7 cards\nSaved in out: cards-1.svg, cards-2.svg, target.svg, key.svg\n",
    }
  })
}

test "the seed that it prints makes the same puzzle again" with scenarios {
  with_tool(() => {
    printed = run_command("first").stdout
    seed = printed.cut_text("seed ").1?.cut(',').0 else panic("no seed")
    expect run_command("again --seed {seed}").exit_code == 0
    expect read_file("first/cards-1.svg") is some(sheet) and read_file("again/cards-1.svg") == sheet
  })
}

test "a smaller puzzle leaves none of a larger one's sheets, and keeps other files" with scenarios {
  with_tool(() => {
    expect run_command("out --layers 6 --decoys 20 --seed -1").exit_code == 0
    expect read_file("out/cards-5.svg") is not none
    expect run_command("out --seed 2").exit_code == 0
    for number in 2..=5 { expect read_file("out/cards-{number}.svg") is none }
    expect read_file("out/plan.txt") == "Monday"
  })
}

test "a refusal says why, and leaves the last puzzle alone" with scenarios {
  with_tool(() => {
    expect run_command("out --seed 1").exit_code == 0
    before = read_file("out/cards-1.svg")
    expect run_command("out --mosaic typo.txt")
      == refusal(2, "line 2: 'x' isn't a color. Use . c m y r g b or k")
    expect run_command("out --mosaic gone") == refusal(2, "\"gone\": no such file or folder")
    expect run_command("out --mosaic night.txt")
      == refusal(1, "found too few decoys. Ask for fewer, or use a larger picture with less black")
    for wrong in ["--layers 2", "--layers 7", "--decoys 21", "--picture duck --mosaic night.txt"] {
      expect run_command("out {wrong}").exit_code == 2
    }

    expect run_command("typo.txt").exit_code == 3
    expect read_file("out/cards-1.svg") == before
  })
}
