// Saves that are cut short, or that overlap with another run.
import server/scenarios {
  check_all_or_nothing, check_concurrent, main_host, read_file, run_command,
}
import ./scene { own_drawing, put_drawing, saved_sheets, with_tool }

test "a disk that fails at any step never leaves a mix of two puzzles" with scenarios {
  step = each(0..30)
  with_tool(() => {
    expect run_command("out --picture duck --decoys 3").exit_code == 0
    main_host().edit_disk(disk => { disk.failing_changes = [step] })
    run = run_command("out --picture fish")
    left = ["cards-1.svg", "cards-2.svg", "target.svg", "key.svg"].filter_map(
      name => read_file("out/{name}")
    )
    expect left.all(svg => svg.contains(">duck, ")) or left.all(svg => svg.contains(">fish, "))
    if run.exit_code == 0 {
      expect left.count(svg => svg.contains(">fish, ")) == 3
    } else {
      expect run.exit_code == 3
    }
  })
}

// Cuts the command short at each step, in a folder that the earlier commands have filled.
fn expect_no_mix_after_faults(earlier_commands: [Text], command: Str) {
  expect run_command(command).exit_code == 0
  later = saved_sheets()
  for first in earlier_commands { expect run_command(first).exit_code == 0 }
  earlier = saved_sheets()

  run = simulate(() => run_command(command))
  left = saved_sheets()
  expect left.all(svg => earlier.has(svg)) or left.all(svg => later.has(svg))
  if run.exit_code == 0 { expect left == later }

  // Running it again puts the folder right.
  expect run_command(command).exit_code == 0 and saved_sheets() == later
  expect read_file("out/plan.txt") == "Monday"
}

test "a kill or a power cut leaves only whole sheets, and all of one puzzle" with scenarios {
  set_time_limit(120s)
  cross = "out --mosaic cross.txt"
  with_tool(() => expect_no_mix_after_faults(["{cross} --decoys 3 --seed 1"], "{cross} --seed 2"))
}

test "a kill, a power cut or a failing disk never mixes a class with another run" with scenarios {
  set_time_limit(120s)
  (first, second) = each(("--sets 3", ""), ("", "--sets 2"), ("--sets 3", "--sets 2"))
  with_tool(() => {
    put_drawing("key-9.svg")
    expect_no_mix_after_faults(
      ["out --picture duck --seed 1 {first}"],
      "out --picture fish --layers 3 --decoys 0 --seed 2 {second}",
    )
    expect read_file("out/key-9.svg") == own_drawing
  })
}

test "a kill, a power cut or a failing disk never leaves spares beside another run's sheets"
    with scenarios {
  set_time_limit(120s)
  cross = "out --mosaic cross.txt"
  earlier: List<Text> = ["{cross} --seed 1", "{cross} --seed 1 --spare A"]
  with_tool(() => expect_no_mix_after_faults(earlier, "{cross} --seed 2"))
}

test "a kill, a power cut or a failing disk leaves the earlier spares or the new ones"
    with scenarios {
  set_time_limit(120s)
  command = "out --mosaic cross.txt --seed 1"
  with_tool(() => {
    expect run_command(command).exit_code == 0 and run_command("{command} --spare A").exit_code == 0
    check_all_or_nothing("{command} --spare B --spare C")
  })
}

test "two runs into one folder act as if one came after the other" with scenarios {
  with_tool(() => check_concurrent("out --seed 1 --decoys 3", "out --seed 2"))
}

test "a class and another run into one folder act as if one came after the other" with scenarios {
  set_time_limit(120s)
  small = "out --layers 3 --decoys 0"
  with_tool(() => check_concurrent("{small} --seed 1 --sets 2", "{small} --seed 2"))
}

test "spares and another run into one folder act as if one came after the other" with scenarios {
  set_time_limit(120s)
  spares = "out --mosaic cross.txt --seed 1 --spare A"
  other = "out --mosaic cross.txt {each("--seed 2", "--seed 1", "--seed 1 --spare B")}"
  (first, second) = each((spares, other), (other, spares))
  with_tool(() => {
    expect run_command("out --mosaic cross.txt --seed 1").exit_code == 0
    check_concurrent(first, second)
  })
}
