// What a save replaces, what it keeps, and what refuses it. Faults and races are in faults.tests.
import random
import server/scenarios {
  CommandResult, main_host, read_file, read_file_bytes, run_command, write_file,
}
import ./paper { spare_labels_on_film }
import ./scene {
  class_only_names, names_in, not_a_sheet, not_this_run, own_drawing, put_drawing, saved_sheet,
  saved_sheets, single_puzzle_names, spares_summary, with_tool,
}

// Replacing an earlier run's sheets

test "the folder may be spelled in any way" with scenarios {
  folder = each("out/", "out/.", "./out/./", "out//", "out/../out")
  with_tool(() => {
    expect run_command("{folder} --seed 1").exit_code == 0
    expect saved_sheets().size == 3
  })
}

test "a smaller puzzle leaves none of a larger one's sheets, and keeps other files" with scenarios {
  with_tool(() => {
    expect run_command("out --layers 6 --decoys 20 --seed -1").exit_code == 0
    expect read_file("out/cards-5.svg") is not none
    expect run_command("out --seed 2").exit_code == 0
    for number in 2..=5 { expect read_file("out/cards-{number}.svg") is none }
    expect read_file("out/plan.txt") == "Monday"
  })
}

test "any run leaves just its own sheets, whatever run came before" with scenarios {
  set_time_limit(120s)
  options = each("--decoys 3", "--sets 2", "--sets 4 --layers 5 --decoys 6")
  with_tool(() => {
    command = "out {options} --seed 2"
    expect run_command(command).exit_code == 0
    alone = saved_sheets()
    earlier = each("--decoys 20", "--sets 16 --layers 6 --decoys 20")
    expect run_command("out {earlier} --seed 1").exit_code == 0
    expect run_command(command).exit_code == 0 and saved_sheets() == alone
  })
}

test "a single puzzle removes a class's sheets, but not a copy under a name that no run saves"
    with scenarios {
  copies: List<Text> = [
    "cards-71.svg", "cards-07.svg", "target-0.svg", "key-17.svg", "key-table-3.svg",
    "answers-1.svg",
  ]
  with_tool(() => {
    expect run_command("out --seed 1").exit_code == 0
    sheet = saved_sheet("key.svg")
    for name in class_only_names + copies { write_file("out/{name}", sheet) }
    expect run_command("out --seed 2").exit_code == 0
    for name in class_only_names { expect read_file("out/{name}") is none }
    for name in copies { expect read_file("out/{name}") == sheet }
  })
}

test "a puzzle or a class removes a sheet of spares, but not a spares.svg of my own"
    with scenarios {
  command = "out --seed 2 {each("", "--sets 2")}"
  with_tool(() => {
    expect run_command("out --seed 1").exit_code == 0
    write_file("out/spares.svg", saved_sheets()[0])
    expect run_command(command).exit_code == 0 and read_file("out/spares.svg") is none
    put_drawing("spares.svg")
    expect run_command(command).exit_code == 0
    expect read_file("out/spares.svg") == own_drawing
  })
}

// A change to how a page begins would block every folder that has a puzzle in it already.
test "a sheet that an earlier version saved is replaced" with scenarios {
  sheet = """
    <svg xmlns="http://www.w3.org/2000/svg" width="190mm" height="250mm"
      viewBox="0 0 190 250" font-family="Helvetica, Arial, sans-serif" fill="#231f20"
      style="background: white">
    <title>Cards, sheet 2 of 2</title>
    </svg>
    """
  with_tool(() => {
    write_file("out/cards-2.svg", sheet)
    expect run_command("out --seed 1").exit_code == 0
    expect read_file("out/cards-2.svg") is none
  })
}

// Files of my own

test "a drawing of my own that's named key.svg is kept" with scenarios {
  drawing = `<svg xmlns="http://www.w3.org/2000/svg"><title>A door key</title></svg>`
  with_tool(() => {
    write_file("out/key.svg", drawing)
    run = run_command("out --seed 1")
    expect saved_sheets() == [drawing]
    expect run == not_a_sheet("key.svg")
  })
}

test "no file that it didn't make is lost, and a run that one blocks changes nothing" (
  contents: List<u8>,
  has_earlier_puzzle: Bool,
) with scenarios {
  set_time_limit(120s)
  name = each(single_puzzle_names + ["cards-0.svg", "cards-6.svg", "door-key.svg"])
  with_tool(() => {
    if has_earlier_puzzle {
      expect run_command("out --mosaic cross.txt --seed 1").exit_code == 0
    }

    write_file("out/{name}", contents)
    before = single_puzzle_names.map(sheet => read_file_bytes("out/{sheet}"))
    run = run_command("out --mosaic cross.txt --seed 2")
    after = single_puzzle_names.map(sheet => read_file_bytes("out/{sheet}"))
    expect read_file_bytes("out/{name}") == contents
    if single_puzzle_names.has(name) {
      expect run.exit_code == 3 and after == before
    } else {
      expect run.exit_code == 0 and after != before
    }
  })
}

test "a single puzzle leaves a file or a folder of my own that has a class's name" with scenarios {
  path = "out/{each(class_only_names)}{each("", "/inside.txt")}"
  contents = each("", own_drawing.repeat(50))
  with_tool(() => {
    write_file(path, contents)
    expect run_command("out --seed 1").exit_code == 0
    expect read_file(path) == contents
  })
}

// Puts my own drawing under this name, and runs the command. Returns what the folder held before
// it.
fn run_beside_drawing(command: Str, name: Str, is_blocking: Bool) -> List<Text> {
  put_drawing(name)
  before = saved_sheets()
  run = run_command(command)
  expect read_file("out/{name}") == own_drawing
  if is_blocking {
    expect run == not_a_sheet(name) and saved_sheets() == before
  } else {
    expect run.exit_code == 0
  }

  before
}

test "my own file blocks a class if it'd block a puzzle, or if its name is needed" with scenarios {
  set_time_limit(120s)
  needed: List<Text> = ["cards-6.svg", "target-1.svg", "target-4.svg", "key-4.svg", "answers.svg"]
  blocking = single_puzzle_names + needed
  name = each(blocking + ["cards-7.svg", "cards-70.svg", "target-5.svg", "key-5.svg", "key-16.svg"])
  with_tool(() => {
    expect run_command("out --sets 5 --decoys 5 --seed 1").exit_code == 0
    _ = run_beside_drawing("out --sets 4 --decoys 5 --seed 2", name, blocking.has(name))
    if not blocking.has(name) {
      expect not saved_sheets().any(svg => svg.contains("seed 1,"))
    }
  })
}

test "my own file blocks spares if it'd block a puzzle, or is named spares.svg" with scenarios {
  set_time_limit(120s)
  blocking = single_puzzle_names + ["spares.svg"]
  name = each(blocking + class_only_names)
  with_tool(() => {
    expect run_command("out --sets 2 --seed 1").exit_code == 0
    before = run_beside_drawing("out --sets 2 --seed 1 --spare 2A", name, blocking.has(name))
    if not blocking.has(name) {
      expect saved_sheets() == before + [saved_sheet("spares.svg")]
    }
  })
}

test "my own cards-5.svg blocks a class that doesn't need it, and my own spares.svg blocks spares"
    with scenarios {
  (name, options) = each(("cards-5.svg", "--sets 2 --picture duck"), ("spares.svg", "--spare A"))
  with_tool(() => {
    expect run_beside_drawing("out {options} --seed 7", name, is_blocking: true) == [own_drawing]
  })
}

test "a file that can't be read, and may be another run's sheet, blocks a run with or without spares"
    with scenarios {
  (name, options) =
    each(("key-3.svg", "--seed 2"), ("key-3.svg", "--seed 1 --spare A"), ("spares.svg", "--seed 1"))
  with_tool(() => {
    expect run_command("out --seed 1").exit_code == 0
    write_file("out/{name}", saved_sheets()[0])
    before = saved_sheets()
    main_host().edit_disk(disk => { disk.denied = ["out/{name}"] })
    run = run_command("out {options}")
    expect run.exit_code == 3 and run.stderr.contains(name)
    expect saved_sheets() == before
  })
}

// Which folders spares may join

test "spares join their class's sheets, and replace any earlier spares" with scenarios {
  class = "out --sets 8 --seed 7"
  with_tool(() => {
    expect run_command(class) == CommandResult {
      stdout: "Made 8 sets: seed 7, 4 of 6 cards each\nSet 1: tulip\nSet 2: boat\nSet 3: duck\nSet 4: fish\nSet 5: heart\nSet 6: house\nSet 7: mushroom\nSet 8: rainbow\nSaved in out: 8 sheets of film, 8 targets, 8 keys and answers.svg\n",
    }

    before = saved_sheets()
    expect run_command("{class} --spare 3B --spare 1a --spare 8F")
      == spares_summary("3 spare cards: 3B (duck), 1A (tulip), 8F (rainbow)")
    expect spare_labels_on_film() == ["3B", "1A", "8F"]
    expect run_command("{class} --spare 2C") == spares_summary("1 spare card: 2C (boat)")
    expect spare_labels_on_film() == ["2C"]
    expect saved_sheets() == before + [saved_sheet("spares.svg")]
  })
}

test "in a folder with no sheets, spares are saved alone" with scenarios {
  options =
    "--picture duck --decoys 3 --seed 7 --spare G --spare a --spare B --spare C --spare D --spare E"
  with_tool(() => {
    expect run_command("out {options}")
      == spares_summary("6 spare cards: G (duck), A (duck), B (duck), C (duck), D (duck), E (duck)")
    expect spare_labels_on_film() == ["G", "A", "B", "C", "D", "E"]
    expect run_command("new/folder {options}").exit_code == 0
    expect read_file("new/folder/spares.svg") is some(svg) and saved_sheets() == [svg]
  })
}

test "spares join what's left of their run's sheets, and replace another run's spares"
    with scenarios {
  with_tool(() => {
    expect run_command("other --seed 1").exit_code == 0
    expect run_command("other --seed 1 --spare B").exit_code == 0
    expect run_command("out --seed 2 --spare A").exit_code == 0
    expect run_command("out --seed 1 --spare B").exit_code == 0
    expect read_file("out/spares.svg") == read_file("other/spares.svg")
    key = read_file("other/key.svg") else panic("no key")
    write_file("out/key.svg", key)
    expect run_command("out --seed 1 --spare C").exit_code == 0
    expect spare_labels_on_film() == ["C"] and read_file("out/key.svg") == key
  })
}

test "spares are refused in a folder that holds another puzzle or class" with scenarios {
  (earlier, later) = each(
    ("--seed 1", "--seed 9 --spare A"),
    ("--seed 1", "--seed 1 --decoys 3 --spare A"),
    ("--layers 6 --decoys 20 --seed -1", "--layers 6 --decoys 20 --seed 7 --spare Z"),
    ("--seed 1", "--seed 1 --sets 2 --spare 1A"),
    ("--seed 1 --sets 2", "--seed 1 --spare A"),
    ("--seed 1 --sets 2", "--seed 1 --sets 3 --spare 3A"),
    ("--seed 1 --sets 3", "--seed 1 --sets 2 --spare 1A"),
    ("--seed 1 --mosaic cross.txt", "--seed 1 --mosaic own.txt --spare A"),
  )
  with_tool(() => {
    write_file("own.txt", "ymy\nmkm\nymy\n")
    expect run_command("out {earlier}").exit_code == 0
    before = saved_sheets()
    expect run_command("out {later}") == not_this_run("cards-1.svg")
    expect saved_sheets() == before
  })
}

test "one sheet of another run is enough to refuse spares, whatever its name" with scenarios {
  set_time_limit(120s)
  name = each(single_puzzle_names + class_only_names)
  with_tool(() => {
    expect run_command("other --seed 2").exit_code == 0
    expect run_command("out --sets 2 --seed 1").exit_code == 0
    write_file("out/{name}", read_file("other/key.svg") else panic("no key"))
    before = saved_sheets()
    run = run_command("out --sets 2 --seed 1 --spare 1A")
    expect run.exit_code == 3 and run.stderr.contains("{name} is from another")
    expect saved_sheets() == before
  })
}

test "an edited key refuses spares without blaming just my seed" with scenarios {
  with_tool(() => {
    expect run_command("out --seed 7").exit_code == 0
    key = saved_sheet("key.svg")
    note = `<text x="2" y="240">Collect the cards at the bell</text>`
    write_file("out/key.svg", key.replace("</title>\n", "</title>\n{note}\n"))
    expect run_command("out --seed 7 --spare B") == not_this_run("key.svg")
  })
}

test "any edit below a sheet's opening is named as a cause, and a new folder then gets the spares" (
  is_class: Bool,
  added: List<u8>,
  shuffle: Int,
) with scenarios {
  set_time_limit(120s)
  (options, label) = if is_class { ("--seed 7 --sets 2", "2B") } else { ("--seed 7", "B") }
  var rng = random.new(shuffle)
  with_tool(() => {
    expect run_command("out {options}").exit_code == 0
    names = names_in("out").filter(name => name != "plan.txt")
    name = names[rng.below(names.size)]
    expect run_command("out {options} --spare {label}").exit_code == 0
    spares = saved_sheet("spares.svg")
    sheet = read_file_bytes("out/{name}") else panic("no sheet")
    title = sheet.find_bytes("<title>") else panic("no title")
    from = title + rng.below(sheet.size - title)
    to = if added.is_empty() { from + 1 + rng.below(sheet.size - from) } else { from }
    edited = concat([sheet[..from], added, sheet[to..]])
    write_file("out/{name}", edited)

    expect run_command("out {options} --spare {label}") == not_this_run(name)
    expect read_file_bytes("out/{name}") == edited
    expect run_command("new {options} --spare {label}").exit_code == 0
    expect read_file("new/spares.svg") == spares

    // It still counts as a sheet, so saving the run again replaces it.
    run = run_command("out {options}")
    expect run.exit_code == 0 and run.stderr == "" and read_file_bytes("out/{name}") == sheet
  })
}
