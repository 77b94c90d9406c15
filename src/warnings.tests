// The warnings that follow a save.
import file_details
import random
import server/scenarios { CommandResult, main_host, read_file, run_command, write_file }
import ./class { SetCount }
import ./maker { DecoyCount }
import ./model { Rows }
import ./scene {
  any_run_names, mosaic_letters, names_in, not_a_sheet, put_drawing, saved_sheet, sets_option,
  single_puzzle_names, spares_summary, with_tool,
}
import ./split { LayerCount }
import ./viewer

// Things that are left under a sheet's name

const xml_declaration = "<?xml version=\"1.0\" encoding=\"UTF-8\"?>\n"

fn left_warning(name: Str) -> Text { "panes: left {name}, which isn't one of this run's sheets\n" }

test "an old sheet that a drawing program has saved again is kept, with a warning" with scenarios {
  with_tool(() => {
    expect run_command("out --sets 8 --seed 1").exit_code == 0
    edited = xml_declaration + saved_sheet("cards-7.svg")
    write_file("out/cards-7.svg", edited)
    expect run_command("out --sets 4 --seed 2") == CommandResult {
      stdout: "Made 4 sets: seed 2, 4 of 6 cards each\nSet 1: fish\nSet 2: heart\nSet 3: house\nSet 4: mushroom\nSaved in out: 4 sheets of film, 4 targets, 4 keys and answers.svg\n",
      stderr: left_warning("cards-7.svg"),
    }

    expect read_file("out/cards-7.svg") == edited
  })
}

type Thing = old_sheet | resaved_sheet | drawing | empty_file | folder | link | broken_link

fn put(thing: Thing, name: Str, sheet: Str) {
  match thing {
    :old_sheet => write_file("out/{name}", sheet)
    :resaved_sheet => write_file("out/{name}", xml_declaration + sheet)
    :drawing => put_drawing(name)
    :empty_file => write_file("out/{name}", "")
    :folder => write_file("out/{name}/inside.txt", "")
    :link => main_host().run_function(() => file_details.make_symlink("plan.txt", "out/{name}"))
    :broken_link => main_host().run_function(() => file_details.make_symlink("gone", "out/{name}"))
  }
}

test "after a save, whatever has a sheet's name is this run's sheet, or has a warning" (
  things: List<Thing>,
  sets: SetCount?,
  shuffle: Int,
) with scenarios {
  set_time_limit(120s)
  options = "--layers 3 --decoys 0 --seed 2 {sets_option(sets)}"
  possible = any_run_names()
  var names = possible + ["cards-0.svg", "cards-71.svg", "key-07.svg", "target-17.svg", "key-3.pdf"]
  var rng = random.new(shuffle)
  rng.shuffle(edit names)
  with_tool(() => {
    alone = run_command("new {options}")
    own = names_in("new")
    sheet = read_file("new/cards-1.svg") else panic("no film")
    blocking = own + single_puzzle_names
    var is_blocked = false
    for index, thing in things.first_items(names.size) {
      put(thing, names[index], sheet)
      if thing != :old_sheet and blocking.has(names[index]) { is_blocked = true }
    }

    before = names_in("out")
    run = run_command("out {options}")
    expect run.exit_code == if is_blocked { 3 } else { 0 }
    if run.exit_code == 0 {
      left = names_in("out").filter(name => possible.has(name) and not own.has(name))
      warnings = run.stderr.lines().map(line => "{line}\n")
      expect warnings.sorted() == left.map(left_warning).sorted()
      expect run.stdout == alone.stdout.replace("in new:", "in out:")
    } else {
      [blocker] = run.stderr.lines() else panic("a warning without a save")
      expect not blocker.contains("left ") and names_in("out") == before
    }
  })
}

test "every name that a sheet can have gets its warning, but not with spares" with scenarios {
  names = any_run_names().filter(name => not single_puzzle_names.has(name))
  with_tool(() => {
    for name in names.filter(name => name != "spares.svg") { put_drawing(name) }
    expect run_command("out --seed 7 --spare A") == spares_summary("1 spare card: A (tulip)")
    put_drawing("spares.svg")
    run = run_command("out --seed 7")
    expect run.exit_code == 0 and run.stderr == names.map(left_warning).join("")
  })
}

test "a disk that fails at any step gives the warning only if the save succeeds" with scenarios {
  step = each(0..30)
  with_tool(() => {
    put_drawing("answers.svg")
    main_host().edit_disk(disk => { disk.failing_changes = [step] })
    run = run_command("out --seed 1")
    expect run.stderr.contains(left_warning("answers.svg")) == (run.exit_code == 0)
  })
}

// Decoys that all imitate one card

fn easy_warning(decoys: Int, set: Int? = none) -> Text {
  start = set.map(number => "set {number}: ") else ""
  "panes: {start}all {decoys} decoys imitate one card, which makes the puzzle easier. Another --seed may help\n"
}

test "a night sky whose decoys all imitate one card is saved with a warning" with scenarios {
  sky = "out --mosaic sky.txt --decoys 6"
  with_tool(() => {
    expect run_command("{sky} --seed 1") == CommandResult {
      stdout: "Made a puzzle: own mosaic, seed 1, 4 of 10 cards\nSaved in out: cards-1.svg, cards-2.svg, target.svg, key.svg\n",
      stderr: easy_warning(6),
    }

    expect run_command("{sky} --seed 1 --sets 2") == CommandResult {
      stdout: "Made 2 sets: seed 1, 4 of 10 cards each\nSet 1: sky.txt\nSet 2: sky.txt\nSaved in out: 4 sheets of film, 2 targets, 2 keys and answers.svg\n",
      stderr: easy_warning(6, set: 1),
    }

    run = run_command("{sky} --seed 2")
    expect run.exit_code == 0 and run.stderr == ""
  })
}

// The card that each decoy stands in for, as the printed key gives it.
fn imitated_cards(key: Str) -> List<Text> {
  captions = viewer.view(saved_sheet(key)).marks.map(mark => mark.words)
  captions.filter_map(words => words.cut_text(" in place of ").1.map(card => copy card))
}

// Black with a few specks, which leaves some cards with no decoy about half the time.
fn dark_rows(edit rng: random.Rng) -> Rows {
  side = 4 + rng.below(3)
  var cells = List.filled(side * side, model.bits("black"))
  for _ in 0..=rng.below(4) { cells[rng.below(cells.size)] = u8(rng.below(7)) }
  model.square(side, cells)
}

// These keep a dark picture's long search for decoys quick.
type FewDecoys = DecoyCount where it <= 6
type FewSets = SetCount where it <= 4

test "a puzzle or a set has a warning just when its key shows several decoys, all for one card" (
  layers: LayerCount,
  decoys: FewDecoys,
  sets: FewSets?,
  seed: Int,
) with scenarios {
  set_time_limit(120s)
  var rng = random.new(seed)
  var options = "--layers {layers} --decoys {decoys} --seed {seed} {sets_option(sets)}"
  with_tool(() => {
    for index in 0..(sets else 1) {
      write_file("{index}.txt", mosaic_letters(dark_rows(edit rng)))
      options.add(" --mosaic {index}.txt")
    }

    run = run_command("out {options}")
    if run.exit_code == 1 {
      expect not run.stderr.contains("imitate")
      return
    }

    var warnings = ""
    for number in 1..=(sets else 1) {
      imitated = imitated_cards(if sets is none { "key.svg" } else { "key-{number}.svg" })
      expect imitated.size == decoys
      if decoys >= 2 and Set.of(imitated).size == 1 {
        warnings.add(easy_warning(decoys, sets.map(_ => number)))
      }
    }

    expect run.exit_code == 0 and run.stderr == warnings
  })
}

test "the decoys' warning joins any other, but never comes with spares or without a save"
    with scenarios {
  (options, set, label) = each(("", none, "A"), ("--sets 2", some(1), "1A"))
  command = "out --mosaic sky.txt --decoys 6 --seed 1 {options}"
  with_tool(() => {
    put_drawing("key-3.svg")
    expect run_command(command).stderr == left_warning("key-3.svg") + easy_warning(6, set)
    expect run_command("{command} --spare {label}")
      == spares_summary("1 spare card: {label} (sky.txt)")
    put_drawing("key.svg")
    expect run_command(command) == not_a_sheet("key.svg")
  })
}
