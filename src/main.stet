// The command line: chooses the pictures, makes a puzzle or a class of them, and saves the sheets.
import cli
import io
import system
import ./answers_sheet { answers_sheet }
import ./card_sheets { CardTile, card_sheets, card_tiles, per_sheet, spares_sheet }
import ./class { Class, SetCount }
import ./draw
import ./gallery { Subject }
import ./key_sheet { key_sheet }
import ./kit { Kit }
import ./maker { DecoyCount, Recipe, explain }
import ./sheet_names {
  all_names, answers_name, film_name, key_name, puzzle_names, spares_name, target_name,
}
import ./spares { printed_labels, spare_labels }
import ./split { LayerCount }
import ./target_sheet { target_sheet }
import ./targets { Target, class_targets, puzzle_target }

// Makes a puzzle of transparent cards that mix into a picture, and saves it in FOLDER as SVG
// sheets. With --sets, repeat --picture or --mosaic for the sets to take in turn.
data Options {
  folder: cli.File,  // where to save the sheets. They replace those of an earlier puzzle or class
  pictures: List<Subject>,  // a picture from the gallery. By default the seed chooses one
  // your own picture: a square of the letters c m y r g b k, and . for white
  mosaics: List<cli.File>,
  layers: LayerCount = 4,  // how many cards the answer has, from 3 to 6
  decoys: DecoyCount = 2,  // how many cards almost fit, from 0 to 20
  sets: SetCount?,         // make a different puzzle for each of a class's tables, from 2 to 16
  seed: Int?,              // the same seed and options make the same puzzle again
  // save only spares.svg, with this card again, such as B or 3B. Up to 6, with the puzzle's options
  spares: List<Text>,
}
  where pictures.is_empty() or mosaics.is_empty(), "give --picture or --mosaic, but not both",
    not (sets is some(count) and max(pictures.size, mosaics.size) > count),
    "there are more pictures than sets",
    spares.is_empty() or seed is not none, "--spare needs the --seed that's printed on the sheets",
    spares.size <= per_sheet, "give --spare at most six times"

Options is cli.Cli {
  folder as "FOLDER", pictures as "--picture", mosaics as "--mosaic FILE", spares as "--spare LABEL"
}

// Returns a target for each set, or just one for a single puzzle.
fn Options.targets(self, seed: Int) -> List<Target> {
  count = @sets else return [puzzle_target(@pictures, @mosaics, seed)]
  class_targets(@pictures, @mosaics, seed, count)
}

// Each file's name and contents, and what the summary says was made and saved. `tiles` and `stamp`
// are what's on the film, for spares to repeat. `warnings` are for when the files have been saved.
data Printout {
  files: List<(Text, Text)>,
  made: Text,
  saved: Text,
  tiles: List<CardTile>,
  stamp: Text,
  warnings: List<Text>,
}

fn describe(recipe: Recipe) -> Text {
  "seed {recipe.seed}, {recipe.layers} of {recipe.layers + recipe.decoys} cards"
}

fn film_files(tiles: [CardTile], stamp: Str) -> List<(Text, Text)> {
  var files = List<(Text, Text)>()
  for index, sheet in card_sheets(tiles, stamp) { files.push((film_name(index + 1), sheet)) }
  files
}

fn decoy_warning(kit: Kit) -> Text? {
  if not kit.is_lopsided() { return none }
  "all {kit.near_misses.size} decoys imitate one card, which makes the puzzle easier. Another --seed may help"
}

fn puzzle_printout(target: Target, recipe: Recipe) -> Printout {
  // A card is named for the picture that it was made from.
  claim before card_tiles(puzzle, origin, _) {
    puzzle.deck.target == target.picture and origin == target.origin
  }

  kit = maker.make(target.picture, recipe)
  stamp = "{target.origin.short_name()}, {describe(recipe)}"
  tiles = card_tiles(kit.puzzle, target.origin)
  var files = film_files(tiles, stamp)
  files.push((target_name(none), target_sheet(kit.puzzle, stamp)))
  files.push((key_name(none), key_sheet(kit, stamp)))
  saved = files.map(file => file.0).join(", ")
  var warnings = List<Text>()
  if decoy_warning(kit) is some(warning) { warnings.push(warning) }
  Printout { files, made: "a puzzle: {stamp}", saved, tiles, stamp, warnings }
}

fn class_printout(targets: [Target], recipe: Recipe) -> Printout {
  // A card is named for the picture that it was made from, which is its own set's.
  claim before card_tiles(puzzle, origin, numbered) {
    numbered is some(number)
      and 1 <= number <= targets.size
      and puzzle.deck.target == targets[number - 1].picture
      and origin == targets[number - 1].origin
  }

  class = Class(targets.map(target => target.picture), recipe)
  class_stamp = "{describe(recipe)} each"
  count = class.sets.size
  var tiles = List<CardTile>(), papers = List<(Text, Text)>(), made = "{count} sets: {class_stamp}"
  var warnings = List<Text>()
  for index, kit in class.sets {
    set = index + 1
    stamp = "{targets[index].origin.short_name()}, {describe(recipe)}"
    tiles.append(card_tiles(kit.puzzle, targets[index].origin, set))
    papers.push((target_name(set), target_sheet(kit.puzzle, stamp, set)))
    papers.push((key_name(set), key_sheet(kit, stamp, set)))
    made.add("\nSet {set}: {targets[index].origin.name_or_path()}")
    if decoy_warning(kit) is some(warning) { warnings.push("set {set}: {warning}") }
  }

  papers.push((answers_name, answers_sheet(class, class_stamp)))
  film = film_files(tiles, class_stamp)
  sheets = film.size.with_noun("sheet", "sheets")
  saved = "{sheets} of film, {count} targets, {count} keys and {answers_name}"
  Printout { files: film + papers, made, saved, tiles, stamp: class_stamp, warnings }
}

type NotASheet { name: Text }

NotASheet is Shown {
  fn text(self) -> Text {
    "{@name} isn't a puzzle's sheet. Move it, or choose another folder"
  }
}

// Fails unless each name is free or holds a sheet, since a key.svg may be someone's own drawing.
fn check_replaceable(folder: io.Folder, names: [Text]) {
  for name in names {
    if folder.exists(name) and not draw.is_page(folder.read(name)) { fail NotASheet { name } }
  }
}

// A file that can't be read may be a sheet, so that's a failure and not a no.
fn holds_sheet(folder: io.Folder, name: Str) -> Bool {
  if folder.stat(name)?.kind != :file { return false }
  folder.open(name).read_exact(0, draw.page_opening().size) is some(start) and draw.is_page(start)
}

// An earlier run's sheets all go first, so that not even a failure leaves a mix of two runs.
// Returns the names that another run's sheets could have, and under which something else was left.
fn replace_sheets(path: Path, files: [(Text, Text)]) -> List<Text> {
  claim before io.Folder.remove(_, name) {
    any check_replaceable(_, checked) returned _ { checked.has(name) }
  }

  claim before io.Folder.save(_, name) {
    any check_replaceable(_, checked) returned _ { checked.has(name) }
  }

  claim never uses files except [
    files.read,
    io.Folder.open_or_create,
    io.Folder.lock,
    io.Folder.remove,
    io.Folder.save,
  ]

  folder = io.Folder.open_or_create(path)
  _lock = folder.lock()

  // Someone's own file blocks the run under these names. Under the others, it's left alone.
  reserved = puzzle_names() + files.map(file => file.0).filter(name => not puzzle_names().has(name))
  others = all_names().filter(name => not reserved.has(name) and folder.exists(name))
  names = reserved + others.filter(name => holds_sheet(folder, name))
  check_replaceable(folder, names)
  for name in names { folder.remove(name) }
  for (name, svg) in files { folder.save(name, svg) }
  others.filter(name => not names.has(name))
}

type OtherSheet { name: Text }

OtherSheet is Shown {
  fn text(self) -> Text {
    "{@name} is from another puzzle or class, or has been edited. Give the seed and options that made it, or save the spares in a new folder"
  }
}

// Fails if the folder has a sheet that isn't one of these files. Whole sheets are compared, since
// two mosaics can have the same stamp. Earlier spares don't count, as they're about to be replaced.
fn check_same_run(folder: io.Folder, files: [(Text, Text)]) {
  for name in all_names() {
    if name == spares_name or not holds_sheet(folder, name) { continue }
    sheet = folder.read(name)
    if not files.any(file => file.1.bytes == sheet) { fail OtherSheet { name } }
  }
}

// Saves a sheet of spares for the run that makes `files`, and changes nothing else.
fn save_spares(path: Path, svg: Str, files: [(Text, Text)]) {
  claim before io.Folder.save(_, name) {
    name == spares_name
      and any check_replaceable(_, checked) returned _ { checked.has(name) }
      and any check_same_run(_, compared) returned _ { compared == files }
  }

  claim never uses files except [
    files.read,
    io.Folder.open_or_create,
    io.Folder.lock,
    io.Folder.save,
  ]

  folder = io.Folder.open_or_create(path)
  _lock = folder.lock()
  check_replaceable(folder, puzzle_names() + [spares_name])
  check_same_run(folder, files)
  folder.save(spares_name, svg)
}

fn print_summary(made: Str, folder: cli.File, saved: Str) {
  Console.print("Made {made}")
  Console.print("Saved in {folder.text()}: {saved}")
}

fn warn(message: Str) { Log.line("panes: {system.unquoted_line(message)}") }

fn report(exit_code: u8, message: Str) -> u8 {
  io.report(exit_code, "panes: {system.unquoted_line(message)}")
}

fn main() -> u8 {
  // A run that's refused changes no file.
  claim before replace_sheets(_, _) { maker.make returned _ and not maker.make failed _ }
  claim before save_spares(_, _, _) { maker.make returned _ and not maker.make failed _ }
  claim if result is 1 | 2 { replace_sheets never called and save_spares never called }
  claim never uses files except [files.read, replace_sheets, save_spares]

  // Asking for spares never costs the sheets that are there.
  claim before replace_sheets(_, _) {
    any cli.read<Options> returned given { given.spares.is_empty() }
  }

  // A warning follows only a save that succeeded, so never spares, and isn't a failure.
  claim before warn(_) { replace_sheets returned _ }
  claim if result != 0 { warn never called }

  options = cli.read<Options>("panes") catch e { return cli.report(e) }
  Options { folder, layers, decoys, .. } = options
  labels = spare_labels(options.spares, printed_labels(options.sets, layers + decoys)) catch e {
    return report(2, "{e}")
  }

  seed = options.seed else Random.below(1_000_000)
  recipe = Recipe { layers, decoys, seed }
  targets = options.targets(seed) catch e { return report(2, "{e}") }
  printout = if options.sets is none {
    puzzle_printout(targets[0], recipe) catch e { return report(1, explain(e, decoys)) }
  } else {
    class_printout(targets, recipe) catch e {
      return report(1, "set {e.number}: {explain(e.reason, decoys)}")
    }
  }

  if labels.is_empty() {
    left = replace_sheets(folder.path(), printout.files) catch e { return report(3, "{e}") }

    // The warnings go first, since a summary that can't be printed may end the program.
    for name in left { warn("left {name}, which isn't one of this run's sheets") }
    for warning in printout.warnings { warn(warning) }
    print_summary(printout.made, folder, printout.saved)
  } else {
    (svg, spares) = spares_sheet(printout.tiles, labels, printout.stamp)
    save_spares(folder.path(), svg, printout.files) catch e { return report(3, "{e}") }
    count = spares.size.with_noun("spare card", "spare cards")
    named = spares.map(spare => "{spare.label} ({spare.origin.name_or_path()})")
    print_summary("{count}: {named.join(", ")}", folder, spares_name)
  }

  0
}
