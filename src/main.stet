// The command line: chooses the pictures, makes a puzzle or a class of them, and saves the sheets.
import cli
import io
import system
import ./card_sheets { per_sheet }
import ./class { SetCount }
import ./draw
import ./gallery { Subject }
import ./maker { DecoyCount, Recipe, explain }
import ./printout { Sheet, Summary, class_printout, puzzle_printout }
import ./sheet_names { all_names, puzzle_names, spares_name }
import ./spares { printed_labels, spare_labels }
import ./split { LayerCount }
import ./targets { Target, class_targets, puzzle_target }

// Makes a puzzle of transparent cards that mix into a picture, and saves it in FOLDER as SVG
// sheets. With --sets, repeat --picture or --mosaic for the sets to take in turn.
data Options {
  folder: cli.File,  // where to save the sheets. They replace those of an earlier puzzle or class
  pictures: List<Subject>,  // a picture from the gallery. By default the seed chooses one
  // your own picture: a square of the letters c m y r g b k, and . for white
  mosaics: List<cli.File>,
  layers: LayerCount = 4,  // how many cards the answer has, from 3 to 6
  decoys: DecoyCount = 2,  // how many cards almost fit, from 0 to 20
  sets: SetCount?,         // make a different puzzle for each of a class's tables, from 2 to 16
  seed: Int?,              // the same seed and options make the same puzzle again
  // save only spares.svg, with this card again, such as B or 3B. Up to 6, with the puzzle's options
  spares: List<Text>,
}
  where pictures.is_empty() or mosaics.is_empty(), "give --picture or --mosaic, but not both",
    not (sets is some(count) and max(pictures.size, mosaics.size) > count),
    "there are more pictures than sets",
    spares.is_empty() or seed is not none, "--spare needs the --seed that's printed on the sheets",
    spares.size <= per_sheet, "give --spare at most six times"

Options is cli.Cli {
  folder as "FOLDER", pictures as "--picture", mosaics as "--mosaic FILE", spares as "--spare LABEL"
}

// Returns a target for each set, or just one for a single puzzle.
fn Options.targets(self, seed: Int) -> List<Target> {
  count = @sets else return [puzzle_target(@pictures, @mosaics, seed)]
  class_targets(@pictures, @mosaics, seed, count)
}

type NotASheet { name: Text }

NotASheet is Shown {
  fn text(self) -> Text {
    "{@name} isn't a puzzle's sheet. Move it, or choose another folder"
  }
}

// Fails unless each name is free or holds a sheet, since a key.svg may be someone's own drawing.
fn check_replaceable(folder: io.Folder, names: [Text]) {
  for name in names {
    if folder.exists(name) and not draw.is_page(folder.read(name)) { fail NotASheet { name } }
  }
}

// A file that can't be read may be a sheet, so that's a failure and not a no.
fn holds_sheet(folder: io.Folder, name: Str) -> Bool {
  if folder.stat(name)?.kind != :file { return false }
  folder.open(name).read_exact(0, draw.page_opening().size) is some(start) and draw.is_page(start)
}

// An earlier run's sheets all go first, so that not even a failure leaves a mix of two runs.
// Returns the names that another run's sheets could have, and under which something else was left.
fn replace_sheets(path: Path, sheets: [Sheet]) -> List<Text> {
  claim before io.Folder.remove(_, name) {
    any check_replaceable(_, checked) returned _ { checked.has(name) }
  }

  claim before io.Folder.save(_, name) {
    any check_replaceable(_, checked) returned _ { checked.has(name) }
  }

  claim never uses files except [
    files.read,
    io.Folder.open_or_create,
    io.Folder.lock,
    io.Folder.remove,
    io.Folder.save,
  ]

  folder = io.Folder.open_or_create(path)
  _lock = folder.lock()

  // Someone's own file blocks the run under these names. Under the others, it's left alone.
  reserved =
    puzzle_names() + sheets.map(sheet => sheet.name).filter(name => not puzzle_names().has(name))
  others = all_names().filter(name => not reserved.has(name) and folder.exists(name))
  names = reserved + others.filter(name => holds_sheet(folder, name))
  check_replaceable(folder, names)
  for name in names { folder.remove(name) }
  for sheet in sheets { folder.save(sheet.name, sheet.svg) }
  others.filter(name => not names.has(name))
}

type OtherSheet { name: Text }

OtherSheet is Shown {
  fn text(self) -> Text {
    "{@name} is from another puzzle or class, or has been edited. Give the seed and options that made it, or save the spares in a new folder"
  }
}

// Fails if the folder has a sheet that isn't one of these. Whole sheets are compared, since
// two mosaics can have the same stamp. Earlier spares don't count, as they're about to be replaced.
fn check_same_run(folder: io.Folder, sheets: [Sheet]) {
  for name in all_names() {
    if name == spares_name or not holds_sheet(folder, name) { continue }
    saved = folder.read(name)
    if not sheets.any(sheet => sheet.svg.bytes == saved) { fail OtherSheet { name } }
  }
}

// Saves a sheet of spares for the run that makes `sheets`, and changes nothing else.
fn save_spares(path: Path, svg: Str, sheets: [Sheet]) {
  claim before io.Folder.save(_, name) {
    name == spares_name
      and any check_replaceable(_, checked) returned _ { checked.has(name) }
      and any check_same_run(_, compared) returned _ { compared == sheets }
  }

  claim never uses files except [
    files.read,
    io.Folder.open_or_create,
    io.Folder.lock,
    io.Folder.save,
  ]

  folder = io.Folder.open_or_create(path)
  _lock = folder.lock()
  check_replaceable(folder, puzzle_names() + [spares_name])
  check_same_run(folder, sheets)
  folder.save(spares_name, svg)
}

fn print_summary(summary: Summary, folder: cli.File) {
  Console.print("Made {summary.made}")
  Console.print("Saved in {folder.text()}: {summary.saved}")
}

fn warn(message: Str) { Log.line("panes: {system.unquoted_line(message)}") }

fn report(exit_code: u8, message: Str) -> u8 {
  io.report(exit_code, "panes: {system.unquoted_line(message)}")
}

fn main() -> u8 {
  // A run that's refused changes no file.
  claim before replace_sheets(_, _) { maker.make returned _ and not maker.make failed _ }
  claim before save_spares(_, _, _) { maker.make returned _ and not maker.make failed _ }
  claim if result is 1 | 2 { replace_sheets never called and save_spares never called }
  claim never uses files except [files.read, replace_sheets, save_spares]

  // Asking for spares never costs the sheets that are there.
  claim before replace_sheets(_, _) {
    any cli.read<Options> returned given { given.spares.is_empty() }
  }

  // A warning follows only a save that succeeded, so never spares, and isn't a failure.
  claim before warn(_) { replace_sheets returned _ }
  claim if result != 0 { warn never called }

  options = cli.read<Options>("panes") catch e { return cli.report(e) }
  Options { folder, layers, decoys, .. } = options
  labels = spare_labels(options.spares, printed_labels(options.sets, layers + decoys)) catch e {
    return report(2, "{e}")
  }

  seed = options.seed else Random.below(1_000_000)
  recipe = Recipe { layers, decoys, seed }
  targets = options.targets(seed) catch e { return report(2, "{e}") }
  printout = if options.sets is none {
    puzzle_printout(targets[0], recipe) catch e { return report(1, explain(e, decoys)) }
  } else {
    class_printout(targets, recipe) catch e {
      return report(1, "set {e.number}: {explain(e.reason, decoys)}")
    }
  }

  if labels.is_empty() {
    left = replace_sheets(folder.path(), printout.sheets) catch e { return report(3, "{e}") }

    // The warnings go first, since a summary that can't be printed may end the program.
    for name in left { warn("left {name}, which isn't one of this run's sheets") }
    for warning in printout.warnings { warn(warning) }
    print_summary(printout.summary, folder)
  } else {
    spares = printout.cards.spares(labels)
    save_spares(folder.path(), spares.svg, printout.sheets) catch e { return report(3, "{e}") }
    print_summary(spares.summary, folder)
  }

  0
}
