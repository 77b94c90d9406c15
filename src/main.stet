// The command line: reads the options, calls each step in turn, and says how it went.
import cli
import io
import system
import ./card_sheets { per_sheet }
import ./class { SetCount }
import ./gallery { Subject }
import ./maker { DecoyCount, Recipe, explain }
import ./printout { Summary, class_printout, puzzle_printout }
import ./saving { replace_sheets, save_spares }
import ./spares { printed_labels, spare_labels }
import ./split { LayerCount }
import ./targets { Target, class_targets, puzzle_target }

// Makes a puzzle of transparent cards that mix into a picture, and saves it in FOLDER as SVG
// sheets. With --sets, repeat --picture or --mosaic for the sets to take in turn.
data Options {
  folder: cli.File,  // where to save the sheets. They replace those of an earlier puzzle or class
  pictures: List<Subject>,  // a picture from the gallery. By default the seed chooses one
  // your own picture: a square of the letters c m y r g b k, and . for white
  mosaics: List<cli.File>,
  layers: LayerCount = 4,  // how many cards the answer has, from 3 to 6
  decoys: DecoyCount = 2,  // how many cards almost fit, from 0 to 20
  sets: SetCount?,         // make a different puzzle for each of a class's tables, from 2 to 16
  seed: Int?,              // the same seed and options make the same puzzle again
  // save only spares.svg, with this card again, such as B or 3B. Up to 6, with the puzzle's options
  spares: List<Text>,
}
  where pictures.is_empty() or mosaics.is_empty(), "give --picture or --mosaic, but not both",
    not (sets is some(count) and max(pictures.size, mosaics.size) > count),
    "there are more pictures than sets",
    spares.is_empty() or seed is not none, "--spare needs the --seed that's printed on the sheets",
    spares.size <= per_sheet, "give --spare at most six times"

Options is cli.Cli {
  folder as "FOLDER", pictures as "--picture", mosaics as "--mosaic FILE", spares as "--spare LABEL"
}

// Returns a target for each set, or just one for a single puzzle.
fn Options.targets(self, seed: Int) -> List<Target> {
  count = @sets else return [puzzle_target(@pictures, @mosaics, seed)]
  class_targets(@pictures, @mosaics, seed, count)
}

fn print_summary(summary: Summary, folder: cli.File) {
  Console.print("Made {summary.made}")
  Console.print("Saved in {folder.text()}: {summary.saved}")
}

fn warn(message: Str) { Log.line("panes: {system.unquoted_line(message)}") }

fn report(exit_code: u8, message: Str) -> u8 {
  io.report(exit_code, "panes: {system.unquoted_line(message)}")
}

fn main() -> u8 {
  // A run that's refused changes no file.
  claim before replace_sheets(_, _) { maker.make returned _ and not maker.make failed _ }
  claim before save_spares(_, _, _) { maker.make returned _ and not maker.make failed _ }
  claim if result is 1 | 2 { replace_sheets never called and save_spares never called }
  claim never uses files except [files.read, replace_sheets, save_spares]

  // Asking for spares never costs the sheets that are there.
  claim before replace_sheets(_, _) {
    any cli.read<Options> returned given { given.spares.is_empty() }
  }

  // A warning follows only a save that succeeded, so never spares, and isn't a failure.
  claim before warn(_) { replace_sheets returned _ }
  claim if result != 0 { warn never called }

  options = cli.read<Options>("panes") catch e { return cli.report(e) }
  Options { folder, layers, decoys, .. } = options
  labels = spare_labels(options.spares, printed_labels(options.sets, layers + decoys)) catch e {
    return report(2, "{e}")
  }

  seed = options.seed else Random.below(1_000_000)
  recipe = Recipe { layers, decoys, seed }
  targets = options.targets(seed) catch e { return report(2, "{e}") }
  printout = if options.sets is none {
    puzzle_printout(targets[0], recipe) catch e { return report(1, explain(e, decoys)) }
  } else {
    class_printout(targets, recipe) catch e {
      return report(1, "set {e.number}: {explain(e.reason, decoys)}")
    }
  }

  if labels.is_empty() {
    left = replace_sheets(folder.path(), printout.sheets) catch e { return report(3, "{e}") }

    // The warnings go first, since a summary that can't be printed may end the program.
    for name in left { warn("left {name}, which isn't one of this run's sheets") }
    for warning in printout.warnings { warn(warning) }
    print_summary(printout.summary, folder)
  } else {
    spares = printout.cards.spares(labels)
    save_spares(folder.path(), spares.svg, printout.sheets) catch e { return report(3, "{e}") }
    print_summary(spares.summary, folder)
  }

  0
}
