// The command line: chooses the picture, makes a puzzle of it, and saves the sheets.
import cli
import io
import system
import ./card_sheets { card_sheets, card_tiles, max_sheets }
import ./class { max_sets }
import ./draw
import ./gallery { Subject }
import ./grid { Picture }
import ./key_sheet { key_sheet }
import ./kit { Kit }
import ./maker { DecoyCount, Recipe }
import ./mosaic
import ./split { LayerCount }
import ./target_sheet { target_sheet }

// Makes a puzzle of transparent cards that mix into a picture, and saves it in FOLDER as SVG
// sheets.
data Options {
  folder: cli.File,  // where to save the sheets. They replace those of an earlier puzzle
  picture: Subject?,  // a picture from the gallery. By default the seed chooses one
  mosaic: cli.File?,  // your own picture: a square of the letters c m y r g b k, and . for white
  layers: LayerCount = 4,  // how many cards the answer has, from 3 to 6
  decoys: DecoyCount = 2,  // how many cards almost fit, from 0 to 20
  seed: Int?,  // the same seed and options make the same puzzle again
} where picture is none or mosaic is none, "give --picture or --mosaic, but not both"

Options is cli.Cli {
  folder as "FOLDER", picture as "--picture", mosaic as "--mosaic FILE"
}

// Returns the target, and a name for it.
fn choose_target(options: Options, seed: Int) -> (Picture, Text) {
  if options.mosaic is some(file) {
    return (mosaic.parse(io.read_text(file.path())), "own mosaic")
  }

  subject = options.picture else Subject.all[seed.floor_mod(Subject.all.size)]
  (subject.picture(), subject.name)
}

const target_name = "target.svg"
const key_name = "key.svg"
const answers_name = "answers.svg"

fn card_sheet_name(index: Int) -> Text { "cards-{index + 1}.svg" }
fn set_target_name(index: Int) -> Text { "target-{index + 1}.svg" }
fn set_key_name(index: Int) -> Text { "key-{index + 1}.svg" }

// Every name that a single puzzle can have.
fn puzzle_names() -> List<Text> {
  List.filled_by(max_sheets(1), card_sheet_name) + [target_name, key_name]
}

// Every name that a class can have.
fn class_names() -> List<Text> {
  List.filled_by(max_sheets(max_sets), card_sheet_name)
    + List.filled_by(max_sets, set_target_name)
    + List.filled_by(max_sets, set_key_name)
    + [answers_name]
}

// Returns each file's name and contents.
fn sheets(kit: Kit, stamp: Str) -> List<(Text, Text)> {
  var files = List<(Text, Text)>()
  for index, sheet in card_sheets(card_tiles(kit.puzzle), stamp) {
    files.push((card_sheet_name(index), sheet))
  }

  files.push((target_name, target_sheet(kit.puzzle, stamp)))
  files.push((key_name, key_sheet(kit, stamp)))
  files
}

type NotASheet { name: Text }

NotASheet is Shown {
  fn text(self) -> Text {
    "{@name} isn't a puzzle's sheet. Move it, or choose another folder"
  }
}

// Fails unless each name is free or holds a sheet, since a key.svg may be someone's own drawing.
fn check_replaceable(folder: io.Folder, names: [Text]) {
  for name in names {
    if folder.exists(name) and not draw.is_page(folder.read(name)) { fail NotASheet { name } }
  }
}

// A file that can't be read may be a sheet, so that's a failure and not a no.
fn holds_sheet(folder: io.Folder, name: Str) -> Bool {
  if folder.stat(name)?.kind != :file { return false }
  folder.open(name).read_exact(0, draw.page_opening().size) is some(start) and draw.is_page(start)
}

// An earlier run's sheets all go first, so that not even a failure leaves a mix of two runs.
fn replace_sheets(path: Path, files: [(Text, Text)]) {
  claim before io.Folder.remove(_, name) {
    any check_replaceable(_, checked) returned _ { checked.has(name) }
  }

  claim before io.Folder.save(_, name) {
    any check_replaceable(_, checked) returned _ { checked.has(name) }
  }

  claim never uses files except [
    files.read,
    io.Folder.open_or_create,
    io.Folder.lock,
    io.Folder.remove,
    io.Folder.save,
  ]

  folder = io.Folder.open_or_create(path)
  _lock = folder.lock()

  // Someone's own file blocks the run under these names. Under a class's others, it's left alone.
  reserved = puzzle_names() + files.map(file => file.0).filter(name => not puzzle_names().has(name))
  names =
    reserved + class_names().filter(name => not reserved.has(name) and holds_sheet(folder, name))
  check_replaceable(folder, names)
  for name in names { folder.remove(name) }
  for (name, svg) in files { folder.save(name, svg) }
}

fn report(exit_code: u8, message: Str) -> u8 {
  io.report(exit_code, "panes: {system.unquoted_line(message)}")
}

fn main() -> u8 {
  // A run that's refused changes no file.
  claim before replace_sheets(_, _) { maker.make returned _ }
  claim if result is 1 | 2 { replace_sheets never called }
  claim never uses files except [files.read, replace_sheets]

  options = cli.read<Options>("panes") catch e { return cli.report(e) }
  Options { layers, decoys, .. } = options
  seed = options.seed else Random.below(1_000_000)
  (target, name) = choose_target(options, seed) catch e { return report(2, "{e}") }
  kit = maker.make(target, Recipe { layers, decoys, seed }) catch e { return report(1, e.message) }

  stamp = "{name}, seed {seed}, {layers} of {layers + decoys} cards"
  files = sheets(kit, stamp)
  replace_sheets(options.folder.path(), files) catch e { return report(3, "{e}") }
  Console.print("Made a puzzle: {stamp}")
  Console.print("Saved in {options.folder.text()}: {files.map(file => file.0).join(", ")}")
  0
}
