// Saves sheets in a folder, without losing a file of the user's own or mixing two runs. Only the
// names that a sheet can have are looked at, and each run reserves some of them.
// - Under a reserved name, anything but a sheet blocks the run, before anything has changed.
// - Under any other name, anything but a sheet stays. A puzzle or a class warns of it.
// - A puzzle or a class removes every sheet, whatever run it's from.
// - Spares remove nothing, so another run's sheet blocks them, unless it's a sheet of spares.
import io
import ./draw
import ./printout { Sheet }
import ./sheet_names { all_names, puzzle_names, spares_name }

// An earlier run's sheets all go first, so that not even a failure leaves a mix of two runs.
// Returns the names to warn of.
pub fn replace_sheets(path: Path, sheets: [Sheet]) -> List<Text> {
  claim before io.Folder.remove(_, name) {
    any check_replaceable(_, checked) returned _ { checked.has(name) }
  }

  claim before io.Folder.save(_, name) {
    any check_replaceable(_, checked) returned _ { checked.has(name) }
  }

  claim never uses files except [
    files.read,
    io.Folder.open_or_create,
    io.Folder.lock,
    io.Folder.remove,
    io.Folder.save,
  ]

  folder = io.Folder.open_or_create(path)
  _lock = folder.lock()
  reserved = reserved_names(sheets.map(sheet => sheet.name))
  leftovers = find_leftovers(folder, reserved)
  to_remove = reserved + leftovers.old_sheets
  check_replaceable(folder, to_remove)
  for name in to_remove { folder.remove(name) }
  for sheet in sheets { folder.save(sheet.name, sheet.svg) }
  leftovers.own_files
}

// Saves a sheet of spares for the run that makes `sheets`, and changes nothing else.
pub fn save_spares(path: Path, svg: Str, sheets: [Sheet]) {
  claim before io.Folder.save(_, name) {
    name == spares_name
      and any check_replaceable(_, checked) returned _ { checked.has(name) }
      and any check_same_run(_, compared) returned _ { compared == sheets }
  }

  claim never uses files except [
    files.read,
    io.Folder.open_or_create,
    io.Folder.lock,
    io.Folder.save,
  ]

  folder = io.Folder.open_or_create(path)
  _lock = folder.lock()
  check_replaceable(folder, reserved_names([spares_name]))
  check_same_run(folder, sheets)
  folder.save(spares_name, svg)
}

// Every run reserves a single puzzle's names, as well as those that it needs.
fn reserved_names(needed: [Text]) -> List<Text> {
  always = puzzle_names()
  always + needed.filter(name => not always.has(name))
}

// What a folder has under the sheets' names that aren't reserved. A link or a folder counts as one
// of the user's own files.
data Leftovers { old_sheets: List<Text>, own_files: List<Text> }

fn find_leftovers(folder: io.Folder, reserved: [Text]) -> Leftovers {
  taken = all_names().filter(name => not reserved.has(name) and folder.exists(name))
  old_sheets = taken.filter(name => holds_sheet(folder, name))
  own_files = taken.filter(name => not old_sheets.has(name))
  Leftovers { old_sheets, own_files }
}

// A file that can't be read may be a sheet, so that's a failure and not a no.
fn holds_sheet(folder: io.Folder, name: Str) -> Bool {
  if folder.stat(name)?.kind != :file { return false }
  folder.open(name).read_exact(0, draw.page_opening().size) is some(start) and draw.is_page(start)
}

// Fails unless each name is free or holds a sheet, since a key.svg may be someone's own drawing.
fn check_replaceable(folder: io.Folder, names: [Text]) {
  for name in names {
    if folder.exists(name) and not draw.is_page(folder.read(name)) { fail NotASheet { name } }
  }
}

// Fails if the folder has a sheet that isn't one of these. Whole sheets are compared, since two
// mosaics can have the same stamp. Earlier spares don't count, as they're about to be replaced.
fn check_same_run(folder: io.Folder, sheets: [Sheet]) {
  for name in all_names() {
    if name == spares_name or not holds_sheet(folder, name) { continue }
    saved = folder.read(name)
    if not sheets.any(sheet => sheet.svg.bytes == saved) { fail OtherSheet { name } }
  }
}

pub type NotASheet { name: Text }

NotASheet is Shown {
  fn text(self) -> Text {
    "{@name} isn't a puzzle's sheet. Move it, or choose another folder"
  }
}

pub type OtherSheet { name: Text }

OtherSheet is Shown {
  fn text(self) -> Text {
    "{@name} is from another puzzle or class, or has been edited. Give the seed and options that made it, or save the spares in a new folder"
  }
}
