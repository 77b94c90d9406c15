// Chooses the picture for a puzzle, or for each set of a class.
import cli
import io
import ./class { SetCount }
import ./gallery { Subject }
import ./grid { Picture }
import ./mosaic { MosaicError }

pub data Target { picture: Picture, origin: Origin }

pub type Origin = gallery(Subject) | mosaic(path: Text)

// A sheet has no room for a path.
pub fn Origin.short_name(self) -> Text {
  match self {
    :gallery(subject) => subject.name
    :mosaic(_) => "own mosaic"
  }
}

pub fn Origin.name_or_path(self) -> Text {
  match self {
    :gallery(subject) => subject.name
    :mosaic(path) => path
  }
}

// The last picture or mosaic is the one that counts.
pub fn puzzle_target(subjects: [Subject], mosaics: [cli.File], seed: Int) -> Target {
  if mosaics.last() is some(file) { return mosaic_target(file) }
  gallery_target(subjects.last() else gallery_from(seed)[0])
}

// The sets take the pictures or mosaics in turn.
pub fn class_targets(
  subjects: [Subject],
  mosaics: [cli.File],
  seed: Int,
  count: SetCount,
) -> List<Target> {
  var targets = subjects.map(gallery_target)
  for file in mosaics {
    targets.push(mosaic_target(file) catch MosaicError(mistake) {
      fail BadMosaic { path: file.text(), mistake }
    })
  }

  if targets.is_empty() { targets = gallery_from(seed).map(gallery_target) }
  List.filled_by(count, index => targets[index % targets.size])
}

// A class can have several mosaics, so a mistake has to say which one it's in.
pub type BadMosaic { path: Text, mistake: MosaicError }

BadMosaic is Shown {
  fn text(self) -> Text { "{@path}: {@mistake}" }
}

fn gallery_target(subject: Subject) -> Target {
  Target { picture: subject.picture(), origin: :gallery(subject) }
}

fn mosaic_target(file: cli.File) -> Target {
  Target { picture: mosaic.parse(io.read_text(file.path())), origin: :mosaic(file.text()) }
}

// The whole gallery, starting from the picture that the seed chooses.
fn gallery_from(seed: Int) -> List<Subject> {
  first = seed.floor_mod(Subject.all.size)
  Subject.all[first..].list() + Subject.all[..first].list()
}
