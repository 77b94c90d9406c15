// The page that the teacher carries round the room: each set's target, and its answer's cards.
import markup
import ./class { Class }
import ./draw { heading, label, page_width, text }
import ./puzzle { Puzzle }

// Eight rows of two hold the most sets that there can be.
const columns = 2
const picture_size = 26
const gap = 3

pub fn answers_sheet(class: Class, stamp: Str) -> Text {
  var parts = List<Html>()
  for index, kit in class.sets {
    x = 2 + (index % columns) * (page_width / columns)
    y = 13 + (index / columns) * (picture_size + gap)
    beside = x + picture_size + gap
    parts.push(heading(beside, y + 11, "Set {index + 1}"))
    parts.push(draw.place(x, y, picture_size, draw.picture_tile(kit.puzzle.deck.target)))
    parts.push(text(beside, y + 18, answer_labels(kit.puzzle, index + 1).join(", ")))
  }

  draw.page("Answers", stamp, parts)
}

fn answer_labels(puzzle: Puzzle, set: Int) -> List<Text> {
  var labels = List<Text>()
  for card, pose in puzzle.answer {
    if pose is not none { labels.push(label(set, card)) }
  }

  labels
}
