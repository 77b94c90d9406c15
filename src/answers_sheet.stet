// The page that the teacher carries round the room: each set's target, and its answer's cards.
import markup
import ./class { Class }
import ./draw { heading, label, page_margin, page_width, text, title_y }
import ./puzzle { Puzzle }

// Eight rows of two hold the most sets that there can be.
const columns = 2
const picture_size = 26
const gap = 3
const top = title_y + 6

// A set's two lines of text are centered beside its picture. These are measured from its top.
const heading_y = 11
const labels_y = 18

pub fn answers_sheet(class: Class, stamp: Str) -> Text {
  var parts = List<Html>()
  for index, kit in class.sets {
    set = index + 1
    x = page_margin + (index % columns) * (page_width / columns)
    y = top + (index / columns) * (picture_size + gap)
    beside = x + picture_size + gap
    parts.push(heading(beside, y + heading_y, "Set {set}"))
    parts.push(draw.place(x, y, picture_size, draw.picture_tile(kit.puzzle.deck.target)))
    parts.push(text(beside, y + labels_y, answer_labels(kit.puzzle, set).join(", ")))
  }

  draw.page("Answers", stamp, parts)
}

fn answer_labels(puzzle: Puzzle, set: Int) -> List<Text> {
  var labels = List<Text>()
  for card, is_in in puzzle.selection() {
    if is_in { labels.push(label(set, card)) }
  }

  labels
}
