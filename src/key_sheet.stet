// The teacher's sheet: the picture building up one card at a time, and where each decoy goes wrong.
import markup
import ./draw { caption, heading, label, page_width, text }
import ./grid { Pose, differing_cells }
import ./kit { Kit }
import ./puzzle { Puzzle }

table instruction(pose: Pose) -> Str {
  :upright       => "as printed"
  :right         => "turn right"
  :half          => "half turn"
  :left          => "turn left"
  :flipped       => "flip"
  :flipped_right => "flip, turn right"
  :flipped_half  => "flip, half turn"
  :flipped_left  => "flip, turn left"
}

// Equal columns across the page, each of which holds a tile of `size`.
data Columns { count: Int, size: Int }

const gap = 3

// Fewer than four tiles are drawn no larger than four would be, or they'd run off the page.
fn Columns.new(count: Int) -> Columns { Columns { count, size: page_width / max(count, 4) - gap } }

fn Columns.left(self, index: Int) -> Int { 2 + (index % @count) * (@size + gap) }
fn Columns.middle(self, index: Int) -> Int { @left(index) + @size / 2 }

pub fn key_sheet(kit: Kit, stamp: Str, set: Int? = none) -> Text {
  var parts = List<Html>()
  parts.push(
    text(
      2,
      15,
      "Start each card with its label readable at the top. A flip is sideways, like turning a page.",
    )
  )
  parts.push(
    text(
      2,
      20,
      "A right turn is a quarter turn clockwise. Any order of the cards gives the same picture.",
    )
  )
  bottom = add_steps(edit parts, kit.puzzle, set, 30)
  if not kit.near_misses.is_empty() { add_near_misses(edit parts, kit, set, bottom + 11) }
  draw.page(draw.set_title(set, "Answer key"), stamp, parts)
}

// Draws a column for each card of the answer, and returns where they end.
fn add_steps(edit parts: List<Html>, puzzle: Puzzle, set: Int?, top: Int) -> Int {
  columns = Columns(puzzle.answer.count(choice => choice is not none))
  card_top = top + 7
  picture_top = card_top + columns.size + 7
  half_heading = if set is none { 10 } else { 13 }
  var step = 0
  for card, choice in puzzle.answer {
    pose = choice else continue
    x = columns.left(step)
    middle = columns.middle(step)
    so_far = puzzle.deck.stack(puzzle.answer[..card + 1])
    name = label(set, card)
    parts.push(heading(middle - half_heading, top, "{step + 1}. Card {name}"))
    parts.push(caption(middle, top + 5, instruction(pose)))
    parts.push(
      draw.place(x, card_top, columns.size, draw.card_tile(puzzle.deck.cards[card], name, pose))
    )
    step += 1
    parts.push(
      caption(middle, picture_top - 2, if step < columns.count { "so far" } else { "the target" })
    )
    parts.push(draw.place(x, picture_top, columns.size, draw.picture_tile(so_far)))
  }

  picture_top + columns.size
}

fn add_near_misses(edit parts: List<Html>, kit: Kit, set: Int?, top: Int) {
  parts.push(heading(2, top, "Decoys"))
  parts.push(
    text(
      23,
      top,
      "Each one almost replaces a card of the answer. The rings show where it goes wrong.",
    )
  )

  // Three rows of seven hold the most decoys that there can be.
  columns = Columns(min(kit.near_misses.size, 7))

  // At the usual size, "16W in place of 16M" is 29 mm wide.
  font_size = if set is not none and columns.size < 29 { 2.6 } else { 3.2 }
  for index, miss in kit.near_misses {
    y = top + 7 + (index / columns.count) * (columns.size + 10)
    picture = miss.picture(kit.puzzle)
    rings = draw.rings(picture.side, differing_cells(picture, kit.puzzle.deck.target))
    tile: Html = "{draw.picture_tile(picture)}{rings}"
    parts.push(
      caption(
        columns.middle(index),
        y - 1,
        "{label(set, miss.decoy)} in place of {label(set, miss.replaces)}",
        font_size,
      )
    )
    parts.push(caption(columns.middle(index), y + 3, instruction(miss.pose)))
    parts.push(draw.place(columns.left(index), y + 4, columns.size, tile))
  }
}
