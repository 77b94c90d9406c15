// The teacher's sheet: the picture building up one card at a time, and where each decoy goes wrong.
import markup
import ./draw { caption, heading, label, page_margin, page_width, paragraph, text }
import ./grid { Pose, differing_cells }
import ./kit { Kit }
import ./puzzle { Puzzle }

table instruction(pose: Pose) -> Str {
  :upright       => "as printed"
  :right         => "turn right"
  :half          => "half turn"
  :left          => "turn left"
  :flipped       => "flip"
  :flipped_right => "flip, turn right"
  :flipped_half  => "flip, half turn"
  :flipped_left  => "flip, turn left"
}

// The key's lines are close together, so that the most decoys still fit on the page.
const line_height = 5

// The baselines at which the notes and the steps start.
const notes_y = 15
const steps_y = notes_y + 3 * line_height

// From the bottom of the steps to the baseline of the decoys' heading.
const section_gap = 11

// Equal columns across the page, each of which holds a tile of `size`.
data Columns { count: Int, size: Int }

const gap = 3

// Fewer than four tiles are drawn no larger than four would be, or they'd run off the page.
fn Columns.new(count: Int) -> Columns { Columns { count, size: page_width / max(count, 4) - gap } }

fn Columns.left(self, index: Int) -> Int { page_margin + (index % @count) * (@size + gap) }
fn Columns.middle(self, index: Int) -> Int { @left(index) + @size / 2 }

pub fn key_sheet(kit: Kit, stamp: Str, set: Int? = none) -> Text {
  var parts = List<Html>()
  parts.push(paragraph(notes_y, line_height, [
    "Start each card with its label readable at the top. A flip is sideways, like turning a page.",
    "A right turn is a quarter turn clockwise. Any order of the cards gives the same picture.",
  ]))
  bottom = add_steps(edit parts, kit.puzzle, set, steps_y)
  if not kit.near_misses.is_empty() { add_near_misses(edit parts, kit, set, bottom + section_gap) }
  draw.page(draw.set_title(set, "Answer key"), stamp, parts)
}

// A heading is placed by its left end, so centering one takes its width. These are the widths of
// "1. Card A" and "1. Card 16A".
const step_heading_width = 20
const numbered_step_heading_width = 26

// From the baseline of a step's caption to the tile below it.
const caption_gap = 2

// Draws a column for each card of the answer, and returns where they end.
fn add_steps(edit parts: List<Html>, puzzle: Puzzle, set: Int?, top: Int) -> Int {
  columns = Columns(puzzle.layer_count())
  card_top = top + line_height + caption_gap
  picture_top = card_top + columns.size + line_height + caption_gap
  heading_width = if set is none { step_heading_width } else { numbered_step_heading_width }
  var step = 0
  for card, placement in puzzle.answer {
    pose = placement else continue
    x = columns.left(step)
    middle = columns.middle(step)
    so_far = puzzle.deck.stack(puzzle.answer[..card + 1])
    name = label(set, card)
    parts.push(heading(middle - heading_width / 2, top, "{step + 1}. Card {name}"))
    parts.push(caption(middle, card_top - caption_gap, instruction(pose)))
    parts.push(
      draw.place(x, card_top, columns.size, draw.card_tile(puzzle.deck.cards[card], name, pose))
    )
    step += 1
    progress = if step < columns.count { "so far" } else { "the target" }
    parts.push(caption(middle, picture_top - caption_gap, progress))
    parts.push(draw.place(x, picture_top, columns.size, draw.picture_tile(so_far)))
  }

  picture_top + columns.size
}

// The width of the heading "Decoys", and of a space before the sentence that shares its line.
const decoys_heading_width = 21

// Three rows of seven hold the most decoys that there can be.
const decoys_per_row = 7

// The width of "16W in place of 16M" at a caption's usual size, and a size that fits any column.
const widest_swap_width = 29
const narrow_font_size = 2.6

// Each row of decoys has a band of captions above it. The baselines are measured from its top.
const band_height = 10
const swap_y = 5
const pose_y = 9

fn add_near_misses(edit parts: List<Html>, kit: Kit, set: Int?, top: Int) {
  sentence = "Each one almost replaces a card of the answer. The rings show where it goes wrong."
  parts.push(heading(page_margin, top, "Decoys"))
  parts.push(text(page_margin + decoys_heading_width, top, sentence))

  columns = Columns(min(kit.near_misses.size, decoys_per_row))
  is_crowded = set is not none and columns.size < widest_swap_width
  font_size = if is_crowded { narrow_font_size } else { draw.caption_font_size }
  first_band = top + 1  // The heading's "y" hangs below its baseline.
  for index, miss in kit.near_misses {
    band = first_band + (index / columns.count) * (band_height + columns.size)
    picture = miss.picture(kit.puzzle)
    rings = draw.rings(picture.side, differing_cells(picture, kit.puzzle.deck.target))
    tile: Html = "{draw.picture_tile(picture)}{rings}"
    swap = "{label(set, miss.decoy)} in place of {label(set, miss.replaces)}"
    parts.push(caption(columns.middle(index), band + swap_y, swap, font_size))
    parts.push(caption(columns.middle(index), band + pose_y, instruction(miss.pose)))
    parts.push(draw.place(columns.left(index), band + band_height, columns.size, tile))
  }
}
