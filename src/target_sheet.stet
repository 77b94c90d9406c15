// The pupil's sheet: the rules, the target, a frame to build in, and the mixing table.
import markup
import ./color { Color, inks, mix }
import ./draw {
  caption, column_left, heading, page_margin, page_width, paint, paragraph, text, tile_size,
}
import ./grid { Picture }
import ./puzzle { Puzzle }

const line_height = 6

// The baseline at which each of the page's four parts starts, spaced out to fill it.
const rules_y = 18
const tiles_y = 43
const table_y = 139
const hints_y = 236

pub fn target_sheet(puzzle: Puzzle, stamp: Str, set: Int? = none) -> Text {
  target = puzzle.deck.target
  blank = Picture { side: target.side, cells: target.cells.map(_ => Color.white) }
  layers = puzzle.layer_count()
  own_cards = set.map(number => "Use only the cards with the number {number}. ") else ""
  draw.page(draw.set_title(set, "Stack the Colored Panes"), stamp, [
    paragraph(rules_y, line_height, [
      "Choose {layers} of the {puzzle.deck.cards.size} cards, and stack them so that their colors mix into the target.",
      "You may turn a card, and flip it over. Keep the edges lined up. The order doesn't matter.",
      "{own_cards}Only one choice of cards works.",
    ]),
    headed_tile(column_left(0), "Target", target),
    headed_tile(column_left(1), "Stack your cards here", blank),
    heading(page_margin, table_y, "Mixing table"),
    text(
      page_margin,
      table_y + line_height,
      "Find the color that you have along the top, and the film that you add down the side.",
    ),
    mixing_table(table_y + 2 * line_height),
    paragraph(hints_y, line_height, [
      "Clear film changes nothing.",
      "Hint: film can add a color, but never take one away. Which cells can't have any cyan?",
    ]),
  ])
}

// It's full size, so that cards can be laid on it.
fn headed_tile(x: Int, title: Str, picture: Picture) -> Html {
  tile = draw.place(x, tiles_y + line_height / 2, tile_size, draw.picture_tile(picture))
  Html.join([heading(x, tiles_y, title), tile])
}

const swatch_width = 14
const swatch_height = 11
const name_height = 4  // from the bottom of a swatch to the baseline of its name

// The nine columns fill the page's width, and a row holds a swatch and its name.
const column_width = page_width / 9
const row_height = swatch_height + 2 * name_height

// Draws `mix` itself, so the printed table is the one that the puzzle was checked under.
fn mixing_table(top: Int) -> Html {
  // Two rules set off the first column and the first row, and the mixes start clear of them.
  (rule_x, rule_y) = (page_margin + column_width, top + row_height)
  (mixes_x, mixes_y) = (rule_x + 4, rule_y + 3)

  // A film's plus sign hangs into the margin, level with the middle of its swatch.
  (plus_x, plus_drop, film_x) = (page_margin - 1, 7, page_margin + 3)

  var parts = List<Html>()
  for column, under in Color.all {
    parts.push(swatch(mixes_x + column * column_width, top, under))
  }

  for row, ink in inks {
    y = mixes_y + row * row_height
    parts.push(heading(plus_x, y + plus_drop, "+"))
    parts.push(swatch(film_x, y, mix(:white, ink)))
    for column, under in Color.all {
      parts.push(swatch(mixes_x + column * column_width, y, mix(under, ink)))
    }
  }

  // The rules stop a millimeter short of the page's edge, and of the last row's.
  (right, bottom) = (page_width - 1, mixes_y + inks.size * row_height - 1)
  """
    <path d="M{page_margin} {rule_y}H{right}M{rule_x} {top}v{bottom - top}" stroke="#231f20" stroke-width="0.4"/>
    {parts}
    """
}

fn swatch(x: Int, y: Int, color: Color) -> Html {
  """
    <rect x="{x}" y="{y}" width="{swatch_width}" height="{swatch_height}" rx="1.5" fill="{paint(color)}" stroke="#999" stroke-width="0.2"/>
    {caption(x + swatch_width / 2, y + swatch_height + name_height, color.name)}
    """
}
