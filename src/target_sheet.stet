// The pupil's sheet: the rules, the target, a frame to build in, and the mixing table.
import markup
import ./color { Color, inks, mix }
import ./draw { caption, heading, paint, text, tile_size }
import ./grid { Picture }
import ./puzzle { Puzzle }

pub fn target_sheet(puzzle: Puzzle, stamp: Str, set: Int? = none) -> Text {
  target = puzzle.deck.target
  blank = Picture { side: target.side, cells: target.cells.map(_ => Color.white) }
  layers = puzzle.answer.count(choice => choice is not none)
  own_cards = set.map(number => "Use only the cards with the number {number}. ") else ""
  draw.page(draw.set_title(set, "Stack the Colored Panes"), stamp, [
    text(
      2,
      18,
      "Choose {layers} of the {puzzle.deck.cards.size} cards, and stack them so that their colors mix into the target.",
    ),
    text(
      2,
      24,
      "You may turn a card, and flip it over. Keep the edges lined up. The order doesn't matter.",
    ),
    text(2, 30, "{own_cards}Only one choice of cards works."),
    heading(14, 43, "Target"),
    draw.place(14, 46, tile_size, draw.picture_tile(target)),
    heading(98, 43, "Stack your cards here"),
    draw.place(98, 46, tile_size, draw.picture_tile(blank)),
    heading(2, 139, "Mixing table"),
    text(
      2,
      145,
      "Find the color that you have along the top, and the film that you add down the side.",
    ),
    mixing_table(151),
    text(2, 236, "Clear film changes nothing."),
    text(
      2,
      242,
      "Hint: film can add a color, but never take one away. Which cells can't have any cyan?",
    ),
  ])
}

// Draws `mix` itself, so the printed table is the one that the puzzle was checked under.
fn mixing_table(top: Int) -> Html {
  var parts = List<Html>()
  for column, under in Color.all { parts.push(swatch(27 + 21 * column, top, under)) }
  for row, ink in inks {
    y = top + 22 + 19 * row
    parts.push(heading(1, y + 7, "+"))
    parts.push(swatch(5, y, mix(:white, ink)))
    for column, under in Color.all { parts.push(swatch(27 + 21 * column, y, mix(under, ink))) }
  }

  """
    <path d="M2 {top + 19}H189M23 {top}v78" stroke="#231f20" stroke-width="0.4"/>
    {parts}
    """
}

fn swatch(x: Int, y: Int, color: Color) -> Html {
  """
    <rect x="{x}" y="{y}" width="14" height="11" rx="1.5" fill="{paint(color)}" stroke="#999" stroke-width="0.2"/>
    {caption(x + 7, y + 15, color.name)}
    """
}
