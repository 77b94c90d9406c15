// The pieces of SVG that the sheets share. Lengths are in millimeters.
import markup
import ./color { Color, mix }
import ./grid { Card, Picture, Pose, Side }

// The part of a page that prints on both A4 and Letter paper.
pub const page_width = 190
const page_height = 250

// How far in from the page's sides its text starts and ends.
pub const page_margin = 2

// The baseline of the title and the stamp. A sheet's own parts go below it.
pub const title_y = 7

// A card or a picture is drawn as a tile: its cells, with an even margin so that cut cards line up
// in any pose.
pub const tile_size = 78
const margin = 6
const cells_size = tile_size - 2 * margin

// Full-size tiles go in two columns, centered on the page, with room to cut between them.
pub const tile_columns = 2
const column_gap = 6

pub fn column_left(column: Int) -> Int {
  width = tile_columns * tile_size + (tile_columns - 1) * column_gap
  (page_width - width) / 2 + column * (tile_size + column_gap)
}

// What process inks look like on paper.
pub table paint(color: Color) -> Str {
  :white   => "#ffffff"
  :cyan    => "#00aeef"
  :magenta => "#ec008c"
  :yellow  => "#fff200"
  :red     => "#ed1c24"
  :green   => "#00a651"
  :blue    => "#2e3192"
  :black   => "#231f20"
}

// Each card of a puzzle has a letter of its own.
const letters = "ABCDEFGHIJKLMNOPQRSTUVWXYZ"
pub const max_cards = letters.size

// A card's letter, after the number of its set if it's one of a class's.
pub fn label(set: Int?, card: Int) -> Text {
  require 0 <= card < max_cards

  letter = Char(letters[card])
  if set is some(number) { "{number}{letter}" } else { "{letter}" }
}

pub fn set_title(set: Int?, title: Str) -> Text {
  if set is some(number) { "Set {number}: {title}" } else { title }
}

// Returns a whole SVG file. `stamp` names the puzzle, so that stray sheets can be told apart.
pub fn page(title: Str, stamp: Str, parts: [Html]) -> Text {
  svg: Html = """
    <svg xmlns="http://www.w3.org/2000/svg" width="{page_width}mm" height="{page_height}mm"
      viewBox="0 0 {page_width} {page_height}" font-family="Helvetica, Arial, sans-serif" fill="#231f20"
      style="background: white">
    <title>{title}</title>
    <text x="{page_margin}" y="{title_y}" font-size="5.5" font-weight="bold">{title}</text>
    <text x="{page_width - page_margin}" y="{title_y}" font-size="2.8" text-anchor="end" fill="#666">{stamp}</text>
    {parts}</svg>

    """
  svg.xml()
}

// How every page begins, up to its title.
pub fn page_opening() -> Text { page("", "", []).cut_text("<title>").0 }

pub fn is_page(file: [u8]) -> Bool { file.starts_with(page_opening()) }

pub fn heading(x: Int, y: Int, words: Str) -> Html {
  "<text x='{x}' y='{y}' font-size='4.6' font-weight='bold'>{words}</text>\n"
}

pub fn text(x: Int, y: Int, words: Str) -> Html {
  "<text x='{x}' y='{y}' font-size='4'>{words}</text>\n"
}

// Lines of text at the left of the page, with the first one's baseline at y.
pub fn paragraph(y: Int, line_height: Int, lines: [Text]) -> Html {
  Html.join(List.filled_by(lines.size, row => text(page_margin, y + row * line_height, lines[row])))
}

pub const caption_font_size = 3.2

// Small text, centered on x.
pub fn caption(x: Int, y: Int, words: Str, font_size: F64 = caption_font_size) -> Html {
  "<text x='{x}' y='{y}' font-size='{font_size}' text-anchor='middle'>{words}</text>\n"
}

// Draws a tile at (x, y), scaled to `size`.
pub fn place(x: Int, y: Int, size: Int, tile: Html) -> Html {
  """
    <svg x="{x}" y="{y}" width="{size}" height="{size}" viewBox="0 0 {tile_size} {tile_size}" overflow="visible">
    {tile}</svg>

    """
}

// The label sits off center, so that it shows how the card is turned and whether it's flipped. It
// and its pointer stay in the top margin, clear of the cells.
pub fn card_tile(card: Card, name: Str, pose: Pose) -> Html {
  colors = Picture { side: card.side, cells: card.cells.map(film => mix(:white, film)) }
  middle = tile_size / 2
  flip = if pose.is_flipped { "translate({tile_size} 0) scale(-1 1)" } else { "" }
  """
    <g transform="rotate({90 * pose.quarter_turns} {middle} {middle}) {flip}">
    {picture_tile(colors)}<path d="M{margin} 1.4v3.4h6z"/>
    <text x="{margin + 7}" y="4.8" font-size="4.4" font-weight="bold">Card {name}</text>
    </g>

    """
}

// White cells are left unpainted, so they're clear on film.
pub fn picture_tile(picture: Picture) -> Html {
  side = picture.side
  var squares = List<Html>()
  for cell, color in picture.cells {
    if color == :white { continue }
    squares.push("""
      <rect x="{cell % side}" y="{cell / side}" width="1" height="1" fill="{paint(color)}"/>

      """)
  }

  var lines = ""
  for at in 0..=side { lines.add("M0 {at}H{side}M{at} 0V{side}") }
  cells: Html = """
    <g shape-rendering="crispEdges">
    {squares}</g>
    <path d="{lines}" fill="none" stroke="#999" stroke-width="{share(side, 0.003)}"/>
    """
  """
    <rect width="{tile_size}" height="{tile_size}" fill="none" stroke="#777" stroke-width="0.25"/>
    {on_cells(side, cells)}
    """
}

// Circles these cells of a tile, in black on white so that the ring shows on any color.
pub fn rings(side: Side, cells: [Int]) -> Html {
  var circles = List<Html>()
  for cell in cells {
    for (color, width) in [("#ffffff", 0.04), ("#231f20", 0.018)] {
      circles.push("""
        <circle cx="{cell % side}.5" cy="{cell / side}.5" r="{share(side, 0.085)}" fill="none"
          stroke="{color}" stroke-width="{share(side, width)}"/>

        """)
    }
  }

  on_cells(side, Html.join(circles))
}

// Lays a drawing whose unit is one cell over a tile's cells.
fn on_cells(side: Side, drawing: Html) -> Html {
  """
    <svg x="{margin}" y="{margin}" width="{cells_size}" height="{cells_size}" viewBox="0 0 {side} {side}" overflow="visible">
    {drawing}</svg>

    """
}

// A fraction of the picture's width, in cells, for a mark that's the same size on any grid.
fn share(side: Side, fraction: F64) -> Text { (fraction * F64(side)).to_fixed(3) }
