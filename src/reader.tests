// Reads printed sheets back, as someone would who has nothing but the paper.
import ./model { Rows }
import ./viewer { Area, Mark, Page, Point }

// A card or a picture: an outline with a grid in it.
pub data Tile {
  edge: Area,
  grid: Area,
  words_above: List<Text>,  // from the top down
  rows: Rows,
  label: Text = "",
  label_spot: Rows = [],         // the tile in eighths, with a 1 where the label starts
  rings: List<(Int, Int)> = [],  // the row and column of each
}

pub table color_name(paint: Str) -> Str {
  "#ffffff" => "white"
  "#00aeef" => "cyan"
  "#ec008c" => "magenta"
  "#fff200" => "yellow"
  "#ed1c24" => "red"
  "#00a651" => "green"
  "#2e3192" => "blue"
  "#231f20" => "black"
  else      => "unknown"
}

pub fn outlines(page: Page) -> List<Mark> {
  page.marks.filter(mark => mark.shape == :rect and mark.fill == "none" and mark.is_stroked)
}

pub fn tiles(page: Page) -> List<Tile> { outlines(page).map(outline => read_tile(page, outline)) }

fn read_tile(page: Page, outline: Mark) -> Tile {
  edge = outline.area
  marks = page.marks.filter(mark => edge.has(mark.area.center()) and mark != outline)
  lines = marks.filter(is_grid_line).map(line => line.area)
  side = lines.size / 2 - 1
  above = page.marks.filter(
    mark => mark.shape == :text
      and mark.area.top < edge.top
      and edge.left < mark.area.left < edge.right
  )
  var tile = Tile {
    edge,
    grid: ruled_area(lines, side),
    words_above: above.sorted_by(mark => mark.area.top).map(mark => mark.words),
    rows: blank(side),
  }

  for mark in marks {
    if not is_grid_line(mark) { tile.read(mark) }
  }

  tile
}

// Returns the lines of text that start just to the right of a tile, from the top down.
pub fn words_beside(page: Page, tile: Tile) -> List<Text> {
  beside = Area { ..tile.edge, left: tile.edge.right, right: tile.edge.right + 10.0 }
  lines = page.marks.filter(mark => mark.shape == :text and beside.surrounds(mark.area))
  lines.sorted_by(mark => mark.area.top).map(mark => mark.words)
}

fn is_grid_line(mark: Mark) -> Bool { mark.shape == :line and mark.is_stroked }

fn blank(side: Int) -> Rows { List.filled(side, List.filled(side, u8(0))) }

// Returns the area that these lines divide into equal cells.
fn ruled_area(lines: [Area], side: Int) -> Area {
  var grid = lines[0]
  for line in lines {
    grid = Area {
      left: min(grid.left, line.left),
      top: min(grid.top, line.top),
      right: max(grid.right, line.right),
      bottom: max(grid.bottom, line.bottom),
    }
  }

  for at in 0..=side {
    Area { left, top, .. } = cell_area(grid, side, at, at)
    expect lines.any(line => line.matches(Area { ..grid, left, right: left }))
    expect lines.any(line => line.matches(Area { ..grid, top, bottom: top }))
  }

  grid
}

fn cell_area(grid: Area, side: Int, row: Int, column: Int) -> Area {
  (width, height) = (grid.width() / F64(side), grid.height() / F64(side))
  (left, top) = (grid.left + F64(column) * width, grid.top + F64(row) * height)
  Area { left, top, right: left + width, bottom: top + height }
}

// Returns the row and column that a point is in.
fn cell_at(grid: Area, side: Int, point: Point) -> (Int, Int) {
  row = ((point.y - grid.top) / grid.height() * F64(side)).floor().to_int(0, side - 1)
  column = ((point.x - grid.left) / grid.width() * F64(side)).floor().to_int(0, side - 1)
  (row else panic("a mark is off the grid"), column else panic("a mark is off the grid"))
}

fn Tile.read(edit self, mark: Mark) {
  // The label and its pointer are black, so over a cell they'd spoil the mix.
  if mark.shape is :text | :line {
    expect @edge.surrounds(mark.area) and not @grid.touches(mark.area)
    if mark.shape == :text { @read_label(mark) }
    return
  }

  (row, column) = cell_at(@grid, @rows.size, mark.area.center())
  cell = cell_area(@grid, @rows.size, row, column)
  if mark.shape == :circle {
    expect mark.area.is_centered_on(cell)
    @rings.push_unique((row, column))
  } else {
    expect mark.area.matches(cell)
    @rows[row][column] = model.bits(color_name(mark.fill))
  }
}

fn Tile.read_label(edit self, mark: Mark) {
  @label = mark.words.strip_prefix("Card ") else panic("not a label")
  (row, column) = cell_at(@edge, 8, mark.area.center())
  @label_spot = blank(8)
  @label_spot[row][column] = 1
}

// Follows one of the key's instructions, such as "flip, turn left".
pub fn handled(card: Rows, instruction: Str) -> Rows {
  var rows = card
  for step in instruction.split_text(", ") {
    rows = match step {
      "as printed" => rows
      "flip" => model.flipped(rows)
      "turn right" => model.turned(rows)
      "half turn" => model.turned(model.turned(rows))
      "turn left" => model.turned(model.turned(model.turned(rows)))
      else => panic("unknown instruction")
    }
  }

  rows
}
