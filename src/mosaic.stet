// Target pictures as text, with a line for each row and a letter for each cell.
import ./color { Color }
import ./grid { Picture, Side, max_side, min_side }

pub type MosaicError =
  | unknown_letter(line: Int, letter: Char)
  | not_square(line: Int, width: Int, height: Int)
  | bad_height(Int)

MosaicError is Shown {
  fn text(self) -> Text {
    match self {
      :unknown_letter(line, letter) =>
        "line {line}: '{letter}' isn't a color. Use . c m y r g b or k"
      :not_square(line, width, height) => "line {line} has {width.with_noun("cell", "cells")}, but a square of {height} rows needs {height}"
      :bad_height(height) => "a mosaic needs {min_side} to {max_side} rows, but this has {height}"
    }
  }
}

// Letters may be in either case. Blank lines, and spaces between the letters, are ignored.
pub fn parse(text: Str) -> Picture {
  lines = text.trim_prefix("\u{feff}").lines()
  height = lines.count(line => not line.is_blank())
  side = Side.of(height) else fail MosaicError.bad_height(height)
  var cells = List<Color>()
  for index, line in lines {
    if line.is_blank() { continue }
    row = parse_row(line, index + 1)
    if row.size != side { fail MosaicError.not_square(index + 1, row.size, side) }
    cells.append(row)
  }

  Picture { side, cells }
}

fn parse_row(line: Str, line_number: Int) -> List<Color> {
  var row = List<Color>()
  for letter in line.chars {
    if letter.is_space() { continue }
    color = Color.all.first_where(known => known.letter == letter.lower_ascii())
      else fail MosaicError.unknown_letter(line_number, letter)
    row.push(color)
  }

  row
}
