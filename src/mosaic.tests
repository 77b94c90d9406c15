test "each letter is its color" {
  expect parse(".cm\nyrg\nbk.").cells
    == [:white, :cyan, :magenta, :yellow, :red, :green, :blue, :black, :white]
}

test "case, spaces, blank lines and what a Windows editor adds are ignored" {
  expect parse("\u{feff}\r\n R g\r\n\r\n.\tK \r\n") == parse("rg\n.k")
}

test "a mistake is named, with its line" {
  expect parse("rg\n\nré") fails MosaicError.unknown_letter(3, 'é')
  expect parse("rg\nr") fails MosaicError.not_square(2, 1, 2)
  expect parse("rgb\nrgb") fails MosaicError.not_square(1, 3, 2)
}

fn red_square(side: Size) -> Text { "{"r".repeat(side)}\n".repeat(side) }

test "a mosaic has 2 to 32 rows" {
  expect parse("") fails MosaicError.bad_height(0)
  expect parse(red_square(1)) fails MosaicError.bad_height(1)
  expect parse(red_square(32)).side == 32
  expect parse(red_square(33)) fails MosaicError.bad_height(33)
}

test "no text makes it panic" (text: Text) {
  _ = parse(text) catch _ { return }
}
