test "the printed table names each mix, row by row" {
  source = mixing_table(0).into_text()
  names = source.split_text("</text>").filter_map(part => part.cut_last('>').1).join(" ")
  expect names.trim()
    == [
      "white cyan magenta yellow red green blue black",
      "+ cyan cyan cyan blue green black green blue black",
      "+ magenta magenta blue magenta red red black blue black",
      "+ yellow yellow green red yellow red green black black",
    ].join(" ")
}
