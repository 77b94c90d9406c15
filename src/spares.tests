test "a single puzzle's labels are letters, and a class's start with the set" {
  expect printed_labels(none, 3) == ["A", "B", "C"]
  expect printed_labels(2, 3) == ["1A", "1B", "1C", "2A", "2B", "2C"]
  expect printed_labels(16, 26).last() == "16Z"
}

test "labels keep their order, and may be typed in either case" {
  expect spare_labels(["3B", "1a", "12f"], printed_labels(12, 6)) == ["3B", "1A", "12F"]
  expect spare_labels(["g", "A"], printed_labels(none, 7)) == ["G", "A"]
}

test "a label that's on none of a class's cards is refused" {
  typed = each("9A", "0A", "1G", "B", "3", "03B", "+3B", "3BB", "B3", "3 B", "Card 3B", "3é", "")
  expect spare_labels(["1A", typed], printed_labels(8, 6)) fails LabelError.unknown(typed)
}

test "a label that's on none of a single puzzle's cards is refused" {
  typed = each("G", "g", "1A", "AA", "@", "")
  expect spare_labels([typed], printed_labels(none, 6)) fails LabelError.unknown(typed)
}

test "the same card twice is refused, whatever its case" {
  expect spare_labels(["3B", "1A", "3b"], printed_labels(8, 6)) fails LabelError.repeated("3b")
}
