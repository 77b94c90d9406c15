import ./scene { any_run_names, single_puzzle_names }

test "the program's lists have just the names that the tests' own lists do, once each" {
  expect puzzle_names() == single_puzzle_names
  expect all_names().sorted() == any_run_names().sorted()
}
