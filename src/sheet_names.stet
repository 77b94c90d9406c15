// The names of the files that a run saves. Sets and sheets of film are numbered from 1, and a
// single puzzle's `set` is none.
import ./card_sheets { max_sheets }
import ./class { max_sets }

pub fn film_name(number: Int) -> Text { "cards-{number}.svg" }
pub fn target_name(set: Int?) -> Text { paper_name("target", set) }
pub fn key_name(set: Int?) -> Text { paper_name("key", set) }

pub const answers_name = "answers.svg"
pub const spares_name = "spares.svg"

fn paper_name(kind: Str, set: Int?) -> Text {
  if set is some(number) { "{kind}-{number}.svg" } else { "{kind}.svg" }
}

// Every name that a single puzzle's sheet can have.
pub fn puzzle_names() -> List<Text> {
  List.filled_by(max_sheets(1), index => film_name(index + 1)) + [target_name(none), key_name(none)]
}

// Every name that any sheet can have, once each.
pub fn all_names() -> List<Text> {
  var names = puzzle_names()
  for number in max_sheets(1) + 1..=max_sheets(max_sets) { names.push(film_name(number)) }
  for set in 1..=max_sets { names.push(target_name(set)) }
  for set in 1..=max_sets { names.push(key_name(set)) }
  names + [answers_name, spares_name]
}
