// Makes a puzzle or a class, and works out all that's saved and said about it. Sets are numbered
// from 1, and a single puzzle's `set` is none.
import ./answers_sheet { answers_sheet }
import ./card_sheets { CardTile, card_sheets, card_tiles, spares_sheet }
import ./class { Class }
import ./key_sheet { key_sheet }
import ./kit { Kit }
import ./maker { Recipe }
import ./sheet_names { answers_name, film_name, key_name, spares_name, target_name }
import ./target_sheet { target_sheet }
import ./targets { Origin, Target }

pub data Sheet { name: Text, svg: Text }
pub data Summary { made: Text, saved: Text }

// All the cards of a run, and the stamp on their sheets, which spares repeat.
pub data Cards { tiles: List<CardTile>, stamp: Text }

pub data Printout { sheets: List<Sheet>, cards: Cards, summary: Summary, warnings: List<Text> }
pub data Spares { svg: Text, summary: Summary }

pub fn puzzle_printout(target: Target, recipe: Recipe) -> Printout {
  // A card is named for the picture that it was made from.
  claim before card_tiles(puzzle, origin, _) {
    puzzle.deck.target == target.picture and origin == target.origin
  }

  var pieces = Pieces {}
  pieces.add(maker.make(target.picture, recipe), target.origin, recipe, set: none)

  Pieces { tiles, papers, warnings } = take pieces
  cards = Cards { tiles, stamp: puzzle_stamp(target.origin, recipe) }
  sheets = cards.film_sheets() + papers
  saved = sheets.map(sheet => sheet.name).join(", ")
  summary = Summary { made: "a puzzle: {cards.stamp}", saved }
  Printout { sheets, cards, summary, warnings }
}

pub fn class_printout(targets: [Target], recipe: Recipe) -> Printout {
  // A card is named for the picture that it was made from, which is its own set's.
  claim before card_tiles(puzzle, origin, set) {
    set is some(number)
      and 1 <= number <= targets.size
      and puzzle.deck.target == targets[number - 1].picture
      and origin == targets[number - 1].origin
  }

  class = Class(targets.map(target => target.picture), recipe)
  var pieces = Pieces {}
  for index, kit in class.sets {
    pieces.add(kit, targets[index].origin, recipe, set: index + 1)
  }

  Pieces { tiles, papers, warnings } = take pieces
  cards = Cards { tiles, stamp: "{describe(recipe)} each" }
  film = cards.film_sheets()
  answers = Sheet { name: answers_name, svg: answers_sheet(class, cards.stamp) }
  summary = class_summary(targets, cards.stamp, film.size)
  Printout { sheets: film + papers + [answers], cards, summary, warnings }
}

// Prints the cards that have these labels again.
pub fn Cards.spares(self, labels: [Text]) -> Spares {
  sheet = spares_sheet(@tiles, labels, @stamp)
  count = sheet.tiles.size.with_noun("spare card", "spare cards")
  named = sheet.tiles.map(tile => "{tile.label} ({tile.origin.name_or_path()})")
  summary = Summary { made: "{count}: {named.join(", ")}", saved: spares_name }
  Spares { svg: sheet.svg, summary }
}

// What each puzzle adds to a printout, whether it's alone or a set of a class.
data Pieces { tiles: List<CardTile> = [], papers: List<Sheet> = [], warnings: List<Text> = [] }

fn Pieces.add(edit self, kit: Kit, origin: Origin, recipe: Recipe, set: Int?) {
  stamp = puzzle_stamp(origin, recipe)
  @tiles.append(card_tiles(kit.puzzle, origin, set))
  @papers.push(Sheet { name: target_name(set), svg: target_sheet(kit.puzzle, stamp, set) })
  @papers.push(Sheet { name: key_name(set), svg: key_sheet(kit, stamp, set) })
  if kit.is_lopsided() { @warnings.push(lopsided_warning(kit, set)) }
}

fn Cards.film_sheets(self) -> List<Sheet> {
  var sheets = List<Sheet>()
  for index, svg in take card_sheets(@tiles, @stamp) {
    sheets.push(Sheet { name: film_name(index + 1), svg })
  }

  sheets
}

fn describe(recipe: Recipe) -> Text {
  "seed {recipe.seed}, {recipe.layers} of {recipe.layers + recipe.decoys} cards"
}

fn puzzle_stamp(origin: Origin, recipe: Recipe) -> Text {
  "{origin.short_name()}, {describe(recipe)}"
}

fn lopsided_warning(kit: Kit, set: Int?) -> Text {
  which = set.map(number => "set {number}: ") else ""
  "{which}all {kit.near_misses.size} decoys imitate one card, which makes the puzzle easier. Another --seed may help"
}

fn class_summary(targets: [Target], stamp: Str, film_count: Int) -> Summary {
  count = targets.size
  var made = "{count} sets: {stamp}"
  for index, target in targets {
    made.add("\nSet {index + 1}: {target.origin.name_or_path()}")
  }

  film = film_count.with_noun("sheet", "sheets")
  Summary { made, saved: "{film} of film, {count} targets, {count} keys and {answers_name}" }
}
