// Works out which cards are wanted as spares, from the labels that were typed.
import ./class { SetCount }
import ./draw

// Each case holds the label as it was typed.
pub type LabelError = unknown(Text) | repeated(Text)

LabelError is Shown {
  fn text(self) -> Text {
    match self {
      :unknown(typed) => "--spare {typed}: no card has the label \"{typed.upper_ascii()}\""
      :repeated(typed) => "--spare {typed}: card {typed.upper_ascii()} is asked for twice"
    }
  }
}

// The label of each card of a single puzzle, or of a class with so many `cards` in each set.
pub fn printed_labels(sets: SetCount?, cards: Size) -> List<Text> {
  count = sets else return List.filled_by(cards, card => draw.label(none, card))
  List.filled_by(count * cards, at => draw.label(at / cards + 1, at % cards))
}

// Returns the labels as they're printed, in the order given.
pub fn spare_labels(given: [Text], printed: [Text]) -> List<Text> {
  spec wanted = given.map(typed => typed.upper_ascii())
  claim if succeeds { result == wanted }
  claim succeeds == every at, label in wanted { printed.has(label) and not wanted[..at].has(label) }

  var labels = List<Text>()
  for typed in given {
    label = typed.upper_ascii()
    if not printed.has(label) { fail LabelError.unknown(typed) }
    if labels.has(label) { fail LabelError.repeated(typed) }
    labels.push(label)
  }

  labels
}
