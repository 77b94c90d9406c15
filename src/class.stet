// A puzzle for each table of a class. Only this module can make a Class, so none is printed whose
// sets aren't proved to differ.
import ./copying { is_least_used, is_new }
import ./grid { Picture }
import ./kit { Kit }
import ./maker { MakeError, Recipe }

pub const max_sets = 16

pub type SetCount = Int where 2 <= it <= max_sets, "must be from 2 to 16"

pub type Class { pub readonly sets: List<Kit> }
  // No two sets share a card, in any pose.
  claim every index, kit in @sets {
    every card in kit.puzzle.deck.cards { is_new(card, @sets[..index]) }
  }
  // No answer's letters come round again while another selection has been used less.
  claim every index, kit in @sets {
    is_least_used(kit.puzzle.selection(), @sets[..index].map(earlier => earlier.puzzle.selection()))
  }

// Sets are numbered from 1.
pub data FailedSet { number: Int, reason: MakeError }

// Makes a set for each target. A set depends only on those before it, so that one can be added for
// a late table.
pub fn Class.new(targets: [Picture], recipe: Recipe) -> Class {
  claim if succeeds { result.sets.map(kit => kit.puzzle.deck.target) == targets }
  claim if succeeds {
    every kit in result.sets {
      kit.puzzle.deck.cards.size == recipe.layers + recipe.decoys
        and kit.puzzle.layer_count() == recipe.layers
    }
  }

  var sets = List<Kit>()
  for index, target in targets {
    kit = maker.make(target, recipe, sets) catch reason {
      fail FailedSet { number: index + 1, reason }
    }

    sets.push(kit)
  }

  Class { sets }
}
