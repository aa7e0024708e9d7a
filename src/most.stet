// Finds the length that `keep most` stands for.
part proofs/most

import ./lengths { Length }
import ./procedure { Procedure, measures_less }
import ./section { ColorId }
import ./shelf { less_is_never_short }
import ./words { Mistake, longest }

pub type Outcome = enough | short_of(List<ColorId>) | past_limit(Mistake)

// Returns what would come of keeping this length.
pub fn trial(procedure: Procedure, kept: Length) -> Outcome {
  amounts = procedure.measure(kept) catch mistake { return :past_limit(mistake) }
  short = procedure.recipe.shelf.weigh_out(amounts.added).short
  if short.is_empty() { :enough } else { :short_of(short) }
}

pub fn greatest_length(procedure: Procedure) -> Length {
  claim if succeeds { trial(procedure, result) is :enough }
  claim if succeeds {
    every longer in result + 1..=longest {
      if trial(procedure, longer) returns outcome { outcome is not :enough }
    }
  }

  check_can_run_out(procedure)
  match trial(procedure, 1) {
    :enough => {}
    :short_of(colors) => {
      names = procedure.recipe.color_names(colors)
      fail procedure.mistake_in_keep("even 1 mm would run short of {names}")
    }
    :past_limit(mistake) => fail mistake
  }

  // A longer cane never needs less of anything, so each trial rules out half of the lengths.
  var possible: Length = 1, too_long = longest + 1
  while too_long - possible > 1 {
    // The answer is at least `possible`, and less than `too_long`.
    invariant possible < too_long <= longest + 1 and trial(procedure, possible) is :enough
    invariant too_long > longest or trial(procedure, too_long) is not :enough

    halfway = (possible + too_long) / 2
    if trial(procedure, halfway) is :enough { possible = halfway } else { too_long = halfway }
  }

  prove every longer in too_long..=longest {
    if trial(procedure, longer) returns outcome { outcome is not :enough }
  } by {
    enough_for_less(procedure, too_long, longer)
  }

  possible
}

fn check_can_run_out(procedure: Procedure) {
  colors = procedure.stages.flat_map(stage => stage.additions.map(addition => addition.color))
  if not procedure.recipe.shelf.can_run_out(colors) {
    message = "`keep most` needs a `have` line for an unmixed color that's in the cane"
    fail procedure.mistake_in_keep(message)
  }
}

// Returns the colors that a millimeter more would run short of, unless it would pass a limit.
pub fn limiting_colors(procedure: Procedure, kept: Length) -> List<ColorId> {
  longer = Length.of(kept + 1) else return []
  if trial(procedure, longer) is :short_of(colors) { colors } else { [] }
}
