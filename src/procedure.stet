// Works out the lengths and the units of clay that a recipe's steps need, for any length that might
// be kept.
part proofs/procedure

import ./bench { Stage, last_stage, working_stages }
import ./ledger
import ./lengths {
  Gain, Length, Link, in_picometers, is_rounded_down, just_covers, length_at, no_gain,
  shortest_piece, squared, would_make,
}
import ./recipe { Recipe }
import ./section { ColorId }
import ./weights { adds_no_more, are_in_order }
import ./words { Mistake }

// The part of a plan that's the same whatever length is kept.
pub type Procedure {
  pub readonly recipe: read Recipe,
  pub readonly stages: [Stage],
  pub readonly links: List<Link>,
}
  claim are_in_order(@recipe.shelf.mixes)

  // Each stage but the last has its link.
  claim @links.size == @stages.size - 1
    and every at, link in @links { describes(link, @stages[at], @recipe.ends) }

pub data Amounts {
  lengths: List<Length>,    // The length that each stage starts with.
  added: List<List<Size>>,  // For each color, the units that each step but the last adds.
}

// All the pieces that are cut from a stage, end to end, in millimeters.
pub spec fn cut_from(stage: Stage, needed: [Length]) -> Int {
  stage.takers.sum(taker => length_at(needed, taker))
    + stage.spare * shortest_piece(stage.takers, needed)
}

// What's between a stretch's ruined ends has the volume of the cane that's wanted from it. With a
// millimeter less, it would be short, or have under a millionth to spare. Other steps lose nothing.
pub spec fn is_just_enough(stage: Stage, ends: Int, length: Int, wanted: Int) -> Bool {
  :stretch(width) = stage.step.action else return length == wanted
  (middle, old_area) = (length - 2 * ends, squared(stage.width_before))
  volume = wanted * squared(in_picometers(width))
  volume <= middle * old_area and (middle - 1) * old_area * 1_000_000 < volume * 1_000_001
}

pub fn Procedure.new(recipe: Recipe, stages: [Stage]) -> Procedure {
  proved require are_in_order(recipe.shelf.mixes)

  links = working_stages(stages).map(stage => link_for(stage, recipe.ends))
  Procedure { recipe, stages, links }
}

// All the limits that depend on the length that's kept are checked here.
pub fn Procedure.measure(self, kept: Length) -> Amounts {
  claim if succeeds {
    every at, stage in @stages[..@stages.size - 1] {
      is_just_enough(stage, @recipe.ends, result.lengths[at], cut_from(stage, result.lengths))
    }
  }

  needed = lengths.work_backward(@links, kept) catch e {
    message = "this step would need more than a kilometer of cane"
    fail Mistake { line: @stages[e.step].step.line, message }
  }

  working = working_stages(@stages)
  prove every at, stage in working {
    is_just_enough(stage, @recipe.ends, needed[at], cut_from(stage, needed))
  } by {
    covering_is_enough(@links[at], stage, @recipe.ends, needed[at], cut_from(stage, needed))
  }

  added = List.filled_by(@recipe.colors.size, color => units_by_step(working, color, needed))
  if not ledger.can_count(added) {
    fail @mistake_in_keep("this would need more than a cubic kilometer of clay")
  }

  Amounts { lengths: needed, added }
}

// Blames the recipe's `keep` line.
pub fn Procedure.mistake_in_keep(self, message: Str) -> Mistake {
  Mistake { line: last_stage(@stages).step.line, message }
}

fn link_for(stage: Stage, ends: Size) -> Link {
  claim describes(result, stage, ends)

  unchanged = Link { ruined_end: 0, gain: no_gain, takers: stage.takers, spare: stage.spare }
  :stretch(width) = stage.step.action else return unchanged
  Link { ..unchanged, ruined_end: ends, gain: Gain.of_stretch(stage.width_before, width) }
}

fn units_by_step(stages: [Stage], color: ColorId, needed: [Length]) -> List<Size> {
  require stages.size <= needed.size
  claim result.size == stages.size
  claim every at, units in result { units == units_added(stages[at], color, needed[at]) }

  List<Size>.filled_by(stages.size, at => units_added(stages[at], color, needed[at]))
}

// Returns how much of a color a step takes from the shelf, rounded up to whole units.
pub fn units_added(stage: Stage, color: ColorId, length: Length) -> Size {
  (area_added(stage, color) * F64(length)).ceil().to_int()
    else panic("widths and lengths are limited")
}

fn area_added(stage: Stage, color: ColorId) -> F64 {
  var area = 0.0
  for addition in stage.additions {
    if addition.color == color { area += addition.area }
  }

  area
}
