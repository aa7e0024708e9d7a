// Works out everything about a recipe: its pictures, lengths, amounts and warnings.
part proofs/plan

import ./bench { Stage }
import ./blame { Warning, blames_the_first_step, readings_of }
import ./ledger { Account, most_units }
import ./lengths {
  Gain, Length, Link, in_picometers, is_rounded_down, just_covers, length_at, no_gain,
  shortest_piece, squared, would_make,
}
import ./recipe { Recipe }
import ./routing { adds_what_is_named, takes_what_is_named, uses_each_piece_once }
import ./section { ColorId, Section }
import ./shelf { Weighing, less_is_never_short }
import ./weights {
  adds_no_more, are_in_order, can_show_all, is_balanced, meets_each_need, no_mix_is_short,
  never_runs_out,
}
import ./words { Mistake, longest }

pub data Plan {
  recipe: Recipe,
  stages: List<Stage>,
  links: List<Link>,        // One for each stage but the last.
  lengths: List<Length>,    // The length that each stage starts with.
  added: List<List<Size>>,  // For each color, the units that each step but the last adds.
  accounts: List<Account>,  // One for each color.
  warnings: List<Warning>,
  weighing: Weighing?,      // There is one if the recipe has a shelf.
  limiting: List<ColorId>,  // After `keep most`, what a millimeter more would run short of.
}

// The part of a plan that's the same whatever length is kept.
type Pattern { recipe: read Recipe, stages: [Stage], links: [Link] }
  claim if @recipe.shelf is some(shelf) { are_in_order(shelf.mixes) }

// All the pieces that are cut from a stage, end to end, in millimeters.
spec fn cut_from(stage: Stage, needed: [Length]) -> Int {
  stage.takers.sum(taker => length_at(needed, taker))
    + stage.spare * shortest_piece(stage.takers, needed)
}

// What's between a stretch's ruined ends has the volume of the cane that's wanted from it. With a
// millimeter less, it would be short, or have under a millionth to spare. Other steps lose nothing.
spec fn is_just_enough(stage: Stage, ends: Int, length: Int, wanted: Int) -> Bool {
  :stretch(width) = stage.step.action else return length == wanted
  (middle, old_area) = (length - 2 * ends, squared(stage.width_before))
  volume = wanted * squared(in_picometers(width))
  volume <= middle * old_area and (middle - 1) * old_area * 1_000_000 < volume * 1_000_001
}

pub fn make(text: Str) -> Plan {
  // The plan is for this recipe, and has a stage for each of its steps.
  claim if succeeds { result.recipe == recipe.parse(text) }
  claim if succeeds {
    result.stages.map(stage => stage.step) == result.recipe.steps
  }

  claim if succeeds {
    uses_each_piece_once(result.stages) and takes_what_is_named(result.stages)
  }

  // The maker gets the length that the recipe keeps, and never runs short on the way.
  claim if succeeds {
    result.lengths.size == result.stages.size
      and result.recipe.steps.last()?.action is some(:keep(written))
      and if written is some(order) { result.lengths[result.lengths.size - 1] == order }
  }

  claim if succeeds {
    every at, stage in result.stages[..result.stages.size - 1] {
      is_just_enough(stage, result.recipe.ends, result.lengths[at], cut_from(stage, result.lengths))
    }
  }

  // A step adds only the colors that it names, each by its area there and the step's own length.
  claim if succeeds {
    every stage in result.stages { adds_what_is_named(stage) }
  }

  claim if succeeds {
    result.added.size == result.recipe.colors.size and every color, by_step in result.added {
      by_step.size == result.stages.size - 1 and every at, units in by_step {
        units == units_added(result.stages[at], color, result.lengths[at])
      }
    }
  }

  // Each color starts with what its steps add, and all of that is accounted for.
  claim if succeeds {
    result.accounts.size == result.added.size and every color, account in result.accounts {
      account.start == result.added[color].sum()
        and account.start == account.cane + account.scrap + account.leftovers
        and account.cane >= 0
        and account.scrap >= 0
        and account.leftovers >= 0
    }
  }

  claim if succeeds and result.recipe.ends == 0 {
    every account in result.accounts { account.scrap == 0 }
  }

  // All the colors together can be counted.
  claim if succeeds { result.accounts.sum(account => account.start) <= most_units }

  // The warnings go by each stage's own cross section, and by the recipe's `finest`.
  claim if succeeds {
    blames_the_first_step(
      result.warnings,
      result.stages.map(stage => readings_of(stage.section)),
      result.recipe.finest.units * 10,
    )
  }

  // What's taken from the recipe's shelf is for the units that the steps add.
  claim if succeeds and result.recipe.shelf is some(shelf) {
    result.weighing is some(weighing)
      and meets_each_need(shelf, result.added, weighing)
      and is_balanced(shelf, result.added, weighing)
      and never_runs_out(shelf, result.added, weighing)
      and can_show_all(shelf, result.added, weighing)
      and no_mix_is_short(shelf, weighing)
  }

  // After `keep most`, nothing is short, and any longer cane would be short or past a limit.
  claim if succeeds and result.recipe.steps.last()?.action is some(:keep(none)) {
    result.weighing is some(weighing) and weighing.short.is_empty()
  }

  claim if succeeds and result.recipe.steps.last()?.action is some(:keep(none)) {
    every longer in result.lengths[result.lengths.size - 1] + 1..=longest {
      not Pattern { recipe: result.recipe, stages: result.stages, links: result.links }.can_keep(
        longer
      )
    }
  }

  parsed = recipe.parse(text)
  stages = bench.follow(parsed)
  :keep(written) = stages[stages.size - 1].step.action else panic("a recipe ends with `keep`")
  making = stages[..stages.size - 1]
  links = making.map(stage => link_for(stage, parsed.ends))
  pattern = Pattern { recipe: parsed, stages, links }
  order: Length = written else pattern.most()
  (needed, added) = pattern.measure(order)
  prove every at, stage in making {
    is_just_enough(stage, parsed.ends, needed[at], cut_from(stage, needed))
  } by {
    covering_is_enough(links[at], stage, parsed.ends, needed[at], cut_from(stage, needed))
  }

  accounts = added.map(by_step => ledger.account_for(links, needed, by_step))
  readings = stages.map(stage => readings_of(stage.section))
  warnings = blame.vanishing(readings, blame.in_microns(parsed.finest))
  weighing = parsed.shelf.map(shelf => shelf.weigh_out(added))
  prove if written is none { pattern.can_keep(order) }
  prove if written is none { pattern.short_at(order).is_empty() }
  prove if written is none { parsed.shelf is not none }
  prove if written is none and weighing is some(weighed) { weighed.short.is_empty() }
  limiting: List<ColorId> = if written is none and pattern.try_keeping(order + 1) is some(short) {
    short
  } else {
    []
  }

  Plan {
    recipe: parsed,
    stages,
    links,
    lengths: needed,
    added,
    accounts,
    warnings,
    weighing,
    limiting,
  }
}

// Returns a plan's `lengths` and `added`. All the limits that depend on the order are checked here.
fn Pattern.measure(self, order: Length) -> (List<Length>, List<List<Size>>) {
  needed = lengths.work_backward(@links, order) catch e {
    message = "this step would need more than a kilometer of cane"
    fail Mistake { line: @stages[e.step].step.line, message }
  }

  making = @stages[..@stages.size - 1]
  added = List.filled_by(@recipe.colors.size, color => units_by_step(making, color, needed))
  if not ledger.can_count(added) {
    fail @cannot_keep("this would need more than a cubic kilometer of clay")
  }

  (needed, added)
}

fn Pattern.cannot_keep(self, message: Str) -> Mistake {
  Mistake { line: @stages[@stages.size - 1].step.line, message }
}

// Returns the colors that would be short if this much were kept.
fn Pattern.short_at(self, order: Length) -> List<ColorId> {
  (_, added) = @measure(order)
  shelf = @recipe.shelf else return []
  shelf.weigh_out(added).short
}

// The same, or none if that would pass a limit.
fn Pattern.try_keeping(self, order: Int) -> List<ColorId>? {
  @short_at(try Length.of(order)) catch Mistake(_) { none }
}

fn Pattern.can_keep(self, order: Int) -> Bool { @try_keeping(order) is some([]) }

// Returns the length that `keep most` stands for.
fn Pattern.most(self) -> Length {
  claim if succeeds { @recipe.shelf is not none and @can_keep(result) }
  claim if succeeds {
    every longer in result + 1..=longest { not @can_keep(longer) }
  }

  colors = @stages.flat_map(stage => stage.additions.map(addition => addition.color))
  if not (@recipe.shelf is some(shelf) and shelf.can_run_out(colors)) {
    fail @cannot_keep("`keep most` needs a `have` line for an unmixed color that's in the cane")
  }

  short = @short_at(1)
  if not short.is_empty() {
    fail @cannot_keep("even 1 mm would run short of {@recipe.color_names(short)}")
  }

  // A longer cane never needs less of anything, so each try rules out half of the lengths.
  var possible: Length = 1, too_long = longest + 1
  while too_long - possible > 1 {
    invariant possible < too_long <= longest + 1
    invariant @can_keep(possible) and (too_long > longest or not @can_keep(too_long))

    order = (possible + too_long) / 2
    if @can_keep(order) { possible = order } else { too_long = order }
  }

  prove every longer in too_long..=longest { not @can_keep(longer) } by {
    can_keep_less(self, too_long, longer)
  }

  possible
}

pub fn Plan.slice(self) -> read Section { @stages[@stages.size - 1].section }

fn link_for(stage: Stage, ends: Size) -> Link {
  claim describes(result, stage, ends)

  unchanged = Link { ruined_end: 0, gain: no_gain, takers: stage.takers, spare: stage.spare }
  :stretch(width) = stage.step.action else return unchanged
  Link { ..unchanged, ruined_end: ends, gain: Gain.of_stretch(stage.width_before, width) }
}

fn units_by_step(stages: [Stage], color: ColorId, needed: [Length]) -> List<Size> {
  require stages.size <= needed.size
  claim result.size == stages.size
  claim every at, units in result { units == units_added(stages[at], color, needed[at]) }

  List<Size>.filled_by(stages.size, at => units_added(stages[at], color, needed[at]))
}

// Returns how much of a color a step takes from the packet, rounded up to whole units.
fn units_added(stage: Stage, color: ColorId, length: Length) -> Size {
  (area_added(stage, color) * F64(length)).ceil().to_int()
    else panic("widths and lengths are limited")
}

fn area_added(stage: Stage, color: ColorId) -> F64 {
  var area = 0.0
  for addition in stage.additions {
    if addition.color == color { area += addition.area }
  }

  area
}
