// Works out everything about a recipe: its pictures, lengths, amounts and warnings.
import ./bench { Stage, last_stage }
import ./blame { Warning, blames_the_first_step, readings_of }
import ./ledger { Account, most_units }
import ./lengths { Length, Link }
import ./most
import ./procedure { Amounts, Procedure, cut_from, is_just_enough, units_added }
import ./recipe { Recipe }
import ./routing { adds_what_is_named, takes_what_is_named, uses_each_piece_once }
import ./section { ColorId, Section }
import ./shelf { Weighing }
import ./weights { can_show_all, is_balanced, meets_each_need, no_mix_is_short, never_runs_out }
import ./words { longest }

pub data Plan {
  recipe: Recipe,
  stages: List<Stage>,
  links: List<Link>,        // One for each stage but the last.
  lengths: List<Length>,    // The length that each stage starts with.
  added: List<List<Size>>,  // For each color, the units that each step but the last adds.
  accounts: List<Account>,  // One for each color.
  warnings: List<Warning>,
  weighing: Weighing,
  limiting: List<ColorId>,  // After `keep most`, what a millimeter more would run short of.
}

pub fn make(text: Str) -> Plan {
  // The plan is for this recipe, and has a stage for each of its steps.
  claim if succeeds { result.recipe == recipe.parse(text) }
  claim if succeeds {
    result.stages.map(stage => stage.step) == result.recipe.steps
  }

  claim if succeeds {
    uses_each_piece_once(result.stages) and takes_what_is_named(result.stages)
  }

  // The maker gets the length that the recipe keeps, and never runs short on the way.
  claim if succeeds {
    result.lengths.size == result.stages.size
      and result.recipe.steps.last()?.action is some(:keep(written))
      and if written is some(order) { result.lengths[result.lengths.size - 1] == order }
  }

  claim if succeeds {
    every at, stage in result.stages[..result.stages.size - 1] {
      is_just_enough(stage, result.recipe.ends, result.lengths[at], cut_from(stage, result.lengths))
    }
  }

  // A step adds only the colors that it names, each by its area there and the step's own length.
  claim if succeeds {
    every stage in result.stages { adds_what_is_named(stage) }
  }

  claim if succeeds {
    result.added.size == result.recipe.colors.size and every color, by_step in result.added {
      by_step.size == result.stages.size - 1 and every at, units in by_step {
        units == units_added(result.stages[at], color, result.lengths[at])
      }
    }
  }

  // Each color starts with what its steps add, and all of that is accounted for.
  claim if succeeds {
    result.accounts.size == result.added.size and every color, account in result.accounts {
      account.start == result.added[color].sum()
        and account.start == account.cane + account.scrap + account.leftovers
        and account.cane >= 0
        and account.scrap >= 0
        and account.leftovers >= 0
    }
  }

  claim if succeeds and result.recipe.ends == 0 {
    every account in result.accounts { account.scrap == 0 }
  }

  // All the colors together can be counted.
  claim if succeeds { result.accounts.sum(account => account.start) <= most_units }

  // The warnings go by each stage's own cross section, and by the recipe's `finest`.
  claim if succeeds {
    blames_the_first_step(
      result.warnings,
      result.stages.map(stage => readings_of(stage.section)),
      result.recipe.finest.units * 10,
    )
  }

  // What's taken from the recipe's shelf is for the units that the steps add.
  claim if succeeds {
    meets_each_need(result.recipe.shelf, result.added, result.weighing)
      and is_balanced(result.recipe.shelf, result.added, result.weighing)
      and never_runs_out(result.recipe.shelf, result.added, result.weighing)
      and can_show_all(result.recipe.shelf, result.added, result.weighing)
      and no_mix_is_short(result.recipe.shelf, result.weighing)
  }

  // After `keep most`, nothing is short, and any longer cane would be short or past a limit.
  claim if succeeds and result.recipe.steps.last()?.action is some(:keep(none)) {
    result.weighing.short.is_empty()
  }

  claim if succeeds and result.recipe.steps.last()?.action is some(:keep(none)) {
    every longer in result.lengths[result.lengths.size - 1] + 1..=longest {
      if most.trial(Procedure(result.recipe, result.stages), longer) returns outcome {
        outcome is not :enough
      }
    }
  }

  parsed = recipe.parse(text)
  stages = bench.follow(parsed)
  procedure = Procedure(parsed, stages)
  order = order_for(procedure)
  Amounts { lengths: needed, added } = procedure.measure(order.length)
  accounts = added.map(by_step => ledger.account_for(procedure.links, needed, by_step))
  prove accounts.sum(account => account.start) == added.sum(by_step => by_step.sum())
  readings = stages.map(stage => readings_of(stage.section))
  warnings = blame.vanishing(readings, blame.in_microns(parsed.finest))
  weighing = parsed.shelf.weigh_out(added)
  Plan {
    recipe: parsed,
    stages,
    links: procedure.links,
    lengths: needed,
    added,
    accounts,
    warnings,
    weighing,
    limiting: order.limiting,
  }
}

// What the recipe's `keep` line comes to.
data Order { length: Length, limiting: List<ColorId> }

fn order_for(procedure: Procedure) -> Order {
  :keep(written) = last_stage(procedure.stages).step.action else panic("a recipe ends with `keep`")
  if written is some(length) { return Order { length, limiting: [] } }
  greatest = most.greatest_length(procedure)
  Order { length: greatest, limiting: most.limiting_colors(procedure, greatest) }
}

pub fn Plan.slice(self) -> read Section { last_stage(@stages).section }

pub fn Plan.kept_length(self) -> Length { @lengths[@lengths.size - 1] }
