// Writes a plan as a worksheet for the maker.
import math { pi }
import unicode
import ./bench { last_stage }
import ./blame { Warning }
import ./ledger { Account }
import ./plan { Plan }
import ./section { ColorId }
import ./shelf { Batch, Grams }

pub fn worksheet(plan: Plan) -> Text {
  var text = "{summary(plan)}\n\nClay, in units of 1 cubic mm (1,000 units are 1 ml)\n"
  for line in amounts(plan).lines() { text.add("  {line}\n") }
  if plan.recipe.is_weighed { text.add(from_the_shelf(plan) + mixes(plan)) }

  text.add("\nSteps\n")
  for at, stage in plan.stages {
    text.add("{"{at + 1}".pad_start(4)}. {stage.step.text}\n      {instruction(plan, at)}\n")
  }

  if plan.warnings.is_empty() {
    text.add("\nNo detail gets thinner than {millimeters(F64(plan.recipe.finest))}.\n")
  } else {
    text.add("\nDetails that get thinner than {millimeters(F64(plan.recipe.finest))}\n")
    for warning in plan.warnings { text.add("  {complaint(plan, warning)}\n") }
  }

  if not plan.weighing.short.is_empty() {
    text.add("\nNot enough clay: {plan.recipe.color_names(plan.weighing.short)}.\n")
  }

  if not plan.limiting.is_empty() {
    text.add("\nA millimeter more would run short of {plan.recipe.color_names(plan.limiting)}.\n")
  }

  text
}

pub fn millimeters(size: F64) -> Text { "{size.round_to(2)} mm" }

pub fn summary(plan: Plan) -> Text {
  across = millimeters(plan.slice().width())
  "{plan.kept_length()} mm of {last_stage(plan.stages).step.name}, {across} across"
}

fn amounts(plan: Plan) -> Text {
  var rows: List<List<Text>> = [
    ["Color", "Start", "Cane", "Scrap", "Leftovers", "Of the slice", "As a ball"],
  ]
  for color, account in plan.accounts {
    if account.start == 0 { continue }
    share = percent(plan.slice().area_of(color) / plan.slice().area())
    ball = up_to_a_tenth((6.0 * F64(account.start) / pi).cbrt())
    rows.push(columns(plan.recipe.colors[color].name, account) + [share, "{ball.to_fixed(1)} mm"])
  }

  total = Account {
    start: plan.accounts.sum(account => account.start),
    cane: plan.accounts.sum(account => account.cane),
    scrap: plan.accounts.sum(account => account.scrap),
    leftovers: plan.accounts.sum(account => account.leftovers),
  }

  rows.push(columns("Total", total))
  unicode.format_table(rows, [:left, :right, :right, :right, :right, :right, :right])
}

// A size that clay is measured out by is never rounded down. The slack is for the rounding of
// floats, so that one that's exactly enough gets nothing added.
fn up_to_a_tenth(size: F64) -> F64 { (size * 10.0 - 1e-6).ceil() / 10.0 }

fn columns(label: Str, account: Account) -> List<Text> {
  units = [account.start, account.cane, account.scrap, account.leftovers]
  [Text(label)] + units.map(count => count.with_commas())
}

fn percent(share: F64) -> Text {
  if share < 0.001 { "under 0.1%" } else { "{(share * 100.0).to_fixed(1)}%" }
}

fn grams(weight: Grams) -> Text { "{weight.text().with_commas()} g" }

fn from_the_shelf(plan: Plan) -> Text {
  shelf = plan.recipe.shelf
  fineness: Text = if shelf.scale is some(scale) { ", weighed to {grams(scale)}" } else { "" }
  var text = "\nFrom the shelf, at {shelf.density} g per ml{fineness}\n"
  for color, taken in plan.weighing.taken {
    if taken == 0 { continue }
    balance: Text = match shelf.stock.get(color) {
      none => ""
      some(stock) if taken > stock => " of {grams(stock)}, which is {grams(taken - stock)} short"
      some(stock) => " of {grams(stock)}, which leaves {grams(stock - taken)}"
    }

    text.add("  {plan.recipe.colors[color].name}: {grams(taken)}{balance}.\n")
  }

  text
}

fn mixes(plan: Plan) -> Text {
  batches = plan.weighing.batches.filter(batch => batch.part > 0)
  if batches.is_empty() { return "" }
  "\nMixes\n" + batches.map(batch => "  {mixing(plan, batch)}\n").join("")
}

fn mixing(plan: Plan, batch: Batch) -> Text {
  palette = plan.recipe.colors
  weighed = batch.mix.ingredients.map(
    ingredient => "{grams(batch.part * ingredient.parts)} {palette[ingredient.color].name}"
  )
  made = "{grams(batch.part * batch.mix.total_parts())}, with {grams(batch.spare)} to spare"
  "{palette[batch.mix.color].name}: {weighed.join(" + ")} makes {made}."
}

fn instruction(plan: Plan, at: Size) -> Text {
  (stage, length) = (plan.stages[at], plan.lengths[at])
  size = "{millimeters(stage.section.width())} across and {length} mm long"
  match stage.step.action {
    :rod(_, _) => "Roll {additions(plan, at)} into a rod {size}."
    :blend(_, _, _) => "Blend {additions(plan, at)}, and roll it up {size}."
    :wrap(_, thickness) => {
      around = up_to_a_tenth(stage.section.bare_area() / F64(thickness))
      "Use {additions(plan, at)}, as a sheet {around} by {length} mm. That makes it {size}."
    }
    :press(_) => "Press it until it's {size}."
    :stretch(_) => {
      link = plan.links[at]
      stretched = (F64(length) * link.gain.ratio()).round()
      kept = link.total_cut(plan.lengths)
      "Stretch {length} mm to about {stretched} mm, and cut out the middle {kept} mm."
    }
    :cut(_) => "Cut {length} mm into {pieces(plan, at)}."
    :ring(_, some(_)) => "Pack the gaps with {additions(plan, at)}. That makes it {size}."
    :row | :stack | :ring(_, none) => "Squeeze the pieces together until they're {size}."
    :keep(_) => "The finished cane is {size}."
  }
}

fn additions(plan: Plan, at: Size) -> Text {
  stage = plan.stages[at]
  var colors = stage.additions.map(added => added.color)
  colors.dedup()
  colors.map(color => amount(plan, color, plan.added[color][at])).join(" and ")
}

// A step that needs more of its rounded weight than this just gives the weight.
const most_percent_shown = 90

fn amount(plan: Plan, color: ColorId, units: Size) -> Text {
  counted = "{units.with_commas()} {plan.recipe.colors[color].name}"
  if not plan.recipe.is_weighed { return counted }
  shelf = plan.recipe.shelf
  (weight, share) = (grams(shelf.weight_of(units)), shelf.percent_needed(units))
  if shelf.scale is none or share > most_percent_shown { return "{counted} ({weight})" }
  "{counted} ({share}% of {weight})"
}

fn pieces(plan: Plan, at: Size) -> Text {
  link = plan.links[at]
  var counts = Map<Size, Int>()
  for taker in link.takers { counts.increment(taker) }
  var parts =
    counts.map((taker, count) => { "{count} of {plan.lengths[taker]} mm for step {taker + 1}" })
  if link.spare > 0 {
    parts.push("{link.spare} of {link.spare_length(plan.lengths)} mm to spare")
  }

  parts.join(", ")
}

fn complaint(plan: Plan, warning: Warning) -> Text {
  detail = warning.reading.detail
  culprit = "Step {warning.step + 1} (line {plan.stages[warning.step].step.line})"
  thickness = if warning.reading.microns == 0 {
    "under 0.001"
  } else {
    "{F64(warning.reading.microns) / 1000.0}"
  }

  "{culprit} makes the {detail_name(plan, detail)} of step {detail + 1} too thin: {thickness} mm."
}

pub fn detail_name(plan: Plan, step: Size) -> Text {
  colors = plan.recipe.colors
  match plan.stages[step].step.action {
    :rod(color, _) => "{colors[color].name} rod"
    :blend(middle, edge, _) => "{colors[middle].name} to {colors[edge].name} blend"
    :wrap(color, _) => "{colors[color].name} wrap"
    else => panic("only rods, blends and wraps make details")
  }
}
