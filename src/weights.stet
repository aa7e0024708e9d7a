// What it means for clay to be weighed out properly. The claims in shelf.stet and plan.stet use
// these terms, and none of this runs. Each Int weight is in hundredths of a gram.
import ./section { ColorId }
import ./shelf { Batch, Grams, Ingredient, Mix, Shelf, Weighing }

// A color is mixed at most once, and only goes into later mixes.
pub spec fn are_in_order(mixes: [Mix]) -> Bool {
  every at, mix in mixes {
    (every earlier in 0..at { mixes[earlier].color != mix.color })
      and every later in at..mixes.size {
        every ingredient in mix.ingredients { ingredient.color != mixes[later].color }
      }
  }
}

// How finely the scale reads.
pub spec fn notch_of(shelf: Shelf) -> Int {
  if shelf.scale is some(scale) { scale.units } else { 1 }
}

pub spec fn rounded_up(weight: Int, step: Int) -> Int { (weight + step - 1) / step * step }

// `volume` is in cubic millimeters, so this is in thousandths of a hundredth of a gram.
pub spec fn exact_weight(shelf: Shelf, volume: Int) -> Int { volume * shelf.density.units }

pub spec fn rounded_weight(shelf: Shelf, volume: Int) -> Int {
  rounded_up((exact_weight(shelf, volume) + 999) / 1000, notch_of(shelf))
}

// This percentage of the rounded weight is at least the exact one.
pub spec fn is_enough_percent(shelf: Shelf, volume: Int, percent: Int) -> Bool {
  rounded_in_thousandths = rounded_weight(shelf, volume) * 1000
  percent * rounded_in_thousandths >= 100 * exact_weight(shelf, volume)
}

pub spec fn in_steps(shelf: Shelf, by_step: [Size]) -> Int {
  by_step.sum(units => rounded_weight(shelf, units))
}

pub spec fn all_parts(mix: Mix) -> Int { mix.ingredients.sum(ingredient => ingredient.parts) }

pub spec fn parts_of(mix: Mix, color: Int) -> Int {
  claim result >= 0

  mix.ingredients.sum(ingredient => if ingredient.color == color { ingredient.parts } else { 0 })
}

pub spec fn used_by(batch: Batch, color: Int) -> Int {
  claim if batch.part >= 0 { result >= 0 }

  batch.part.units * parts_of(batch.mix, color)
}

pub spec fn made_by(batch: Batch, color: Int) -> Int {
  if batch.mix.color == color { batch.part.units * all_parts(batch.mix) } else { 0 }
}

pub spec fn need_of(shelf: Shelf, by_step: [Size], batches: [Batch], color: Int) -> Int {
  in_steps(shelf, by_step) + batches.sum(batch => used_by(batch, color))
}

// As much of the stock as the scale can show.
pub spec fn weighable_stock(shelf: Shelf, color: ColorId) -> Int {
  (shelf.stock.get(color)?.units else 0) / notch_of(shelf) * notch_of(shelf)
}

pub spec fn divides_all(divisor: Int, ingredients: [Ingredient]) -> Bool {
  divisor >= 1 and every ingredient in ingredients { ingredient.parts % divisor == 0 }
}

pub spec fn is_in_lowest_terms(mix: Mix) -> Bool {
  every divisor: Int {
    if divides_all(divisor, mix.ingredients) { divisor == 1 }
  }
}

// The scale can show the part, it makes what's lacking, and a notch less wouldn't.
pub spec fn is_least_part(shelf: Shelf, mix: Mix, part: Int, lacking: Int) -> Bool {
  can_show(shelf, part)
    and (part - notch_of(shelf)) * all_parts(mix) < lacking <= part * all_parts(mix)
}

// The shelf gives what it can, and the batch makes the rest.
pub spec fn just_makes_up(shelf: Shelf, batch: Batch, need: Int, taken: Grams) -> Bool {
  taken.units == min(need, weighable_stock(shelf, batch.mix.color))
    and is_least_part(shelf, batch.mix, batch.part.units, need - taken.units)
    and batch.part >= 0
    and taken.units + batch.part.units * all_parts(batch.mix) == need + batch.spare.units
}

pub spec fn is_short(shelf: Shelf, taken: [Grams], color: ColorId) -> Bool {
  color < taken.size and shelf.stock.get(color) is some(stock) and taken[color] > stock
}

// An unmixed color's whole need is taken, a mixed one's is made up, and the short ones are listed.
pub spec fn meets_each_need(shelf: Shelf, added: [List<Size>], weighing: Weighing) -> Bool {
  batches = weighing.batches
  weighing.taken.size == added.size
    and batches.size == shelf.mixes.size
    and (every at, batch in batches {
      batch.mix == shelf.mixes[at] and batch.mix.color < added.size and batch.part >= 0
    })
    and (every color: ColorId {
      weighing.short.has(color) == is_short(shelf, weighing.taken, color)
    })
    and every color, taken in weighing.taken {
      meets_need(shelf, batches, color, need_of(shelf, added[color], batches, color), taken)
    }
}

pub spec fn meets_need(
  shelf: Shelf,
  batches: [Batch],
  color: Int,
  need: Int,
  taken: Grams,
) -> Bool {
  (taken.units == need or any batch in batches { batch.mix.color == color })
    and every batch in batches {
      if batch.mix.color == color { just_makes_up(shelf, batch, need, taken) }
    }
}

// What's taken from the shelf is the steps' weights plus the mixes' spare.
pub spec fn is_balanced(shelf: Shelf, added: [List<Size>], weighing: Weighing) -> Bool {
  weighing.taken.sum(taken => taken.units)
    == added.sum(by_step => in_steps(shelf, by_step))
      + weighing.batches.sum(batch => batch.spare.units)
}

// What's on the table of a color once these batches are made.
pub spec fn left_after(batches: [Batch], color: Int, taken: Grams) -> Int {
  taken.units
    + batches.sum(batch => made_by(batch, color))
    - batches.sum(batch => used_by(batch, color))
}

// There's enough on the table for each batch in its turn, and then for all the steps.
pub spec fn never_runs_out(shelf: Shelf, added: [List<Size>], weighing: Weighing) -> Bool {
  batches = weighing.batches
  weighing.taken.size == added.size and every color, taken in weighing.taken {
    (every at, batch in batches {
      used_by(batch, color) <= left_after(batches[..at], color, taken)
    }) and in_steps(shelf, added[color]) <= left_after(batches, color, taken)
  }
}

pub spec fn can_show(shelf: Shelf, weight: Int) -> Bool { weight % notch_of(shelf) == 0 }

// The scale can show each amount in a step, each ingredient and all that's taken from the shelf.
pub spec fn can_show_all(shelf: Shelf, added: [List<Size>], weighing: Weighing) -> Bool {
  (every by_step in added {
    every units in by_step { can_show(shelf, rounded_weight(shelf, units)) }
  })
    and (every batch in weighing.batches {
      every ingredient in batch.mix.ingredients {
        can_show(shelf, batch.part.units * ingredient.parts)
      }
    })
    and every taken in weighing.taken { can_show(shelf, taken.units) }
}

// Rounding never asks for more of a mixed color than there is.
pub spec fn no_mix_is_short(shelf: Shelf, weighing: Weighing) -> Bool {
  every mix in shelf.mixes { not weighing.short.has(mix.color) }
}

// No step adds more of any color in `less` than it does in `more`.
pub spec fn adds_no_more(less: [List<Size>], more: [List<Size>]) -> Bool {
  less.size == more.size and every color, by_step in less {
    by_step.size == more[color].size and every at, units in by_step { units <= more[color][at] }
  }
}
