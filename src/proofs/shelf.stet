// Why a weighing that meets each need keeps the other rules in weights.stet, and why it grows with
// the clay that's added.
part of shelf

proof fn dividing_leaves_lowest_terms(written: [Ingredient], factor: Int, mix: Mix) {
  require divides_all(factor, written), mix.ingredients.size == written.size, written.size > 0
  require every divisor: Int {
    if divides_all(divisor, written) { factor % divisor == 0 }
  }

  require every at, given in written { mix.ingredients[at].parts == given.parts / factor }
  claim is_in_lowest_terms(mix)

  // Any other divisor would make a greater common factor.
  prove every divisor: Int {
    if divides_all(divisor, mix.ingredients) { divisor == 1 }
  } by {
    prove divides_all(factor * divisor, written)
  }
}

proof fn one_more_batch(
  shelf: Shelf,
  by_step: [Size],
  before: [Batch],
  at: Size,
  new: Batch,
  color: Int,
  was: Grams,
  now: Grams,
) {
  require are_in_order(shelf.mixes), at < before.size, before.size == shelf.mixes.size
  require every index, batch in before { batch.mix == shelf.mixes[index] }
  require before[at].part == 0, new.mix == shelf.mixes[at]
  require meets_need(shelf, before[at + 1..], color, need_of(shelf, by_step, before, color), was)
  require if color == new.mix.color {
    just_makes_up(shelf, new, was.units, now)
  } else {
    now.units == was.units + used_by(new, color)
  }

  spec after = before.with_item_at(at, new)

  claim meets_need(shelf, after[at..], color, need_of(shelf, by_step, after, color), now)

  prove need_of(shelf, by_step, after, color)
    == need_of(shelf, by_step, before, color) + used_by(new, color)
}

proof fn meeting_needs_is_enough(shelf: Shelf, added: [List<Size>], weighing: Weighing) {
  require are_in_order(shelf.mixes), meets_each_need(shelf, added, weighing)
  claim never_runs_out(shelf, added, weighing)

  spec batches = weighing.batches
  prove every color in 0..added.size, at in 0..batches.size {
    used_by(batches[at], color) <= left_after(batches[..at], color, weighing.taken[color])
  } by {
    lasts_until_batch(shelf, added, weighing, color, at)
  }

  prove every color, taken in weighing.taken {
    in_steps(shelf, added[color]) <= left_after(batches, color, taken)
  } by {
    lasts_through_steps(shelf, batches, color, need_of(shelf, added[color], batches, color), taken)
  }
}

proof fn lasts_until_batch(
  shelf: Shelf,
  added: [List<Size>],
  weighing: Weighing,
  color: Size,
  at: Size,
) {
  spec batches = weighing.batches

  require are_in_order(shelf.mixes), meets_each_need(shelf, added, weighing)
  require color < added.size, at < batches.size

  claim used_by(batches[at], color) <= left_after(batches[..at], color, weighing.taken[color])

  spec need = need_of(shelf, added[color], batches, color)
  prove in_steps(shelf, added[color]) >= 0
  prove every batch in batches { made_by(batch, color) >= 0 and used_by(batch, color) >= 0 }
  if batches.find_where(batch => batch.mix.color == color) is some(own) {
    prove just_makes_up(shelf, batches[own], need, weighing.taken[color])
    if own < at {
      prove made_by(batches[own], color) <= batches[..at].sum(batch => made_by(batch, color))
    } else {
      prove every earlier in 0..=at { used_by(batches[earlier], color) == 0 }
    }
  }
}

proof fn lasts_through_steps(shelf: Shelf, batches: [Batch], color: Int, need: Int, taken: Grams) {
  require meets_need(shelf, batches, color, need, taken)
  claim need <= taken.units + batches.sum(batch => made_by(batch, color))
}

// This goes backward through the mixes, since a color's need only depends on later ones.
proof fn batches_grow(
  shelf: Shelf,
  less: [List<Size>],
  light: Weighing,
  more: [List<Size>],
  heavy: Weighing,
  from: Size,
) {
  require are_in_order(shelf.mixes), adds_no_more(less, more), from <= shelf.mixes.size
  require meets_each_need(shelf, less, light), meets_each_need(shelf, more, heavy)
  decreases shelf.mixes.size - from
  claim every at in from..shelf.mixes.size { light.batches[at].part <= heavy.batches[at].part }

  if from < shelf.mixes.size {
    batches_grow(shelf, less, light, more, heavy, from + 1)
    color = light.batches[from].mix.color

    need_grows(shelf, less[color], light.batches, more[color], heavy.batches, color)
    part_grows(
      shelf,
      light.batches[from],
      heavy.batches[from],
      need_of(shelf, less[color], light.batches, color),
      need_of(shelf, more[color], heavy.batches, color),
      light.taken[color],
      heavy.taken[color],
    )
  }
}

proof fn need_grows(
  shelf: Shelf,
  less: [Size],
  small: [Batch],
  more: [Size],
  large: [Batch],
  color: Int,
) {
  require less.size == more.size, every at, units in less { units <= more[at] }
  require small.size == large.size,
    every at, batch in small {
      batch.mix == large[at].mix
        and (batch.part <= large[at].part or parts_of(batch.mix, color) == 0)
    }

  claim need_of(shelf, less, small, color) <= need_of(shelf, more, large, color)
}

proof fn part_grows(
  shelf: Shelf,
  small: Batch,
  large: Batch,
  low: Int,
  high: Int,
  light: Grams,
  heavy: Grams,
) {
  require small.mix == large.mix, low <= high
  require just_makes_up(shelf, small, low, light), just_makes_up(shelf, large, high, heavy)
  claim small.part <= large.part
}

// What's taken is a sum of steps' weights and ingredients, or else the weighable stock.
proof fn meeting_needs_can_be_shown(shelf: Shelf, added: [List<Size>], weighing: Weighing) {
  require meets_each_need(shelf, added, weighing)
  claim can_show_all(shelf, added, weighing)

  spec batches = weighing.batches
  prove every color in 0..added.size, at in 0..added[color].size {
    can_show(shelf, rounded_weight(shelf, added[color][at]))
  } by {
    step_can_be_shown(shelf, added[color][at])
  }

  prove every at in 0..batches.size { can_show(shelf, batches[at].part.units) }

  prove every color, taken in weighing.taken { can_show(shelf, taken.units) } by {
    steps_can_be_shown(shelf, added[color])
    ingredients_can_be_shown(shelf, batches, color)
    sum_can_be_shown(
      shelf,
      in_steps(shelf, added[color]),
      batches.sum(batch => used_by(batch, color)),
    )
    stock_can_be_shown(shelf, color)
  }
}

proof fn step_can_be_shown(shelf: Shelf, units: Size) {
  claim can_show(shelf, rounded_weight(shelf, units))
}

proof fn stock_can_be_shown(shelf: Shelf, color: ColorId) {
  claim can_show(shelf, weighable_stock(shelf, color))
}

proof fn sum_can_be_shown(shelf: Shelf, first: Int, second: Int) {
  require can_show(shelf, first), can_show(shelf, second)
  claim can_show(shelf, first + second)
}

proof fn steps_can_be_shown(shelf: Shelf, by_step: [Size]) {
  claim can_show(shelf, in_steps(shelf, by_step))

  if by_step.size > 0 { steps_can_be_shown(shelf, by_step[..by_step.size - 1]) }
}

proof fn ingredients_can_be_shown(shelf: Shelf, batches: [Batch], color: Int) {
  require every batch in batches { can_show(shelf, batch.part.units) }
  claim can_show(shelf, batches.sum(batch => used_by(batch, color)))

  if batches.size > 0 {
    ingredients_can_be_shown(shelf, batches[..batches.size - 1], color)
  }
}
